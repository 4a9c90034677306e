import ./helpers { date, day }

test "a gap ends on the calendar" {
  expect Gap.days(0).after(day(3)) == day(3)
  expect Gap.weeks(2).after(day(3)) == day(17)
  expect Gap.months(2).after(date("2027-12-15")) == date("2028-02-15")
  expect Gap.months(1).after(date("2027-01-31")) == date("2027-02-28")
  expect Gap.years(1).after(date("2028-02-29")) == date("2029-02-28")
}

test "a gap has no end past the year 9999" {
  expect Gap.days(1).after(date("9999-12-30")) == date("9999-12-31")
  expect Gap.days(2).after(date("9999-12-30")) is none
  expect each(Gap.weeks(1 << 56), Gap.years(1 << 56)).after(day(0)) is none
}

test "gaps in like units compare by their counts" {
  expect Gap.days(15).can_exceed(:weeks(2)) and not Gap.days(14).can_exceed(:weeks(2))
  expect Gap.months(13).can_exceed(:years(1)) and not Gap.years(1).can_exceed(:months(12))
}

test "days compare with the shortest and the longest run of months" {
  expect Gap.days(29).can_exceed(:months(1)) and not Gap.weeks(4).can_exceed(:months(1))
  expect Gap.months(1).can_exceed(:days(30)) and not Gap.months(1).can_exceed(:days(31))
  expect Gap.years(1).can_exceed(:days(365)) and not Gap.years(1).can_exceed(:days(366))

  // Four years are only this short around a year such as 2100, which has no leap day.
  expect Gap.days(1461).can_exceed(:years(4)) and not Gap.days(1460).can_exceed(:years(4))
  expect Gap.years(10_000).can_exceed(:days(1)) and not Gap.days(1).can_exceed(:years(10_000))
}

test "can_exceed agrees with trying every day of four years" {
  months = each(1, 2, 6)
  mixed = (Gap.months(months), Gap.days(months * 30 + each(-2..=5)))
  (gap, other) = each(mixed, (mixed.1, mixed.0))
  var does_exceed = false
  for start in day(0).through(day(1461)) {
    if (try gap.after(start)) > (try other.after(start)) { does_exceed = true }
  }

  expect gap.can_exceed(other) == does_exceed
}

test "the first start is the first from which a gap reaches the day" {
  gap = each(Gap.days(0), :weeks(2), :months(0), :months(1), :months(13), :years(1))
  for date in day(0).through(day(800)) {
    start = Date.from_day_number(gap.first_start(date.day_number()))
    expect (try gap.after(start)) >= date and (try gap.after(try start.plus_days(-1))) < date
    expect gap.end_day(start.day_number()) == gap.after(start)?.day_number()
  }
}

test "day numbers stop at the calendar's ends" {
  expect date("0000-01-01").day_number() == first_day
  expect date("9999-12-31").day_number() == last_day

  gap = each(Gap.days(40), :months(2), :weeks(1 << 56), :years(1 << 56))
  expect gap.end_day(last_day - 31) == last_day + 1 and gap.first_start(first_day + 31) == first_day
}
