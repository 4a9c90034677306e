import ./helpers { date, day }

test "a gap ends on the calendar" {
  expect Gap.days(0).after(day(3)) == day(3)
  expect Gap.weeks(2).after(day(3)) == day(17)
  expect Gap.months(2).after(date("2027-12-15")) == date("2028-02-15")
  expect Gap.months(1).after(date("2027-01-31")) == date("2027-02-28")
  expect Gap.years(1).after(date("2028-02-29")) == date("2029-02-28")
}

test "a gap has no end past the year 9999" {
  expect Gap.days(1).after(date("9999-12-30")) == date("9999-12-31")
  expect Gap.days(2).after(date("9999-12-30")) is none
  expect each(Gap.weeks(1 << 56), Gap.years(1 << 56)).after(day(0)) is none
}

test "gaps in like units compare by their counts" {
  expect Gap.days(15).can_exceed(:weeks(2)) and not Gap.days(14).can_exceed(:weeks(2))
  expect Gap.months(13).can_exceed(:years(1)) and not Gap.years(1).can_exceed(:months(12))
}

test "days compare with the shortest and the longest run of months" {
  expect Gap.days(29).can_exceed(:months(1)) and not Gap.weeks(4).can_exceed(:months(1))
  expect Gap.months(1).can_exceed(:days(30)) and not Gap.months(1).can_exceed(:days(31))
  expect Gap.years(1).can_exceed(:days(365)) and not Gap.years(1).can_exceed(:days(366))

  // Four years are only this short around a year such as 2100, which has no leap day.
  expect Gap.days(1461).can_exceed(:years(4)) and not Gap.days(1460).can_exceed(:years(4))
  expect Gap.years(10_000).can_exceed(:days(1)) and not Gap.days(1).can_exceed(:years(10_000))
}

test "can_exceed agrees with trying every day of four years" {
  months = each(1, 2, 6)
  mixed = (Gap.months(months), Gap.days(months * 30 + each(-2..=5)))
  (gap, other) = each(mixed, (mixed.1, mixed.0))
  var does_exceed = false
  for start in day(0).through(day(1461)) {
    if (try gap.after(start)) > (try other.after(start)) { does_exceed = true }
  }

  expect gap.can_exceed(other) == does_exceed
}
