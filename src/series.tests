import ./gap { Gap }
import ./helpers { day }

test "a step accepts its own kind and its substitutes" {
  step = Step { kind: "class", substitutes: ["webinar", "workshop", "tutoring"] }
  expect step.accepts(each("class", "webinar", "workshop", "tutoring"))
  expect not step.accepts(each("exam", "Class", ""))
}

expect Series("Course", []) fails :no_steps("Course")

fn course(min_gap: Gap, max_gap: Gap) -> Series {
  Series("Course", [Step { kind: "class" }, Step { kind: "exam", min_gap, max_gap }])
}

test "a step needs at least one day to be done on, whenever it comes up" {
  expect course(:days(8), :weeks(1)) fails :min_exceeds_max("Course", 1)
  expect course(:days(30), :months(1)) fails :min_exceeds_max("Course", 1)
  expect course(:days(7), :weeks(1)).steps.size == 2
  expect course(:weeks(4), :months(1)).steps.size == 2
}

// A year in each unit, and the lengths on either side of it.
const about_a_year: List<Gap> = [
  :days(364),
  :days(365),
  :days(366),
  :days(367),
  :weeks(52),
  :weeks(53),
  :months(11),
  :months(12),
  :months(13),
  :years(0),
  :years(1),
  :years(2),
]

test "gaps in any two units are refused exactly when some start leaves no day" {
  min_gap = each(about_a_year)
  max_gap = each(about_a_year)
  var leaves_no_day = false
  for start in day(0).through(day(1461)) {
    if (try min_gap.after(start)) > (try max_gap.after(start)) { leaves_no_day = true }
  }

  if leaves_no_day {
    expect course(min_gap, max_gap) fails :min_exceeds_max("Course", 1)
  } else {
    expect course(min_gap, max_gap).steps.size == 2
  }
}
