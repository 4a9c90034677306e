import ./gap { Gap }

test "a step accepts its own kind and its substitutes" {
  step = Step { kind: "class", substitutes: ["webinar", "workshop", "tutoring"] }
  expect step.accepts(each("class", "webinar", "workshop", "tutoring"))
  expect not step.accepts(each("exam", "Class", ""))
}

expect Series("Course", []) fails :no_steps("Course")

fn course(min_gap: Gap, max_gap: Gap) -> Series {
  Series("Course", [Step { kind: "class" }, Step { kind: "exam", min_gap, max_gap }])
}

test "a step needs at least one day to be done on, whenever it comes up" {
  expect course(:days(8), :weeks(1)) fails :min_exceeds_max("Course", 1)
  expect course(:days(30), :months(1)) fails :min_exceeds_max("Course", 1)
  expect course(:days(7), :weeks(1)).steps.size == 2
  expect course(:weeks(4), :months(1)).steps.size == 2
}
