import ./helpers { day }

test "a count is of the kind that filled each step" {
  counted = [
    Counted { step: 0, event: 0, kind: "class", date: day(0) },
    Counted { step: 1, event: 1, kind: "webinar", date: day(1) },
    Counted { step: 2, event: 2, kind: "class", date: day(2) },
  ]

  expect Condition.counted("class", at_least: each(0..=2)).holds([], counted)
  expect not Condition.counted("class", at_least: 3).holds(["class"], counted)
}

test "conditions combine" (is_adult: Bool, is_member: Bool) {
  var facts = List<Text>()
  if is_adult { facts.push("adult") }
  if is_member { facts.push("member") }

  parts: List<Condition> = [:fact("adult"), :fact("member")]
  expect Condition.all_of(parts).holds(facts, []) == (is_adult and is_member)
  expect Condition.any_of(parts).holds(facts, []) == (is_adult or is_member)
  expect Condition.none_of(parts).holds(facts, []) == (not is_adult and not is_member)
}

expect Condition.all_of([]).holds([], []) and not Condition.any_of([]).holds([], [])
