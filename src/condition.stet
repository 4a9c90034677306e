// The conditions under which a step is skipped.

import ./event { Counted }

// None of these looks at the date. One that did could change between the day that a step is offered
// and the day that it's done, and the event would then be turned away.
pub type Condition =
  | fact(Text)                           // The subject has this fact.
  | counted(kind: Text, at_least: Size)  // This many of the earlier steps were filled by this kind.
  | all_of(List<Condition>)
  | any_of(List<Condition>)
  | none_of(List<Condition>)

pub fn Condition.holds(self, facts: [Text], counted: [Counted]) -> Bool {
  claim result == @is_true(facts, counted)

  match self {
    :fact(name) => facts.has(name)
    :counted(kind, at_least) => counted.count(entry => entry.kind == kind) >= at_least
    :all_of(parts) => parts.all(part => part.holds(facts, counted))
    :any_of(parts) => parts.any(part => part.holds(facts, counted))
    :none_of(parts) => not parts.any(part => part.holds(facts, counted))
  }
}

pub spec fn Condition.is_true(self, facts: [Text], counted: [Counted]) -> Bool {
  match self {
    :fact(name) => any fact in facts { fact == name }
    :counted(kind, at_least) => at_least <= counted.count(entry => entry.kind == kind)
    :all_of(parts) => every part in parts { part.is_true(facts, counted) }
    :any_of(parts) => any part in parts { part.is_true(facts, counted) }
    :none_of(parts) => every part in parts { not part.is_true(facts, counted) }
  }
}

// A condition looks at the kinds that have counted, and at nothing else about those events.
pub proof fn only_kinds_matter(condition: Condition, facts: [Text], a: [Counted], b: [Counted]) {
  require a.size == b.size, every index in 0..a.size { a[index].kind == b[index].kind }

  claim condition.is_true(facts, a) == condition.is_true(facts, b)

  if condition is :all_of(parts) | :any_of(parts) | :none_of(parts) {
    prove every part in parts { part.is_true(facts, a) == part.is_true(facts, b) } by {
      only_kinds_matter(part, facts, a, b)
    }
  }
}
