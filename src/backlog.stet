// Holds the events that a series has yet to judge. They're indexed by kind, so that a crowded day
// isn't searched again for each step.

import time { Date }
import ./series { Step }
import ./tracker { Event }

pub type Backlog {
  pub readonly history: [Event],
  is_removed: List<Bool>,

  // These are stacks of positions in the history, with the first event that's left on top. One
  // that's removed from further down stays until it comes to the top.
  all: List<Size>,
  by_kind: Map<Str, List<Size>>,
}

pub fn Backlog.new(history: [Event]) -> Backlog {
  var all = in_date_order(history)
  all.reverse()
  by_kind = all.group_by(position => history[position].kind[..])
  Backlog { history, is_removed: List.filled(history.size, false), all, by_kind }
}

// The position of the first listed event on the earliest day that's left.
pub fn Backlog.first(self) -> Size? { @all.last() }

// The position of that day's first listed event that suits `step`.
pub fn Backlog.first_for(self, step: Step) -> Size? {
  first = try @first()
  date = @history[first].date
  if step.accepts(@history[first].kind) { return first }

  // Most days have only one event, and need no lookup.
  if @all.size == 1 or @history[@all[@all.size - 2]].date != date { return none }

  var found = @first_of(step.kind, date)
  for kind in step.substitutes {
    if @first_of(kind, date) is some(other) { found = min(other, found else other) }
  }

  found
}

pub fn Backlog.remove(edit self, position: Size) {
  @is_removed[position] = true
  drop_removed(edit @all, @is_removed)
  drop_removed(edit @by_kind[@history[position].kind], @is_removed)
}

fn Backlog.first_of(self, kind: Str, date: Date) -> Size? {
  position = try @by_kind.get(kind)?.last()
  if @history[position].date == date { position } else { none }
}

fn drop_removed(edit stack: List<Size>, is_removed: [Bool]) {
  while stack.last() is some(top) and is_removed[top] { _ = stack.pop() }
}

// The events' positions, earliest first. Those of one day stay in the history's order.
pub fn in_date_order(history: [Event]) -> List<Size> {
  claim is_date_order(result, history) and result.size == history.size
  claim result.all_distinct(position => position)
  claim every position in result { position < history.size }
  claim every turn in 1..result.size {
    history[result[turn - 1]].date <= history[result[turn]].date
  }

  days = history.map(event => event.date.day_number())
  var positions = List<Size>.filled_by(history.size, position => position)
  positions.sort_by_int(position => days[position])
  positions
}

// Whether `order` has every position of the history, by date and then by position.
pub spec fn is_date_order(order: [Size], history: [Event]) -> Bool {
  (every position in order { position < history.size })
    and (every position in 0..history.size { order.has(position) })
    and order.strictly_sorted((a, b) => comes_before(history, a, b))
}

pub spec fn comes_before(history: [Event], a: Int, b: Int) -> Bool {
  (day_of(history, a), a) < (day_of(history, b), b)
}

spec fn day_of(history: [Event], position: Int) -> Int {
  if history.get(position) is some(event) { time.epoch_day(event.date) } else { 0 }
}
