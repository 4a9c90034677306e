// Holds the events that a series has yet to judge. They're indexed by kind, so that a crowded day
// isn't searched again for each step.

import time { Date }
import ./event { Event }
import ./series { Step }
import ./specs/rules { is_suitable }

pub type Backlog {
  pub readonly history: [Event],
  is_removed: List<Bool>,

  // These are stacks of positions in the history, with the first event that's left on top. One
  // that's removed from further down stays until it comes to the top.
  all: List<Size>,
  by_kind: Map<Str, List<Size>>,
}
  claim @is_removed.size == @history.size and is_stack(@all, @history, @is_removed)
  claim every kind, stack in @by_kind {
    is_stack(stack, @history, @is_removed)
      and every position in stack { @history[position].kind == kind }
  }

  claim every position, event in @history {
    @by_kind.get(event.kind) is some(stack)
      and if not @is_removed[position] { @all.has(position) and stack.has(position) }
  }

pub fn Backlog.new(history: [Event]) -> Backlog {
  claim identical(result.history, history) and result.size() == history.size
  claim every position in 0..history.size { result.has(position) }

  var all = in_date_order(history)
  all.reverse()
  by_kind = all.group_by(position => history[position].kind[..])
  Backlog { history, is_removed: List.filled(history.size, false), all, by_kind }
}

// The position of the first listed event on the earliest day that's left.
pub fn Backlog.first(self) -> Size? {
  claim if result is some(first) { @has(first) }
  claim every other, event in @history {
    if @has(other) {
      result is some(first) and (@history[first].date, first) <= (event.date, other)
    }
  }

  @all.last()
}

// The position of that day's first listed event that suits `step`.
pub fn Backlog.first_for(self, step: Step) -> Size? {
  claim if result is some(found) { @has_next(found) and is_suitable(step, @history[found].kind) }
  claim every other, event in @history {
    if @has_next(other) and is_suitable(step, event.kind) {
      result is some(found) and found <= other
    }
  }

  first = try @first()
  date = @history[first].date
  if step.accepts(@history[first].kind) { return first }

  // Most days have only one event, and need no lookup.
  if @all.size == 1 or @history[@all[@all.size - 2]].date != date { return none }

  var found = @first_of(step.kind, date)
  for kind in step.substitutes {
    if @first_of(kind, date) is some(other) { found = min(other, found else other) }
  }

  found
}

pub fn Backlog.remove(edit self, position: Size) {
  proved require @has(position)

  claim identical(@history, old @history) and @size() == (old self).size() - 1
  claim every other in 0..@history.size {
    @has(other) == ((old self).has(other) and other != position)
  }

  @is_removed[position] = true
  drop_removed(edit @all, @is_removed)
  drop_removed(edit @by_kind[@history[position].kind], @is_removed)
}

// The position of that day's first listed event of this kind. `date` is that day.
pub fn Backlog.first_of(self, kind: Str, date: Date) -> Size? {
  proved require @first() is some(first) and @history[first].date == date

  claim if result is some(found) { @has_next(found) and @history[found].kind == kind }
  claim every other, event in @history {
    if @has_next(other) and event.kind == kind { result is some(found) and found <= other }
  }

  position = try @by_kind.get(kind)?.last()
  if @history[position].date == date { position } else { none }
}

fn drop_removed(edit stack: List<Size>, is_removed: [Bool]) {
  proved require every position in stack { position < is_removed.size }

  claim stack.size <= (old stack).size and stack == (old stack)[..stack.size]
  claim every index in stack.size..(old stack).size { is_removed[(old stack)[index]] }
  claim if stack.last() is some(top) { not is_removed[top] }

  while stack.last() is some(top) and is_removed[top] { _ = stack.pop() }
}

// The events' positions, earliest first. Those of one day stay in the history's order.
fn in_date_order(history: [Event]) -> List<Size> {
  claim is_date_order(result, history) and result.size == history.size

  days = history.map(event => event.date.day_number())
  var positions = List<Size>.filled_by(history.size, position => position)
  positions.sort_by_int(position => days[position])
  positions
}

pub spec fn Backlog.size(self) -> Int { @is_removed.count(is_removed => not is_removed) }

pub spec fn Backlog.has(self, position: Int) -> Bool { @is_removed.get(position) == false }

// Whether the event is left, and is on the earliest day that's left.
pub spec fn Backlog.has_next(self, position: Int) -> Bool {
  @has(position)
    and @history.get(position) is some(event)
    and @first() is some(first)
    and @history.get(first)?.date == event.date
}

spec fn is_stack(stack: [Size], history: [Event], is_removed: [Bool]) -> Bool {
  (every position in stack { position < history.size })
    and stack.strictly_sorted((a, b) => comes_before(history, b, a))
    and if stack.last() is some(top) { is_removed.get(top) == false }
}

// Whether `order` has every position of the history, by date and then by position.
spec fn is_date_order(order: [Size], history: [Event]) -> Bool {
  (every position in order { position < history.size })
    and (every position in 0..history.size { order.has(position) })
    and order.strictly_sorted((a, b) => comes_before(history, a, b))
}

spec fn comes_before(history: [Event], a: Int, b: Int) -> Bool {
  (day_of(history, a), a) < (day_of(history, b), b)
}

spec fn day_of(history: [Event], position: Int) -> Int {
  if history.get(position) is some(event) { time.epoch_day(event.date) } else { 0 }
}
