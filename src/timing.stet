// Finds the soonest days for things that have to be far enough apart, and close enough together.

part proofs/chase_can_stop

import time { DayNumber }
import ./gap {
  Gap, first_day, last_day, later_start_reaches_further, length_is_steady, reach_repeats,
}

// Ties together two days of a timing, by their positions. Either kind of link can be mended by
// putting off `follower`, and that's the only way to do it without moving a day earlier.
pub data Link { kind: LinkKind, gap: Gap, leader: Size, follower: Size }

pub type LinkKind =
  | wait      // The follower comes at least the gap after the leader.
  | deadline  // The follower comes at most the gap before the leader.

// Returns the timing that keeps every link and has each day as early as any does, or none if there
// isn't one by the year 9999. No day is before its `floor`, and the first `fixed` don't move.
pub fn soonest_timing(links: [Link], floor: [DayNumber], fixed: Size) -> List<DayNumber>? {
  proved require are_within(links, floor.size)

  claim if result is some(days) { is_timing(days, links, floor, fixed) }
  claim every timing: List<DayNumber> {
    if is_timing(timing, links, floor, fixed) { result is some(days) and is_no_later(days, timing) }
  }

  var search = Search { days: copy floor, causes: List.filled(floor.size, none), fixed }
  var rounds = 1
  loop {
    decreases search.days_left()
    invariant search.fixed == fixed
      and search.is_for(links)
      and is_put_off(search.days, floor, fixed)
    invariant every timing: List<DayNumber> {
      if is_timing(timing, links, floor, fixed) { is_put_off(timing, search.days, fixed) }
    }

    match search.chase(links, rounds) {
      :settled => return search.days
      :blocked => return none
      :moved => {}
    }

    // Usually a few loops of links do all the pushing, and it's far quicker to follow each alone.
    for own in search.pushing_loops(links) {
      if search.chase(own, most_rounds, is_loop: true) is :blocked { return none }
    }

    // Those can miss a clash, and sections can't. Each sweep waits until the rounds so far have
    // cost about as much as it will, so that a search which is about to settle isn't held up.
    widest = match rounds {
      16 => narrowest_section
      256 => floor.size
      else => 0
    }

    if search.chase_sections(links, widest) is :blocked { return none }

    // A chase can't give up while it watches a day that has settled, so it's started afresh.
    rounds = min(rounds * 16, most_rounds)
  }
}

// The last day, up to `limit`, that the first day which isn't fixed has in any timing. `soonest` is
// the soonest timing. Some days in between may have none, since months differ in length.
pub fn last_workable_day(
  links: [Link],
  soonest: [DayNumber],
  fixed: Size,
  limit: DayNumber,
) -> DayNumber {
  proved require are_within(links, soonest.size)
    and fixed < soonest.size
    and soonest[fixed] <= limit
  proved require is_timing(soonest, links, soonest, fixed)

  claim soonest[fixed] <= result <= limit
  claim any timing: List<DayNumber> {
    is_timing(timing, links, soonest, fixed) and timing[fixed] == result
  }

  claim every timing: List<DayNumber> {
    if is_timing(timing, links, soonest, fixed) and timing[fixed] <= limit {
      timing[fixed] <= result
    }
  }

  var floor = copy soonest, low = soonest[fixed], high = limit
  while low < high {
    decreases high - low
    invariant floor.size == soonest.size
      and every at, day in soonest { at == fixed or floor[at] == day }

    // The search never passes over a day that works.
    invariant every timing: List<DayNumber> {
      if is_timing(timing, links, soonest, fixed) and timing[fixed] <= limit {
        timing[fixed] <= high
      }
    }

    middle = high - (high - low) / 2
    floor[fixed] = middle
    if soonest_timing(links, floor, fixed) is some(days) and days[fixed] <= limit {
      low = days[fixed]
    } else {
      high = middle - 1
    }
  }

  low
}

// No timing has a day before its place in `days`. `causes` has the link that last moved each one.
type Search { days: List<DayNumber>, causes: List<Link?>, fixed: Size }

type Outcome = settled | moved | blocked

// Enough for a day to cross the whole calendar.
const most_rounds = last_day - first_day

// Sections overlap by three quarters, so these find any clash of up to 7 neighboring positions.
const narrowest_section = 8

// Links that can't all be kept push each other to the end of the calendar. But that repeats, so
// once the days that broke a link have all moved a whole period, there's nothing new to find.
fn Search.chase(edit self, links: [Link], rounds: Size, is_loop: Bool = false) -> Outcome {
  proved require @causes.size == @days.size and are_within(links, @days.size)

  claim @follows(old self, links, result)
  claim if result is :moved and rounds > 0 { @days_left() < (old self).days_left() }

  spec start = @days
  watched = links.filter_map(link => {
    if link.is_broken(@days) { (link.leader, @days[link.leader]) } else { none }
  })

  if watched.is_empty() { return :settled }

  period = links.map(link => link.gap.period()).max() else 1
  for round in 0..rounds {
    invariant @follows(old self, links, :moved)
    invariant if round > 0 { @days_left() < (old self).days_left() }

    outcome = @put_off(links)
    if outcome is not :moved { return outcome }
    if is_loop { @leap(links) }
    if watched.all(((leader, day)) => @days[leader] >= day + period) {
      prove every timing: List<DayNumber> { not is_timing(timing, links, start, @fixed) } by {
        no_timing_is_left(links, start, @days, @fixed, period, watched[0].0, timing)
      }

      return :blocked
    }
  }

  :moved
}

// Mends each link in turn, which may break others.
fn Search.put_off(edit self, links: [Link]) -> Outcome {
  proved require @causes.size == @days.size and are_within(links, @days.size)

  claim @follows(old self, links, result)
  claim if result is :moved { @days_left() < (old self).days_left() }

  var outcome = Outcome.settled
  for done, link in links {
    invariant @follows(old self, links, :moved) and outcome is not :blocked
    invariant if outcome is :moved {
      @days_left() < (old self).days_left()
    } else {
      @days == old @days and every kept in links[..done] { kept.is_kept(@days) }
    }

    day = link.first_day_for_follower(@days[link.leader])
    if day <= @days[link.follower] { continue }
    prove every timing: List<DayNumber> {
      if is_timing(timing, links, old @days, @fixed) { day <= timing[link.follower] }
    } by {
      later_start_reaches_further(link.gap, @days[link.leader], timing[link.leader])
    }

    if link.follower < @fixed or day > last_day { return :blocked }
    @days[link.follower] = day
    @causes[link.follower] = link
    outcome = :moved
  }

  outcome
}

// Goes once round a loop from its first day. If that comes back to a later day, so would each day
// after it until some gap changes its length, and all of those are passed over at once.
fn Search.leap(edit self, links: [Link]) {
  proved require @causes.size == @days.size and are_within(links, @days.size)

  claim @follows(old self, links, :moved)

  start = links.first()?.leader else return
  var at = start, day = @days[start], steady = last_day - day
  for link in links {
    invariant at < @days.size and steady >= 0

    // A timing that starts the loop up to `steady` days later stays as many days later.
    invariant every timing: List<DayNumber> {
      if is_timing(timing, links, @days, @fixed) {
        timing[at] >= day + min(steady, timing[start] - @days[start])
      }
    }

    next = link.first_day_for_follower(day)
    if link.leader != at or not (first_day < next <= last_day) { return }
    steady = min(steady, link.gap.steady_days(day))
    prove every timing: List<DayNumber> {
      if is_timing(timing, links, @days, @fixed) {
        timing[link.follower] >= next + min(steady, timing[start] - @days[start])
      }
    } by {
      spec delay = min(steady, timing[start] - @days[start])
      delay_is_passed_on(link, day, delay, timing[link.leader], timing[link.follower])
    }

    (at, day) = (link.follower, next)
  }

  if at == start and start >= @fixed and day > @days[start] {
    @days[start] = min(day + steady, last_day)
  }
}

// Traces each broken link back through its causes, and returns the loops that those come round in.
// Each is in the order that it pushes.
fn Search.pushing_loops(self, links: [Link]) -> List<List<Link>> {
  proved require @is_for(links)

  claim every own in result {
    every link in own { links.has(link) }
  }

  var causes = copy @causes, loops = List<List<Link>>()
  for broken in links {
    invariant causes.size == @days.size and are_among(causes, links)

    if not broken.is_broken(@days) { continue }
    var at = broken.leader, trail = List<Link>()
    while causes[at].take() is some(link) {
      decreases causes.count(cause => cause is not none)
      invariant are_among(causes, links) and every known in trail { links.has(known) }

      trail.push(link)
      at = link.leader
    }

    start = trail.find_where(link => link.follower == at) else continue
    loops.push(trail[start..].reversed())
  }

  loops
}

// Chases overlapping sections of the days, each with just its own links, and the narrowest first.
// So a clash is found in a section that's not much wider than itself, however many days there are.
fn Search.chase_sections(edit self, links: [Link], widest: Size) -> Outcome {
  proved require @is_for(links)

  claim @follows(old self, links, result)

  var width = narrowest_section
  while width <= widest and width < @days.size {
    decreases widest - width
    invariant @follows(old self, links, :moved)

    for quarter in 0..4 {
      for section in sections(links, width, quarter * width / 4) {
        if @chase(section, most_rounds) is :blocked { return :blocked }
      }
    }

    width *= 2
  }

  :moved
}

// Cuts the days into runs of `width`, of which the first is shorter by `shift`, and returns the
// links that are within each.
fn sections(links: [Link], width: Size, shift: Size) -> List<List<Link>> {
  proved require width > 0

  claim every section in result {
    every link in section { links.has(link) }
  }

  links
    .filter(link => (link.leader + shift) / width == (link.follower + shift) / width)
    .group_by(link => (link.leader + shift) / width)
    .values()
}

fn Link.is_broken(self, days: [DayNumber]) -> Bool {
  @first_day_for_follower(days[@leader]) > days[@follower]
}

fn Link.first_day_for_follower(self, leader: DayNumber) -> Int {
  claim result >= first_day
  claim every follower: DayNumber { (follower >= result) == @allows(leader, follower) }

  match @kind {
    :wait => @gap.end_day(leader)
    :deadline => @gap.first_start(leader)
  }
}

// Whether `days` keeps every link, and only differs from `floor` by putting off days that may move.
pub spec fn is_timing(days: [DayNumber], links: [Link], floor: [DayNumber], fixed: Int) -> Bool {
  is_put_off(days, floor, fixed) and every link in links { link.is_kept(days) }
}

pub spec fn is_put_off(days: [DayNumber], floor: [DayNumber], fixed: Int) -> Bool {
  is_no_later(floor, days) and every at, day in days { at >= fixed or day == floor[at] }
}

pub spec fn is_no_later(days: [DayNumber], others: [DayNumber]) -> Bool {
  days.size == others.size and every at, day in days { day <= others[at] }
}

pub spec fn are_within(links: [Link], size: Int) -> Bool {
  every link in links { link.leader < size and link.follower < size }
}

pub spec fn Link.is_kept(self, days: [DayNumber]) -> Bool {
  @leader < days.size and @follower < days.size and @allows(days[@leader], days[@follower])
}

pub spec fn Link.allows(self, leader: DayNumber, follower: DayNumber) -> Bool {
  match @kind {
    :wait => follower >= @gap.reach(leader)
    :deadline => leader <= @gap.reach(follower)
  }
}

spec fn Search.is_for(self, links: [Link]) -> Bool {
  @causes.size == @days.size and are_within(links, @days.size) and are_among(@causes, links)
}

spec fn are_among(causes: [Link?], links: [Link]) -> Bool {
  every cause in causes {
    if cause is some(link) { links.has(link) }
  }
}

spec fn Search.days_left(self) -> Int { @days.sum(day => last_day - day) }

// Whether the search has only put days off since `before`, and has passed no timing of `links`.
spec fn Search.follows(self, before: Search, links: [Link], outcome: Outcome) -> Bool {
  @fixed == before.fixed
    and is_put_off(@days, before.days, @fixed)
    and @days_left() <= before.days_left()
    and @causes.size == before.causes.size
    and (every at, cause in @causes {
      cause == before.causes[at] or (cause is some(link) and links.has(link))
    })
    and (if outcome is :settled {
      every link in links { link.is_kept(@days) }
    })
    and every timing: List<DayNumber> {
      if is_timing(timing, links, before.days, @fixed) {
        outcome is not :blocked and is_no_later(@days, timing)
      }
    }
}

proof fn delay_is_passed_on(
  link: Link,
  day: DayNumber,
  delay: Int,
  leader: DayNumber,
  follower: DayNumber,
) {
  require 0 <= delay <= link.gap.steady_days(day), leader >= day + delay
  require link.allows(leader, follower), link.first_day_for_follower(day) > first_day

  claim follower >= link.first_day_for_follower(day) + delay

  length_is_steady(link.gap, day, delay)
  later_start_reaches_further(link.gap, day + delay, leader)
}
