// Finds the soonest days for things that have to be far enough apart, and close enough together.
//
// The answer comes from `put_off` alone, which is repeated until every link is kept or one can't
// be. That can take millions of rounds, and all of shortcuts.stet is only there to save some.

part shortcuts, proofs/chase_can_stop

import time { DayNumber }
import ./gap {
  Gap, first_day, last_day, later_start_reaches_further, length_is_steady, reach_repeats,
}

// Ties together two days of a timing, by their positions. Either kind of link can be mended by
// putting off `follower`, and that's the only way to do it without moving a day earlier.
pub data Link { kind: LinkKind, gap: Gap, leader: Size, follower: Size }

pub type LinkKind =
  | wait      // The follower comes at least the gap after the leader.
  | deadline  // The follower comes at most the gap before the leader.

// Returns the timing that keeps every link and has each day as early as any does, or none if there
// isn't one by the year 9999. No day is before its `floor`, and the first `fixed` don't move.
pub fn soonest_timing(links: [Link], floor: [DayNumber], fixed: Size) -> List<DayNumber>? {
  proved require are_within(links, floor.size)

  claim if result is some(days) { is_timing(days, links, floor, fixed) }
  claim every timing: List<DayNumber> {
    if is_timing(timing, links, floor, fixed) { result is some(days) and is_no_later(days, timing) }
  }

  var search = Search { days: copy floor, causes: List.filled(floor.size, none), fixed }
  var schedule = Schedule {}
  loop {
    decreases search.days_left()
    invariant search.fixed == fixed
      and search.is_for(links)
      and is_put_off(search.days, floor, fixed)
    invariant every timing: List<DayNumber> {
      if is_timing(timing, links, floor, fixed) { is_put_off(timing, search.days, fixed) }
    }

    match search.chase(links, schedule.rounds) {
      :settled => return search.days
      :blocked => return none
      :moved => {}
    }

    if search.take_shortcuts(links, edit schedule) is :blocked { return none }
  }
}

// The last day, up to `limit`, that the first day which isn't fixed has in any timing. `soonest` is
// the soonest timing. Some days in between may have none, since months differ in length.
pub fn last_workable_day(
  links: [Link],
  soonest: [DayNumber],
  fixed: Size,
  limit: DayNumber,
) -> DayNumber {
  proved require are_within(links, soonest.size)
    and fixed < soonest.size
    and soonest[fixed] <= limit
  proved require is_timing(soonest, links, soonest, fixed)

  claim soonest[fixed] <= result <= limit
  claim any timing: List<DayNumber> {
    is_timing(timing, links, soonest, fixed) and timing[fixed] == result
  }

  claim every timing: List<DayNumber> {
    if is_timing(timing, links, soonest, fixed) and timing[fixed] <= limit {
      timing[fixed] <= result
    }
  }

  var floor = copy soonest, low = soonest[fixed], high = limit
  while low < high {
    decreases high - low
    invariant floor.size == soonest.size
      and every at, day in soonest { at == fixed or floor[at] == day }

    // The search never passes over a day that works.
    invariant every timing: List<DayNumber> {
      if is_timing(timing, links, soonest, fixed) and timing[fixed] <= limit {
        timing[fixed] <= high
      }
    }

    middle = high - (high - low) / 2
    floor[fixed] = middle
    if soonest_timing(links, floor, fixed) is some(days) and days[fixed] <= limit {
      low = days[fixed]
    } else {
      high = middle - 1
    }
  }

  low
}

// No timing has a day before its place in `days`. `causes` has the link that last moved each one,
// which only the shortcuts read.
type Search { days: List<DayNumber>, causes: List<Link?>, fixed: Size }

type Outcome = settled | moved | blocked

// Mends the links up to `rounds` times over. It stops once they're all kept, or never can be.
fn Search.chase(edit self, links: [Link], rounds: Size) -> Outcome {
  proved require @causes.size == @days.size and are_within(links, @days.size)

  claim @follows(old self, links, result)
  claim if result is :moved and rounds > 0 { @days_left() < (old self).days_left() }

  watch = Watch.of(links, @days) else return :settled
  for round in 0..rounds {
    invariant @follows(old self, links, :moved)
    invariant if round > 0 { @days_left() < (old self).days_left() }

    outcome = @put_off(links)
    if outcome is not :moved { return outcome }
    if watch.has_seen_a_period(@days) {
      proof no_timing_is_left(links, old @days, @days, @fixed, watch)
      return :blocked
    }
  }

  :moved
}

// Mends each link in turn, which may break others.
fn Search.put_off(edit self, links: [Link]) -> Outcome {
  proved require @causes.size == @days.size and are_within(links, @days.size)

  claim @follows(old self, links, result)
  claim if result is :moved { @days_left() < (old self).days_left() }

  var outcome = Outcome.settled
  for done, link in links {
    invariant @follows(old self, links, :moved) and outcome is not :blocked
    invariant if outcome is :moved {
      @days_left() < (old self).days_left()
    } else {
      @days == old @days and every kept in links[..done] { kept.is_kept(@days) }
    }

    day = link.first_day_for_follower(@days[link.leader])
    if day <= @days[link.follower] { continue }
    prove every timing: List<DayNumber> {
      if is_timing(timing, links, old @days, @fixed) { day <= timing[link.follower] }
    } by {
      later_start_reaches_further(link.gap, @days[link.leader], timing[link.leader])
    }

    if link.follower < @fixed or day > last_day { return :blocked }
    @days[link.follower] = day
    @causes[link.follower] = link
    outcome = :moved
  }

  outcome
}

fn Link.is_broken(self, days: [DayNumber]) -> Bool {
  @first_day_for_follower(days[@leader]) > days[@follower]
}

fn Link.first_day_for_follower(self, leader: DayNumber) -> Int {
  claim result >= first_day
  claim every follower: DayNumber { (follower >= result) == @allows(leader, follower) }

  match @kind {
    :wait => @gap.end_day(leader)
    :deadline => @gap.first_start(leader)
  }
}

// Whether `days` keeps every link, and only differs from `floor` by putting off days that may move.
pub spec fn is_timing(days: [DayNumber], links: [Link], floor: [DayNumber], fixed: Int) -> Bool {
  is_put_off(days, floor, fixed) and every link in links { link.is_kept(days) }
}

pub spec fn is_put_off(days: [DayNumber], floor: [DayNumber], fixed: Int) -> Bool {
  is_no_later(floor, days) and every at, day in days { at >= fixed or day == floor[at] }
}

pub spec fn is_no_later(days: [DayNumber], others: [DayNumber]) -> Bool {
  days.size == others.size and every at, day in days { day <= others[at] }
}

pub spec fn are_within(links: [Link], size: Int) -> Bool {
  every link in links { link.leader < size and link.follower < size }
}

pub spec fn Link.is_kept(self, days: [DayNumber]) -> Bool {
  @leader < days.size and @follower < days.size and @allows(days[@leader], days[@follower])
}

pub spec fn Link.allows(self, leader: DayNumber, follower: DayNumber) -> Bool {
  match @kind {
    :wait => follower >= @gap.reach(leader)
    :deadline => leader <= @gap.reach(follower)
  }
}

spec fn Search.is_for(self, links: [Link]) -> Bool {
  @causes.size == @days.size and are_within(links, @days.size) and are_among(@causes, links)
}

spec fn are_among(causes: [Link?], links: [Link]) -> Bool {
  every cause in causes {
    if cause is some(link) { links.has(link) }
  }
}

spec fn Search.days_left(self) -> Int { @days.sum(day => last_day - day) }

// Whether the search has only put days off since `before`, and has passed no timing of `links`.
spec fn Search.follows(self, before: Search, links: [Link], outcome: Outcome) -> Bool {
  @fixed == before.fixed
    and is_put_off(@days, before.days, @fixed)
    and @days_left() <= before.days_left()
    and @causes.size == before.causes.size
    and (every at, cause in @causes {
      cause == before.causes[at] or (cause is some(link) and links.has(link))
    })
    and (if outcome is :settled {
      every link in links { link.is_kept(@days) }
    })
    and every timing: List<DayNumber> {
      if is_timing(timing, links, before.days, @fixed) {
        outcome is not :blocked and is_no_later(@days, timing)
      }
    }
}
