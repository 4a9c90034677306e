// Finds the soonest days for things that have to be far enough apart, and close enough together.

import time { DayNumber }
import ./gap { Gap, first_day, last_day }

// Ties together two days of a timing, by their positions. Either kind of link can be mended by
// putting off `follower`, and that's the only way to do it without moving a day earlier.
pub data Link { kind: LinkKind, gap: Gap, leader: Size, follower: Size }

pub type LinkKind =
  | wait      // The follower comes at least the gap after the leader.
  | deadline  // The follower comes at most the gap before the leader.

// Returns the timing that keeps every link and has each day as early as any does, or none if there
// isn't one by the year 9999. No day is before its `floor`, and the first `fixed` of them stay
// there.
pub fn soonest_timing(links: [Link], floor: [DayNumber], fixed: Size) -> List<DayNumber>? {
  period = links.map(link => link.gap.period()).max() else 1
  var days = copy floor, rounds = 1
  loop {
    // Links that can't all be kept chase each other to the end of the calendar. But it repeats, so
    // once the days that broke a link have all moved a whole period, there's nothing new to find.
    start = copy days
    culprits = links.filter_map(link => if link.is_broken(start) { link.leader } else { none })
    if culprits.is_empty() { return days }

    for _ in 0..rounds {
      match put_off(edit days, links, fixed) {
        :settled => return days
        :blocked => return none
        :moved => {}
      }

      if culprits.all(culprit => days[culprit] >= start[culprit] + period) { return none }
    }

    // A culprit whose links are mended stops moving, so choose them again, ever more seldom.
    rounds = min(rounds * 16, last_day - first_day)
  }
}

// The last day, up to `limit`, that the first day which isn't fixed has in any timing. `soonest` is
// the soonest timing. Some days in between may have none, since months differ in length.
pub fn last_workable_day(
  links: [Link],
  soonest: [DayNumber],
  fixed: Size,
  limit: DayNumber,
) -> DayNumber {
  var floor = copy soonest, low = soonest[fixed], high = limit
  while low < high {
    middle = high - (high - low) / 2
    floor[fixed] = middle
    if soonest_timing(links, floor, fixed) is some(days) and days[fixed] <= limit {
      low = days[fixed]
    } else {
      high = middle - 1
    }
  }

  low
}

type Round = settled | moved | blocked

// Mends each link in turn, which may break others.
fn put_off(edit days: List<DayNumber>, links: [Link], fixed: Size) -> Round {
  var round = Round.settled
  for link in links {
    day = link.first_day_for_follower(days[link.leader])
    if day <= days[link.follower] { continue }
    if link.follower < fixed or day > last_day { return :blocked }
    days[link.follower] = day
    round = :moved
  }

  round
}

fn Link.is_broken(self, days: [DayNumber]) -> Bool {
  @first_day_for_follower(days[@leader]) > days[@follower]
}

fn Link.first_day_for_follower(self, leader: DayNumber) -> Int {
  match @kind {
    :wait => @gap.end_day(leader)
    :deadline => @gap.first_start(leader)
  }
}
