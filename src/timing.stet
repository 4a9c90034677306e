// Finds the soonest days for things that have to be far enough apart, and close enough together.

import time { DayNumber }
import ./gap { Gap, first_day, last_day }

// Ties together two days of a timing, by their positions. Either kind of link can be mended by
// putting off `follower`, and that's the only way to do it without moving a day earlier.
pub data Link { kind: LinkKind, gap: Gap, leader: Size, follower: Size }

pub type LinkKind =
  | wait      // The follower comes at least the gap after the leader.
  | deadline  // The follower comes at most the gap before the leader.

// Returns the timing that keeps every link and has each day as early as any does, or none if there
// isn't one by the year 9999. No day is before its `floor`, and the first `fixed` of them stay
// there.
pub fn soonest_timing(links: [Link], floor: [DayNumber], fixed: Size) -> List<DayNumber>? {
  var search = Search { days: copy floor, causes: List.filled(floor.size, none), fixed }
  var rounds = 1
  loop {
    match search.chase(links, rounds) {
      :settled => return search.days
      :blocked => return none
      :moved => {}
    }

    // Usually one loop of links does all the pushing, and it's far quicker to follow that alone.
    if search.chase(search.last_loop(links), most_rounds) is :blocked { return none }

    // A chase can't give up while it watches a day that has settled, so start new ones, ever
    // longer.
    rounds = min(rounds * 16, most_rounds)
  }
}

// The last day, up to `limit`, that the first day which isn't fixed has in any timing. `soonest` is
// the soonest timing. Some days in between may have none, since months differ in length.
pub fn last_workable_day(
  links: [Link],
  soonest: [DayNumber],
  fixed: Size,
  limit: DayNumber,
) -> DayNumber {
  var floor = copy soonest, low = soonest[fixed], high = limit
  while low < high {
    middle = high - (high - low) / 2
    floor[fixed] = middle
    if soonest_timing(links, floor, fixed) is some(days) and days[fixed] <= limit {
      low = days[fixed]
    } else {
      high = middle - 1
    }
  }

  low
}

// No timing has a day before its place in `days`. `causes` has the link that last moved each one.
type Search { days: List<DayNumber>, causes: List<Link?>, fixed: Size }

type Outcome = settled | moved | blocked

// Enough for a day to cross the whole calendar.
const most_rounds = last_day - first_day

// Links that can't all be kept push each other to the end of the calendar. But that repeats, so
// once the days that broke a link have all moved a whole period, there's nothing new to find.
fn Search.chase(edit self, links: [Link], rounds: Size) -> Outcome {
  start = copy @days
  watched = links.filter(link => link.is_broken(start))
  if watched.is_empty() { return :settled }

  period = links.map(link => link.gap.period()).max() else 1
  for _ in 0..rounds {
    outcome = @put_off(links)
    if outcome is not :moved { return outcome }
    if watched.all(link => @days[link.leader] >= start[link.leader] + period) { return :blocked }
  }

  :moved
}

// Mends each link in turn, which may break others.
fn Search.put_off(edit self, links: [Link]) -> Outcome {
  var outcome = Outcome.settled
  for link in links {
    day = link.first_day_for_follower(@days[link.leader])
    if day <= @days[link.follower] { continue }
    if link.follower < @fixed or day > last_day { return :blocked }
    @days[link.follower] = day
    @causes[link.follower] = link
    outcome = :moved
  }

  outcome
}

// Traces a broken link back through its causes. If they come round in a loop, returns that loop in
// the order that it pushes.
fn Search.last_loop(self, links: [Link]) -> List<Link> {
  var at = links.first_where(link => link.is_broken(@days))?.leader else return []
  var causes = copy @causes, trail = List<Link>()
  while causes[at].take() is some(link) {
    trail.push(link)
    at = link.leader
  }

  start = trail.find_where(link => link.follower == at) else return []
  trail[start..].reversed()
}

fn Link.is_broken(self, days: [DayNumber]) -> Bool {
  @first_day_for_follower(days[@leader]) > days[@follower]
}

fn Link.first_day_for_follower(self, leader: DayNumber) -> Int {
  match @kind {
    :wait => @gap.end_day(leader)
    :deadline => @gap.first_start(leader)
  }
}
