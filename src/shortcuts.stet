// Saves rounds in the search for a timing. Nothing here can change the answer: a shortcut only
// passes over days that no timing has, and only gives up if there's no timing at all.

part of timing

// Enough for a day to cross the whole calendar.
const most_rounds = last_day - first_day

// Each chase may be this many times as long as the one before.
const growth = 16

// Sections overlap by three quarters, so these find any clash of up to 7 neighboring positions.
const narrowest_section = 8

// `rounds` is how long a chase may be. `swept` is the widest section that has been chased.
type Schedule { rounds: Size = 1, swept: Size = 0 } where rounds > 0

// Follows a chase that ran out of rounds, and sets the length of the next.
fn Search.take_shortcuts(edit self, links: [Link], edit schedule: Schedule) -> Outcome {
  proved require @is_for(links)

  claim @follows(old self, links, result)

  // Usually a few loops of links do all the pushing, and it's far quicker to follow each alone.
  for own in @pushing_loops(links) {
    if @chase_loop(own) is :blocked { return :blocked }
  }

  // Those can miss a clash, and sections can't.
  widest = widest_section_after(schedule.rounds, @days.size)
  if widest > schedule.swept {
    if @chase_sections(links, widest) is :blocked { return :blocked }
    schedule.swept = widest
  }

  // A chase can't give up while it watches a day that has settled, so it's started afresh.
  schedule.rounds = min(schedule.rounds * growth, most_rounds)
  :moved
}

// A sweep of the sections waits until the rounds so far have cost about as much as it will, so that
// a search which is about to settle isn't held up.
fn widest_section_after(rounds: Size, day_count: Size) -> Size {
  if rounds >= 256 { day_count } else if rounds >= 16 { narrowest_section } else { 0 }
}

// Links that can't all be kept push each other to the end of the calendar. But that repeats, so
// once the days that broke a link have all moved a whole period, there's nothing new to find.
// `leaders` has the position of each such day, and where it began.
type Watch { leaders: List<(Size, DayNumber)>, period: Int }

// Returns none if no link is broken.
fn Watch.of(links: [Link], days: [DayNumber]) -> Watch? {
  proved require are_within(links, days.size)

  claim if result is some(watch) {
    watch.is_of(links, days)
  } else {
    every link in links { link.is_kept(days) }
  }

  leaders = links.filter_map(link => {
    if link.is_broken(days) { (link.leader, days[link.leader]) } else { none }
  })

  if leaders.is_empty() { return none }
  Watch { leaders, period: links.map(link => link.gap.period()).max() else 1 }
}

fn Watch.has_seen_a_period(self, days: [DayNumber]) -> Bool {
  proved require @period <= last_day and every leader in @leaders { leader.0 < days.size }

  @leaders.all(((leader, day)) => days[leader] >= day + @period)
}

// This is `chase` for the links of one loop, in order, with a leap after each round.
fn Search.chase_loop(edit self, links: [Link]) -> Outcome {
  proved require @causes.size == @days.size and are_within(links, @days.size)

  claim @follows(old self, links, result)

  watch = Watch.of(links, @days) else return :settled
  for _ in 0..most_rounds {
    invariant @follows(old self, links, :moved)

    outcome = @put_off(links)
    if outcome is not :moved { return outcome }
    @leap(links)
    if watch.has_seen_a_period(@days) {
      proof no_timing_is_left(links, old @days, @days, @fixed, watch)
      return :blocked
    }
  }

  :moved
}

// Goes once round a loop from its first day. If that comes back to a later day, so would each day
// after it until some gap changes its length, and all of those are passed over at once.
fn Search.leap(edit self, links: [Link]) {
  proved require @causes.size == @days.size and are_within(links, @days.size)

  claim @follows(old self, links, :moved)

  start = links.first()?.leader else return
  var at = start, day = @days[start], steady = last_day - day
  for link in links {
    invariant at < @days.size and steady >= 0

    // A timing that starts the loop up to `steady` days later stays as many days later.
    invariant every timing: List<DayNumber> {
      if is_timing(timing, links, @days, @fixed) {
        timing[at] >= day + min(steady, timing[start] - @days[start])
      }
    }

    next = link.first_day_for_follower(day)
    if link.leader != at or not (first_day < next <= last_day) { return }
    steady = min(steady, link.gap.steady_days(day))
    prove every timing: List<DayNumber> {
      if is_timing(timing, links, @days, @fixed) {
        timing[link.follower] >= next + min(steady, timing[start] - @days[start])
      }
    } by {
      spec delay = min(steady, timing[start] - @days[start])
      delay_is_passed_on(link, day, delay, timing[link.leader], timing[link.follower])
    }

    (at, day) = (link.follower, next)
  }

  if at == start and start >= @fixed and day > @days[start] {
    @days[start] = min(day + steady, last_day)
  }
}

// Traces each broken link back through its causes, and returns the loops that those come round in.
// Each is in the order that it pushes.
fn Search.pushing_loops(self, links: [Link]) -> List<List<Link>> {
  proved require @is_for(links)

  claim every own in result {
    every link in own { links.has(link) }
  }

  var causes = copy @causes, loops = List<List<Link>>()
  for broken in links {
    invariant causes.size == @days.size and are_among(causes, links)

    if not broken.is_broken(@days) { continue }
    var at = broken.leader, trail = List<Link>()
    while causes[at].take() is some(link) {
      decreases causes.count(cause => cause is not none)
      invariant are_among(causes, links) and every known in trail { links.has(known) }

      trail.push(link)
      at = link.leader
    }

    start = trail.find_where(link => link.follower == at) else continue
    loops.push(trail[start..].reversed())
  }

  loops
}

// Chases overlapping sections of the days, each with just its own links, and the narrowest first.
// So a clash is found in a section that's not much wider than itself, however many days there are.
fn Search.chase_sections(edit self, links: [Link], widest: Size) -> Outcome {
  proved require @is_for(links)

  claim @follows(old self, links, result)

  var width = narrowest_section
  while width <= widest and width < @days.size {
    decreases widest - width
    invariant @follows(old self, links, :moved)

    for quarter in 0..4 {
      for section in sections(links, width, quarter * width / 4) {
        if @chase(section, most_rounds) is :blocked { return :blocked }
      }
    }

    width *= 2
  }

  :moved
}

// Cuts the days into runs of `width`, of which the first is shorter by `shift`, and returns the
// links that are within each.
fn sections(links: [Link], width: Size, shift: Size) -> List<List<Link>> {
  proved require width > 0

  claim every section in result {
    every link in section { links.has(link) }
  }

  links
    .filter(link => (link.leader + shift) / width == (link.follower + shift) / width)
    .group_by(link => (link.leader + shift) / width)
    .values()
}

spec fn Watch.is_of(self, links: [Link], start: [DayNumber]) -> Bool {
  0 < @period <= last_day
    and not @leaders.is_empty()
    and (every leader in @leaders { start.get(leader.0) == leader.1 })
    and every link in links {
      link.gap.repeats_after(@period)
        and (link.is_kept(start) or any leader in @leaders { leader.0 == link.leader })
    }
}

proof fn delay_is_passed_on(
  link: Link,
  day: DayNumber,
  delay: Int,
  leader: DayNumber,
  follower: DayNumber,
) {
  require 0 <= delay <= link.gap.steady_days(day), leader >= day + delay
  require link.allows(leader, follower), link.first_day_for_follower(day) > first_day

  claim follower >= link.first_day_for_follower(day) + delay

  length_is_steady(link.gap, day, delay)
  later_start_reaches_further(link.gap, day + delay, leader)
}
