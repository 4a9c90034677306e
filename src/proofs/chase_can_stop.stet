// Proves that a chase may give up after one period of the calendar.

part of timing

// `reached` is where a chase has got to from `start`, once its watch has seen a period.
proof fn no_timing_is_left(
  links: [Link],
  start: [DayNumber],
  reached: [DayNumber],
  fixed: Size,
  watch: Watch,
) {
  require are_within(links, start.size), reached.size == start.size, watch.is_of(links, start)
  require every leader in watch.leaders { reached[leader.0] >= leader.1 + watch.period }
  require every timing: List<DayNumber> {
    if is_timing(timing, links, start, fixed) { is_no_later(reached, timing) }
  }

  claim every timing: List<DayNumber> { not is_timing(timing, links, start, fixed) } by {
    timing_would_move_back(links, start, reached, fixed, watch.period, watch.leaders[0].0, timing)
  }
}

// Suppose that every timing is as late as `reached`, where the leader of each link that `start`
// breaks is a period later. A timing could then be moved back a period, as far as `start` allows,
// and would still be one. That can't go on for ever, so there's none. `watched` is such a leader.
proof fn timing_would_move_back(
  links: [Link],
  start: [DayNumber],
  reached: [DayNumber],
  fixed: Size,
  period: Int,
  watched: Size,
  timing: List<DayNumber>,
) {
  require period > 0, every link in links { link.gap.repeats_after(period) }
  require are_within(links, start.size), reached.size == start.size, watched < start.size
  require reached[watched] >= start[watched] + period
  require every link in links {
    link.is_kept(start) or reached[link.leader] >= start[link.leader] + period
  }

  require every other: List<DayNumber> {
    if is_timing(other, links, start, fixed) { is_no_later(reached, other) }
  }

  decreases (timing.get(watched) else first_day) - first_day

  claim not is_timing(timing, links, start, fixed)

  if not is_timing(timing, links, start, fixed) { return }
  sooner = moved_back(timing, start, period)
  prove every link in links { link.is_kept(sooner) } by {
    link_survives(
      link,
      period,
      start[link.leader],
      start[link.follower],
      timing[link.leader],
      timing[link.follower],
    )
  }

  timing_would_move_back(links, start, reached, fixed, period, watched, sooner)
}

spec fn moved_back(timing: [DayNumber], floor: [DayNumber], period: Int) -> [DayNumber] {
  require timing.size == floor.size, period > 0

  claim result.size == timing.size
    and every at, day in result { day == max(timing[at] - period, floor[at]) }

  last = timing.size - 1
  if last < 0 { return [] }
  day: DayNumber = max(timing[last] - period, floor[last])
  moved_back(timing[..last], floor[..last], period) + [day]
}

proof fn link_survives(
  link: Link,
  period: Int,
  leader_floor: DayNumber,
  follower_floor: DayNumber,
  leader: DayNumber,
  follower: DayNumber,
) {
  require period > 0, link.gap.repeats_after(period), link.allows(leader, follower)
  require link.allows(leader_floor, follower_floor) or leader >= leader_floor + period

  claim link.allows(max(leader - period, leader_floor), max(follower - period, follower_floor))

  moved: DayNumber = max(follower - period, follower_floor)
  if leader >= leader_floor + period { reach_repeats(link.gap, leader - period, period) }
  if moved + period <= last_day {
    later_start_reaches_further(link.gap, follower, moved + period)
  }
}
