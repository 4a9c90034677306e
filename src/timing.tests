import time { Date }
import ./helpers { date }

fn wait(from: Size, to: Size, gap: Gap) -> Link {
  Link { kind: :wait, gap, leader: from, follower: to }
}

fn deadline(from: Size, to: Size, gap: Gap) -> Link {
  Link { kind: :deadline, gap, leader: to, follower: from }
}

fn soonest(links: [Link], floor: [Str], fixed: Size = 0) -> List<Text>? {
  days = try soonest_timing(links, floor.map(text => date(text).day_number()), fixed)
  days.map(day => Date.from_day_number(day).text())
}

test "a deadline puts off the day that it runs from, unless that's fixed" {
  links = [wait(0, 1, :days(1)), deadline(0, 1, :months(1))]
  expect soonest(links, ["2027-01-08", "2027-03-30"]) == ["2027-03-01", "2027-03-30"]
  expect soonest(links, ["2027-01-08", "2027-03-30"], fixed: 1) is none
}

test "a wait that only fits its deadline at some times is put off until then" {
  (long, short, start) = each(
    (Gap.days(31), Gap.months(1), "2027-03-01"),
    (:days(366), :years(1), "2027-03-01"),
    (:months(1), :days(28), "2027-02-01"),
    (:years(4), :days(1460), "2096-02-29"),
  )

  found = try soonest([wait(0, 1, long), deadline(0, 1, short)], ["2027-02-01", "2027-02-01"])
  expect found[0] == start
}

test "a wait that never fits its deadline has no timing" {
  (long, short) =
    each((Gap.days(8), Gap.weeks(1)), (:months(7), :months(6)), (:days(32), :months(1)))
  start = each("0000-01-01", "2027-01-08", "9999-06-01")
  expect soonest([wait(0, 1, long), deadline(0, 1, short)], [start, start]) is none
}

test "two waits that each fit at some times may never fit together" {
  links = [
    wait(0, 1, :days(31)),
    wait(0, 2, :months(1)),
    deadline(0, 2, :days(30)),
    deadline(0, 1, :months(1)),
  ]

  floor = List.filled(3, "2027-01-08")
  expect soonest([links[0], links[3]], floor) is not none
  expect soonest([links[1], links[2]], floor) is not none
  expect soonest(links, floor) is none
}

test "a timing can be more than one cycle of the calendar away" {
  var links = List<Link>()
  for pair in 0..6 {
    links.extend([
      wait(2 * pair, 2 * pair + 1, :years(4)),
      deadline(2 * pair, 2 * pair + 1, :days(1460)),
    ])
    if pair > 0 { links.push(wait(2 * pair - 1, 2 * pair, :years(10))) }
  }

  expect soonest(links, List.filled(12, "2027-01-08"))?.last() == "2700-02-28"
}

type Position = Int where 0 <= it <= 2
type Few = Int where 0 <= it <= 3

data SmallLink { kind: LinkKind, days: Few, leader: Position, follower: Position }

test "the timing is the first that trying them all finds" (
  small: List<SmallLink>,
  floor: [Few; 3],
  fixed: Few,
) {
  drawn = small.first_items(5)
  var first: List<DayNumber>? = none
  for number in reverse 0..1000 {
    days: List<DayNumber> = [number / 100, number / 10 % 10, number % 10]
    var fits = drawn.all(link => match link.kind {
      :wait => days[link.follower] - days[link.leader] >= link.days
      :deadline => days[link.leader] - days[link.follower] <= link.days
    })

    for at, day in days {
      if day < floor[at] or (at < fixed and day != floor[at]) { fits = false }
    }

    if fits { first = days }
  }

  links = drawn.map(link => Link {
    kind: link.kind,
    gap: :days(link.days),
    leader: link.leader,
    follower: link.follower,
  })

  expect soonest_timing(links, [floor[0], floor[1], floor[2]], fixed) == first
}
