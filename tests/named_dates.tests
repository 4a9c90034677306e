// Waits from one of the subject's named dates, such as a minimum age.

import whichsteps { IfLate, MissingDate, PastYear9999, Series, Step, assess }
import /src/helpers { born, date, events, offer, progress_of }

fn infant_doses(if_late: IfLate = :end) -> Series {
  first = Step {
    kind: "dose",
    min_gap: :weeks(4),
    if_early: :restart_wait,
    waits: [:from_date("birth", :months(12))],
  }

  Series("Doses", [first, Step { kind: "dose", min_gap: :weeks(4), max_gap: :weeks(8) }], if_late)
}

test "the first step waits for a named date, and its minimum gap only runs from a restart" {
  expect progress_of(infant_doses(), "", "2027-03-10", birth: "2026-03-15").status
    == offer(0, "dose", "2027-03-15")

  found = progress_of(infant_doses(), "dose 2027-03-10", "2027-03-10", birth: "2026-03-15")
  expect found.verdicts == [:too_early(0, date("2027-03-15"), restarted_wait: true)]
  expect found.status == offer(0, "dose", "2027-04-07") and found.finish() == date("2027-05-05")
}

test "a new attempt doesn't wait for a named date again" {
  history = "dose 2027-03-15, dose 2027-05-11"
  expect progress_of(infant_doses(:start_over), history, "2027-05-11", birth: "2026-03-15").verdicts
    == [:extra(:expired), :counts(0)]
}

test "a named date may be after today" {
  expect progress_of(infant_doses(), "", "2027-01-08", birth: "2027-06-01").status
    == offer(0, "dose", "2028-06-01")
}

test "the first step is put off so that it won't run out before a minimum age" {
  test_step = Step { kind: "test", max_gap: :years(2), waits: [:from_date("birth", :years(17))] }
  series = Series("Driving", [Step { kind: "theory" }, test_step])
  found = progress_of(series, "", "2027-01-08", birth: "2013-09-01")
  expect found.status == offer(0, "theory", "2028-09-01") and found.finish() == date("2030-09-01")
}

test "a date that isn't given fails the assessment, even if its step is skipped" {
  today = date("2027-03-10")
  expect assess([infant_doses()], events("dose 2027-03-10"), today) fails MissingDate {
    series: "Doses",
    name: "birth",
  }

  waived = Step { kind: "tour", skip_if: :fact("returning"), waits: [:from_date("hire", :days(1))] }
  alternatives = [infant_doses(), Series("Induction", [Step { kind: "class" }, waived])]
  expect assess(
    alternatives,
    [],
    today,
    ["returning"],
    born(date("2026-03-15")),
  ) fails MissingDate { series: "Induction", name: "hire" }
}

test "a wait from a named date fails if it passes the year 9999, unless its step is skipped" {
  step = Step { kind: "test", skip_if: :fact("licensed"), waits: [:from_date("birth", :years(17))] }
  alternatives = [Series("Driving", [step])]
  today = date("2027-01-08")
  expect assess(alternatives, [], today, [], born(date("9990-01-01"))) fails PastYear9999 {
    step: 0,
    ..,
  }

  expect assess(alternatives, [], today, ["licensed"], born(date("9990-01-01"))).progress[0].status
    == :complete
}
