import system { FakeLog, FakeStdout }

test "the trainee is told to book the exam" {
  var stdout = FakeStdout.new()
  code = with Console = edit stdout, Log = FakeLog.new() { main() }
  expect code == 0
  expect stdout.out.utf8_lossy() == """
    Standard (open)
      2027-01-04 webinar: counts as step 1
      2027-01-06 practice: too early for step 2 (from 2027-01-18), and restarted the wait
      2027-01-20 practice: counts as step 2
      2027-01-25 theory: extra
      2027-02-05 simulator: counts as step 3
    Intensive (ended)
      2027-01-04 webinar: counts as step 1
      2027-01-06 practice: counts as step 2
      2027-01-20 practice: too late for step 3 (by 2027-01-09)
      2027-01-25 theory: extra
      2027-02-05 simulator: extra
    Book exam from 2027-02-12 to 2027-04-05. Standard can finish on 2027-02-12.

    """
}
