// Times a call of `assess` for the scripts.

import time { Date }
import whichsteps { Assessment, Event, Series, assess }

// Prints how long the call took, and panics if that's longer than `limit`.
pub fn assess_within(
  limit: Duration,
  label: Str,
  alternatives: [Series],
  history: [Event],
  today: Date,
) -> Assessment {
  began = Clock.monotonic()
  assessment = assess(alternatives, history, today)
  taken = Clock.monotonic() - began
  Console.print("{label}: {taken}")
  if taken > limit { panic("that was too slow") }
  assessment
}
