// The events of a history, and what a series makes of them.

import time { Date }

pub data Event { kind: Text, date: Date }

// An event that counts. `step` is its position in the series, and `event` in the history.
pub data Counted { step: Size, event: Size, kind: Text, date: Date }

pub type Verdict =
  | counts(step: Size)
  // `earliest` is the date that this event should have waited for.
  | too_early(step: Size, earliest: Date, restarted_wait: Bool)
  | too_late(step: Size, latest: Date)
  | extra(ExtraReason)

pub type ExtraReason =
  | not_due  // The step that was due doesn't accept this kind.
  | series_over
  | expired   // It filled a step, but the series has started over since.
  | replaced  // It filled a step, until a retake took its place.

// A step that missed its deadline. `earliest` is when all of its waits end, which may be later.
pub data Lapse { step: Size, earliest: Date, latest: Date }
