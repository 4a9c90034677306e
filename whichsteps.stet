// Judges a dated history against alternative series of steps, picks the series that finishes
// soonest, and gives the next step's window.

pub module

import ./src/gap

pub type Gap = gap.Gap
