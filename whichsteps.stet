// Judges a dated history against alternative series of steps, picks the series that finishes
// soonest, and gives the next step's window.

pub module

import ./src/gap
import ./src/series

pub type IfLate = series.IfLate

pub type Gap = gap.Gap
pub type Step = series.Step
pub type IfEarly = series.IfEarly
pub type Series = series.Series
pub type InvalidSeries = series.InvalidSeries
