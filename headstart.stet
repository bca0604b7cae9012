// Learns how early to begin warming, filling or preparing something so that it's ready on time, and
// how early it can be left to coast.

pub module

must only panic explicitly

import ./src/quantities
import ./src/schedule

pub type Quantity = quantities.Quantity
pub type Level = quantities.Level
pub type Distance = quantities.Distance
pub type Influence = quantities.Influence
pub type Rate = quantities.Rate
pub type Span = quantities.Span
pub type Reading = quantities.Reading

pub type Period = schedule.Period
pub type Schedule = schedule.Schedule
pub type ScheduleError = schedule.ScheduleError
