// Learns how early to begin warming, filling or preparing something so that it's ready on time, and
// how early it can be left to coast.

pub module

must only panic explicitly

import ./src/controller
import ./src/episode
import ./src/history
import ./src/learner
import ./src/planner
import ./src/quantities
import ./src/schedule
import ./src/settings

pub type Quantity = quantities.Quantity
pub type Level = quantities.Level
pub type Distance = quantities.Distance
pub type Influence = quantities.Influence
pub type Rate = quantities.Rate
pub type Span = quantities.Span
pub type Reading = quantities.Reading

pub type Period = schedule.Period
pub type Schedule = schedule.Schedule
pub type ScheduleError = schedule.ScheduleError

pub type Direction = settings.Direction
pub type PositiveRate = settings.PositiveRate
pub type InfluenceStep = history.InfluenceStep
pub type Settings = settings.Settings

pub type Learner = learner.Learner
pub type Activity = episode.Activity
pub type Episode = episode.Episode
pub type Lesson = episode.Lesson
pub type Experience = learner.Experience

pub type Plan = planner.Plan
pub type Outlook = planner.Outlook

pub type Controller = controller.Controller
pub type Advice = controller.Advice
