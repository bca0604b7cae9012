// Runs a case that's written for a heater in either direction. Going down, every level is negated
// on its way into the package, and again on its way out.

import headstart {
  Advice, Controller, Direction, Episode, Experience, Influence, Learner, Lesson, Level, Outlook,
  Period, Plan, Rate, Reading, Schedule, Settings,
}
import json
import ./examples { at, reading, today }

pub type Rig { controller: Controller }

pub fn Rig.new(settings: Settings, direction: Direction = :up) -> Rig {
  require settings.direction is :up

  resting_level = if direction is :up { settings.resting_level } else { -settings.resting_level }
  Rig { controller: Controller(Learner(Settings { ..settings, direction, resting_level })) }
}

pub fn Rig.resume(settings: Settings, direction: Direction, saved: Str) -> Rig {
  mirrored = Rig(settings, direction).learner().settings
  Rig { controller: Controller(Learner.resume(mirrored, json.decode<Experience>(saved))) }
}

// Makes a new controller with the same learner.
pub fn Rig.restart(edit self) { @controller = Controller(@learner()) }

pub fn Rig.learner(self) -> read Learner { @controller.learner }

// The rate and the margin of each kind of drive.
pub fn Rig.ordinary(self) -> (Rate, Duration) { (@learner().driven_rate(5), @learner().margin) }

pub fn Rig.cold(self) -> (Rate, Duration) { (@learner().cold_rate(5), @learner().cold_margin) }

// Gives the learner an episode as if it were the day before's, and then makes a new controller.
pub fn Rig.record(edit self, episode: Episode) -> Lesson {
  Episode { activity, first, last, .. } = episode
  var learner = copy @learner()
  lesson = learner.learn(Episode {
    ..episode,
    activity: match activity {
      :driven(due) =>
        :driven(@mirror_period(Period { ..due, from: due.from - 24h, until: due.until - 24h }))
      :coasting => :coasting
    },
    first: Reading { ..first, at: first.at - 24h, level: @mirror(first.level) },
    last: Reading { ..last, at: last.at - 24h, level: @mirror(last.level) },
  })

  @controller = Controller(learner)
  lesson
}

// Gives the controller a reading.
pub fn Rig.see(
  edit self,
  time: Duration,
  level: Level,
  periods: [Period] = [today],
  is_overridden: Bool = false,
  influence: Influence = 5,
) -> Advice {
  now = reading(time, @mirror(level), influence)
  Advice { target, plans } = @controller.observe(@schedule(periods), now, is_overridden)
  Advice { target: target.map(wanted => @mirror(wanted)), plans: @mirror_plans(plans) }
}

// Gives it a reading for each time and level.
pub fn Rig.see_all(edit self, readings: [(Duration, Level)], periods: [Period] = [today]) {
  for (time, level) in readings { _ = @see(time, level, periods) }
}

// Asks the learner for its plans, which the controller doesn't see.
pub fn Rig.plan(
  self,
  time: Duration,
  level: Level,
  periods: [Period] = [today],
  influence: Influence = 5,
) -> List<Summary> {
  @learner().plan(@schedule(periods), reading(time, @mirror(level), influence)).map(summary)
}

// A plan's start, stop and outlook.
pub type Summary = (Duration, Duration, Outlook)

pub fn summary(plan: Plan) -> Summary { (plan.start - at(0s), plan.stop - at(0s), plan.outlook) }

pub fn Rig.saved(self) -> Text { json.encode(@learner().experience()) }

fn Rig.mirror(self, level: Level) -> Level {
  if @learner().settings.direction is :up { level } else { -level }
}

fn Rig.mirror_period(self, period: Period) -> Period {
  Period { ..period, target: @mirror(period.target) }
}

fn Rig.mirror_plans(self, plans: [Plan]) -> List<Plan> {
  plans.map(plan => Plan { ..plan, period: @mirror_period(plan.period) })
}

fn Rig.schedule(self, periods: [Period]) -> Schedule {
  Schedule(periods.map(period => @mirror_period(period)))
}
