// Lets a case that's written for a heater run in either direction. Going down negates every level.

import headstart {
  Advice, Controller, Direction, Episode, Learner, Level, Period, Rate, Reading, Schedule, Settings,
}
import ./examples { marked, office, reading, today, workday }

pub data Mirror { direction: Direction }

pub fn Mirror.level(self, level: Level) -> Level {
  if @direction is :up { level } else { -level }
}

pub fn Mirror.reading(self, time: Duration, level: Level) -> Reading {
  reading(time, @level(level))
}

pub fn Mirror.period(self, period: Period) -> Period {
  Period { ..period, target: @level(period.target) }
}

pub fn Mirror.learner(self, settings: Settings = office) -> Learner {
  Learner(Settings {
    ..settings,
    direction: @direction,
    resting_level: @level(settings.resting_level),
  })
}

// A drive for yesterday's period. Each end of it is a time of that day, and a level.
pub fn Mirror.drive(
  self,
  first: (Duration, Level),
  last: (Duration, Level),
  is_cold: Bool,
) -> Episode {
  Episode {
    activity: :driven(@period(if is_cold { marked(workday(-1)) } else { workday(-1) })),
    first: @reading(first.0 - 24h, first.1),
    last: @reading(last.0 - 24h, last.1),
    was_overridden: false,
  }
}

// It gains a degree an hour, and is an hour late.
pub fn Mirror.slow_drive(self, is_cold: Bool = true) -> Episode {
  @drive((3h, 15), (9h, 21), is_cold)
}

pub fn Mirror.show(
  self,
  edit controller: Controller,
  time: Duration,
  level: Level,
  periods: [Period] = [today],
  is_overridden: Bool = false,
) -> Advice {
  schedule = Schedule(periods.map(period => @period(period)))
  controller.observe(schedule, @reading(time, level), is_overridden)
}

// What has been learned of each kind of drive, which is the same in either direction.
pub fn cold(learner: Learner) -> (Rate, Duration) { (learner.cold_rate(5), learner.cold_margin) }

pub fn ordinary(learner: Learner) -> (Rate, Duration) { (learner.driven_rate(5), learner.margin) }
