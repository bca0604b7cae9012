// Lets a case that's written for a heater run in either direction. Going down negates every level.

import headstart {
  Advice, Controller, Direction, Learner, Level, Period, Reading, Schedule, Settings,
}
import /src/helpers { office, reading, today }

pub data Mirror { direction: Direction }

pub fn Mirror.level(self, level: Level) -> Level {
  if @direction is :up { level } else { -level }
}

pub fn Mirror.reading(self, time: Duration, level: Level) -> Reading {
  reading(time, @level(level))
}

pub fn Mirror.period(self, period: Period) -> Period {
  Period { ..period, target: @level(period.target) }
}

pub fn Mirror.learner(self, settings: Settings = office) -> Learner {
  Learner(Settings {
    ..settings,
    direction: @direction,
    resting_level: @level(settings.resting_level),
  })
}

pub fn Mirror.show(
  self,
  edit controller: Controller,
  time: Duration,
  level: Level,
  periods: [Period] = [today],
) -> Advice {
  schedule = Schedule(periods.map(period => @period(period)))
  controller.observe(schedule, @reading(time, level), is_overridden: false)
}
