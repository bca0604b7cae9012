// Runs the package, as a user would, against simulated plants whose physics it doesn't share.

import headstart { Controller, Learner, Period, Quantity, Reading, Schedule, Settings, Span }
import ./helpers/examples

table Plant | target: Quantity | allowed_drift: Quantity | resting_level: Quantity
    | longest: Duration {
  room       | 21   | 1    | 14 | 6h
  oven       | 220  | 40   | 20 | 2h
  reservoir  | 9000 | 1000 | 0  | 7h
  cold_store | 4    | 2    | 15 | 6h
}

// The first guesses are far out, one way or the other.
fn Plant.settings(self) -> Settings {
  Settings {
    direction: if self is :cold_store { :down } else { :up },
    max_lead: @longest,
    max_coast: @longest / 3,
    resting_level: @resting_level,
    guessed_drive_rate: 20,
    guessed_drift_rate: 20,
    min_margin: 10m,
  }
}

// The level a minute later.
fn Plant.step(self, level: F64, influence: F64, is_enabled: Bool) -> F64 {
  power = if is_enabled and @shortfall(level) > 0.0 { 1.0 } else { 0.0 }
  rest = F64(@resting_level)
  match self {
    :room => max(level + (2.4 * power - 0.05 * (level - influence)) / 60.0, rest)
    :oven => max(level + (300.0 * power - 0.4 * (level - influence)) / 60.0, rest)
    :reservoir => max(level + (2500.0 * power - 300.0 - 40.0 * influence) / 60.0, rest)
    :cold_store => min(level + (0.06 * (20.0 + influence - level) - 4.0 * power) / 60.0, rest)
  }
}

fn Plant.shortfall(self, level: F64) -> F64 {
  if self is :cold_store { level - F64(@target) } else { F64(@target) - level }
}

test "after three days, a plant is ready on time, stops early and stays within its drift" {
  plant = each(Plant.all)
  var controller = Controller(Learner(plant.settings())), level = F64(plant.resting_level)
  for day, influence in [8, 3, 10, 5, 0, 12, 1, 7, 11, 2] {
    midnight = Moment.epoch() + 24h * day
    period = Period {
      from: midnight + 8h,
      until: midnight + 17h,
      target: plant.target,
      allowed_drift: plant.allowed_drift,
    }

    schedule = Schedule([period])
    var arrival: Moment? = none, switches = List<Moment>(), worst_shortfall = 0.0
    for minute in 0..24 * 60 {
      now = midnight + 1m * minute
      measured = Quantity.from_float(level, :half_even) else panic("the level is small")
      reading = Reading { at: now, level: measured, influence: Quantity(influence) }
      is_enabled = controller.observe(schedule, reading, false).target is not none
      if is_enabled != (switches.size % 2 == 1) { switches.push(now) }
      if plant.shortfall(level) <= 0.0 { arrival = arrival else now }
      if period.from <= now <= period.until {
        worst_shortfall = max(worst_shortfall, plant.shortfall(level))
      }

      level = plant.step(level, F64(influence), is_enabled)
    }

    if day < 3 { continue }
    expect arrival is some(time) and period.from - 90m <= time <= period.from
    expect switches.size == 2 and switches[1] < period.until
    expect worst_shortfall <= F64(plant.allowed_drift)
  }
}

// On how many of a hundred days a room was late, and on how many it was warned that it would be. It
// has ten days to learn first.
fn half_hourly_misses(start_step: Span, max_margin: Span) -> (Int, Int) {
  plant = Plant.room
  var controller = Controller(Learner(Settings {
    ..plant.settings(),
    max_lead: 8h,
    tolerance: 0.2,
    min_margin: 5m,
    max_margin,
    start_step,
  }))

  var level = F64(plant.resting_level), late_days = 0, warned_days = 0
  for day in -10..100 {
    influence = day.floor_mod(11) * 7 % 11
    period = examples.workday(day)
    schedule = Schedule([period])
    var was_late = false, was_warned = false
    for half_hour in 0..48 {
      measured = Quantity.from_float(level, :half_even) else panic("the level is small")
      now = examples.reading(24h * day + 30m * half_hour, measured, Quantity(influence))
      advice = controller.observe(schedule, now, is_overridden: false)
      if now.at == period.from and plant.shortfall(level) > 0.2 { was_late = true }
      if advice.plans.any(plan => plan.outlook is not :on_track) { was_warned = true }
      for _ in 0..30 {
        level = plant.step(level, F64(influence), advice.target is not none)
      }
    }

    if day < 0 { continue }
    if was_late { late_days += 1 }
    if was_warned { warned_days += 1 }
  }

  (late_days, warned_days)
}

test "a step ends the misses and warnings of a room that's read every half hour" {
  (late_days, warned_days) = half_hourly_misses(start_step: 0s, max_margin: 15m)
  expect late_days > 0 and warned_days == late_days
  expect half_hourly_misses(start_step: 30m, max_margin: 15m) == (0, 0)
}

test "a margin that covers the wait for a reading ends a half-hourly room's misses and warnings" {
  expect half_hourly_misses(start_step: each(0s, 30m), max_margin: 1h) == (0, 0)
}
