// Drift slows as the level nears rest, so the slow end of a coast says little about an early stop.

import headstart { Direction, Episode, Experience, Learner, Level, Period, Quantity, Settings }
import json
import ./helpers/examples { coast, office, period, reading, today }
import ./helpers/rig { Rig }

const oven = Settings {
  max_lead: 3h,
  max_coast: 2h,
  resting_level: 20,
  guessed_drive_rate: 150,
  guessed_drift_rate: 240,
  tolerance: 2,
}

test "an oven's coast is measured until it has lasted long enough and lost its allowed drift" {
  baking = [period(5h, 9h, 220, 50)]
  var rig = Rig(oven, each(Direction.all))
  expect rig.see(8h, 220, baking).target == 220

  steps: List<(Duration, Level, Quantity)> = [
    (8h + 53m, 220, -240),
    (9h, 192, -240),
    (9h + 7m, 168, -240),
    (9h + 8m, 165, -220),
    (10h + 53m, 48, -220),
  ]

  for (time, level, rate) in steps {
    expect rig.see(time, level, baking).target is none
    expect rig.learner().coasting_rate(5) == rate
  }
}

// The coasting rate after each reading.
fn rates_after(
  direction: Direction,
  readings: [(Duration, Level)],
  periods: [Period],
  settings: Settings = office,
) -> List<Quantity> {
  var rig = Rig(settings, direction), rates = List<Quantity>()
  for (time, level) in readings {
    _ = rig.see(time, level, periods)
    rates.push(rig.learner().coasting_rate(5))
  }

  rates
}

test "a coast that has lost exactly its allowed drift is still being measured" {
  readings: List<(Duration, Level)> = [
    (16h, 21),
    (16h + 17m, 21),
    (17h + 7m, 20),
    (17h + 57m, 19.5),
  ]
  expect rates_after(each(Direction.all), readings, [today]) == [-1, -1, -1, -0.9]
}

test "the allowed drift only ends a coast if there could be an early stop" {
  direction = each(Direction.all)
  readings: List<(Duration, Level)> = [(16h, 21), (17h, 21), (18h, 19), (19h, 18), (21h, 16)]
  cases: List<(Quantity, Duration, List<Quantity>)> = [
    (0, 2h, [-1, -1, -1, -1.5, -1.5]),
    (0.2, 2h, [-1, -1, -1, -1.5, -1.5]),
    (0.200001, 2h, [-1, -1, -2, -2, -2]),
    (1, 0s, [-1, -1, -1, -1, -1.25]),
  ]

  for (allowed_drift, max_coast, rates) in cases {
    periods = [Period { ..today, allowed_drift }]
    expect rates_after(direction, readings, periods, Settings { ..office, max_coast }) == rates
  }
}

test "if several drives stop together, the earliest period's allowed drift ends the coast" {
  direction = each(Direction.all)
  readings: List<(Duration, Level)> = [(8h, 15), (10h, 21), (11h, 19)]
  strict_first = [period(8h, 9h, 21, 1), period(9h, 10h, 21, 3)]
  strict_last = [period(8h, 9h, 21, 3), period(9h, 10h, 21, 1)]
  expect rates_after(direction, readings, strict_first) == [-1, -1, -2]
  expect rates_after(direction, readings, strict_last) == [-1, -1, -1]
}

type FirstRate = Int where 60 <= it <= 240
type AllowedDrift = Int where 30 <= it <= 60
type Hours = Int where 1 <= it <= 8

test "however long a coast may be, an oven's early stop lasts and keeps within its drift" (
  direction: Direction,
  first_rate: FirstRate,
  allowed_drift: AllowedDrift,
  max_coast: Hours,
) {
  settings = Settings {
    ..oven,
    max_coast: 1h * max_coast,
    guessed_drift_rate: Quantity(first_rate),
  }

  var rig = Rig(settings, direction)
  for day in 0..3 {
    closing = 24h * day + 2h
    baking = [period(closing - 2h, closing, 220, Quantity(allowed_drift))]
    var level = 220.0, has_stopped = false
    for minute in 0..60 * (2 + max_coast) {
      time = 24h * day + 1m * minute
      measured = Quantity.from_float(level, :half_even) else panic("the level is small")
      is_off = rig.see(time, measured, baking).target is none
      if time <= closing { expect level >= F64(220 - allowed_drift) }
      if has_stopped or time == closing - 1m { expect is_off }
      has_stopped = is_off

      // It loses heat in proportion to how far it is from rest.
      if is_off { level -= F64(first_rate) / 60.0 * (level - 20.0) / 200.0 }
    }
  }
}

// A coast from 21 that lasts 57 hours, and ends at 02:00.
fn weekend(last_level: Level) -> Episode { coast(reading(2h - 57h, 21), reading(2h, last_level)) }

test "a weekend that ends within the tolerance of rest teaches nothing" {
  var rig = Rig(office, each(Direction.all))
  expect rig.record(weekend(each(15.1, 15.2))) == :came_to_rest
  expect rig.plan(2h, 16.5) == [(5h + 1m, 16h + 17m, :on_track)]
}

test "one that ends any further from rest is learned" {
  (last_level, rate): (Level, Quantity) = each((15.3, -0.1), (15.200001, -0.101755))
  var rig = Rig(office, each(Direction.all))
  expect rig.record(weekend(last_level)) == :learned
  expect rig.learner().coasting_rate(5) == rate
}

test "a rate that was learned near rest and saved is still used" {
  saved = `{"drives":{"samples":[]},"coasts":{"samples":[{"influence":5.000000,"rate":-0.103509}]},`
    + `"margin_micros":300000000}`
  expect Learner.resume(office, json.decode<Experience>(saved)).coasting_rate(5) == -0.103509
}
