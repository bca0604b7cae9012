// Where a controller begins and finishes measuring a coast, and which coasts teach a rate.

import headstart {
  Controller, Direction, Episode, Learner, Level, Period, Quantity, Schedule, Settings,
}
import random
import ./helpers/examples { at, coast, office, period, reading, room, today }
import ./helpers/rig { Rig }

test "a coast is measured for as long as an early stop can last" {
  periods = [Period { ..today, allowed_drift: 4 }]
  var rig = Rig(room)
  rig.see_all([(12h, 21), (17h, 21), (18h, 19), (19h, 18)], periods)
  expect rig.learner().coasting_rate(5) == -1.5
}

test "with no early stops, a coast is measured for as long as a lead can last" {
  var rig = Rig(Settings { ..room, max_coast: 0s })
  rig.see_all([(12h, 21), (17h, 21), (18h, 19), (21h, 18)])
  expect rig.learner().coasting_rate(5) == -0.75
}

test "a coast is measured for long enough to teach, even if an early stop can't last that long" {
  settings =
    each(Settings { ..room, max_coast: 10m }, Settings { ..room, max_coast: 0s, max_lead: 10m })
  var rig = Rig(settings)
  rig.see_all([(12h, 21), (17h, 21), (17h + 10m, 20.5), (17h + 15m, 20.4)])
  expect rig.learner().coasting_rate(5) == -2.4
}

test "a coast ends when the next drive starts" {
  periods = [today, period(18h + 30m, 22h, 21)]
  var rig = Rig(room)
  _ = rig.see(12h, 21, periods)
  expect rig.see(17h, 21, periods).target is none
  expect rig.see(18h, 19, periods).target == 21
  expect rig.learner().coasting_rate(5) == -2
}

// Drift slows as the level nears rest, so the slow end of a coast says little about an early stop.
const oven = Settings {
  max_lead: 3h,
  max_coast: 2h,
  resting_level: 20,
  guessed_drive_rate: 150,
  guessed_drift_rate: 240,
  tolerance: 2,
}

test "an oven's coast is measured until it has lasted long enough and lost its allowed drift" {
  baking = [period(5h, 9h, 220, 50)]
  var rig = Rig(oven, each(Direction.all))
  expect rig.see(8h, 220, baking).target == 220

  steps: List<(Duration, Level, Quantity)> = [
    (8h + 53m, 220, -240),
    (9h, 192, -240),
    (9h + 7m, 168, -240),
    (9h + 8m, 165, -220),
    (10h + 53m, 48, -220),
  ]

  for (time, level, rate) in steps {
    expect rig.see(time, level, baking).target is none
    expect rig.learner().coasting_rate(5) == rate
  }
}

// The coasting rate after each reading.
fn rates_after(
  direction: Direction,
  readings: [(Duration, Level)],
  periods: [Period],
  settings: Settings = office,
) -> List<Quantity> {
  var rig = Rig(settings, direction), rates = List<Quantity>()
  for (time, level) in readings {
    _ = rig.see(time, level, periods)
    rates.push(rig.learner().coasting_rate(5))
  }

  rates
}

test "a coast that has lost exactly its allowed drift is still being measured" {
  readings: List<(Duration, Level)> = [
    (16h, 21),
    (16h + 17m, 21),
    (17h + 7m, 20),
    (17h + 57m, 19.5),
  ]
  expect rates_after(each(Direction.all), readings, [today]) == [-1, -1, -1, -0.9]
}

test "the allowed drift only ends a coast if there could be an early stop" {
  direction = each(Direction.all)
  readings: List<(Duration, Level)> = [(16h, 21), (17h, 21), (18h, 19), (19h, 18), (21h, 16)]
  cases: List<(Quantity, Duration, List<Quantity>)> = [
    (0, 2h, [-1, -1, -1, -1.5, -1.5]),
    (0.2, 2h, [-1, -1, -1, -1.5, -1.5]),
    (0.200001, 2h, [-1, -1, -2, -2, -2]),
    (1, 0s, [-1, -1, -1, -1, -1.25]),
  ]

  for (allowed_drift, max_coast, rates) in cases {
    periods = [Period { ..today, allowed_drift }]
    expect rates_after(direction, readings, periods, Settings { ..office, max_coast }) == rates
  }
}

test "if several drives stop together, the earliest period's allowed drift ends the coast" {
  direction = each(Direction.all)
  readings: List<(Duration, Level)> = [(8h, 15), (10h, 21), (11h, 19)]
  strict_first = [period(8h, 9h, 21, 1), period(9h, 10h, 21, 3)]
  strict_last = [period(8h, 9h, 21, 3), period(9h, 10h, 21, 1)]
  expect rates_after(direction, readings, strict_first) == [-1, -1, -2]
  expect rates_after(direction, readings, strict_last) == [-1, -1, -1]
}

type FirstRate = Int where 60 <= it <= 240
type AllowedDrift = Int where 30 <= it <= 60
type Hours = Int where 1 <= it <= 8

test "however long a coast may be, an oven's early stop lasts and keeps within its drift" (
  direction: Direction,
  first_rate: FirstRate,
  allowed_drift: AllowedDrift,
  max_coast: Hours,
) {
  settings = Settings {
    ..oven,
    max_coast: 1h * max_coast,
    guessed_drift_rate: Quantity(first_rate),
  }

  var rig = Rig(settings, direction)
  for day in 0..3 {
    closing = 24h * day + 2h
    baking = [period(closing - 2h, closing, 220, Quantity(allowed_drift))]
    var level = 220.0, has_stopped = false
    for minute in 0..60 * (2 + max_coast) {
      time = 24h * day + 1m * minute
      measured = Quantity.from_float(level, :half_even) else panic("the level is small")
      is_off = rig.see(time, measured, baking).target is none
      if time <= closing { expect level >= F64(220 - allowed_drift) }
      if has_stopped or time == closing - 1m { expect is_off }
      has_stopped = is_off

      // It loses heat in proportion to how far it is from rest.
      if is_off { level -= F64(first_rate) / 60.0 * (level - 20.0) / 200.0 }
    }
  }
}

test "time at rest, or held at a lower target, isn't counted as coasting" {
  floor: Level = each(15, 18)
  periods: List<Period> = if floor == 15 { [today] } else { [today, period(17h, 30h, 18)] }
  var rig = Rig(room)
  rig.see_all([(12h, 21), (17h, 21), (17h + 30m, 19), (19h, floor)], periods)
  expect rig.learner().coasting_rate(5) == -4
}

// A thermostat needn't hold the level exactly at its target, and holding it isn't coasting.
test "a level that's held just over its target after a changeover isn't coasting" {
  periods = [period(8h, 12h, 21), period(12h, 17h, 21, 1)]
  (tolerance, stop): (Quantity, Duration) = each((0, 16h + 10m), (0.2, 16h + 22m))
  var rig = Rig(Settings { ..room, tolerance })
  for hour in 11..=15 {
    advice = rig.see(1h * hour, 21.1, periods)
    expect advice.target == 21 and advice.plans.last()?.stop == at(stop)
  }

  expect rig.learner().coasting_rate(5) == -1
}

test "a coast ends when the level is held just over a lower target, or its setback" {
  day = period(8h, 17h, 21)
  has_evening = each(true, false)
  periods: List<Period> = if has_evening { [day, period(17h, 22h, 20)] } else { [day] }
  settings = Settings { ..room, resting_level: if has_evening { 15 } else { 20 } }
  var rig = Rig(settings)
  rig.see_all([(16h, 21.1), (17h, 21.1), (17h + 15m, 20.6), (19h, 20.1)], periods)
  expect rig.learner().coasting_rate(5) == -2
}

// One holds the level at a steady distance past its target. The other switches on and off on either
// side of it, within the tolerance.
type Thermostat = offset | cycling

const tick = 10m

test "whatever the thermostat and the schedule, the coasting rate that's learned is the true one" (
  seed: u32,
  direction: Direction,
  thermostat: Thermostat,
) {
  var dice = random.new(seed)
  sign = if direction is :up { 1 } else { -1 }
  (loss, error) = (1 + dice.below(3), dice.below(6))
  var controller = Controller(Learner(Settings {
    direction,
    max_lead: tick * dice.below(16),
    max_coast: tick * dice.below(16),
    resting_level: 0,
    guessed_drive_rate: 60,
    guessed_drift_rate: 30,
    tolerance: Quantity(if thermostat is :cycling { error } else { dice.below(3) }),
  }))

  // The last period is always followed by a long coast, so there's something to learn.
  var periods = List<Period>(), end = 0s
  for target in List.filled_by(8, _ => [3, 10, 20, 20, 22, 40][dice.below(6)]) + [100] {
    from = end + tick * [0, 0, 1, 20][dice.below(4)]
    end = from + tick * if target == 100 { 120 } else { 1 + dice.below(20) }
    periods.push(period(from, end, Quantity(sign * target), Quantity(dice.below(12))))
  }

  schedule = Schedule(periods)
  var height = error, is_on = false
  for step in 0..end / tick + 20 {
    now = reading(tick * step, Quantity(sign * height))
    target = controller.observe(schedule, now, is_overridden: false).target
    rate = controller.learner.coasting_rate(5)
    expect rate == -30 or rate == Quantity(-6 * loss)

    // With no target, the thermostat holds the resting level.
    setting = sign * (target else 0).units / 1_000_000
    match thermostat {
      :offset => height = max(height - loss, setting + error)
      :cycling => {
        is_on = height < setting + error and (is_on or height <= setting - error)
        height += if is_on { 1 } else { -loss }
      }
    }
  }

  expect controller.learner.coasting_rate(5) == Quantity(-6 * loss)
}

// A coast from 21 that lasts 57 hours, and ends at 02:00.
fn weekend(last_level: Level) -> Episode { coast(reading(2h - 57h, 21), reading(2h, last_level)) }

test "a weekend that ends within the tolerance of rest teaches nothing" {
  var rig = Rig(office, each(Direction.all))
  expect rig.record(weekend(each(15.1, 15.2))) == :came_to_rest
  expect rig.plan(2h, 16.5) == [(5h + 1m, 16h + 17m, :on_track)]
}

test "a weekend that ends further from rest than the tolerance is learned" {
  (last_level, rate): (Level, Quantity) = each((15.3, -0.1), (15.200001, -0.101755))
  var rig = Rig(office, each(Direction.all))
  expect rig.record(weekend(last_level)) == :learned
  expect rig.learner().coasting_rate(5) == rate
}
