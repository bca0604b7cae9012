// Which drives a controller times, and what rate it learns from each.

import headstart { Direction, Learner, Level, Period, Quantity, Rate, Settings }
import random
import ./helpers/examples {
  at, drive, heavy_office, marked, period, reading, room, slow_drive, today, workday,
}
import ./helpers/memory { Memory }
import ./helpers/rig { Rig }

test "a drive is learned when it arrives" {
  var rig = Rig(room)
  rig.see_all([(5h, 15), (8h, 20.4)])
  expect rig.learner() == Learner(room)
  rig.see_all([(8h + 20m, 21), (9h, 20), (12h, 21)])
  expect rig.learner().driven_rate(5) == 1.8 and rig.learner().margin == 35m
}

test "a drive that begins while another period is driven is learned" {
  periods = [period(3h, 8h, 18), today]
  var rig = Rig(room)
  expect rig.see(4h, 18, periods).target == 18
  expect rig.see(6h + 20m, 18, periods).target == 21
  rig.see_all([(7h + 20m, 19.5), (8h + 20m, 21)], periods)
  expect rig.learner().driven_rate(5) == 1.5 and rig.learner().margin == 35m
}

test "a drive that never arrives is learned when its period ends" {
  var rig = Rig(room)
  rig.see_all([(5h, 15), (17h, 18)])
  expect rig.learner().driven_rate(5) == 0.25 and rig.learner().margin == 1h
}

test "being switched on during a period isn't a late arrival" {
  var rig = Rig(room)
  expect rig.see(each(8h, 10h), 15).target == 21
  _ = rig.see(14h, 21)
  expect rig.learner() == Learner(room)
}

test "a period that's added or edited once it has begun isn't a late arrival" {
  var rig = Rig(room)
  known: List<Period> = if each(true, false) { [] } else { [Period { ..today, target: 15 }] }
  _ = rig.see(7h + 59m, 15, known)
  expect rig.see(each(8h, 10h), 15).target == 21
  _ = rig.see(14h, 21)
  expect rig.learner() == Learner(room)
}

test "a start that falls between readings still teaches, though its period has begun" {
  periods = [period(8h, 17h, 21)]
  var rig = Rig(Settings { ..room, guessed_drive_rate: 20 })
  expect rig.see(7h + 30m, 15, periods).target is none

  start = each(8h, 8h + 10m)
  expect rig.see(start, 15, periods).target == 21
  rig.see_all([(start + 1h, 17), (start + 3h, 21)], periods)
  expect rig.ordinary() == (2, 1h)
}

// A drive arrives at some time between two readings, and is then held at its target. The time that
// it's held for says nothing about its rate.
test "a top-up between two readings doesn't halve the rate" {
  settings = Settings { ..heavy_office, max_lead: 4h, start_step: 15m }
  periods = [period(8h, 12h, 21, 1), period(12h, 17h, 21, 1), workday(1)]
  var rig = Rig(settings, each(Direction.all))
  rig.see_all([(5h, 15), (8h, 21), (11h + 30m, 21), (11h + 45m, 20.75), (12h, 21)], periods)
  plan = rig.see(24h, 15, periods).plans[0]
  expect rig.learner().driven_rate(5) == 2
  expect plan.outlook == :on_track and plan.start == at(24h + 5h)
}

// The rate and the margin that are learned from 15 at 05:01, and then these readings.
fn learned_from(direction: Direction, readings: [(Duration, Level)]) -> (Rate, Duration) {
  var rig = Rig(heavy_office, direction)
  _ = rig.see(5h + 1m, 15)
  rig.see_all(readings)
  rig.ordinary()
}

test "an arrival is measured to the reading before, if that's faster" {
  direction = each(Direction.all)
  expect learned_from(direction, [(6h + 31m, 19.5), (7h + 31m, 21)]) == (3, 5m)
  expect learned_from(direction, [(7h + 1m, 18), (9h + 1m, 21)]) == (1.5, 1h)
  expect learned_from(direction, [(7h + 1m, 16), (9h + 1m, 21)]) == (1.5, 1h)
}

test "with no reading in between, only a rate that's faster than expected is learned" {
  direction = each(Direction.all)
  expect learned_from(direction, [(7h + 1m, 21)]) == (3, 5m)
  expect learned_from(direction, [(9h + 1m, 21)]) == (2, 1h)
}

test "a reading that's under the shortest episode into a drive is as good as none" {
  direction = each(Direction.all)
  expect learned_from(direction, [(5h + 16m, 16), (9h + 1m, 21)]) == (4, 1h)
  expect learned_from(direction, [(5h + 16m - 1us, 16), (9h + 1m, 21)]) == (2, 1h)
  expect learned_from(direction, [(5h + 16m - 1us, 16), (7h + 1m, 21)]) == (3, 5m)
}

test "with no reading in between, a cold drive is learned if it's faster than the cold rate" {
  var rig = Rig(heavy_office, each(Direction.all))
  _ = rig.record(slow_drive(marked(today)))
  rig.see_all([(4h, 15), (8h, 21)], [marked(today)])
  expect Memory(rig.learner()).cold_drives.samples.map(sample => sample.rate) == [1, 1.5]
}

test "a drive that's recorded by hand is measured from its first reading to its last" {
  var rig = Rig(heavy_office, each(Direction.all))
  _ = rig.record(drive(reading(5h + 1m, 15), reading(9h + 1m, 21)))
  expect rig.ordinary() == (1.5, 1h)
}

test "a room that warms at just the guessed rate never teaches another, however it's read" (
  seed: u32,
  direction: Direction,
) {
  var dice = random.new(seed)
  gain = 10_000 * (1 + dice.below(9))  // The level is in millionths, and this is a minute's worth.
  rate = Quantity.units(60 * gain)
  settings = Settings {
    ..heavy_office,
    guessed_drive_rate: rate,
    max_lead: 1h * dice.below(9),
    min_episode: [0s, 15m, 1h][dice.below(3)],
    start_step: [0s, 15m][dice.below(2)],
  }

  var rig = Rig(settings, direction)

  var periods = List<Period>(), end = 4h
  for _ in 0..16 {
    from = end + 15m * [0, 0, 2, 30][dice.below(4)]
    end = from + 15m * (1 + dice.below(16))
    booked = period(from, end, Quantity(17 + dice.below(6)), Quantity(dice.below(3)))
    periods.push(Period { ..booked, is_cold_start: dice.below(4) == 0 })
  }

  // The thermostat settles at its target, or within the tolerance of it.
  error = 100_000 * (dice.below(5) - 2)
  longest_gap = [5, 30, 120, 600][dice.below(4)]
  var time = 0s, level = 15_000_000
  while time < end {
    booked = periods.filter(_ => dice.below(50) > 0)
    influence = Quantity(dice.below(10))
    target = rig.see(time, Quantity.units(level), booked, influence: influence).target
    expect rig.learner().driven_rate(influence) == rate
    expect rig.learner().cold_rate(influence) == rate

    minutes = dice.below(longest_gap + 1)
    setting = if target is some(wanted) { wanted.units + error } else { 15_000_000 }
    level = max(level - 15_000 * minutes, min(level + gain * minutes, setting))
    time += 1m * minutes
  }
}

test "a reading at the same time as a drive's first is as good as none, with no shortest episode" {
  (time, rate): (Duration, Quantity) = each((5h + 1m, 2), (5h + 11m, 3))
  var rig = Rig(Settings { ..heavy_office, min_episode: 0s }, each(Direction.all))
  rig.see_all([(5h + 1m, 15), (time, 15.5), (9h + 1m, 21)])
  expect rig.ordinary() == (rate, 1h)
}
