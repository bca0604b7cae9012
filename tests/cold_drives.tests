// Which of a controller's drives are cold.

import headstart { Direction, Level, Period, Quantity, Rate, Settings }
import random
import ./helpers/examples { drive, heavy_office, marked, office, period, reading, split_day, today }
import ./helpers/memory { Memory }
import ./helpers/rig { Rig }

test "a drive that begins during a cold one is cold" {
  var rig = Rig(heavy_office, each(Direction.all))
  steps: List<(Duration, Level, Rate, Duration)> = [
    (5h + 1m, 15, 2, 5m),
    (7h + 1m, 17, 2, 5m),
    (9h + 1m, 19, 1, 68m + 30s),
    (10h + 1m, 21, 1, 163m + 45s),
  ]

  for (time, level, rate, margin) in steps {
    expect rig.see(time, level, split_day).target == 21
    expect rig.cold() == (rate, margin) and rig.ordinary() == (2, 5m)
  }
}

test "a drive that begins with a cold one is cold, whichever period comes first" {
  periods = each(split_day, [period(8h, 9h, 21, 1), marked(period(9h, 17h, 21, 1))])
  var rig = Rig(heavy_office, each(Direction.all))
  rig.see_all([(7h, 15), (8h, 16), (13h, 21)], periods)
  expect rig.cold() == (1, 3h) and rig.ordinary() == (2, 5m)
}

test "a cold drive for an ordinary period makes the next cold too" {
  periods = [marked(period(8h, 9h, 21)), period(9h, 12h, 21), period(12h, 17h, 22)]
  var rig = Rig(heavy_office, each(Direction.all))
  rig.see_all([(6h, 15), (7h, 16), (9h, 18), (11h + 30m, 20.5), (12h, 21), (13h, 22)], periods)
  expect rig.cold() == (1, 3h) and rig.ordinary() == (2, 5m)
}

test "a drive that begins just as the cold one ends is ordinary" {
  periods = [marked(period(8h, 9h, 21)), period(9h, 17h, 22)]
  var rig = Rig(heavy_office, each(Direction.all))
  rig.see_all([(5h + 1m, 15), (7h + 1m, 18), (9h + 1m, 21), (9h + 21m, 22)], periods)
  expect rig.cold() == (1.5, 68m + 30s)
  expect rig.ordinary() == (3, 28m + 30s)
}

test "a drive that began before the cold one stays ordinary" {
  periods = [marked(period(8h, 9h, 17)), period(9h, 17h, 21)]
  var rig = Rig(heavy_office, each(Direction.all))
  rig.see_all([(6h + 30m, 15), (8h, 16.5), (8h + 30m, 17), (12h + 30m, 21)], periods)
  expect rig.ordinary() == (1, 1h)
}

test "a cold drive that was overridden teaches nothing, and still makes the next cold" {
  var rig = Rig(heavy_office, each(Direction.all))
  _ = rig.see(5h + 1m, 15, split_day)
  _ = rig.see(5h + 30m, 15, split_day, is_overridden: true)
  rig.see_all([(7h, 15), (9h, 21)], split_day)
  expect Memory(rig.learner()).cold_drives.samples.map(sample => sample.rate) == [3]
  expect rig.cold() == (2, 5m) and rig.ordinary() == (2, 5m)
}

test "changing a mark ends one drive, and begins one of the other kind" {
  var rig = Rig(heavy_office, each(Direction.all))
  _ = rig.see(5h + 30m, 15, [marked(today)])
  rig.see_all([(6h + 30m, 16), (7h + 30m, 21)])
  expect rig.cold() == (1, 5m) and rig.ordinary() == (5, 5m)
}

// An earlier cold drive gained a degree an hour, and was just in time.
fn after_cold_drive(direction: Direction) -> Rig {
  var rig = Rig(heavy_office, direction)
  _ = rig.record(drive(reading(2h, 15), reading(8h, 21), marked(today)))
  rig
}

test "a brief override doesn't let a cold warm-up spoil the ordinary rate and margin" {
  (is_overridden, cold_margin) = each((true, 137m + 30s), (false, 156m + 15s))
  periods = [marked(period(8h, 9h, 18, 1)), period(9h, 17h, 21, 1)]
  var rig = after_cold_drive(each(Direction.all))
  _ = rig.see(5h + 10m, 15, periods)
  _ = rig.see(5h + 40m, 15.5, periods, is_overridden)
  rig.see_all([(7h + 10m, 17), (8h + 10m, 18), (11h + 10m, 21)], periods)
  expect rig.ordinary() == (2, 5m) and rig.cold() == (1, cold_margin)
}

test "overrides never change which drives are cold" (seed: u32, direction: Direction) {
  var dice = random.new(seed)
  var bookings = List<Period>(), end = 4h, target: Level = 16
  for _ in 0..12 {
    from = end
    end += 20m * (1 + dice.below(6))
    target += Quantity(dice.below(3))
    bookings.push(Period { ..period(from, end, target), is_cold_start: dice.below(3) == 0 })
  }

  // The margins are fixed and the guess is right, so both controllers give the same advice.
  settings = Settings { ..office, guessed_drive_rate: 1.2, min_margin: 1h, min_episode: 0s }
  var left_alone = Rig(settings, direction), disturbed = copy left_alone
  var level: Level = 15
  for step in 0..=end / 10m {
    // Each drive can be told by its influence.
    (time, influence) = (10m * step, Quantity(dice.below(1_000_000_000)))
    advice = left_alone.see(time, level, bookings, influence: influence)
    expect disturbed.see(time, level, bookings, dice.below(8) == 0, influence) == advice
    if advice.target is some(wanted) and level < wanted { level += 0.2 }
  }

  (one, other) = (Memory(left_alone.learner()), Memory(disturbed.learner()))
  expect not one.cold_drives.samples.any(sample => other.drives.samples.has(sample))
  expect not one.drives.samples.any(sample => other.cold_drives.samples.has(sample))
}

test "a cold drive doesn't make the next cold once the clock has been set back" {
  (is_set_back, rate, margin): (Bool, Rate, Duration) = each((true, 1, 1h), (false, 2, 5m))
  var rig = Rig(heavy_office, each(Direction.all))
  _ = rig.see(5h + 30m, 15, split_day)
  if is_set_back { _ = rig.see(5h + 10m, 15, split_day) }
  rig.see_all([(8h, 16), (10h, 18), (13h, 21)], split_day)
  expect rig.ordinary() == (rate, margin)
}
