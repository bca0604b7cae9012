// Which of a controller's drives are cold.

import headstart { Controller, Direction, Level, Period, Quantity, Rate, Schedule, Settings }
import random
import ./helpers/examples { heavy_office, marked, office, period, reading, split_day, today }
import ./helpers/memory { Memory }
import ./helpers/rig { Rig }
import ./helpers/mirror { Mirror, cold, ordinary }

test "a drive that begins during a cold one is cold" {
  mirror = Mirror { direction: each(Direction.all) }
  var controller = Controller(mirror.learner(heavy_office))
  steps: List<(Duration, Level, Rate, Duration)> = [
    (5h + 1m, 15, 2, 5m),
    (7h + 1m, 17, 2, 5m),
    (9h + 1m, 19, 1, 68m + 30s),
    (10h + 1m, 21, 1, 163m + 45s),
  ]

  for (time, level, rate, margin) in steps {
    expect mirror.show(edit controller, time, level, split_day).target == mirror.level(21)
    expect cold(controller.learner) == (rate, margin) and ordinary(controller.learner) == (2, 5m)
  }
}

test "a drive that begins with a cold one is cold, whichever period comes first" {
  mirror = Mirror { direction: each(Direction.all) }
  periods = each(split_day, [period(8h, 9h, 21, 1), marked(period(9h, 17h, 21, 1))])
  var controller = Controller(mirror.learner(heavy_office))
  _ = mirror.show(edit controller, 7h, 15, periods)
  _ = mirror.show(edit controller, 8h, 16, periods)
  _ = mirror.show(edit controller, 13h, 21, periods)
  expect cold(controller.learner) == (1, 3h) and ordinary(controller.learner) == (2, 5m)
}

test "a cold drive for an ordinary period makes the next cold too" {
  mirror = Mirror { direction: each(Direction.all) }
  periods = [marked(period(8h, 9h, 21)), period(9h, 12h, 21), period(12h, 17h, 22)]
  var controller = Controller(mirror.learner(heavy_office))
  steps: List<(Duration, Level)> = [
    (6h, 15),
    (7h, 16),
    (9h, 18),
    (11h + 30m, 20.5),
    (12h, 21),
    (13h, 22),
  ]
  for (time, level) in steps { _ = mirror.show(edit controller, time, level, periods) }
  expect cold(controller.learner) == (1, 3h) and ordinary(controller.learner) == (2, 5m)
}

test "a drive that begins just as the cold one ends is ordinary" {
  mirror = Mirror { direction: each(Direction.all) }
  periods = [marked(period(8h, 9h, 21)), period(9h, 17h, 22)]
  var controller = Controller(mirror.learner(heavy_office))
  steps: List<(Duration, Level)> = [(5h + 1m, 15), (7h + 1m, 18), (9h + 1m, 21), (9h + 21m, 22)]
  for (time, level) in steps { _ = mirror.show(edit controller, time, level, periods) }
  expect cold(controller.learner) == (1.5, 68m + 30s)
  expect ordinary(controller.learner) == (3, 28m + 30s)
}

test "a drive that began before the cold one stays ordinary" {
  mirror = Mirror { direction: each(Direction.all) }
  periods = [marked(period(8h, 9h, 17)), period(9h, 17h, 21)]
  var controller = Controller(mirror.learner(heavy_office))
  steps: List<(Duration, Level)> = [(6h + 30m, 15), (8h, 16.5), (8h + 30m, 17), (12h + 30m, 21)]
  for (time, level) in steps { _ = mirror.show(edit controller, time, level, periods) }
  expect ordinary(controller.learner) == (1, 1h)
}

test "a cold drive that was overridden teaches nothing, and still makes the next cold" {
  mirror = Mirror { direction: each(Direction.all) }
  var controller = Controller(mirror.learner(heavy_office))
  _ = mirror.show(edit controller, 5h + 1m, 15, split_day)
  schedule = Schedule(split_day.map(booked => mirror.period(booked)))
  _ = controller.observe(schedule, mirror.reading(5h + 30m, 15), is_overridden: true)
  _ = mirror.show(edit controller, 7h, 15, split_day)
  _ = mirror.show(edit controller, 9h, 21, split_day)
  expect Memory(controller.learner).cold_drives.samples.map(drive => drive.rate) == [3]
  expect cold(controller.learner) == (2, 5m) and ordinary(controller.learner) == (2, 5m)
}

test "changing a mark ends one drive, and begins one of the other kind" {
  mirror = Mirror { direction: each(Direction.all) }
  var controller = Controller(mirror.learner(heavy_office))
  _ = mirror.show(edit controller, 5h + 30m, 15, [marked(today)])
  _ = mirror.show(edit controller, 6h + 30m, 16, [today])
  _ = mirror.show(edit controller, 7h + 30m, 21, [today])
  expect cold(controller.learner) == (1, 5m) and ordinary(controller.learner) == (5, 5m)
}

// An earlier cold drive gained a degree an hour, and was just in time.
fn after_cold_drive(mirror: Mirror) -> Controller {
  var learner = mirror.learner(heavy_office)
  _ = learner.learn(mirror.drive((2h, 15), (8h, 21), is_cold: true))
  Controller(learner)
}

test "a brief override doesn't let a cold warm-up spoil the ordinary rate and margin" {
  mirror = Mirror { direction: each(Direction.all) }
  (is_overridden, cold_margin) = each((true, 137m + 30s), (false, 156m + 15s))
  periods = [marked(period(8h, 9h, 18, 1)), period(9h, 17h, 21, 1)]
  var controller = after_cold_drive(mirror)
  _ = mirror.show(edit controller, 5h + 10m, 15, periods)
  _ = mirror.show(edit controller, 5h + 40m, 15.5, periods, is_overridden)
  steps: List<(Duration, Level)> = [(7h + 10m, 17), (8h + 10m, 18), (11h + 10m, 21)]
  for (time, level) in steps { _ = mirror.show(edit controller, time, level, periods) }
  expect ordinary(controller.learner) == (2, 5m) and cold(controller.learner) == (1, cold_margin)
}

test "overrides never change which drives are cold" (seed: u32, direction: Direction) {
  var dice = random.new(seed)
  mirror = Mirror { direction }
  var bookings = List<Period>(), end = 4h, target: Level = 16
  for _ in 0..12 {
    from = end
    end += 20m * (1 + dice.below(6))
    target += Quantity(dice.below(3))
    bookings.push(Period { ..period(from, end, target), is_cold_start: dice.below(3) == 0 })
  }

  // The margins are fixed and the guess is right, so both controllers give the same advice.
  settings = Settings { ..office, guessed_drive_rate: 1.2, min_margin: 1h, min_episode: 0s }
  var left_alone = Controller(mirror.learner(settings)), disturbed = copy left_alone
  schedule = Schedule(bookings.map(booked => mirror.period(booked)))
  var level: Level = 15
  for step in 0..=end / 10m {
    // Each drive can be told by its influence.
    now = reading(10m * step, mirror.level(level), Quantity(dice.below(1_000_000_000)))
    advice = left_alone.observe(schedule, now, is_overridden: false)
    expect disturbed.observe(schedule, now, is_overridden: dice.below(8) == 0) == advice
    if advice.target is some(wanted) and level < mirror.level(wanted) { level += 0.2 }
  }

  (one, other) = (Memory(left_alone.learner), Memory(disturbed.learner))
  expect not one.cold_drives.samples.any(drive => other.drives.samples.has(drive))
  expect not one.drives.samples.any(drive => other.cold_drives.samples.has(drive))
}

test "a cold drive doesn't make the next cold once the clock has been set back" {
  (is_set_back, rate, margin): (Bool, Rate, Duration) = each((true, 1, 1h), (false, 2, 5m))
  var rig = Rig(heavy_office, each(Direction.all))
  _ = rig.see(5h + 30m, 15, split_day)
  if is_set_back { _ = rig.see(5h + 10m, 15, split_day) }
  rig.see_all([(8h, 16), (10h, 18), (13h, 21)], split_day)
  expect rig.ordinary() == (rate, margin)
}
