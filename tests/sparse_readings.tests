// A drive arrives at some time between two readings, and is then held at its target. The time that
// it's held for says nothing about its rate.

import headstart { Controller, Direction, Learner, Level, Period, Quantity, Schedule, Settings }
import random
import ./helpers/examples { at, heavy_office, marked, period, reading, today, workday }
import ./helpers/memory { Memory }
import ./helpers/rig { Rig }
import ./helpers/mirror { Mirror, ordinary }

test "a top-up between two readings doesn't halve the rate" {
  mirror = Mirror { direction: each(Direction.all) }
  settings = Settings { ..heavy_office, max_lead: 4h, start_step: 15m }
  periods = [period(8h, 12h, 21, 1), period(12h, 17h, 21, 1), workday(1)]
  var controller = Controller(mirror.learner(settings))
  steps: List<(Duration, Level)> = [
    (5h, 15),
    (8h, 21),
    (11h + 30m, 21),
    (11h + 45m, 20.75),
    (12h, 21),
  ]
  for (time, level) in steps { _ = mirror.show(edit controller, time, level, periods) }
  plan = mirror.show(edit controller, 24h, 15, periods).plans[0]
  expect controller.learner.driven_rate(5) == 2
  expect plan.outlook == :on_track and plan.start == at(24h + 5h)
}

// What's learned from 15 at 05:01, and then these readings.
fn after(mirror: Mirror, steps: [(Duration, Level)]) -> Learner {
  var controller = Controller(mirror.learner(heavy_office))
  _ = mirror.show(edit controller, 5h + 1m, 15)
  for (time, level) in steps { _ = mirror.show(edit controller, time, level) }
  controller.learner
}

test "an arrival is measured to the reading before, if that's faster" {
  mirror = Mirror { direction: each(Direction.all) }
  expect ordinary(after(mirror, [(6h + 31m, 19.5), (7h + 31m, 21)])) == (3, 5m)
  expect ordinary(after(mirror, [(7h + 1m, 18), (9h + 1m, 21)])) == (1.5, 1h)
  expect ordinary(after(mirror, [(7h + 1m, 16), (9h + 1m, 21)])) == (1.5, 1h)
}

test "with no reading in between, only a rate that's faster than expected is learned" {
  mirror = Mirror { direction: each(Direction.all) }
  expect ordinary(after(mirror, [(7h + 1m, 21)])) == (3, 5m)
  expect ordinary(after(mirror, [(9h + 1m, 21)])) == (2, 1h)
}

test "a reading that's under the shortest episode into a drive is as good as none" {
  mirror = Mirror { direction: each(Direction.all) }
  expect ordinary(after(mirror, [(5h + 16m, 16), (9h + 1m, 21)])) == (4, 1h)
  expect ordinary(after(mirror, [(5h + 16m - 1us, 16), (9h + 1m, 21)])) == (2, 1h)
  expect ordinary(after(mirror, [(5h + 16m - 1us, 16), (7h + 1m, 21)])) == (3, 5m)
}

test "a cold drive only has to be faster than the cold rate" {
  mirror = Mirror { direction: each(Direction.all) }
  var learner = mirror.learner(heavy_office)
  _ = learner.learn(mirror.slow_drive())
  var controller = Controller(learner)
  _ = mirror.show(edit controller, 4h, 15, [marked(today)])
  _ = mirror.show(edit controller, 8h, 21, [marked(today)])
  expect Memory(controller.learner).cold_drives.samples.map(drive => drive.rate) == [1, 1.5]
}

test "an episode that's recorded by hand is taken at its word" {
  mirror = Mirror { direction: each(Direction.all) }
  var learner = mirror.learner(heavy_office)
  _ = learner.learn(mirror.drive((5h + 1m, 15), (9h + 1m, 21), is_cold: false))
  expect ordinary(learner) == (1.5, 1h)
}

test "a room that warms at just the guessed rate never teaches another, however it's read" (
  seed: u32,
  direction: Direction,
) {
  var dice = random.new(seed)
  mirror = Mirror { direction }
  gain = 10_000 * (1 + dice.below(9))  // The level is in millionths, and this is a minute's worth.
  rate = Quantity.units(60 * gain)
  var controller = Controller(mirror.learner(Settings {
    ..heavy_office,
    guessed_drive_rate: rate,
    max_lead: 1h * dice.below(9),
    min_episode: [0s, 15m, 1h][dice.below(3)],
    start_step: [0s, 15m][dice.below(2)],
  }))

  var periods = List<Period>(), end = 4h
  for _ in 0..16 {
    from = end + 15m * [0, 0, 2, 30][dice.below(4)]
    end = from + 15m * (1 + dice.below(16))
    booked = period(from, end, Quantity(17 + dice.below(6)), Quantity(dice.below(3)))
    periods.push(Period { ..booked, is_cold_start: dice.below(4) == 0 })
  }

  // The thermostat settles at its target, or within the tolerance of it.
  error = 100_000 * (dice.below(5) - 2)
  longest_gap = [5, 30, 120, 600][dice.below(4)]
  var time = 0s, level = 15_000_000
  while time < end {
    schedule = Schedule(periods.filter(_ => dice.below(50) > 0).map(due => mirror.period(due)))
    now = reading(time, mirror.level(Quantity.units(level)), Quantity(dice.below(10)))
    target = controller.observe(schedule, now, is_overridden: false).target
    expect controller.learner.driven_rate(now.influence) == rate
    expect controller.learner.cold_rate(now.influence) == rate

    minutes = dice.below(longest_gap + 1)
    setting = if target is some(wanted) { mirror.level(wanted).units + error } else { 15_000_000 }
    level = max(level - 15_000 * minutes, min(level + gain * minutes, setting))
    time += 1m * minutes
  }
}

test "a reading at the same time as a drive's first is as good as none, with no shortest episode" {
  (time, rate): (Duration, Quantity) = each((5h + 1m, 2), (5h + 11m, 3))
  var rig = Rig(Settings { ..heavy_office, min_episode: 0s }, each(Direction.all))
  rig.see_all([(5h + 1m, 15), (time, 15.5), (9h + 1m, 21)])
  expect rig.ordinary() == (rate, 1h)
}
