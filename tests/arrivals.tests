// Whatever the schedule and the gaps between readings, a controller's margin follows its arrivals.

import headstart { Controller, Learner, Level, Quantity, Schedule, Settings }
import random
import /src/helpers { period, reading, room }

test "a start that falls between readings still teaches, though its period has begun" {
  schedule = Schedule([period(8h, 17h, 21)])
  var controller = Controller(Learner(Settings { ..room, guessed_drive_rate: 20 }))
  expect controller.observe(schedule, reading(7h + 30m, 15), is_overridden: false).target is none

  start = each(8h, 8h + 10m)
  expect controller.observe(schedule, reading(start, 15), is_overridden: false).target == 21
  _ = controller.observe(schedule, reading(start + 3h, 21), is_overridden: false)
  expect controller.learner.margin == 1h and controller.learner.driven_rate(5) == 2
}

test "being late for a period that was known in advance enlarges the margin" (seed: u32) {
  var dice = random.new(seed)
  var controller = Controller(Learner(Settings {
    ..room,
    max_lead: [0s, 5m, 1h, 4h][dice.below(4)],
    guessed_drive_rate: Quantity(1 + dice.below(30)),
  }))

  day = period(8h, 17h, Quantity(16 + dice.below(6)))
  schedule = Schedule([day])
  minutes_apart = [1, 7, 15, 30, 50, 60][dice.below(6)]
  var level: Level = 15, was_late = false
  for step in 0..14 * 60 / minutes_apart {
    now = reading(1m * minutes_apart * step, level)
    if now.at >= day.from and level < day.target { was_late = true }
    if controller.observe(schedule, now, is_overridden: false).target is some(target) {
      level = min(level + Quantity.units(50_000 * minutes_apart), target)
    }
  }

  if was_late { expect controller.learner.margin >= 15m }
}
