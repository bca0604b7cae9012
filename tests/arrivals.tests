// Whatever the schedule and the gaps between readings, a controller's margin follows its arrivals.

import headstart { Controller, Learner, Schedule, Settings }
import /src/helpers { period, reading, room }

test "a start that falls between readings still teaches, though its period has begun" {
  schedule = Schedule([period(8h, 17h, 21)])
  var controller = Controller(Learner(Settings { ..room, guessed_drive_rate: 20 }))
  expect controller.observe(schedule, reading(7h + 30m, 15), is_overridden: false).target is none

  start = each(8h, 8h + 10m)
  expect controller.observe(schedule, reading(start, 15), is_overridden: false).target == 21
  _ = controller.observe(schedule, reading(start + 3h, 21), is_overridden: false)
  expect controller.learner.margin == 1h and controller.learner.driven_rate(5) == 2
}
