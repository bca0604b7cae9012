// A thermostat needn't hold the level exactly at its target, and holding it isn't coasting.

import headstart { Controller, Learner, Schedule, Settings }
import /src/helpers { at, period, reading, room }

test "a level that's held just over its target after a changeover isn't coasting" {
  schedule = Schedule([period(8h, 12h, 21), period(12h, 17h, 21, 1)])
  var controller = Controller(Learner(Settings { ..room, tolerance: each(0, 0.2) }))
  for hour in 11..=15 {
    advice = controller.observe(schedule, reading(1h * hour, 21.1), is_overridden: false)
    expect advice.target == 21 and advice.plans.last()?.stop == at(16h + 10m)
  }

  expect controller.learner.coasting_rate(5) == -1
}

test "a coast ends when the level is held just over a lower target, or its setback" {
  day = period(8h, 17h, 21)
  has_evening = each(true, false)
  schedule = if has_evening { Schedule([day, period(17h, 22h, 20)]) } else { Schedule([day]) }
  settings = Settings { ..room, resting_level: if has_evening { 15 } else { 20 } }
  var controller = Controller(Learner(settings))
  for now in [
    reading(16h, 21.1),
    reading(17h, 21.1),
    reading(17h + 15m, 20.6),
    reading(19h, 20.1),
  ] {
    _ = controller.observe(schedule, now, is_overridden: false)
  }

  expect controller.learner.coasting_rate(5) == -2
}
