// Drift slows as the level nears rest, so the slow end of a coast says little about an early stop.

import headstart { Controller, Direction, Level, Quantity, Settings }
import /src/helpers { period }
import ./mirror { Mirror }

const oven = Settings {
  max_lead: 3h,
  max_coast: 2h,
  resting_level: 20,
  guessed_drive_rate: 150,
  guessed_drift_rate: 240,
  tolerance: 2,
}

test "an oven's coast is measured until it has lasted long enough and lost its allowed drift" {
  mirror = Mirror { direction: each(Direction.all) }
  baking = [period(5h, 9h, 220, 50)]
  var controller = Controller(mirror.learner(oven))
  expect mirror.show(edit controller, 8h, 220, baking).target == mirror.level(220)

  steps: List<(Duration, Level, Quantity)> = [
    (8h + 53m, 220, -240),
    (9h, 192, -240),
    (9h + 7m, 168, -240),
    (9h + 8m, 165, -220),
    (10h + 53m, 48, -220),
  ]

  for (time, level, rate) in steps {
    expect mirror.show(edit controller, time, level, baking).target is none
    expect controller.learner.coasting_rate(5) == rate
  }
}
