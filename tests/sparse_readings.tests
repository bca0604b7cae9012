// A drive arrives at some time between two readings, and is then held at its target. The time that
// it's held for says nothing about its rate.

import headstart { Controller, Direction, Learner, Level, Settings }
import /src/helpers { at, heavy_office, period, workday }
import ./mirror { Mirror, ordinary }

test "a top-up between two readings doesn't halve the rate" {
  mirror = Mirror { direction: each(Direction.all) }
  settings = Settings { ..heavy_office, max_lead: 4h, start_step: 15m }
  periods = [period(8h, 12h, 21, 1), period(12h, 17h, 21, 1), workday(1)]
  var controller = Controller(mirror.learner(settings))
  steps: List<(Duration, Level)> = [
    (5h, 15),
    (8h, 21),
    (11h + 30m, 21),
    (11h + 45m, 20.75),
    (12h, 21),
  ]
  for (time, level) in steps { _ = mirror.show(edit controller, time, level, periods) }
  plan = mirror.show(edit controller, 24h, 15, periods).plans[0]
  expect controller.learner.driven_rate(5) == 2
  expect plan.outlook == :on_track and plan.start == at(24h + 5h)
}

// What's learned from 15 at 05:01, and then these readings.
fn after(mirror: Mirror, steps: [(Duration, Level)]) -> Learner {
  var controller = Controller(mirror.learner(heavy_office))
  _ = mirror.show(edit controller, 5h + 1m, 15)
  for (time, level) in steps { _ = mirror.show(edit controller, time, level) }
  controller.learner
}

test "an arrival is measured to the reading before, if that's faster" {
  mirror = Mirror { direction: each(Direction.all) }
  expect ordinary(after(mirror, [(6h + 31m, 19.5), (7h + 31m, 21)])) == (3, 5m)
  expect ordinary(after(mirror, [(7h + 1m, 18), (9h + 1m, 21)])) == (1.5, 1h)
  expect ordinary(after(mirror, [(7h + 1m, 16), (9h + 1m, 21)])) == (1.5, 1h)
}

test "with no reading in between, only a rate that's faster than expected is learned" {
  mirror = Mirror { direction: each(Direction.all) }
  expect ordinary(after(mirror, [(7h + 1m, 21)])) == (3, 5m)
  expect ordinary(after(mirror, [(9h + 1m, 21)])) == (2, 1h)
}

test "an episode that's recorded by hand is taken at its word" {
  mirror = Mirror { direction: each(Direction.all) }
  var learner = mirror.learner(heavy_office)
  _ = learner.learn(mirror.drive((5h + 1m, 15), (9h + 1m, 21), is_cold: false))
  expect ordinary(learner) == (1.5, 1h)
}
