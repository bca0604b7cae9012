// A controller's early arrivals shrink each margin no more than once in twelve hours.

import headstart { Controller, Direction, Level, Period }
import /src/helpers { heavy_office, period }
import ./mirror { Mirror }

const lessons: List<Period> = [
  period(8h, 9h, 21, 1),
  period(12h, 13h, 21, 1),
  period(20h, 21h, 21, 1),
]

// Yesterday's drive was an hour late, so both margins are an hour.
fn after_late_drive(mirror: Mirror) -> Controller {
  var learner = mirror.learner(heavy_office)
  _ = learner.learn(mirror.drive((6h, 15), (9h, 21), is_cold: false))
  Controller(learner)
}

test "a second early arrival only shrinks the margin once twelve hours have passed" {
  mirror = Mirror { direction: each(Direction.all) }
  var controller = after_late_drive(mirror)
  steps: List<(Duration, Level, Duration)> = [
    (4h + 6m, 15, 1h),
    (7h, 20.8, 57m),
    (10h + 30m, 19, 57m),
    (11h + 30m, 21, 57m),
    (17h + 15m, 17, 57m),
    (19h, 21, 54m + 9s),
  ]

  for (time, level, margin) in steps {
    _ = mirror.show(edit controller, time, level, lessons)
    expect controller.learner.margin == margin
  }
}
