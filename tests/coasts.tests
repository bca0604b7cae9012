// A coast is given up as soon as it's predicted to go too far, and no sooner.

import headstart { Controller, Direction, Level }
import ./mirror { Mirror }

test "a coast that's predicted to go too far is given up until the period ends" {
  mirror = Mirror { direction: each(Direction.all) }
  var controller = Controller(mirror.learner())
  steps: List<(Duration, Level, Level?)> = [
    (16h, 21, 21),
    (16h + 17m, 21, none),
    (16h + 30m, 20.1, 21),
    (16h + 55m, 20.9, 21),
  ]
  for (time, level, target) in steps {
    advice = mirror.show(edit controller, time, level)
    expect advice.target == target.map(wanted => mirror.level(wanted))
    expect advice.plans[0].outlook == :on_track
  }
}
