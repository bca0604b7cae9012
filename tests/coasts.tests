// A coast is given up as soon as it's predicted to go too far, and no sooner.

import headstart { Direction, Level, Settings }
import ./helpers/examples { office }
import ./helpers/rig { Rig }

test "a coast that's predicted to go too far is given up until the period ends" {
  var rig = Rig(office, each(Direction.all))
  steps: List<(Duration, Level, Level?)> = [
    (16h, 21, 21),
    (16h + 17m, 21, none),
    (16h + 30m, 20.1, 21),
    (16h + 55m, 20.9, 21),
  ]
  for (time, level, target) in steps {
    advice = rig.see(time, level)
    expect advice.target == target
    expect advice.plans[0].outlook == :on_track
  }
}

// Whether a coast that began at 16:17 goes on after a reading at 16:30.
fn keeps_coasting(direction: Direction, level: Level, settings: Settings = office) -> Bool {
  var rig = Rig(settings, direction)
  _ = rig.see(16h, 21)
  expect rig.see(16h + 17m, 21).target is none
  rig.see(16h + 30m, level).target is none
}

test "a coast may use up its margin, and end exactly on the allowed drift" {
  direction = each(Direction.all)
  expect keeps_coasting(direction, 20.5)
  expect not keeps_coasting(direction, 20.499999)
}

test "a coast goes on if the level will come to rest within the allowed drift" {
  direction = each(Direction.all)
  expect keeps_coasting(direction, 20.1, Settings { ..office, resting_level: 20 })
  expect not keeps_coasting(direction, 20.1, Settings { ..office, resting_level: 19.999999 })
}
