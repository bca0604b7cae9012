// An override, or a clock that's set back, spoils the episodes that are under way.

import headstart { Learner, Level, Quantity, Settings }
import ./helpers/examples { period, room, today }
import ./helpers/rig { Rig }

test "an override at any point of a drive or a coast spoils all of it" {
  driving: List<(Duration, Level)> = [(5h, 15), (6h, 16), (7h, 17), (9h, 21), (10h, 21)]
  coasting: List<(Duration, Level)> = [
    (17h, 21),
    (17h + 30m, 20.5),
    (18h, 20),
    (19h, 17),
    (23h, 16),
  ]
  is_drive = each(true, false)
  overridden_step = each(0..4)
  var rig = Rig(room)
  if not is_drive { _ = rig.see(12h, 21) }
  for step, (time, level) in if is_drive { driving } else { coasting } {
    _ = rig.see(time, level, [today], step == overridden_step)
  }

  expect rig.learner() == Learner(room)
}

test "an episode isn't timed across a clock that was set back" {
  var rig = Rig(room)
  rig.see_all([(5h, 15), (7h, 17), (6h, 17), (7h, 21)])
  expect rig.learner() == Learner(room)
}

test "after the clock is set back, a drive at the same hour is a new warm-up" {
  var rig = Rig(room)
  rig.see_all([(5h, 15), (7h, 21), (0h, 15), (6h, 15), (8h, 18), (10h, 21)])
  expect rig.learner().driven_rate(5) == 1.5
}

type Hours = Int where -2 <= it <= 4
type Degrees = Int where 14 <= it <= 23
data Step { wait: Hours, level: Degrees, is_overridden: Bool }

test "an episode is only learned if neither end of it, nor anything between, was overridden" (
  steps: List<Step>,
) {
  periods = List.filled_by(20, i => period(3h + 8h * i, 6h + 8h * i, 21, 2))

  // At least every other reading is overridden, so every episode is touched by an override.
  var rig = Rig(Settings { ..room, min_margin: 5m }), time = 0s, is_overridden = true
  for step in steps {
    time += 1h * step.wait
    is_overridden = step.is_overridden or not is_overridden
    _ = rig.see(time, Quantity(step.level), periods, is_overridden)
  }

  expect rig.ordinary() == (2, 5m) and rig.learner().coasting_rate(5) == -1
}
