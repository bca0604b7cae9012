// Nothing overflows with the largest and smallest values that the types allow.

import headstart { Direction, Learner, Period, Quantity, Reading, Schedule, Settings }
import ./helpers/examples { drive }

test "the ends of every range can be learned from and planned for" {
  top: Quantity = 1_000_000_000_000
  forever = Duration.from_ms(Int.max_value())
  (dawn, dusk) = (Moment.epoch() - forever, Moment.epoch() + forever)
  direction = each(Direction.all)
  target = if direction is :up { top } else { -top }
  var learner = Learner(Settings {
    direction,
    max_lead: forever,
    max_coast: forever,
    resting_level: -target,
    guessed_drive_rate: top,
    guessed_drift_rate: each(top, 0.000001),
    min_margin: 0s,
    max_margin: forever,
  })

  due = Period { from: dusk - 1us, until: dusk, target, allowed_drift: top }
  first = Reading { at: dawn, level: -target, influence: top }
  plan = learner.plan(Schedule([due]), first)[0]
  expect plan.start == due.from - 2h and plan.outlook == :on_track

  last = Reading { at: dusk, level: target, influence: top }
  expect learner.learn(drive(first, last, due)) == :learned
  slower = learner.plan(Schedule([due]), first)[0]
  expect slower.start == dawn and slower.outlook == :out_of_reach
}
