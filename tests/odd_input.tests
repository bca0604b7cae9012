import headstart { Direction, Learner, Period, Quantity, Reading, Schedule, Settings }
import ./helpers/examples { at, drive, period, room }
import ./helpers/rig { Rig }

type Hours = Int where -2 <= it <= 4
type Degrees = Int where 14 <= it <= 23
data Step { wait: Hours, level: Degrees, is_overridden: Bool }

test "an episode is only learned if neither end of it, nor anything between, was overridden" (
  steps: List<Step>,
) {
  periods = List.filled_by(20, i => period(3h + 8h * i, 6h + 8h * i, 21, 2))

  // At least every other reading is overridden, so every episode is touched by an override.
  var rig = Rig(Settings { ..room, min_margin: 5m }), time = 0s, is_overridden = true
  for step in steps {
    time += 1h * step.wait
    is_overridden = step.is_overridden or not is_overridden
    _ = rig.see(time, Quantity(step.level), periods, is_overridden)
  }

  expect rig.ordinary() == (2, 5m) and rig.learner().coasting_rate(5) == -1
}

test "the ends of every range can be learned from and planned for" {
  top: Quantity = 1_000_000_000_000
  forever = Duration.from_ms(Int.max_value())
  (dawn, dusk) = (Moment.epoch() - forever, Moment.epoch() + forever)
  direction = each(Direction.all)
  target = if direction is :up { top } else { -top }
  var learner = Learner(Settings {
    direction,
    max_lead: forever,
    max_coast: forever,
    resting_level: -target,
    guessed_drive_rate: top,
    guessed_drift_rate: each(top, 0.000001),
    min_margin: 0s,
    max_margin: forever,
  })

  due = Period { from: dusk - 1us, until: dusk, target, allowed_drift: top }
  first = Reading { at: dawn, level: -target, influence: top }
  plan = learner.plan(Schedule([due]), first)[0]
  expect plan.start == due.from - 2h and plan.outlook == :on_track

  last = Reading { at: dusk, level: target, influence: top }
  expect learner.learn(drive(first, last, due)) == :learned
  slower = learner.plan(Schedule([due]), first)[0]
  expect slower.start == dawn and slower.outlook == :out_of_reach
}

test "with no lead allowed, the drive starts with the period and the miss is announced" {
  plans = Rig(Settings { ..room, max_lead: 0s }).plan(0h, 15, [period(8h, 17h, 21)])
  expect plans == [(8h, 17h, :late(at(11h)))]
}
