import headstart {
  Controller, Direction, Episode, Learner, Period, Quantity, Reading, Schedule, Settings,
}

const room = Settings {
  max_lead: 4h,
  max_coast: 2h,
  resting_level: 15,
  guessed_drive_rate: 2,
  guessed_drift_rate: 1,
}

type Hours = Int where -2 <= it <= 4
type Degrees = Int where 14 <= it <= 23
data Step { wait: Hours, level: Degrees, is_overridden: Bool }

test "an episode is only learned if neither end of it, nor anything between, was overridden" (
  steps: List<Step>,
) {
  start = Moment.epoch()
  schedule = Schedule(List.filled_by(20, i => {
    Period { from: start + 3h + 8h * i, until: start + 6h + 8h * i, target: 21, allowed_drift: 2 }
  }))

  // At least every other reading is overridden, so every episode is touched by an override.
  var controller = Controller(Learner(room)), now = start, is_overridden = true
  for step in steps {
    now += 1h * step.wait
    is_overridden = step.is_overridden or not is_overridden
    reading = Reading { at: now, level: Quantity(step.level), influence: 5 }
    _ = controller.observe(schedule, reading, is_overridden)
  }

  expect controller.learner.driven_rate(5) == 2 and controller.learner.coasting_rate(5) == -1
  expect controller.learner.margin == 5m
}

test "the ends of every range can be learned from and planned for" {
  top: Quantity = 1_000_000_000_000
  forever = Duration.from_ms(Int.max_value())
  (dawn, dusk) = (Moment.epoch() - forever, Moment.epoch() + forever)
  direction = each(Direction.all)
  target = if direction is :up { top } else { -top }
  var learner = Learner(Settings {
    direction,
    max_lead: forever,
    max_coast: forever,
    resting_level: -target,
    guessed_drive_rate: top,
    guessed_drift_rate: each(top, 0.000001),
    min_margin: 0s,
    max_margin: forever,
  })

  period = Period { from: dusk - 1us, until: dusk, target, allowed_drift: top }
  first = Reading { at: dawn, level: -target, influence: top }
  plan = learner.plan(Schedule([period]), first)[0]
  expect plan.start == period.from - 2h and plan.outlook == :on_track

  last = Reading { at: dusk, level: target, influence: top }
  episode = Episode { activity: :driven(period), first, last, was_overridden: false }
  expect learner.learn(episode) == :learned
  slower = learner.plan(Schedule([period]), first)[0]
  expect slower.start == dawn and slower.outlook == :out_of_reach
}

test "with no lead allowed, the drive starts with the period and the miss is announced" {
  midnight = Moment.epoch()
  period = Period { from: midnight + 8h, until: midnight + 17h, target: 21 }
  reading = Reading { at: midnight, level: 15, influence: 5 }
  plan = Learner(Settings { ..room, max_lead: 0s }).plan(Schedule([period]), reading)[0]
  expect plan.start == period.from and plan.outlook == :late(midnight + 11h)
}
