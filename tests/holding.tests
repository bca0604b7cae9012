// A drive that loses ground may be at its target in time, and not be able to keep it.

import headstart { Direction, Episode, Learner, Level, Plan, Schedule, Settings }
import /src/helpers { at, office, period, today }
import ./mirror { Mirror }

// Yesterday's drive went from 19 to this level in two hours.
fn after_drive_to(mirror: Mirror, level: Level, settings: Settings = office) -> Learner {
  var learner = mirror.learner(settings)
  drive = Episode {
    activity: :driven(mirror.period(period(-16h, -7h, 21, 1))),
    first: mirror.reading(-20h, 19),
    last: mirror.reading(-18h, level),
    was_overridden: false,
  }

  expect learner.learn(drive) == :learned
  learner
}

fn plan_today(mirror: Mirror, learner: Learner, time: Duration, level: Level) -> Plan {
  learner.plan(Schedule([mirror.period(today)]), mirror.reading(time, level))[0]
}

test "a target that can't be held is reported, with the same start and stop" {
  mirror = Mirror { direction: each(Direction.all) }
  learner = after_drive_to(mirror, 18)
  expect learner.driven_rate(5) == -0.5

  (time, level): (Duration, Level) = each((7h, 22), (9h, 21), (14h + 59m, 21))
  plan = plan_today(mirror, learner, time, level)
  expect plan.start == at(time) and plan.stop == at(17h)
  expect plan.outlook is not :on_track
}
