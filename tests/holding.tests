// A drive that loses ground may be at its target in time, and not be able to keep it.

import headstart { Controller, Direction, Episode, Learner, Level, Plan, Schedule, Settings }
import ./helpers/examples { at, office, period, today }
import ./helpers/mirror { Mirror }

// Yesterday's drive went from 19 to this level in two hours.
fn after_drive_to(mirror: Mirror, level: Level, settings: Settings = office) -> Learner {
  var learner = mirror.learner(settings)
  drive = Episode {
    activity: :driven(mirror.period(period(-16h, -7h, 21, 1))),
    first: mirror.reading(-20h, 19),
    last: mirror.reading(-18h, level),
    was_overridden: false,
  }

  expect learner.learn(drive) == :learned
  learner
}

fn plan_today(mirror: Mirror, learner: Learner, time: Duration, level: Level) -> Plan {
  learner.plan(Schedule([mirror.period(today)]), mirror.reading(time, level))[0]
}

test "a target that can't be held is reported, with the same start and stop" {
  mirror = Mirror { direction: each(Direction.all) }
  learner = after_drive_to(mirror, 18)
  expect learner.driven_rate(5) == -0.5

  (time, level, holds_until): (Duration, Level, Duration) =
    each((7h, 22, 10h), (9h, 21, 11h), (14h + 59m, 21, 16h + 59m), (9h, 20, 9h))
  plan = plan_today(mirror, learner, time, level)
  expect plan.start == at(time) and plan.stop == at(17h)
  expect plan.outlook == :wont_hold(at(holds_until))
}

test "a level that lasts until the end, comes to rest in time or loses nothing is on track" {
  mirror = Mirror { direction: each(Direction.all) }
  warm_at_rest = after_drive_to(mirror, 18, Settings { ..office, resting_level: 20 })
  expect plan_today(mirror, after_drive_to(mirror, 18), 15h, 21).outlook == :on_track
  expect plan_today(mirror, warm_at_rest, 9h, 21).outlook == :on_track
  expect plan_today(mirror, after_drive_to(mirror, 19), 9h, 21).outlook == :on_track
}

test "a target that isn't reached in the first place is out of reach" {
  mirror = Mirror { direction: each(Direction.all) }
  (time, level): (Duration, Level) = each((7h, 21), (9h, 19.9))
  expect plan_today(mirror, after_drive_to(mirror, 18), time, level).outlook == :out_of_reach
}

test "a level holds while it's within a tolerance that's larger than the allowed drift" {
  mirror = Mirror { direction: each(Direction.all) }
  learner = after_drive_to(mirror, 18, Settings { ..office, tolerance: 1.5 })
  expect plan_today(mirror, learner, 9h, 21).outlook == :wont_hold(at(12h))
}

test "a controller passes the warning on, and drives" {
  mirror = Mirror { direction: each(Direction.all) }
  var controller = Controller(after_drive_to(mirror, 18))
  advice = mirror.show(edit controller, 9h, 21)
  expect advice.target == mirror.level(21) and advice.plans[0].outlook == :wont_hold(at(11h))
}
