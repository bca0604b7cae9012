// A drive that loses ground may be at its target in time, and not be able to keep it.

import headstart { Direction, Level, Outlook, Settings }
import ./helpers/examples { at, drive, office, reading }
import ./helpers/rig { Rig }

// Yesterday's drive went from 19 to this level in two hours.
fn after_drive_to(direction: Direction, level: Level, settings: Settings = office) -> Rig {
  var rig = Rig(settings, direction)
  expect rig.record(drive(reading(4h, 19), reading(6h, level))) == :learned
  rig
}

fn Rig.outlook(self, time: Duration, level: Level) -> Outlook { @plan(time, level)[0].2 }

test "a target that can't be held is reported, with the same start and stop" {
  direction = each(Direction.all)
  rig = after_drive_to(direction, 18)
  expect rig.learner().driven_rate(5) == -0.5

  (time, level, holds_until): (Duration, Level, Duration) =
    each((7h, 22, 10h), (9h, 21, 11h), (14h + 59m, 21, 16h + 59m), (9h, 20, 9h))
  expect rig.plan(time, level) == [(time, 17h, :wont_hold(at(holds_until)))]
}

test "a level that lasts until the end, comes to rest in time or loses nothing is on track" {
  direction = each(Direction.all)
  warm_at_rest = after_drive_to(direction, 18, Settings { ..office, resting_level: 20 })
  expect after_drive_to(direction, 18).outlook(15h, 21) == :on_track
  expect warm_at_rest.outlook(9h, 21) == :on_track
  expect after_drive_to(direction, 19).outlook(9h, 21) == :on_track
}

test "a target that isn't reached in the first place is out of reach" {
  direction = each(Direction.all)
  (time, level): (Duration, Level) = each((7h, 21), (9h, 19.9))
  expect after_drive_to(direction, 18).outlook(time, level) == :out_of_reach
}

test "a level holds while it's within a tolerance that's larger than the allowed drift" {
  direction = each(Direction.all)
  rig = after_drive_to(direction, 18, Settings { ..office, tolerance: 1.5 })
  expect rig.outlook(9h, 21) == :wont_hold(at(12h))
}

test "a controller warns of a target that won't hold, and drives" {
  direction = each(Direction.all)
  var rig = after_drive_to(direction, 18)
  advice = rig.see(9h, 21)
  expect advice.target == 21 and advice.plans[0].outlook == :wont_hold(at(11h))
}
