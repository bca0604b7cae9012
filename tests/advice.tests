// What a controller advises as it follows its plans, and when it gives up a coast.

import headstart { Direction, Learner, Level, Period, Settings }
import ./helpers/examples { at, office, period, room, today }
import ./helpers/rig { Rig }

test "a day is waited for, driven, held and left to coast" {
  var rig = Rig(room)
  expect rig.see(4h + 49m, 15).target is none
  expect rig.see(4h + 50m, 15).target == 21
  expect rig.see(7h + 50m, 21).target == 21
  expect rig.see(16h + 9m, 21).target == 21
  expect rig.see(16h + 10m, 21).target is none
  expect rig.see(17h, 19).target is none
}

test "a drive that's ahead of its plan isn't switched off again" {
  var rig = Rig(room)
  expect rig.see(5h, 15).target == 21
  expect rig.see(5h + 10m, 19).target == 21
}

test "the most demanding of two targets is driven" {
  var rig = Rig(room, each(Direction.all))
  expect rig.see(7h, 18, [period(6h, 8h, 18), today]).target == 21
}

test "a start that's due is obeyed while two other periods are under way" {
  periods = [period(6h, 7h, 17), period(7h, 8h, 18), today]
  var rig = Rig(room)
  expect rig.see(5h, 15, periods[..1]).target == 17
  expect rig.see(5h + 30m, 15, periods[..2]).target == 18
  expect rig.see(5h + 31m, 15, periods).target == 21
}

test "an edited period is planned afresh" {
  var rig = Rig(room)
  expect rig.see(5h, 15).target == 21
  expect rig.see(5h + 10m, 19, [Period { ..today, until: at(18h) }]).target is none
}

test "neither an override nor a repeated time switches a drive off" {
  (time, is_overridden) = each((5h, false), (5h + 10m, true))
  var rig = Rig(room)
  expect rig.see(5h, 15).target == 21
  expect rig.see(time, 19, [today], is_overridden).target == 21
}

test "a period that's taken off the schedule is no longer driven" {
  var rig = Rig(room)
  expect rig.see(5h, 15).target == 21
  expect rig.see(6h, 17, []).target is none
}

test "a clock that's set back doesn't leave the drive on before its lead" {
  var rig = Rig(room)
  expect rig.see(5h, 15).target == 21
  expect rig.see(3h, 15).target is none
}

test "a miss is reported before the drive starts" {
  var rig = Rig(room)
  advice = rig.see(0h, 11)
  expect advice.target is none and advice.plans[0].outlook == :late(at(9h))
}

test "every period's warning is passed on, however bad or far off it is" {
  periods = [today, period(32h, 41h, 21), period(56h, 65h, 25), period(80h, 81h, 40)]
  var rig = Rig(room)
  advice = rig.see(0h, 15, periods, is_overridden: each(false, true))
  expect advice.plans.map(plan => plan.outlook)
    == [:on_track, :on_track, :late(at(57h)), :out_of_reach]
}

test "a drive is learned when it arrives" {
  var rig = Rig(room)
  rig.see_all([(5h, 15), (8h, 20.4)])
  expect rig.learner() == Learner(room)
  rig.see_all([(8h + 20m, 21), (9h, 20), (12h, 21)])
  expect rig.learner().driven_rate(5) == 1.8 and rig.learner().margin == 35m
}

test "a drive that begins while another period is driven is learned" {
  periods = [period(3h, 8h, 18), today]
  var rig = Rig(room)
  expect rig.see(4h, 18, periods).target == 18
  expect rig.see(6h + 20m, 18, periods).target == 21
  rig.see_all([(7h + 20m, 19.5), (8h + 20m, 21)], periods)
  expect rig.learner().driven_rate(5) == 1.5 and rig.learner().margin == 35m
}

test "two drives that begin and arrive together both count" {
  periods = [period(7h, 8h, 21), today]
  var rig = Rig(Settings { ..room, max_margin: 4h })
  rig.see_all([(6h, 15), (8h + 10m, 21)], periods)
  expect rig.learner().margin == 2h + 17m + 30s  // It was 70 minutes late, and then 10.
}

test "a drive that never arrives is learned when its period ends" {
  var rig = Rig(room)
  rig.see_all([(5h, 15), (17h, 18)])
  expect rig.learner().driven_rate(5) == 0.25 and rig.learner().margin == 1h
}

test "being switched on during a period isn't a late arrival" {
  var rig = Rig(room)
  expect rig.see(each(8h, 10h), 15).target == 21
  _ = rig.see(14h, 21)
  expect rig.learner() == Learner(room)
}

test "nor is a period that's added or edited once it has begun" {
  var rig = Rig(room)
  known: List<Period> = if each(true, false) { [] } else { [Period { ..today, target: 15 }] }
  _ = rig.see(7h + 59m, 15, known)
  expect rig.see(each(8h, 10h), 15).target == 21
  _ = rig.see(14h, 21)
  expect rig.learner() == Learner(room)
}

test "an override at any point of a drive or a coast spoils all of it" {
  driving: List<(Duration, Level)> = [(5h, 15), (6h, 16), (7h, 17), (9h, 21), (10h, 21)]
  coasting: List<(Duration, Level)> = [
    (17h, 21),
    (17h + 30m, 20.5),
    (18h, 20),
    (19h, 17),
    (23h, 16),
  ]
  is_drive = each(true, false)
  overridden_step = each(0..4)
  var rig = Rig(room)
  if not is_drive { _ = rig.see(12h, 21) }
  for step, (time, level) in if is_drive { driving } else { coasting } {
    _ = rig.see(time, level, [today], step == overridden_step)
  }

  expect rig.learner() == Learner(room)
}

test "an episode isn't timed across a clock that was set back" {
  var rig = Rig(room)
  rig.see_all([(5h, 15), (7h, 17), (6h, 17), (7h, 21)])
  expect rig.learner() == Learner(room)
}

test "after the clock is set back, a drive at the same hour is a new warm-up" {
  var rig = Rig(room)
  rig.see_all([(5h, 15), (7h, 21), (0h, 15), (6h, 15), (8h, 18), (10h, 21)])
  expect rig.learner().driven_rate(5) == 1.5
}

test "a drive whose warm-up has taught already still counts as an early arrival" {
  periods = [period(7h, 7h + 10m, 21), today]
  var rig = Rig(room)
  rig.see_all([(5h + 10m, 15), (7h + 10m, 20)], periods)
  expect rig.learner().driven_rate(5) == 2.5 and rig.learner().margin == 25m
  _ = rig.see(7h + 40m, 21, periods)
  expect rig.learner().driven_rate(5) == 2.5 and rig.learner().margin == 24m
}

test "a coast is only given up if it's heading too far, and isn't tried again" {
  var rig = Rig(room)
  expect rig.see(16h + 10m, 21).target is none
  expect rig.see(16h + 20m, 20.7).target is none
  expect rig.see(16h + 21m, each(20.6, 19.9)).target == 21
  expect rig.see(16h + 55m, 21).target == 21
}

test "a coast that's predicted to go too far is given up until the period ends" {
  var rig = Rig(office, each(Direction.all))
  steps: List<(Duration, Level, Level?)> = [
    (16h, 21, 21),
    (16h + 17m, 21, none),
    (16h + 30m, 20.1, 21),
    (16h + 55m, 20.9, 21),
  ]
  for (time, level, target) in steps {
    advice = rig.see(time, level)
    expect advice.target == target
    expect advice.plans[0].outlook == :on_track
  }
}

// Whether a coast that began at 16:17 goes on after a reading at 16:30.
fn keeps_coasting(direction: Direction, level: Level, settings: Settings = office) -> Bool {
  var rig = Rig(settings, direction)
  _ = rig.see(16h, 21)
  expect rig.see(16h + 17m, 21).target is none
  rig.see(16h + 30m, level).target is none
}

test "a coast may use up its margin, and end exactly on the allowed drift" {
  direction = each(Direction.all)
  expect keeps_coasting(direction, 20.5)
  expect not keeps_coasting(direction, 20.499999)
}

test "a coast goes on if the level will come to rest within the allowed drift" {
  direction = each(Direction.all)
  expect keeps_coasting(direction, 20.1, Settings { ..office, resting_level: 20 })
  expect not keeps_coasting(direction, 20.1, Settings { ..office, resting_level: 19.999999 })
}
