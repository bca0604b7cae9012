// What a controller advises as it follows its plans, and when it gives up a coast.

import headstart { Direction, Level, Period, Settings }
import ./helpers/examples { at, office, period, room, today }
import ./helpers/rig { Rig }

test "a day is waited for, driven, held and left to coast" {
  var rig = Rig(room)
  expect rig.see(4h + 49m, 15).target is none
  expect rig.see(4h + 50m, 15).target == 21
  expect rig.see(7h + 50m, 21).target == 21
  expect rig.see(16h + 9m, 21).target == 21
  expect rig.see(16h + 10m, 21).target is none
  expect rig.see(17h, 19).target is none
}

test "a drive that's ahead of its plan isn't switched off again" {
  var rig = Rig(room)
  expect rig.see(5h, 15).target == 21
  expect rig.see(5h + 10m, 19).target == 21
}

test "the most demanding of two targets is driven" {
  var rig = Rig(room, each(Direction.all))
  expect rig.see(7h, 18, [period(6h, 8h, 18), today]).target == 21
}

test "a start that's due is obeyed while two other periods are under way" {
  periods = [period(6h, 7h, 17), period(7h, 8h, 18), today]
  var rig = Rig(room)
  expect rig.see(5h, 15, periods[..1]).target == 17
  expect rig.see(5h + 30m, 15, periods[..2]).target == 18
  expect rig.see(5h + 31m, 15, periods).target == 21
}

test "an edited period is planned afresh" {
  var rig = Rig(room)
  expect rig.see(5h, 15).target == 21
  expect rig.see(5h + 10m, 19, [Period { ..today, until: at(18h) }]).target is none
}

test "neither an override nor a repeated time switches a drive off" {
  (time, is_overridden) = each((5h, false), (5h + 10m, true))
  var rig = Rig(room)
  expect rig.see(5h, 15).target == 21
  expect rig.see(time, 19, [today], is_overridden).target == 21
}

test "a period that's taken off the schedule is no longer driven" {
  var rig = Rig(room)
  expect rig.see(5h, 15).target == 21
  expect rig.see(6h, 17, []).target is none
}

test "a clock that's set back doesn't leave the drive on before its lead" {
  var rig = Rig(room)
  expect rig.see(5h, 15).target == 21
  expect rig.see(3h, 15).target is none
}

test "a miss is reported before the drive starts" {
  var rig = Rig(room)
  advice = rig.see(0h, 11)
  expect advice.target is none and advice.plans[0].outlook == :late(at(9h))
}

test "every period's warning is passed on, however bad or far off it is" {
  periods = [today, period(32h, 41h, 21), period(56h, 65h, 25), period(80h, 81h, 40)]
  var rig = Rig(room)
  advice = rig.see(0h, 15, periods, is_overridden: each(false, true))
  expect advice.plans.map(plan => plan.outlook)
    == [:on_track, :on_track, :late(at(57h)), :out_of_reach]
}

test "a coast is only given up if it's heading too far, and isn't tried again" {
  var rig = Rig(room)
  expect rig.see(16h + 10m, 21).target is none
  expect rig.see(16h + 20m, 20.7).target is none
  expect rig.see(16h + 21m, each(20.6, 19.9)).target == 21
  expect rig.see(16h + 55m, 21).target == 21
}

test "a coast that's predicted to go too far is given up until the period ends" {
  var rig = Rig(office, each(Direction.all))
  steps: List<(Duration, Level, Level?)> = [
    (16h, 21, 21),
    (16h + 17m, 21, none),
    (16h + 30m, 20.1, 21),
    (16h + 55m, 20.9, 21),
  ]
  for (time, level, target) in steps {
    advice = rig.see(time, level)
    expect advice.target == target
    expect advice.plans[0].outlook == :on_track
  }
}

// Whether a coast that began at 16:17 goes on after a reading at 16:30.
fn keeps_coasting(direction: Direction, level: Level, settings: Settings = office) -> Bool {
  var rig = Rig(settings, direction)
  _ = rig.see(16h, 21)
  expect rig.see(16h + 17m, 21).target is none
  rig.see(16h + 30m, level).target is none
}

test "a coast may use up its margin, and end exactly on the allowed drift" {
  direction = each(Direction.all)
  expect keeps_coasting(direction, 20.5)
  expect not keeps_coasting(direction, 20.499999)
}

test "a coast goes on if the level will come to rest within the allowed drift" {
  direction = each(Direction.all)
  expect keeps_coasting(direction, 20.1, Settings { ..office, resting_level: 20 })
  expect not keeps_coasting(direction, 20.1, Settings { ..office, resting_level: 19.999999 })
}
