// The start, the stop and the outlook that a learner gives each period.

import headstart { Learner, Level, Plan, Reading, Schedule, Settings }
import ./helpers/examples { at, coast, drive, period, reading, room, today }
import ./helpers/rig { Rig }

fn plan_today(latest: Reading, settings: Settings = room) -> Plan {
  Learner(settings).plan(Schedule([today]), latest)[0]
}

test "a start and a stop each leave the safety margin" {
  expect plan_today(reading(0h, 15))
    == Plan { period: today, start: at(4h + 50m), stop: at(16h + 10m), outlook: :on_track }
}

test "a warmer room starts later" {
  expect plan_today(reading(4h + 50m, 18)).start == at(5h + 50m)
  expect plan_today(reading(4h + 50m, 30)).start == at(7h + 50m)
}

test "a chiller's plan mirrors a heater's" {
  chiller = Settings { ..room, direction: :down, resting_level: 27 }
  time = each(0h, 5h, 7h, 12h)
  shortfall: Level = each(-2, 0.5, 3, 12)
  expect plan_today(reading(time, 21 + shortfall), chiller)
    == plan_today(reading(time, 21 - shortfall))
}

test "the maximum lead may use up the margin before the target is missed" {
  tight = plan_today(reading(0h, 13))
  expect tight.start == at(4h) and tight.outlook == :on_track
  expect plan_today(reading(0h, 11))
    == Plan { period: today, start: at(4h), stop: at(17h), outlook: :late(at(9h)) }
  expect plan_today(reading(0h, -5)).outlook == :out_of_reach
}

test "a start that's overdue is now" {
  overdue = plan_today(reading(7h, 15))
  expect overdue.start == at(7h) and overdue.outlook == :late(at(10h))
}

test "the tolerance shortens both the lead and the coast" {
  plan = plan_today(reading(0h, 15), Settings { ..room, tolerance: 0.5 })
  expect plan.start == at(5h + 5m) and plan.stop == at(16h + 40m)
}

test "a coast is limited by the settings, the allowed drift and the period" {
  schedule = Schedule([period(8h, 17h, 21, 5), period(32h, 41h, 21), period(56h, 57h, 21, 5)])
  plans = Learner(room).plan(schedule, reading(0h, 15))
  expect plans.map(plan => plan.stop) == [at(15h), at(41h), at(56h)]
}

test "during a period, a low level puts off the stop, and a high one doesn't bring it forward" {
  expect plan_today(reading(12h, 25)).stop == at(16h + 10m)
  expect plan_today(reading(12h, 20.5)).stop == at(16h + 40m)
  expect plan_today(reading(12h, 20)).outlook == :on_track
  expect plan_today(reading(12h, 19))
    == Plan { period: today, start: at(12h), stop: at(17h), outlook: :late(at(13h)) }
}

test "periods that have ended get no plan" {
  expect Learner(room).plan(Schedule([today]), reading(17h, 21)).is_empty()
  expect Learner(room).plan(Schedule([]), reading(0h, 21)).is_empty()
}

test "during a period, a level within the tolerance is on track with no allowed drift" {
  learner = Learner(Settings { ..room, tolerance: 0.5 })
  schedule = Schedule([period(8h, 17h, 21)])
  expect learner.plan(schedule, reading(12h, 20.5))[0].outlook == :on_track
  expect learner.plan(schedule, reading(12h, 20.4))[0].outlook == :late(at(12h + 3m))
}

test "a period builds on the one before it" {
  schedule = Schedule([period(8h, 17h, 21), period(17h, 22h, 25)])
  evening = Learner(room).plan(schedule, reading(0h, 15))[1]
  expect evening.start == at(14h + 50m) and evening.outlook == :on_track
}

test "a period counts only on the level that the one before has to keep" {
  (drift, tolerance): (Level, Level) = each((2, 0), (0, 2), (2, 1))
  schedule = Schedule([period(8h, 17h, 21, drift), period(17h, 22h, 25 + tolerance, 3)])
  evening = Learner(Settings { ..room, tolerance }).plan(schedule, reading(0h, 15))[1]
  expect evening.start == at(13h + 50m) and evening.outlook == :on_track
}

test "a period doesn't count on a level that the one before won't have reached" {
  schedule = Schedule([period(8h, 11h, 21), period(11h, 22h, 25)])
  plans = Learner(room).plan(schedule, reading(7h, 15))
  expect plans.map(plan => plan.outlook) == [:late(at(10h)), :late(at(12h))]
}

test "a late period is ready as soon as either the reading or the period before allows" {
  schedule = Schedule([period(8h, 17h, 21), period(17h, 23h, 31)])
  plans = Learner(room).plan(schedule, reading(0h, 15))
  expect plans[1].start == at(13h) and plans[1].outlook == :late(at(18h))
}

test "a period that's out of reach promises nothing to the next" {
  schedule = Schedule([period(8h, 9h, 30), period(9h, 17h, 30)])
  plans = Learner(room).plan(schedule, reading(0h, 15))
  expect plans.map(plan => plan.outlook) == [:out_of_reach, :late(at(12h + 30m))]
}

test "a demanding period may have to start before an easy one that comes first" {
  schedule = Schedule([period(7h, 8h, 16), period(8h, 17h, 21)])
  plans = Learner(room).plan(schedule, reading(0h, 15))
  expect plans.map(plan => plan.start) == [at(6h + 20m), at(4h + 50m)]
}

test "a period that's centuries away is planned from the resting level" {
  far = period(9_000_000h, 9_000_009h, 21)
  plan = Learner(room).plan(Schedule([far]), reading(0h, 21))[0]
  expect far.from - plan.start == 3h + 10m and plan.outlook == :on_track
}

test "a drive that loses ground gets the whole lead, and a warning" {
  var learner = Learner(room)
  _ = learner.learn(drive(reading(5h, 18), reading(7h, 17)))
  expect learner.plan(Schedule([today]), reading(0h, 18))
    == [Plan { period: today, start: at(4h), stop: at(17h), outlook: :out_of_reach }]
}

test "a level isn't expected to outlast a drive that loses ground faster than a coast does" {
  var learner = Learner(room)
  _ = learner.learn(drive(reading(5h, 22), reading(7h, 16), period(8h, 17h, 25)))
  expect learner.plan(Schedule([today]), reading(7h, 24))[0].outlook == :wont_hold(at(8h + 20m))
  expect learner.plan(Schedule([today]), reading(7h, 23.9))[0].outlook == :out_of_reach
}

test "a drive that makes no headway gets no early stop, and promises nothing to the next period" {
  var learner = Learner(room)
  _ = learner.learn(drive(reading(5h, 18), reading(7h, 18)))
  plans = learner.plan(Schedule([today, period(17h, 20h, 18)]), reading(12h, 21))
  expect plans[0].outlook == :on_track and plans[0].stop == at(17h)
  expect plans[1].outlook == :out_of_reach
}

test "a level that gains while it coasts is only trusted to stay where it is" {
  var learner = Learner(room)
  _ = learner.learn(coast(reading(15h, 21), reading(17h, 23)))
  expect learner.plan(Schedule([today]), reading(0h, 19))
    == [Plan { period: today, start: at(6h + 50m), stop: at(15h), outlook: :on_track }]
}

test "with no lead allowed, the drive starts with the period and the miss is announced" {
  plans = Rig(Settings { ..room, max_lead: 0s }).plan(0h, 15, [period(8h, 17h, 21)])
  expect plans == [(8h, 17h, :late(at(11h)))]
}
