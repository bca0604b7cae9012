import /tests/helpers/examples { at, period, reading, room }
import ./settings { Settings }

const day = period(8h, 17h, 21, 1)

fn Controller.see(edit self, time: Duration, level: Level, periods: [Period] = [day]) -> Level? {
  @observe(Schedule(periods), reading(time, level), is_overridden: false).target
}

test "a day is waited for, driven, held and left to coast" {
  var controller = Controller(Learner(room))
  expect controller.see(4h + 49m, 15) is none
  expect controller.see(4h + 50m, 15) == 21
  expect controller.see(7h + 50m, 21) == 21
  expect controller.see(16h + 9m, 21) == 21
  expect controller.see(16h + 10m, 21) is none
  expect controller.see(17h, 19) is none
}

test "a drive that's ahead of its plan isn't switched off again" {
  var controller = Controller(Learner(room))
  expect controller.see(5h, 15) == 21
  expect controller.see(5h + 10m, 19) == 21
}

test "a coast is only given up if it's heading too far, and isn't tried again" {
  var controller = Controller(Learner(room))
  expect controller.see(16h + 10m, 21) is none
  expect controller.see(16h + 20m, 20.7) is none
  expect controller.see(16h + 21m, each(20.6, 19.9)) == 21
  expect controller.see(16h + 55m, 21) == 21
}

test "the most demanding of two targets is driven" {
  var heater = Controller(Learner(room))
  expect heater.see(7h, 18, [period(6h, 8h, 18), day]) == 21
  var chiller = Controller(Learner(Settings { ..room, direction: :down, resting_level: 30 }))
  expect chiller.see(7h, 24, [period(6h, 8h, 24), day]) == 21
}

test "a start that's due is obeyed while two other periods are under way" {
  periods = [period(6h, 7h, 17), period(7h, 8h, 18), day]
  var controller = Controller(Learner(room))
  expect controller.see(5h, 15, periods[..1]) == 17
  expect controller.see(5h + 30m, 15, periods[..2]) == 18
  expect controller.see(5h + 31m, 15, periods) == 21
}

test "an edited period is planned afresh" {
  var controller = Controller(Learner(room))
  expect controller.see(5h, 15) == 21
  expect controller.see(5h + 10m, 19, [Period { ..day, until: at(18h) }]) is none
}

test "neither an override nor a repeated time switches a drive off" {
  (time, is_overridden) = each((5h, false), (5h + 10m, true))
  var controller = Controller(Learner(room))
  expect controller.see(5h, 15) == 21
  expect controller.observe(Schedule([day]), reading(time, 19), is_overridden).target == 21
}

test "a period that's taken off the schedule is no longer driven" {
  var controller = Controller(Learner(room))
  expect controller.see(5h, 15) == 21
  expect controller.see(6h, 17, []) is none
}

test "a clock that's set back doesn't leave the drive on before its lead" {
  var controller = Controller(Learner(room))
  expect controller.see(5h, 15) == 21
  expect controller.see(3h, 15) is none
}

test "a miss is reported before the drive starts" {
  var controller = Controller(Learner(room))
  advice = controller.observe(Schedule([day]), reading(0h, 11), is_overridden: false)
  expect advice.target is none and advice.plans[0].outlook == :late(at(9h))
}

test "every period's warning is passed on, however bad or far off it is" {
  periods = [day, period(32h, 41h, 21), period(56h, 65h, 25), period(80h, 81h, 40)]
  var controller = Controller(Learner(room))
  advice = controller.observe(Schedule(periods), reading(0h, 15), is_overridden: each(false, true))
  expect advice.plans.map(plan => plan.outlook)
    == [:on_track, :on_track, :late(at(57h)), :out_of_reach]
}

test "a drive is learned when it arrives" {
  var controller = Controller(Learner(room))
  _ = controller.see(5h, 15)
  _ = controller.see(8h, 20.4)
  expect controller.learner == Learner(room)
  _ = controller.see(8h + 20m, 21)
  _ = controller.see(9h, 20)
  _ = controller.see(12h, 21)
  expect controller.learner.driven_rate(5) == 1.8 and controller.learner.margin == 35m
}

test "a drive that begins while another period is driven is learned" {
  periods = [period(3h, 8h, 18), day]
  var controller = Controller(Learner(room))
  expect controller.see(4h, 18, periods) == 18
  expect controller.see(6h + 20m, 18, periods) == 21
  _ = controller.see(7h + 20m, 19.5, periods)
  _ = controller.see(8h + 20m, 21, periods)
  expect controller.learner.driven_rate(5) == 1.5 and controller.learner.margin == 35m
}

test "two drives that begin and arrive together both count" {
  periods = [period(7h, 8h, 21), day]
  var controller = Controller(Learner(Settings { ..room, max_margin: 4h }))
  _ = controller.see(6h, 15, periods)
  _ = controller.see(8h + 10m, 21, periods)
  expect controller.learner.margin == 2h + 17m + 30s  // It was 70 minutes late, and then 10.
}

test "a drive that never arrives is learned when its period ends" {
  var controller = Controller(Learner(room))
  _ = controller.see(5h, 15)
  _ = controller.see(17h, 18)
  expect controller.learner.driven_rate(5) == 0.25 and controller.learner.margin == 1h
}

test "being switched on during a period isn't a late arrival" {
  var controller = Controller(Learner(room))
  expect controller.see(each(8h, 10h), 15) == 21
  _ = controller.see(14h, 21)
  expect controller.learner == Learner(room)
}

test "nor is a period that's added or edited once it has begun" {
  var controller = Controller(Learner(room))
  known: List<Period> = if each(true, false) { [] } else { [Period { ..day, target: 15 }] }
  _ = controller.see(7h + 59m, 15, known)
  expect controller.see(each(8h, 10h), 15) == 21
  _ = controller.see(14h, 21)
  expect controller.learner == Learner(room)
}

test "a coast is measured for as long as an early stop can last" {
  periods = [Period { ..day, allowed_drift: 4 }]
  var controller = Controller(Learner(room))
  _ = controller.see(12h, 21, periods)
  _ = controller.see(17h, 21, periods)
  _ = controller.see(18h, 19, periods)
  _ = controller.see(19h, 18, periods)
  expect controller.learner.coasting_rate(5) == -1.5
}

test "with no early stops, a coast is measured for as long as a lead can last" {
  var controller = Controller(Learner(Settings { ..room, max_coast: 0s }))
  _ = controller.see(12h, 21)
  _ = controller.see(17h, 21)
  _ = controller.see(18h, 19)
  _ = controller.see(21h, 18)
  expect controller.learner.coasting_rate(5) == -0.75
}

test "a coast is measured for long enough to teach, even if an early stop can't last that long" {
  settings =
    each(Settings { ..room, max_coast: 10m }, Settings { ..room, max_coast: 0s, max_lead: 10m })
  var controller = Controller(Learner(settings))
  _ = controller.see(12h, 21)
  _ = controller.see(17h, 21)
  _ = controller.see(17h + 10m, 20.5)
  _ = controller.see(17h + 15m, 20.4)
  expect controller.learner.coasting_rate(5) == -2.4
}

test "time at rest, or held at a lower target, isn't counted as coasting" {
  floor: Level = each(15, 18)
  periods: List<Period> = if floor == 15 { [day] } else { [day, period(17h, 30h, 18)] }
  var controller = Controller(Learner(room))
  _ = controller.see(12h, 21, periods)
  _ = controller.see(17h, 21, periods)
  _ = controller.see(17h + 30m, 19, periods)
  _ = controller.see(19h, floor, periods)
  expect controller.learner.coasting_rate(5) == -4
}

test "a coast ends when the next drive starts" {
  periods = [day, period(18h + 30m, 22h, 21)]
  var controller = Controller(Learner(room))
  _ = controller.see(12h, 21, periods)
  expect controller.see(17h, 21, periods) is none
  expect controller.see(18h, 19, periods) == 21
  expect controller.learner.coasting_rate(5) == -2
}

test "an override at any point of a drive or a coast spoils all of it" {
  drive: List<(Duration, Level)> = [(5h, 15), (6h, 16), (7h, 17), (9h, 21), (10h, 21)]
  coast: List<(Duration, Level)> = [(17h, 21), (17h + 30m, 20.5), (18h, 20), (19h, 17), (23h, 16)]
  is_drive = each(true, false)
  overridden_step = each(0..4)
  var controller = Controller(Learner(room))
  if not is_drive { _ = controller.see(12h, 21) }
  for step, (time, level) in if is_drive { drive } else { coast } {
    _ = controller.observe(Schedule([day]), reading(time, level), step == overridden_step)
  }

  expect controller.learner == Learner(room)
}

test "an episode isn't timed across a clock that was set back" {
  var controller = Controller(Learner(room))
  _ = controller.see(5h, 15)
  _ = controller.see(7h, 17)
  _ = controller.see(6h, 17)
  _ = controller.see(7h, 21)
  expect controller.learner == Learner(room)
}

test "after the clock is set back, a drive at the same hour is a new warm-up" {
  var controller = Controller(Learner(room))
  _ = controller.see(5h, 15)
  _ = controller.see(7h, 21)
  _ = controller.see(0h, 15)
  _ = controller.see(6h, 15)
  _ = controller.see(8h, 18)
  _ = controller.see(10h, 21)
  expect controller.learner.driven_rate(5) == 1.5
}

test "a drive whose warm-up has taught already still counts as an early arrival" {
  periods = [period(7h, 7h + 10m, 21), day]
  var controller = Controller(Learner(room))
  _ = controller.see(5h + 10m, 15, periods)
  _ = controller.see(7h + 10m, 20, periods)
  expect controller.learner.driven_rate(5) == 2.5 and controller.learner.margin == 25m
  _ = controller.see(7h + 40m, 21, periods)
  expect controller.learner.driven_rate(5) == 2.5 and controller.learner.margin == 24m
}
