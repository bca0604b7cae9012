import ./helpers { at, period, reading, room }
import ./settings { Settings }

const day = period(8h, 17h, 21, 1)

fn Controller.see(edit self, time: Duration, level: Level, periods: [Period] = [day]) -> Level? {
  @observe(Schedule(periods), reading(time, level)).target
}

test "a day is waited for, driven, held and left to coast" {
  var controller = Controller(Learner(room))
  expect controller.see(4h + 49m, 15) is none
  expect controller.see(4h + 50m, 15) == 21
  expect controller.see(7h + 50m, 21) == 21
  expect controller.see(16h + 9m, 21) == 21
  expect controller.see(16h + 10m, 21) is none
  expect controller.see(17h, 19) is none
}

test "a drive that's ahead of its plan isn't switched off again" {
  var controller = Controller(Learner(room))
  expect controller.see(5h, 15) == 21
  expect controller.see(5h + 10m, 19) == 21
}

test "a coast is only given up if it goes too far, and isn't tried again" {
  var controller = Controller(Learner(room))
  expect controller.see(16h + 10m, 21) is none
  expect controller.see(16h + 20m, 20) is none
  expect controller.see(16h + 21m, 19.9) == 21
  expect controller.see(16h + 55m, 21) == 21
}

test "the most demanding of two targets is driven" {
  var heater = Controller(Learner(room))
  expect heater.see(7h, 18, [period(6h, 8h, 18), day]) == 21
  var chiller = Controller(Learner(Settings { ..room, direction: :down, resting_level: 30 }))
  expect chiller.see(7h, 24, [period(6h, 8h, 24), day]) == 21
}

test "a period that's taken off the schedule is no longer driven" {
  var controller = Controller(Learner(room))
  expect controller.see(5h, 15) == 21
  expect controller.see(6h, 17, []) is none
}

test "a clock that's set back doesn't leave the drive on before its lead" {
  var controller = Controller(Learner(room))
  expect controller.see(5h, 15) == 21
  expect controller.see(3h, 15) is none
}

test "a miss is reported before the drive starts" {
  var controller = Controller(Learner(room))
  advice = controller.observe(Schedule([day]), reading(0h, 11))
  expect advice.target is none and advice.plans[0].outlook == :late(at(9h))
}
