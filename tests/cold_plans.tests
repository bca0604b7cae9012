// A marked period is planned with the cold rate and margin, as are those that it leaves cold.

import headstart { Controller, Direction, Learner, Level, Outlook, Period, Schedule }
import ./helpers/examples { at, heavy_office, marked, period, reading, today }
import ./helpers/mirror { Mirror }

data Office { mirror: Mirror, learner: Learner }

fn Office.new(direction: Direction) -> Office {
  mirror = Mirror { direction }
  Office { mirror, learner: mirror.learner(heavy_office) }
}

fn Office.record_slow_drive(edit self) { _ = @learner.learn(@mirror.slow_drive()) }

fn Office.record_drive_from_19_to(edit self, level: Level) {
  _ = @learner.learn(@mirror.drive((4h, 19), (6h, level), is_cold: true))
}

// Each plan's start, stop and outlook.
fn Office.plan(
  self,
  periods: [Period],
  time: Duration,
  level: Level,
) -> List<(Duration, Duration, Outlook)> {
  schedule = Schedule(periods.map(booked => @mirror.period(booked)))
  plans = @learner.plan(schedule, @mirror.reading(time, level))
  plans.map(plan => (plan.start - at(0s), plan.stop - at(0s), plan.outlook))
}

test "a marked period's start leaves the cold margin, and its stop the ordinary one" {
  var office = Office(each(Direction.all))
  expect office.plan([marked(today)], 0h, 15) == [(5h + 1m, 16h + 17m, :on_track)]

  office.record_slow_drive()
  expect office.plan([marked(today)], 0h, 15) == [(1h + 4m + 30s, 16h + 17m, :on_track)]
  expect office.plan([today], 0h, 15) == [(5h + 1m, 16h + 17m, :on_track)]
  expect office.plan([marked(today)], 4h, 15) == [(4h, 17h, :late(at(9h + 48m)))]
}

test "a cold start keeps to the maximum lead" {
  var office = Office(each(Direction.all))
  for _ in 0..3 { office.record_slow_drive() }
  expect office.plan([marked(today)], -5h, 15) == [(0h, 16h + 17m, :on_track)]
}

test "a cold plan that's out of reach makes the next cold, and one that's only late doesn't" {
  var office = Office(each(Direction.all))
  office.record_slow_drive()
  split = [marked(period(8h, 9h, 21, 1)), period(9h, 17h, 21, 1)]
  expect office.plan(split, 4h, 15) == [(4h, 9h, :out_of_reach), (4h, 17h, :late(at(9h + 48m)))]
  expect office.plan(split, 3h, 15)
    == [(3h, 9h, :late(at(8h + 48m))), (6h + 1m, 16h + 17m, :on_track)]
}

test "a cold plan that won't hold makes the next cold" {
  var office = Office(each(Direction.all))
  office.record_drive_from_19_to(18)
  expect office.learner.cold_rate(5) == -0.5

  (morning, afternoon) = (period(8h, 12h, 21, 1), period(12h, 17h, 21, 1))
  expect office.plan([marked(morning), afternoon], 7h, 22)
    == [(7h, 12h, :wont_hold(at(10h))), (7h, 17h, :out_of_reach)]
  expect office.plan([morning, afternoon], 7h, 22)
    == [(7h + 55m, 11h + 17m, :on_track), (11h + 31m, 16h + 17m, :on_track)]
}

test "plans stay cold until one reaches its target" {
  var office = Office(each(Direction.all))
  office.record_slow_drive()
  bookings = [
    marked(period(8h, 9h, 21)),
    period(9h, 10h, 21),
    period(10h, 12h, 21),
    period(16h, 17h, 21),
  ]
  expect office.plan(bookings, 5h, 15) == [
    (5h, 9h, :out_of_reach),
    (5h, 10h, :out_of_reach),
    (5h, 12h, :late(at(10h + 48m))),
    (14h + 36m + 40s, 17h, :on_track),
  ]
}

test "neither an ordinary miss nor a marked period that has ended makes the next plan cold" {
  var office = Office(each(Direction.all))
  office.record_slow_drive()
  (first, second) = (period(8h, 9h, 21, 1), period(9h, 17h, 21, 1))
  expect office.plan([first, second], 7h, 15)
    == [(7h, 9h, :out_of_reach), (7h, 17h, :late(at(9h + 54m)))]
  expect office.plan([marked(first), second], 9h, 15) == [(9h, 17h, :late(at(11h + 54m)))]
}

test "an ordinary plan counts on a cold one that's on track without making headway" {
  var office = Office(each(Direction.all))
  office.record_drive_from_19_to(19)
  expect office.plan([marked(period(8h, 12h, 21, 1)), period(12h, 17h, 21, 1)], 7h, 22)
    == [(7h, 12h, :on_track), (11h + 31m, 16h + 17m, :on_track)]
}

test "a marked period's coast isn't expected to lose less than a cold drive would" {
  mirror = Mirror { direction: each(Direction.all) }
  var learner = mirror.learner(heavy_office)
  var colder_drive = mirror.drive((4h, 19), (6h, 13), is_cold: true)
  colder_drive.first.influence = 0
  colder_drive.last.influence = 0
  for drive in [mirror.slow_drive(), colder_drive] { _ = learner.learn(drive) }
  expect learner.cold_rate(5) == 1 and learner.cold_rate(0) == -3

  day = each(today, marked(today))
  var controller = Controller(learner)
  expect mirror.show(edit controller, 16h + 17m, 21, [day]).target is none
  cold_snap = reading(16h + 20m, mirror.level(21), 0)
  advice = controller.observe(Schedule([mirror.period(day)]), cold_snap, is_overridden: false)
  expect (advice.target is not none) == day.is_cold_start
}
