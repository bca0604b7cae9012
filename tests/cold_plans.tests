// A marked period is planned with the cold rate and margin, as are those that it leaves cold.

import headstart { Direction }
import ./helpers/examples {
  at, drive, heavy_office, marked, period, reading, slow_drive, split_day, today,
}
import ./helpers/rig { Rig }

test "a marked period's start leaves the cold margin, and its stop the ordinary one" {
  var rig = Rig(heavy_office, each(Direction.all))
  expect rig.plan(0h, 15, [marked(today)]) == [(5h + 1m, 16h + 17m, :on_track)]

  _ = rig.record(slow_drive(marked(today)))
  expect rig.plan(0h, 15, [marked(today)]) == [(1h + 4m + 30s, 16h + 17m, :on_track)]
  expect rig.plan(0h, 15) == [(5h + 1m, 16h + 17m, :on_track)]
  expect rig.plan(4h, 15, [marked(today)]) == [(4h, 17h, :late(at(9h + 48m)))]
}

test "a cold start keeps to the maximum lead" {
  var rig = Rig(heavy_office, each(Direction.all))
  for _ in 0..3 { _ = rig.record(slow_drive(marked(today))) }
  expect rig.plan(-5h, 15, [marked(today)]) == [(0h, 16h + 17m, :on_track)]
}

test "a cold plan that's out of reach makes the next cold, and one that's only late doesn't" {
  var rig = Rig(heavy_office, each(Direction.all))
  _ = rig.record(slow_drive(marked(today)))
  expect rig.plan(4h, 15, split_day) == [(4h, 9h, :out_of_reach), (4h, 17h, :late(at(9h + 48m)))]
  expect rig.plan(3h, 15, split_day)
    == [(3h, 9h, :late(at(8h + 48m))), (6h + 1m, 16h + 17m, :on_track)]
}

test "a cold plan that won't hold makes the next cold" {
  var rig = Rig(heavy_office, each(Direction.all))
  _ = rig.record(drive(reading(4h, 19), reading(6h, 18), marked(today)))
  expect rig.learner().cold_rate(5) == -0.5

  (morning, afternoon) = (period(8h, 12h, 21, 1), period(12h, 17h, 21, 1))
  expect rig.plan(7h, 22, [marked(morning), afternoon])
    == [(7h, 12h, :wont_hold(at(10h))), (7h, 17h, :out_of_reach)]
  expect rig.plan(7h, 22, [morning, afternoon])
    == [(7h + 55m, 11h + 17m, :on_track), (11h + 31m, 16h + 17m, :on_track)]
}

test "after a marked period, plans stay cold until one reaches its target" {
  var rig = Rig(heavy_office, each(Direction.all))
  _ = rig.record(slow_drive(marked(today)))
  bookings = [
    marked(period(8h, 9h, 21)),
    period(9h, 10h, 21),
    period(10h, 12h, 21),
    period(16h, 17h, 21),
  ]
  expect rig.plan(5h, 15, bookings) == [
    (5h, 9h, :out_of_reach),
    (5h, 10h, :out_of_reach),
    (5h, 12h, :late(at(10h + 48m))),
    (14h + 36m + 40s, 17h, :on_track),
  ]
}

test "neither an ordinary miss nor a marked period that has ended makes the next plan cold" {
  var rig = Rig(heavy_office, each(Direction.all))
  _ = rig.record(slow_drive(marked(today)))
  (first, second) = (period(8h, 9h, 21, 1), period(9h, 17h, 21, 1))
  expect rig.plan(7h, 15, [first, second])
    == [(7h, 9h, :out_of_reach), (7h, 17h, :late(at(9h + 54m)))]
  expect rig.plan(9h, 15, [marked(first), second]) == [(9h, 17h, :late(at(11h + 54m)))]
}

test "an ordinary plan counts on a cold one that's on track without making headway" {
  var rig = Rig(heavy_office, each(Direction.all))
  _ = rig.record(drive(reading(4h, 19), reading(6h, 19), marked(today)))
  expect rig.plan(7h, 22, [marked(period(8h, 12h, 21, 1)), period(12h, 17h, 21, 1)])
    == [(7h, 12h, :on_track), (11h + 31m, 16h + 17m, :on_track)]
}

test "a marked period's coast isn't expected to lose less than a cold drive would" {
  var rig = Rig(heavy_office, each(Direction.all))
  _ = rig.record(slow_drive(marked(today)))
  _ = rig.record(drive(reading(4h, 19, 0), reading(6h, 13, 0), marked(today)))
  expect rig.learner().cold_rate(5) == 1 and rig.learner().cold_rate(0) == -3

  day = each(today, marked(today))
  expect rig.see(16h + 17m, 21, [day]).target is none
  cold_snap = rig.see(16h + 20m, 21, [day], influence: 0)
  expect (cold_snap.target is not none) == day.is_cold_start
}
