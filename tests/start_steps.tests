// A start step moves each start back to the last whole step, and changes nothing else in a plan.

import headstart { Direction, Settings, Span }
import ./helpers/examples {
  at, drive, heavy_office, marked, period, reading, room, slow_drive, today, workday,
}
import ./helpers/memory { Memory }
import ./helpers/rig { Rig, summary }

fn with_step(start_step: Span, direction: Direction, max_lead: Span = 8h) -> Rig {
  Rig(Settings { ..heavy_office, start_step, max_lead }, direction)
}

test "there's no step unless one is given" {
  expect Rig(heavy_office, each(Direction.all)).plan(2h, 16.5) == [(5h + 1m, 16h + 17m, :on_track)]
}

test "a start moves back to the last whole step, unless it's on one" {
  (step, start) = each((0s, 5h + 1m), (1m, 5h + 1m), (15m, 5h), (2h, 4h))
  expect with_step(step, each(Direction.all)).plan(2h, 16.5) == [(start, 16h + 17m, :on_track)]
}

test "a start moves back to the last step even if the next is nearer" {
  (step, start) = each((0s, 5h + 50m + 40s), (15m, 5h + 45m), (30m, 5h + 30m))
  expect with_step(step, each(Direction.all)).plan(5h, 17.5) == [(start, 16h + 17m, :on_track)]
}

test "a step moves a cold start back, as it does any other" {
  (step, start) = each((0s, 1h + 4m + 30s), (15m, 1h))
  var rig = with_step(step, each(Direction.all))
  _ = rig.record(slow_drive(marked(today)))
  expect rig.plan(0h, 15, [marked(today)]) == [(start, 16h + 17m, :on_track)]
}

test "a step moves every period's start, and no stop" {
  (step, first, second) = each((0s, 7h + 55m, 11h + 31m), (30m, 7h + 30m, 11h + 30m))
  split = [period(8h, 12h, 21, 1), period(12h, 17h, 21, 1)]
  expect with_step(step, each(Direction.all)).plan(7h, 22, split)
    == [(first, 11h + 17m, :on_track), (second, 16h + 17m, :on_track)]
}

test "steps are counted both ways from the start of 1970, and needn't divide a day" {
  (day, start) = each((1, 4h), (-1, 3h))
  midnight = 24h * day
  expect with_step(7h, each(Direction.all)).plan(midnight + 2h, 16.5, [workday(day)])
    == [(midnight + start, midnight + 16h + 17m, :on_track)]
}

test "a step takes no start beyond the maximum lead" {
  direction = each(Direction.all)
  expect with_step(2h, direction, max_lead: 3h).plan(2h, 16.5) == [(5h, 16h + 17m, :on_track)]
  expect with_step(30m, direction, max_lead: 2h + 10m).plan(2h, 16.5)
    == [(5h + 50m, 17h, :late(at(8h + 44m)))]
}

test "a step may be longer than all time, or reach back before it began" {
  forever = Duration.from_ms(Int.max_value())
  midnight = each(at(-forever) - at(0s), 0s, at(forever) - at(24h))
  day = period(midnight + 8h, midnight + 17h, 21, 1)
  expect with_step(forever, each(Direction.all), max_lead: 4h).plan(midnight, 15, [day])
    == [(midnight + 4h, midnight + 16h + 17m, :on_track)]
}

test "a start whose step has passed is due" {
  (step, start, is_driven) = each((0s, 5h + 52m + 20s, false), (30m, 5h + 35m, true))
  var rig = with_step(step, each(Direction.all))
  advice = rig.see(5h + 35m, 17)
  expect advice.plans.map(summary) == [(start, 16h + 17m, :on_track)]
  expect advice.target == if is_driven { 21 } else { none }
}

test "a step that has passed doesn't make a late period look any sooner" {
  var rig = with_step(each(0s, 30m), each(Direction.all))
  advice = rig.see(6h + 10m, 15)
  expect advice.plans.map(summary) == [(6h + 10m, 17h, :late(at(9h + 4m)))]
  expect advice.target == 21
}

test "a controller that's read on its steps starts in time" {
  var rig = with_step(30m, each(Direction.all))
  waiting = rig.see(4h + 30m, 15)
  expect waiting.target is none and waiting.plans.map(summary) == [(5h, 16h + 17m, :on_track)]
  started = rig.see(5h, 15)
  expect started.target == 21 and started.plans == waiting.plans
}

test "with no step, half-hourly readings start a drive too late" {
  var rig = with_step(0s, each(Direction.all))
  for time in [4h + 30m, 5h] { expect rig.see(time, 15).target is none }
  overdue = rig.see(5h + 30m, 15)
  expect overdue.target == 21
  expect overdue.plans.map(summary) == [(5h + 30m, 17h, :late(at(8h + 24m)))]
}

test "a drive from a step is learned like any other" {
  direction = each(Direction.all)
  var rig = with_step(30m, direction)
  rig.see_all([(5h, 15), (7h, 18), (9h, 21)])
  expect rig.ordinary() == (1.5, 1h)

  var stepless = Rig(heavy_office, direction)
  _ = stepless.record(drive(reading(5h, 15), reading(9h, 21)))
  expect Memory(rig.learner()) == Memory(stepless.learner())
}

test "a start that the maximum lead holds between two steps still waits for a reading" {
  var rig = Rig(Settings { ..room, max_lead: 3h + 20m, start_step: 2h })
  periods = [period(8h, 17h, 21)]
  waiting = rig.see(4h, 15, periods)
  expect waiting.target is none and waiting.plans[0].start == at(4h + 40m)

  overdue = rig.see(6h, 15, periods)
  expect overdue.target == 21 and overdue.plans[0].outlook == :late(at(9h))
}
