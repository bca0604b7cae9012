// A start step moves each start back to the last whole step, and changes nothing else in a plan.

import headstart {
  Controller, Direction, Episode, Learner, Level, Outlook, Period, Plan, Schedule, Settings, Span,
}
import json
import ./helpers/examples { at, heavy_office, marked, period, today, workday }
import ./helpers/mirror { Mirror, ordinary }

data Office { mirror: Mirror, learner: Learner }

fn Office.new(direction: Direction, start_step: Span, max_lead: Span = 8h) -> Office {
  mirror = Mirror { direction }
  Office { mirror, learner: mirror.learner(Settings { ..heavy_office, start_step, max_lead }) }
}

fn Office.plan(self, periods: [Period], time: Duration, level: Level) -> List<Summary> {
  schedule = Schedule(periods.map(booked => @mirror.period(booked)))
  @learner.plan(schedule, @mirror.reading(time, level)).map(summary)
}

// A plan's start, stop and outlook.
type Summary = (Duration, Duration, Outlook)

fn summary(plan: Plan) -> Summary { (plan.start - at(0s), plan.stop - at(0s), plan.outlook) }

test "there's no step unless one is given" {
  mirror = Mirror { direction: each(Direction.all) }
  office = Office { mirror, learner: mirror.learner(heavy_office) }
  expect office.plan([today], 2h, 16.5) == [(5h + 1m, 16h + 17m, :on_track)]
}

test "a start moves back to the last whole step, unless it's on one" {
  (step, start) = each((0s, 5h + 1m), (1m, 5h + 1m), (15m, 5h), (2h, 4h))
  expect Office(each(Direction.all), step).plan([today], 2h, 16.5)
    == [(start, 16h + 17m, :on_track)]
}

test "it moves back even if the next step is nearer" {
  (step, start) = each((0s, 5h + 50m + 40s), (15m, 5h + 45m), (30m, 5h + 30m))
  expect Office(each(Direction.all), step).plan([today], 5h, 17.5)
    == [(start, 16h + 17m, :on_track)]
}

test "a cold start moves too" {
  (step, start) = each((0s, 1h + 4m + 30s), (15m, 1h))
  var office = Office(each(Direction.all), step)
  _ = office.learner.learn(Episode {
    activity: :driven(office.mirror.period(marked(workday(-7)))),
    first: office.mirror.reading(3h - 24h * 7, 15),
    last: office.mirror.reading(9h - 24h * 7, 21),
    was_overridden: false,
  })

  expect office.plan([marked(today)], 0h, 15) == [(start, 16h + 17m, :on_track)]
}

test "every period's start moves, and no stop does" {
  (step, first, second) = each((0s, 7h + 55m, 11h + 31m), (30m, 7h + 30m, 11h + 30m))
  split = [period(8h, 12h, 21, 1), period(12h, 17h, 21, 1)]
  expect Office(each(Direction.all), step).plan(split, 7h, 22)
    == [(first, 11h + 17m, :on_track), (second, 16h + 17m, :on_track)]
}

test "steps are counted both ways from the start of 1970, and needn't divide a day" {
  (day, start) = each((1, 4h), (-1, 3h))
  midnight = 24h * day
  expect Office(each(Direction.all), 7h).plan([workday(day)], midnight + 2h, 16.5)
    == [(midnight + start, midnight + 16h + 17m, :on_track)]
}

test "a step takes no start beyond the maximum lead" {
  direction = each(Direction.all)
  expect Office(direction, 2h, max_lead: 3h).plan([today], 2h, 16.5) == [(5h, 16h + 17m, :on_track)]
  expect Office(direction, 30m, max_lead: 2h + 10m).plan([today], 2h, 16.5)
    == [(5h + 50m, 17h, :late(at(8h + 44m)))]
}

test "a step may be longer than all time, or reach back before it began" {
  forever = Duration.from_ms(Int.max_value())
  midnight = each(at(-forever) - at(0s), 0s, at(forever) - at(24h))
  day = period(midnight + 8h, midnight + 17h, 21, 1)
  expect Office(each(Direction.all), forever, max_lead: 4h).plan([day], midnight, 15)
    == [(midnight + 4h, midnight + 16h + 17m, :on_track)]
}

test "a start whose step has passed is due" {
  (step, start, is_driven) = each((0s, 5h + 52m + 20s, false), (30m, 5h + 35m, true))
  Office { mirror, learner } = Office(each(Direction.all), step)
  var controller = Controller(learner)
  advice = mirror.show(edit controller, 5h + 35m, 17)
  expect advice.plans.map(summary) == [(start, 16h + 17m, :on_track)]
  expect advice.target == if is_driven { mirror.level(21) } else { none }
}

test "a step that has passed doesn't make a late period look any sooner" {
  Office { mirror, learner } = Office(each(Direction.all), each(0s, 30m))
  var controller = Controller(learner)
  advice = mirror.show(edit controller, 6h + 10m, 15)
  expect advice.plans.map(summary) == [(6h + 10m, 17h, :late(at(9h + 4m)))]
  expect advice.target == mirror.level(21)
}

test "a controller that's read on its steps starts in time" {
  Office { mirror, learner } = Office(each(Direction.all), 30m)
  var controller = Controller(learner)
  waiting = mirror.show(edit controller, 4h + 30m, 15)
  expect waiting.target is none and waiting.plans.map(summary) == [(5h, 16h + 17m, :on_track)]
  started = mirror.show(edit controller, 5h, 15)
  expect started.target == mirror.level(21) and started.plans == waiting.plans
}

test "with no step, the same readings start it too late" {
  Office { mirror, learner } = Office(each(Direction.all), 0s)
  var controller = Controller(learner)
  for time in [4h + 30m, 5h] { expect mirror.show(edit controller, time, 15).target is none }
  overdue = mirror.show(edit controller, 5h + 30m, 15)
  expect overdue.target == mirror.level(21)
  expect overdue.plans.map(summary) == [(5h + 30m, 17h, :late(at(8h + 24m)))]
}

test "a drive from a step is learned and saved like any other" {
  Office { mirror, learner } = Office(each(Direction.all), 30m)
  var controller = Controller(learner), stepless = mirror.learner(heavy_office)
  _ = mirror.show(edit controller, 5h, 15)
  _ = mirror.show(edit controller, 7h, 18)
  _ = mirror.show(edit controller, 9h, 21)
  expect ordinary(controller.learner) == (1.5, 1h)

  _ = stepless.learn(mirror.drive((5h, 15), (9h, 21), is_cold: false))
  expect json.encode(controller.learner.experience()) == json.encode(stepless.experience())
}
