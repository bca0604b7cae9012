// Why the planner's forecasts agree with what prediction.stet says of the level.

import ../learner { Learner, planner_for }
import ../planner { Conditions, Plan, kind_after, stays_cold }
import ../prediction { Prediction, goal, is_planned_cold }
import ../quantities { Rate, Reading }
import ../schedule { Period, Schedule }

spec fn agree(conditions: Conditions, expected: Prediction) -> Bool {
  conditions.now == expected.reading.at
    and conditions.settings == expected.settings
    and conditions.start_margin == expected.start_margin
    and conditions.stop_margin == expected.stop_margin
    and conditions.drive_rate == expected.driven_rate
    and conditions.drift_rate.units == expected.loss_rate()
}

proof fn forecasts_agree(
  conditions: Conditions,
  expected: Prediction,
  period: Period,
  previous: Plan?,
) {
  require agree(conditions, expected)

  spec level = expected.reading.level

  claim every start: Moment {
    every due: Moment {
      conditions.is_ready(level, period, previous, start, due)
        == expected.is_ready(period, previous, start, due)
    }
  }

  claim every time: Moment {
    if not expected.has_slipped(period, max(period.from, conditions.now)) {
      conditions.has_slipped(level, period, time) == expected.has_slipped(period, time)
    }
  }
}

proof fn plan_agrees(
  conditions: Conditions,
  expected: Prediction,
  period: Period,
  previous: Plan?,
) {
  require agree(conditions, expected)

  spec level = expected.reading.level
  spec plan = conditions.plan(level, period, previous)

  claim (plan.outlook is :on_track) == expected.is_on_track(plan, previous)
  claim (plan.outlook is :on_track | :wont_hold(_)) == expected.is_in_time(plan, previous)
  claim expected.explains_miss(plan, previous)
  claim expected.explains_start(plan, previous)

  forecasts_agree(conditions, expected, period, previous)
}

proof fn stop_agrees(
  conditions: Conditions,
  expected: Prediction,
  period: Period,
  previous: Plan?,
) {
  require agree(conditions, expected)

  claim expected.explains_stop(conditions.plan(expected.reading.level, period, previous))
}

proof fn cold_plans_agree(plans: [Plan], index: Size) {
  require index < plans.size

  claim is_planned_cold(plans, index)
    == (plans[index].period.is_cold_start or stays_cold(plans[..index]))

  decreases index

  if index > 0 { cold_plans_agree(plans, index - 1) }
}

pub proof fn plans_agree(learner: Learner, schedule: Schedule, reading: Reading, index: Size) {
  spec plans = learner.plan(schedule, reading)
  spec is_cold = is_planned_cold(plans, index)
  spec expected = Prediction(learner, reading, is_cold)

  require index < plans.size

  spec plan = plans[index]
  spec previous = plans.get(index - 1)

  claim (plan.outlook is :on_track) == expected.is_on_track(plan, previous)
  claim (plan.outlook is :on_track | :wont_hold(_)) == expected.is_in_time(plan, previous)
  claim expected.explains_miss(plan, previous)
  claim expected.explains_start(plan, previous)
  claim expected.explains_stop(plan)

  cold_plans_agree(plans, index)
  conditions = planner_for(learner, reading).conditions(kind_after(plans[..index], plan.period))
  prove plan == conditions.plan(reading.level, plan.period, previous)
  plan_agrees(conditions, expected, plan.period, previous)
  stop_agrees(conditions, expected, plan.period, previous)
}

// No drive gains more between two times than the fastest does.
proof fn best_gains_most(best: Prediction, rate: Rate, begin: Moment, due: Moment) {
  require rate <= best.driven_rate

  claim if begin <= due {
    best.best_height(due)
      >= best.best_height(begin) + max(rate.units * (due.micros() - begin.micros()), 0)
  }
}

proof fn readiness_is_possible(
  expected: Prediction,
  best: Prediction,
  period: Period,
  previous: Plan?,
  start: Moment,
  due: Moment,
) {
  require start >= expected.reading.at
  require best.settings == expected.settings, best.reading == expected.reading
  require best.driven_rate >= expected.driven_rate
  require if previous is some(held) { best.is_possible(held) }

  claim if expected.is_ready(period, previous, start, due) {
    due >= start and best.best_height(due) >= goal(expected.settings, period)
  }

  best_gains_most(best, expected.driven_rate, start, due)
  if previous is some(held) {
    held_from = if held.outlook is :late(ready_at) { ready_at } else { held.period.from }
    best_gains_most(best, expected.driven_rate, max(start, held_from), due)
  }
}

// Each plan only counts on what the one before it promised, which was possible too.
pub proof fn plans_are_possible(
  learner: Learner,
  schedule: Schedule,
  reading: Reading,
  index: Size,
  are_all_cold: Bool,
) {
  spec plans = learner.plan(schedule, reading)
  spec best = Prediction(learner, reading, are_all_cold)

  require index < plans.size
  require if are_all_cold {
    every i in 0..=index { is_planned_cold(plans, i) }
  }

  claim best.is_possible(plans[index])

  decreases index

  if index > 0 {
    plans_are_possible(learner, schedule, reading, index - 1, are_all_cold)
  }

  plans_agree(learner, schedule, reading, index)
  plan = plans[index]
  due = if plan.outlook is :late(ready_at) { ready_at } else { plan.period.from }
  expected = Prediction(learner, reading, is_planned_cold(plans, index))
  readiness_is_possible(expected, best, plan.period, plans.get(index - 1), plan.start, due)
}
