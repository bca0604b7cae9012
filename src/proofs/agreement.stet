// Why the planner's forecasts agree with what prediction.stet says of the level.

import ../learner { Learner, conditions_for }
import ../planner { Conditions, Plan }
import ../prediction { Prediction }
import ../schedule { Period }

pub spec fn agree(conditions: Conditions, expected: Prediction) -> Bool {
  conditions.now == expected.reading.at
    and conditions.settings == expected.settings
    and conditions.margin == expected.margin
    and conditions.drive_rate == expected.driven_rate
    and conditions.drift_rate.units == expected.loss_rate()
}

pub proof fn readiness_agrees(
  conditions: Conditions,
  expected: Prediction,
  period: Period,
  previous: Plan?,
  start: Moment,
  due: Moment,
) {
  require agree(conditions, expected)

  claim conditions.is_ready(expected.reading.level, period, previous, start, due)
    == expected.is_ready(period, previous, start, due)

  prove conditions.forecast_from_level(expected.reading.level, period).is_ready(start, due)
    == expected.is_ready_from_reading(period, start, due)

  if previous is some(held) {
    prove (conditions.forecast_from_plan(previous, period) is some(carried)
        and carried.is_ready(start, due))
      == expected.is_ready_after(held, period, start, due)
  }
}

pub proof fn outlook_agrees(
  conditions: Conditions,
  expected: Prediction,
  period: Period,
  previous: Plan?,
) {
  require agree(conditions, expected)

  spec plan = conditions.plan(expected.reading.level, period, previous)

  claim (plan.outlook is :on_track) == expected.is_on_track(plan, previous)

  readiness_agrees(conditions, expected, period, previous, plan.start, period.from)
}
