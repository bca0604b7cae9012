// The rules about plans, stated for the call that users make. Nothing imports this file.

import ./src/learner { Learner, conditions_for }
import ./src/quantities { Reading }
import ./src/schedule { Schedule }

pub proof fn every_remaining_period_is_planned(
  learner: Learner,
  schedule: Schedule,
  reading: Reading,
) {
  claim learner.plan(schedule, reading).map(plan => plan.period)
    == schedule.periods.filter(period => reading.at < period.until)
}

pub proof fn no_plan_exceeds_its_limits(learner: Learner, schedule: Schedule, reading: Reading) {
  claim every plan in learner.plan(schedule, reading) {
    plan.period.from - plan.start <= learner.settings.max_lead
      and plan.period.until - plan.stop <= learner.settings.max_coast
      and reading.at
        <= plan.start
        <= max(plan.period.from, reading.at)
        <= plan.stop
        <= plan.period.until
  }
}

pub proof fn a_predicted_miss_is_reported(learner: Learner, schedule: Schedule, reading: Reading) {
  spec plans = learner.plan(schedule, reading)
  spec conditions = conditions_for(learner, reading)

  claim every i, plan in plans {
    if reading.at <= plan.period.from {
      (plan.outlook is :on_track) == conditions.is_ready(
        reading.level,
        plan.period,
        plans.get(i - 1),
        plan.start,
        plan.period.from,
      )
    }
  }

  // Nobody is left waiting when the drive could have started sooner.
  claim every plan in plans {
    if plan.outlook is not :on_track {
      plan.start == max(plan.period.from - learner.settings.max_lead, reading.at)
    }
  }
}

pub proof fn every_coast_is_safe(learner: Learner, schedule: Schedule, reading: Reading) {
  claim every plan in learner.plan(schedule, reading) {
    conditions_for(learner, reading).coasts_safely(plan, reading.level)
  }
}
