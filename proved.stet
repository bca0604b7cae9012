// The rules about plans and rates, stated for the calls that users make. Nothing imports this file.

import ./src/learner { Episode, Learner, Lesson, conditions_for }
import ./src/planner
import ./src/prediction { Prediction, floor, goal, height, scaled }
import ./src/proofs/agreement
import ./src/quantities { Influence, Level, Reading }
import ./src/schedule { Period, Schedule }
import ./src/settings { Settings }

// The code shares these helpers with many of its claims, so they're checked against other terms.
pub proof fn levels_are_compared_correctly(settings: Settings, level: Level, period: Period) {
  spec here = height(settings, level)

  claim scaled(settings.distance(level, period.target)) == height(settings, period.target) - here
  claim settings.has_reached(level, period) == (here >= goal(settings, period))
  claim settings.is_within_leeway(level, period) == (here >= floor(settings, period))
  claim settings.is_at_rest(level)
    == (here <= height(settings, settings.resting_level) + scaled(settings.tolerance))
}

pub proof fn no_plan_exceeds_its_limits(learner: Learner, schedule: Schedule, reading: Reading) {
  claim every plan in learner.plan(schedule, reading) {
    plan.period.from - plan.start <= learner.settings.max_lead
      and plan.period.until - plan.stop <= learner.settings.max_coast
      and reading.at
        <= plan.start
        <= max(plan.period.from, reading.at)
        <= plan.stop
        <= plan.period.until
  }
}

pub proof fn a_predicted_miss_is_reported(learner: Learner, schedule: Schedule, reading: Reading) {
  spec plans = learner.plan(schedule, reading)
  spec expected = Prediction(learner, reading)

  claim every i, plan in plans {
    (plan.outlook is :on_track) == expected.is_on_track(plan, plans.get(i - 1))
      and (plan.outlook is :on_track | :wont_hold(_)) == expected.is_in_time(plan, plans.get(i - 1))
      and expected.explains_miss(plan, plans.get(i - 1))
  } by {
    agreement.plans_agree(learner, schedule, reading, i)
  }

  // Nobody is left waiting when the drive could have started sooner.
  claim every plan in plans {
    if plan.outlook is not :on_track {
      plan.start == max(plan.period.from - learner.settings.max_lead, reading.at)
    }
  }
}

pub proof fn a_target_that_is_on_track_can_be_held(
  learner: Learner,
  schedule: Schedule,
  reading: Reading,
  time: Moment,
) {
  claim every i, plan in learner.plan(schedule, reading) {
    if plan.outlook is :on_track and time <= plan.period.until {
      not Prediction(learner, reading).has_slipped(plan.period, time)
    }
  } by {
    agreement.plans_agree(learner, schedule, reading, i)
  }
}

pub proof fn a_start_is_the_last_that_leaves_the_margin(
  learner: Learner,
  schedule: Schedule,
  reading: Reading,
) {
  spec plans = learner.plan(schedule, reading)

  claim every i, plan in plans {
    Prediction(learner, reading).explains_start(plan, plans.get(i - 1))
  } by {
    agreement.plans_agree(learner, schedule, reading, i)
  }
}

pub proof fn no_plan_promises_the_impossible(
  learner: Learner,
  schedule: Schedule,
  reading: Reading,
) {
  claim every i, plan in learner.plan(schedule, reading) {
    Prediction(learner, reading).is_possible(plan)
  } by {
    agreement.plans_are_possible(learner, schedule, reading, i)
  }
}

pub proof fn every_coast_is_safe(learner: Learner, schedule: Schedule, reading: Reading) {
  claim every i, plan in learner.plan(schedule, reading) {
    Prediction(learner, reading).explains_stop(plan)
  } by {
    agreement.plans_agree(learner, schedule, reading, i)
  }
}

// The shortfall for the period at `index` is made bigger by a worse level, by a more demanding
// target, or by both. The periods before it stay as they are.
pub proof fn a_bigger_shortfall_never_starts_later(
  learner: Learner,
  schedule: Schedule,
  reading: Reading,
  harder_schedule: Schedule,
  worse_level: Level,
  index: Size,
) {
  spec periods = schedule.remaining(reading.at)
  spec harder = harder_schedule.remaining(reading.at)
  spec worse_reading = Reading { ..reading, level: worse_level }
  spec plans = learner.plan(schedule, reading)
  spec worse_plans = learner.plan(harder_schedule, worse_reading)

  require index < periods.size, index < harder.size, harder[..index] == periods[..index]
  require planner.is_as_demanding(learner.settings, harder[index], periods[index])
  require learner.settings.distance(worse_level, reading.level) >= 0

  claim worse_plans[index].start <= plans[index].start

  conditions = conditions_for(learner, reading)
  prove conditions_for(learner, worse_reading) == conditions
  planner.first_plans_stand_alone(conditions, plans, reading.level, periods, index)
  planner.first_plans_stand_alone(conditions, worse_plans, worse_level, harder, index)
  planner.last_outlook_is_no_better(
    conditions,
    worse_level,
    reading.level,
    periods[..index],
    worse_plans[..index],
    plans[..index],
  )
  planner.start_is_no_later(
    conditions,
    worse_level,
    reading.level,
    harder[index],
    periods[index],
    worse_plans.get(index - 1),
    plans.get(index - 1),
  )
}

pub proof fn a_short_episode_never_changes_a_rate(
  learner: Learner,
  episode: Episode,
  influence: Influence,
) {
  spec taught = after_learning(learner, episode)

  require episode.last.at - episode.first.at < learner.settings.min_episode

  claim taught.driven_rate(influence) == learner.driven_rate(influence)
  claim taught.coasting_rate(influence) == learner.coasting_rate(influence)
}

// Nobody can tell how long it lay there.
pub proof fn a_coast_near_rest_teaches_nothing(learner: Learner, episode: Episode) {
  spec settings = learner.settings
  spec lowest = min(height(settings, episode.first.level), height(settings, episode.last.level))

  require episode.activity is :coasting
  require lowest <= height(settings, settings.resting_level) + scaled(settings.tolerance)

  claim identical(after_learning(learner, episode), learner)
}

// Planning and learning agree on what's late, so no miss that has come true is let off.
pub proof fn a_missed_target_enlarges_the_margin(
  learner: Learner,
  episode: Episode,
  period: Period,
) {
  spec taught = after_learning(learner, episode)
  spec at_end = Prediction(learner, episode.last)

  require episode.activity == :driven(period), period.from <= episode.last.at
  require lesson_of(learner, episode) is :learned | :margin_only
  require not at_end.is_ready_from_reading(period, episode.last.at, period.from)

  claim taught.margin >= min(learner.margin + learner.margin / 2, learner.settings.max_margin)
}

fn lesson_of(learner: Learner, episode: Episode) -> Lesson {
  var taught = copy learner
  taught.learn(episode)
}

fn after_learning(learner: Learner, episode: Episode) -> Learner {
  var taught = learner
  _ = taught.learn(episode)
  taught
}
