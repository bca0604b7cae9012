// The rules about plans and rates, stated for the calls that users make. Nothing imports this file.

import ./src/episode { Episode, Lesson }
import ./src/learner { Experience, Learner, planner_for }
import ./src/planner { Planned }
import ./src/prediction { Prediction, floor, goal, height, is_planned_cold, scaled }
import ./src/proofs/agreement
import ./src/proofs/start_step
import ./src/quantities { Influence, Level, Reading }
import ./src/schedule { Period, Schedule }
import ./src/settings { Settings }

// The code shares these helpers with many of its claims, so they're checked against other terms.
pub proof fn levels_are_compared_correctly(settings: Settings, level: Level, period: Period) {
  spec here = height(settings, level)

  claim scaled(settings.distance(level, period.target)) == height(settings, period.target) - here
  claim settings.has_reached(level, period) == (here >= goal(settings, period))
  claim settings.is_within_leeway(level, period) == (here >= floor(settings, period))
  claim settings.is_at_rest(level)
    == (here <= height(settings, settings.resting_level) + scaled(settings.tolerance))
}

pub proof fn no_plan_exceeds_its_limits(learner: Learner, schedule: Schedule, reading: Reading) {
  claim every plan in learner.plan(schedule, reading) {
    plan.period.from - plan.start <= learner.settings.max_lead
      and plan.period.until - plan.stop <= learner.settings.max_coast
      and reading.at
        <= plan.start
        <= max(plan.period.from, reading.at)
        <= plan.stop
        <= plan.period.until
  }
}

pub proof fn a_predicted_miss_is_reported(learner: Learner, schedule: Schedule, reading: Reading) {
  spec plans = learner.plan(schedule, reading)

  claim every i, plan in plans {
    expected = Prediction(learner, reading, is_planned_cold(plans, i))
    (plan.outlook is :on_track) == expected.is_on_track(plan, plans.get(i - 1))
      and (plan.outlook is :on_track | :wont_hold(_)) == expected.is_in_time(plan, plans.get(i - 1))
      and expected.explains_miss(plan, plans.get(i - 1))
  } by {
    agreement.plans_agree(learner, schedule, reading, i)
  }

  // Nobody is left waiting when the drive could have started sooner.
  claim every plan in plans {
    if plan.outlook is not :on_track {
      plan.start == max(plan.period.from - learner.settings.max_lead, reading.at)
    }
  }
}

pub proof fn a_target_that_is_on_track_can_be_held(
  learner: Learner,
  schedule: Schedule,
  reading: Reading,
  time: Moment,
) {
  spec plans = learner.plan(schedule, reading)

  claim every i, plan in plans {
    if plan.outlook is :on_track and time <= plan.period.until {
      not Prediction(learner, reading, is_planned_cold(plans, i)).has_slipped(plan.period, time)
    }
  } by {
    agreement.plans_agree(learner, schedule, reading, i)
  }
}

pub proof fn a_start_is_the_last_that_leaves_the_margin(
  learner: Learner,
  schedule: Schedule,
  reading: Reading,
) {
  spec plans = learner.plan(schedule, reading)

  claim every i, plan in plans {
    Prediction(learner, reading, is_planned_cold(plans, i)).explains_start(plan, plans.get(i - 1))
  } by {
    agreement.plans_agree(learner, schedule, reading, i)
  }
}

pub proof fn no_plan_promises_the_impossible(
  learner: Learner,
  schedule: Schedule,
  reading: Reading,
) {
  spec plans = learner.plan(schedule, reading)

  claim every i, plan in plans {
    Prediction(learner, reading, is_cold: false).is_possible(plan)
  } by {
    agreement.plans_are_possible(learner, schedule, reading, i, are_all_cold: false)
  }

  // A cold plan can only do better than the cold rate by counting on an ordinary one before it.
  claim every i, plan in plans {
    if every earlier in 0..=i { is_planned_cold(plans, earlier) } {
      Prediction(learner, reading, is_cold: true).is_possible(plan)
    }
  } by {
    // It's the same induction, with the cold rate as the best that the drive can do.
    agreement.plans_are_possible(learner, schedule, reading, i, are_all_cold: true)
  }
}

pub proof fn every_coast_is_safe(learner: Learner, schedule: Schedule, reading: Reading) {
  spec plans = learner.plan(schedule, reading)

  claim every i, plan in plans {
    Prediction(learner, reading, is_planned_cold(plans, i)).explains_stop(plan)
  } by {
    agreement.plans_agree(learner, schedule, reading, i)
  }
}

// The shortfall for the period at `index` is made bigger by a worse level, by a more demanding
// target, or by both. The periods before it stay as they are.
pub proof fn a_bigger_shortfall_never_starts_later(
  learner: Learner,
  schedule: Schedule,
  reading: Reading,
  harder_schedule: Schedule,
  worse_level: Level,
  index: Size,
) {
  spec periods = schedule.remaining(reading.at)
  spec harder = harder_schedule.remaining(reading.at)
  spec worse_reading = Reading { ..reading, level: worse_level }
  spec plans = learner.plan(schedule, reading)
  spec worse_plans = learner.plan(harder_schedule, worse_reading)

  require index < periods.size, index < harder.size, harder[..index] == periods[..index]
  require planner.is_as_demanding(learner.settings, harder[index], periods[index])
  require learner.settings.distance(worse_level, reading.level) >= 0

  claim worse_plans[index].start <= plans[index].start

  planner.plan_starts_no_later(
    planner_for(learner, reading),
    Planned { level: worse_level, periods: harder, plans: worse_plans },
    Planned { level: reading.level, periods, plans },
    index,
  )
}

// Any number of periods may have been marked, before or after the one at `index`, or that one
// itself.
pub proof fn a_mark_never_gives_a_later_start(
  learner: Learner,
  schedule: Schedule,
  marked_schedule: Schedule,
  reading: Reading,
  index: Size,
) {
  spec periods = schedule.remaining(reading.at)
  spec marked = marked_schedule.remaining(reading.at)
  spec plans = learner.plan(schedule, reading)
  spec marked_plans = learner.plan(marked_schedule, reading)

  require index < periods.size, marked.size == periods.size
  require every i, period in periods { planner.is_as_cold(marked[i], period) }

  claim marked_plans[index].start <= plans[index].start

  planner.plan_starts_no_later(
    planner_for(learner, reading),
    Planned { level: reading.level, periods: marked, plans: marked_plans },
    Planned { level: reading.level, periods, plans },
    index,
  )
}

// This covers every learner, since each is the same as one that's resumed from its experience.
pub proof fn a_step_only_brings_starts_forward(
  settings: Settings,
  experience: Experience,
  schedule: Schedule,
  reading: Reading,
) {
  spec learner = Learner.resume(Settings { ..settings, start_step: 0s }, experience)
  spec stepped_learner = Learner.resume(settings, experience)
  spec plans = learner.plan(schedule, reading)
  spec stepped_plans = stepped_learner.plan(schedule, reading)

  claim stepped_plans.size == plans.size
  claim every i, plan in plans {
    stepped = stepped_plans[i]
    stepped.period == plan.period
      and stepped.start <= plan.start
      and stepped.stop == plan.stop
      and stepped.outlook == plan.outlook
  } by {
    start_step.first_plans_only_start_sooner(
      planner_for(stepped_learner, reading),
      planner_for(learner, reading),
      stepped_plans,
      Planned { level: reading.level, periods: schedule.remaining(reading.at), plans },
      i + 1,
    )
  }
}

pub proof fn a_cold_drive_changes_nothing_ordinary(
  learner: Learner,
  episode: Episode,
  influence: Influence,
) {
  spec taught = after_learning(learner, episode)

  require episode.activity is :driven(period) and period.is_cold_start

  claim taught.driven_rate(influence) == learner.driven_rate(influence)
  claim taught.coasting_rate(influence) == learner.coasting_rate(influence)
  claim taught.margin == learner.margin
}

pub proof fn a_short_episode_never_changes_a_rate(
  learner: Learner,
  episode: Episode,
  influence: Influence,
) {
  spec taught = after_learning(learner, episode)

  require episode.last.at - episode.first.at < learner.settings.min_episode

  claim taught.driven_rate(influence) == learner.driven_rate(influence)
  claim taught.cold_rate(influence) == learner.cold_rate(influence)
  claim taught.coasting_rate(influence) == learner.coasting_rate(influence)
}

// Nobody can tell how long it lay there.
pub proof fn a_coast_near_rest_teaches_nothing(learner: Learner, episode: Episode) {
  spec settings = learner.settings
  spec lowest = min(height(settings, episode.first.level), height(settings, episode.last.level))

  require episode.activity is :coasting
  require lowest <= height(settings, settings.resting_level) + scaled(settings.tolerance)

  claim identical(after_learning(learner, episode), learner)
}

// Planning and learning agree on what's late, so no miss that has come true is let off.
pub proof fn a_missed_target_enlarges_the_margin(
  learner: Learner,
  episode: Episode,
  period: Period,
) {
  spec taught = after_learning(learner, episode)
  spec at_end = Prediction(learner, episode.last, period.is_cold_start)

  require episode.activity == :driven(period), period.from <= episode.last.at
  require lesson_of(learner, episode) is :learned | :margin_only
  require not at_end.is_ready_from_reading(period, episode.last.at, period.from)

  claim if period.is_cold_start {
    most = max(learner.settings.max_cold_margin, learner.settings.max_margin)
    taught.cold_margin >= min(learner.cold_margin + learner.cold_margin / 2, most)
  } else {
    taught.margin >= min(learner.margin + learner.margin / 2, learner.settings.max_margin)
  }
}

fn lesson_of(learner: Learner, episode: Episode) -> Lesson {
  var taught = copy learner
  taught.learn(episode)
}

fn after_learning(learner: Learner, episode: Episode) -> Learner {
  var taught = learner
  _ = taught.learn(episode)
  taught
}
