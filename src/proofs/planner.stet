// Why neither a bigger shortfall nor a mark ever gives a later start. Each plan builds on the
// outlook of the one before it, so this also shows that neither gives a better outlook, or makes a
// cold plan ordinary.

part of planner

// All that one plan is made from.
data Task { conditions: Conditions, level: Level, period: Period, previous: Plan? }

spec fn Task.is_no_easier_than(self, other: Task) -> Bool {
  settings = @conditions.settings
  @conditions.is_no_better_than(other.conditions)
    and settings.distance(@level, other.level) >= 0
    and is_as_demanding(settings, @period, other.period)
    and is_no_better(@previous, other.previous)
}

pub spec fn Conditions.is_no_better_than(self, other: Conditions) -> Bool {
  @now == other.now
    and @settings == other.settings
    and @start_margin >= other.start_margin
    and @drive_rate <= other.drive_rate
    and @drift_rate >= other.drift_rate
}

spec fn is_no_better(worse: Plan?, better: Plan?) -> Bool {
  worse_plan = worse else return better is none
  better_plan = better else return false
  is_as_cold(worse_plan.period, better_plan.period)
    and match (worse_plan.outlook, better_plan.outlook) {
      (:out_of_reach | :wont_hold(_), _) | (:on_track, :on_track) => true
      (:late(time), :on_track) => time >= better_plan.period.from
      (:late(time), :late(sooner)) => time >= sooner
      else => false
    }
}

proof fn forecasts_are_no_better(hard: Task, easy: Task) {
  require hard.is_no_easier_than(easy)

  claim every start: Moment {
    every due: Moment {
      if hard.conditions.is_ready(hard.level, hard.period, hard.previous, start, due) {
        easy.conditions.is_ready(easy.level, easy.period, easy.previous, start, due)
      }
    }
  }

  // A worse level, a harder target or a colder start gives a forecast that's no better.
  forecast.better_is_ready_too(
    hard.conditions.forecast_from_level(hard.level, hard.period),
    easy.conditions.forecast_from_level(easy.level, easy.period),
  )
  if hard.conditions.forecast_from_plan(hard.previous, hard.period) is some(worse)
      and easy.conditions.forecast_from_plan(easy.previous, easy.period) is some(better) {
    // The same holds of what's carried over, since a worse plan reaches its target no sooner.
    forecast.better_is_ready_too(worse, better)
  }
}

proof fn start_is_no_later(hard: Task, easy: Task) {
  require hard.is_no_easier_than(easy)

  claim hard.conditions.plan(hard.level, hard.period, hard.previous).start
    <= easy.conditions.plan(easy.level, easy.period, easy.previous).start

  forecasts_are_no_better(hard, easy)
}

proof fn outlook_is_no_better(hard: Task, easy: Task) {
  require hard.is_no_easier_than(easy), is_as_cold(hard.period, easy.period)
  require max(easy.period.from, easy.conditions.now) < easy.period.until

  claim is_no_better(
    hard.conditions.plan(hard.level, hard.period, hard.previous),
    easy.conditions.plan(easy.level, easy.period, easy.previous),
  )

  forecasts_are_no_better(hard, easy)
  forecast.worse_has_slipped_too(
    hard.conditions.forecast_from_level(hard.level, hard.period),
    easy.conditions.forecast_from_level(easy.level, easy.period),
    easy.conditions.settings.leeway(easy.period) - easy.conditions.settings.tolerance,
    max(easy.period.from, easy.conditions.now),
    easy.period.until,
  )
}

// Some periods, and their plans from one level.
pub spec data Planned { level: Level, periods: List<Period>, plans: List<Plan> }

spec fn Planned.is_from(self, planner: Planner) -> Bool {
  planner.are_plans_for(@plans, @level, @periods)
    and every period in @periods { max(period.from, planner.ordinary.now) < period.until }
}

// The level is no better, and the first periods are the same, except that more may be marked.
pub spec fn Planner.begins_no_better(self, worse: Planned, better: Planned, count: Size) -> Bool {
  @cold.is_no_better_than(@ordinary)
    and worse.is_from(self)
    and better.is_from(self)
    and @ordinary.settings.distance(worse.level, better.level) >= 0
    and count <= min(worse.periods.size, better.periods.size)
    and every i in 0..count { is_as_cold(worse.periods[i], better.periods[i]) }
}

spec fn Planner.task(self, planned: Planned, index: Size) -> Task {
  require index < planned.periods.size, index <= planned.plans.size

  period = planned.periods[index]
  Task {
    conditions: @conditions(kind_after(planned.plans[..index], period)),
    level: planned.level,
    period,
    previous: planned.plans.get(index - 1),
  }
}

proof fn first_plans_are_no_better(planner: Planner, worse: Planned, better: Planned, count: Size) {
  require planner.begins_no_better(worse, better, count)

  claim is_no_better(worse.plans.get(count - 1), better.plans.get(count - 1))
  claim if stays_cold(better.plans[..count]) { stays_cold(worse.plans[..count]) }

  decreases count

  if count > 0 {
    first_plans_are_no_better(planner, worse, better, count - 1)
    outlook_is_no_better(planner.task(worse, count - 1), planner.task(better, count - 1))
  }
}

pub proof fn plan_starts_no_later(planner: Planner, worse: Planned, better: Planned, index: Size) {
  require planner.begins_no_better(worse, better, index)
  require index < worse.periods.size, index < better.periods.size
  require is_as_demanding(planner.ordinary.settings, worse.periods[index], better.periods[index])

  claim worse.plans[index].start <= better.plans[index].start

  first_plans_are_no_better(planner, worse, better, index)
  start_is_no_later(planner.task(worse, index), planner.task(better, index))
}
