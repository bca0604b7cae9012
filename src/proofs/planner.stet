// Why a bigger shortfall never gives a later start. Each plan builds on the outlook of the one
// before it, so this also shows that a worse level never gives a better outlook.

part of planner

spec fn Conditions.is_no_better(self, worse: Plan?, better: Plan?) -> Bool {
  worse_plan = worse else return better is none
  better_plan = better else return false
  worse_plan.period == better_plan.period
    and (@drive_rate <= 0 or match (worse_plan.outlook, better_plan.outlook) {
      (:out_of_reach, _) | (:on_track, :on_track) => true
      (:late(time), :on_track) => time >= better_plan.period.from
      (:late(time), :late(sooner)) => time >= sooner
      else => false
    })
}

proof fn forecasts_are_no_better(
  conditions: Conditions,
  worse_level: Level,
  level: Level,
  harder: Period,
  period: Period,
  worse_previous: Plan?,
  previous: Plan?,
) {
  require conditions.settings.distance(worse_level, level) >= 0
  require is_as_demanding(conditions.settings, harder, period)
  require conditions.is_no_better(worse_previous, previous)

  claim every start: Moment {
    every due: Moment {
      if conditions.is_ready(worse_level, harder, worse_previous, start, due) {
        conditions.is_ready(level, period, previous, start, due)
      }
    }
  }

  // A worse level or a harder target gives a forecast that's no better.
  forecast.better_is_ready_too(
    conditions.forecast_from_level(worse_level, harder),
    conditions.forecast_from_level(level, period),
  )
  if conditions.forecast_from_plan(worse_previous, harder) is some(worse)
      and conditions.forecast_from_plan(previous, period) is some(better) {
    // The same holds of what's carried over, since a worse plan reaches its target no sooner.
    forecast.better_is_ready_too(worse, better)
  }
}

pub proof fn start_is_no_later(
  conditions: Conditions,
  worse_level: Level,
  level: Level,
  harder: Period,
  period: Period,
  worse_previous: Plan?,
  previous: Plan?,
) {
  require conditions.settings.distance(worse_level, level) >= 0
  require is_as_demanding(conditions.settings, harder, period)
  require conditions.is_no_better(worse_previous, previous)

  claim conditions.plan(worse_level, harder, worse_previous).start
    <= conditions.plan(level, period, previous).start

  forecasts_are_no_better(conditions, worse_level, level, harder, period, worse_previous, previous)
}

proof fn outlook_is_no_better(
  conditions: Conditions,
  worse_level: Level,
  level: Level,
  period: Period,
  worse_previous: Plan?,
  previous: Plan?,
) {
  require conditions.settings.distance(worse_level, level) >= 0, period.from < period.until
  require conditions.is_no_better(worse_previous, previous)

  spec worse = conditions.plan(worse_level, period, worse_previous)

  claim conditions.is_no_better(worse, conditions.plan(level, period, previous))

  forecasts_are_no_better(conditions, worse_level, level, period, period, worse_previous, previous)
}

pub proof fn last_outlook_is_no_better(
  conditions: Conditions,
  worse_level: Level,
  level: Level,
  periods: [Period],
  worse_plans: [Plan],
  plans: [Plan],
) {
  require conditions.settings.distance(worse_level, level) >= 0
  require every period in periods { period.from < period.until }
  require conditions.are_plans_for(worse_plans, worse_level, periods)
  require conditions.are_plans_for(plans, level, periods)

  claim conditions.is_no_better(worse_plans.last(), plans.last())

  last = periods.size - 1
  if last >= 0 {
    last_outlook_is_no_better(
      conditions,
      worse_level,
      level,
      periods[..last],
      worse_plans[..last],
      plans[..last],
    )
    outlook_is_no_better(
      conditions,
      worse_level,
      level,
      periods[last],
      worse_plans.get(last - 1),
      plans.get(last - 1),
    )
  }
}

pub proof fn first_plans_stand_alone(
  conditions: Conditions,
  plans: [Plan],
  level: Level,
  periods: [Period],
  count: Size,
) {
  require conditions.are_plans_for(plans, level, periods), count <= periods.size

  claim conditions.are_plans_for(plans[..count], level, periods[..count])
}
