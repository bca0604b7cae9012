// Why a start step changes nothing but starts. Each plan builds on the period and the outlook of
// the one before it, and never on its start.

import ../planner { Conditions, Plan, Planned, Planner, kind_after, stays_cold }
import ../quantities { Level }
import ../schedule { Period }
import ../settings { Settings }

pub spec fn without_step(conditions: Conditions) -> Conditions {
  Conditions { ..conditions, settings: Settings { ..conditions.settings, start_step: 0s } }
}

// They're the same plan, except that the first may start sooner.
pub spec fn only_starts_sooner(stepped: Plan?, plain: Plan?) -> Bool {
  stepped_plan = stepped else return plain is none
  plan = plain else return false
  stepped_plan.start <= plan.start and plan == Plan { ..stepped_plan, start: plan.start }
}

proof fn plan_only_starts_sooner(
  stepped: Conditions,
  level: Level,
  period: Period,
  stepped_previous: Plan?,
  previous: Plan?,
) {
  require only_starts_sooner(stepped_previous, previous)

  claim only_starts_sooner(
    stepped.plan(level, period, stepped_previous),
    without_step(stepped).plan(level, period, previous),
  )
}

pub proof fn first_plans_only_start_sooner(
  stepped: Planner,
  plain: Planner,
  stepped_plans: [Plan],
  planned: Planned,
  count: Size,
) {
  require plain.ordinary == without_step(stepped.ordinary), plain.cold == without_step(stepped.cold)
  require stepped.are_plans_for(stepped_plans, planned.level, planned.periods)
  require plain.are_plans_for(planned.plans, planned.level, planned.periods)
  require count <= planned.periods.size

  claim only_starts_sooner(stepped_plans.get(count - 1), planned.plans.get(count - 1))
  claim stays_cold(stepped_plans[..count]) == stays_cold(planned.plans[..count])

  decreases count

  if count > 0 {
    first_plans_only_start_sooner(stepped, plain, stepped_plans, planned, count - 1)
    period = planned.periods[count - 1]
    plan_only_starts_sooner(
      stepped.conditions(kind_after(stepped_plans[..count - 1], period)),
      planned.level,
      period,
      stepped_plans.get(count - 2),
      planned.plans.get(count - 2),
    )
  }
}
