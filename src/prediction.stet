// What's predicted of the level, for the claims about plans and advice. It's written from README.md
// and NOTES.md, with only the numbers that a user can read. It must call none of the planner's code
// or the methods of Settings, or one slip would change both a plan and what it's judged by.

import ./learner { Learner }
import ./planner { Plan }
import ./quantities { Level, Quantity, Rate, Reading, Span }
import ./schedule { Period }
import ./settings { Settings }

pub data Prediction {
  settings: Settings,
  start_margin: Span,
  stop_margin: Span,
  reading: Reading,
  driven_rate: Rate,
  coasting_rate: Rate,
}

pub fn Prediction.new(learner: Learner, reading: Reading, is_cold: Bool) -> Prediction {
  Prediction {
    settings: learner.settings,
    start_margin: if is_cold { learner.cold_margin } else { learner.margin },
    stop_margin: learner.margin,
    reading,
    driven_rate: if is_cold {
      learner.cold_rate(reading.influence)
    } else {
      learner.driven_rate(reading.influence)
    },
    coasting_rate: learner.coasting_rate(reading.influence),
  }
}

// A plan is cold if its period is marked, or if no plan since a marked one has warmed the building.
pub spec fn is_planned_cold(plans: [Plan], index: Int) -> Bool {
  index < plans.size and any first in 0..=index {
    plans[first].period.is_cold_start
      and every i in first..index { plans[i].outlook is :out_of_reach | :wont_hold(_) }
  }
}

// Levels and distances are scaled so that a rate's units are its change in each microsecond.
pub spec fn scaled(amount: Quantity) -> Int { amount.units * 3_600_000_000 }

// A level, counted in the direction of the drive.
pub spec fn height(settings: Settings, level: Level) -> Int {
  if settings.direction is :up { scaled(level) } else { -scaled(level) }
}

// The least height that has reached a period's target.
pub spec fn goal(settings: Settings, period: Period) -> Int {
  height(settings, period.target) - scaled(settings.tolerance)
}

// The least height that will do during a period.
pub spec fn floor(settings: Settings, period: Period) -> Int {
  min(goal(settings, period), height(settings, period.target) - scaled(period.allowed_drift))
}

// A level that's left alone never gains, and loses at least as much as it would if it were driven.
pub spec fn Prediction.loss_rate(self) -> Int {
  max(max(-@coasting_rate.units, -@driven_rate.units), 0)
}

// Where a level is at a time, if it was left at some height until then. It stops at rest.
spec fn Prediction.drifted(self, from: Int, left_at: Moment, time: Moment) -> Int {
  lowest = min(from, height(@settings, @settings.resting_level))
  max(from - @loss_rate() * max(time.micros() - left_at.micros(), 0), lowest)
}

// The same, if it's driven from `start`. A drive that makes no headway is no better than none.
spec fn Prediction.driven(self, from: Int, left_at: Moment, start: Moment, time: Moment) -> Int {
  if @driven_rate <= 0 { return @drifted(from, left_at, time) }
  @drifted(from, left_at, start) + @driven_rate.units * (time.micros() - start.micros())
}

// Whether a period's target is reached by `due`, if it's driven from `start`. That may follow from
// the reading, or from the plan for the period before.
pub spec fn Prediction.is_ready(
  self,
  period: Period,
  previous: Plan?,
  start: Moment,
  due: Moment,
) -> Bool {
  @is_ready_from_reading(period, start, due)
    or (previous is some(held) and @is_ready_after(held, period, start, due))
}

pub spec fn Prediction.is_ready_from_reading(
  self,
  period: Period,
  start: Moment,
  due: Moment,
) -> Bool {
  begin = max(start, @reading.at)
  begin <= due
    and @driven(height(@settings, @reading.level), @reading.at, begin, due)
      >= goal(@settings, period)
}

// A period only promises its floor, from when it's ready until it ends, and only if the drive
// works.
pub spec fn Prediction.is_ready_after(
  self,
  held: Plan,
  period: Period,
  start: Moment,
  due: Moment,
) -> Bool {
  begin = max(start, if held.outlook is :late(ready_at) { ready_at } else { held.period.from })
  @driven_rate > 0
    and held.outlook is :on_track | :late(_)
    and begin <= due
    and @driven(floor(@settings, held.period), held.period.until, begin, due)
      >= goal(@settings, period)
}

// Until a period has begun, its target has to be ready in time. After that, its floor will do.
pub spec fn Prediction.is_in_time(self, plan: Plan, previous: Plan?) -> Bool {
  period = plan.period
  if period.from < @reading.at {
    return height(@settings, @reading.level) >= floor(@settings, period)
  }

  @is_ready(period, previous, plan.start, period.from)
}

// Whether a drive that loses ground has let the level under a period's floor by some time. It loses
// at the driven rate from when the period begins, or from the reading, until it comes to rest.
pub spec fn Prediction.has_slipped(self, period: Period, time: Moment) -> Bool {
  begin = max(period.from, @reading.at)
  from = @drifted(height(@settings, @reading.level), @reading.at, begin)
  lowest = min(from, height(@settings, @settings.resting_level))
  @driven_rate < 0
    and max(from + @driven_rate.units * (time.micros() - begin.micros()), lowest)
      < floor(@settings, period)
}

pub spec fn Prediction.is_on_track(self, plan: Plan, previous: Plan?) -> Bool {
  @is_in_time(plan, previous) and not @has_slipped(plan.period, plan.period.until)
}

// A late period is first ready at the time that it gives, and one that's out of reach never is. One
// that won't hold slips just after the time that it gives.
pub spec fn Prediction.explains_miss(self, plan: Plan, previous: Plan?) -> Bool {
  period = plan.period
  match plan.outlook {
    :on_track => true
    :late(ready_at) => ready_at < period.until
      and @is_ready(period, previous, plan.start, ready_at)
      and every time: Moment {
        if time < ready_at { not @is_ready(period, previous, plan.start, time) }
      }
    :out_of_reach => every time: Moment {
      if period.from <= time < period.until { not @is_ready(period, previous, plan.start, time) }
    }
    :wont_hold(holds_until) => max(period.from, @reading.at) <= holds_until < period.until
      and every time: Moment {
        if time <= period.until { @has_slipped(period, time) == (holds_until < time) }
      }
  }
}

// Whether a time is a whole number of steps from the start of 1970. With no step, any time will do.
pub spec fn is_whole_step(settings: Settings, time: Moment) -> Bool {
  settings.start_step == 0s or time.micros().floor_mod(settings.start_step.micros()) == 0
}

// A start is the last step that leaves the whole margin. If none does, it's as early as it may be.
pub spec fn Prediction.explains_start(self, plan: Plan, previous: Plan?) -> Bool {
  period = plan.period
  aim = period.from - @start_margin
  (plan.start == max(period.from - @settings.max_lead, @reading.at)
      or (@driven_rate > 0
        and is_whole_step(@settings, plan.start)
        and @is_ready(period, previous, plan.start, aim)))
    and every later: Moment {
      if @driven_rate > 0 and later > plan.start and is_whole_step(@settings, later) {
        not @is_ready(period, previous, later, aim)
      }
    }
}

// Whether a level that's left at `stop` would keep within the allowed drift, even if the period ran
// on for the margin. It may be at the edge of the tolerance, or as low as it's measured to be.
pub spec fn Prediction.can_stop_at(self, period: Period, stop: Moment) -> Bool {
  held = goal(@settings, period)
  from = if period.from < @reading.at { min(held, height(@settings, @reading.level)) } else { held }
  lowest = height(@settings, period.target) - scaled(period.allowed_drift)
  from > lowest
    and from - @loss_rate() * (period.until.micros() - stop.micros() + @stop_margin.micros())
      >= lowest
}

// Whether the level would be beyond the allowed drift when a period ends, if it were left from now.
pub spec fn Prediction.drifts_too_far(self, period: Period) -> Bool {
  @drifted(height(@settings, @reading.level), @reading.at, period.until)
    < height(@settings, period.target) - scaled(period.allowed_drift)
}

// A stop is early only if that's safe, and then it's as early as the limits allow.
pub spec fn Prediction.explains_stop(self, plan: Plan) -> Bool {
  period = plan.period
  may_coast = plan.outlook is :on_track and @driven_rate > 0
  earliest = max(period.until - @settings.max_coast, max(period.from, @reading.at))
  (plan.stop >= period.until or (may_coast and @can_stop_at(period, plan.stop)))
    and every sooner: Moment {
      if may_coast and earliest <= sooner < min(plan.stop, period.until) {
        not @can_stop_at(period, sooner)
      }
    }
}

// The harm that no rule may do, which is to promise a level that the drive couldn't reach in time
// even if it were switched on now and nothing drifted.
pub spec fn Prediction.is_possible(self, plan: Plan) -> Bool {
  period = plan.period
  match plan.outlook {
    :on_track | :wont_hold(_) => if period.from < @reading.at {
      @best_height(@reading.at) >= floor(@settings, period)
    } else {
      @best_height(period.from) >= goal(@settings, period)
    }
    :late(ready_at) => ready_at >= @reading.at and @best_height(ready_at) >= goal(@settings, period)
    :out_of_reach => true
  }
}

pub spec fn Prediction.best_height(self, time: Moment) -> Int {
  height(@settings, @reading.level)
    + max(@driven_rate.units, 0) * (time.micros() - @reading.at.micros())
}
