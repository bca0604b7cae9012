// Turns a schedule and a reading into start and stop times.

part proofs/planner

import ./forecast { DriftRate, Forecast }
import ./kind { Kind }
import ./quantities { Level, Rate, Span, micros_per_hour }
import ./schedule { Period }
import ./settings { Settings }

// What's predicted for a period's target. Once the period has begun, the level has to stay within
// its allowed drift or the tolerance. If a drive that loses ground can't keep it there until the
// end, `:wont_hold` gives the last time at which it does.
pub type Outlook =
  | on_track
  | late(ready_at: Moment)
  | out_of_reach  // It won't be reached before the period ends.
  | wont_hold(holds_until: Moment)

// Drive toward the period's target from `start`, hold the level there, and let it coast from
// `stop`.
pub data Plan { period: Period, start: Moment, stop: Moment, outlook: Outlook }

// All that a plan depends on, apart from the level and the schedule.
pub data Conditions {
  now: Moment,
  settings: Settings,
  start_margin: Span,
  stop_margin: Span,
  drive_rate: Rate,
  drift_rate: DriftRate,
}

// Each period is planned under one of these.
pub data Planner { ordinary: Conditions, cold: Conditions }

pub fn Planner.conditions(self, kind: Kind) -> Conditions {
  if kind is :cold { @cold } else { @ordinary }
}

// Plans periods that are in order of time, and haven't ended.
pub fn Planner.plan_all(self, level: Level, periods: [Period]) -> List<Plan> {
  claim @are_plans_for(result, level, periods)

  var plans = List<Plan>(), is_still_cold = false
  for i, period in periods {
    invariant @are_plans_for(plans, level, periods[..i])
    invariant is_still_cold == stays_cold(plans)

    kind = if is_still_cold { Kind.cold } else { period.marked_kind() }
    plan = @conditions(kind).plan(level, period, plans.last())
    is_still_cold = kind is :cold and plan.outlook is :out_of_reach | :wont_hold(_)
    plans.push(plan)
  }

  plans
}

pub spec fn Planner.are_plans_for(self, plans: [Plan], level: Level, periods: [Period]) -> Bool {
  plans.size == periods.size and every i in 0..plans.size {
    kind = kind_after(plans[..i], periods[i])
    plans[i] == @conditions(kind).plan(level, periods[i], plans.get(i - 1))
  }
}

// The kind of plan that a period gets after these.
pub spec fn kind_after(plans: [Plan], period: Period) -> Kind {
  if period.is_cold_start or stays_cold(plans) { :cold } else { :ordinary }
}

// Whether the last of these plans is cold, and won't have warmed the building for the next.
pub spec fn stays_cold(plans: [Plan]) -> Bool {
  last = plans.last() else return false
  last.outlook is :out_of_reach | :wont_hold(_)
    and (last.period.is_cold_start or stays_cold(plans[..plans.size - 1]))
}

pub fn Conditions.plan(self, level: Level, period: Period, previous: Plan?) -> Plan {
  claim result.period == period
  claim if period.from < period.until and @now < period.until { @keeps_limits(result) }
  claim @coasts_safely(result, level)

  // Within its limits, the start is the last step that's predicted to leave the whole margin.
  spec aim = period.from - @start_margin
  spec earliest = max(period.from - @settings.max_lead, @now)

  claim result.start >= earliest
  claim result.start == earliest or @is_on_step(result.start)
  claim result.start == earliest
    or (@drive_rate > 0 and @is_ready(level, period, previous, result.start, aim))
  claim every other: Moment {
    if @drive_rate > 0 and @is_on_step(other) and @is_ready(level, period, previous, other, aim) {
      other <= result.start
    }
  }

  // A miss is reported just when one is predicted, and then the drive gets all the time it can.
  spec is_in_time = result.outlook is :on_track | :wont_hold(_)

  claim if @now <= period.from {
    is_in_time == @is_ready(level, period, previous, result.start, period.from)
  }

  claim if period.from < @now { is_in_time == @settings.is_within_leeway(level, period) }

  claim if result.outlook is not :on_track {
    result.start == earliest and result.stop >= period.until
  }

  // A miss gives the first time at which the target is predicted to be reached, if there is one.
  claim if result.outlook is :late(ready_at) { ready_at < period.until }
  claim if @drive_rate <= 0 { result.outlook is not :late(_) }
  claim every time: Moment {
    if result.outlook is not :on_track and @drive_rate > 0 and time < period.until {
      @is_ready(level, period, previous, result.start, time)
        == (result.outlook is :late(ready_at) and ready_at <= time)
    }
  }

  // A target that's in time but is predicted to slip gives the last time before it does.
  claim if result.outlook is :wont_hold(time) {
    @drive_rate < 0 and max(period.from, @now) <= time < period.until
  }

  claim every time: Moment {
    if is_in_time and time <= period.until {
      @has_slipped(level, period, time)
        == (result.outlook is :wont_hold(holds_until) and holds_until < time)
    }
  }

  // Each forecast is the worst that can be expected from what it knows, so the better one counts.
  measured = @forecast_from_level(level, period)
  carried = @forecast_from_plan(previous, period) else measured
  start = max(@start(measured, period), @start(carried, period))
  allowed_shortfall = @settings.leeway(period) - @settings.tolerance
  outlook = if @is_in_time(level, period, start, measured, carried) {
    match measured.holds_until(allowed_shortfall, max(period.from, @now), period.until) {
      some(time) => Outlook.wont_hold(time)
      none => Outlook.on_track
    }
  } else {
    miss(measured.arrival(start, period.until), carried.arrival(start, period.until))
  }

  coast = if outlook is :on_track { @coast_time(level, period) } else { 0s }
  stop = max(period.until - coast, max(period.from, @now))

  // The step comes last, so that nothing else depends on it.
  stepped_start = @moved_to_step(start, period)
  proof forecast.sooner_is_ready_too(measured, stepped_start, start)
  proof forecast.sooner_is_ready_too(carried, stepped_start, start)

  Plan { period, start: stepped_start, stop, outlook }
}

pub fn Conditions.forecast_from_level(self, level: Level, period: Period) -> Forecast {
  Forecast {
    shortfall: @settings.shortfall(level, period),
    known_from: @now,
    known_until: @now,
    shortfall_at_rest: @settings.shortfall(@settings.resting_level, period),
    drive_rate: @drive_rate,
    drift_rate: @drift_rate,
  }
}

// Once the previous period's target is reached, the level stays within its leeway until it ends.
pub fn Conditions.forecast_from_plan(self, previous: Plan?, period: Period) -> Forecast? {
  held = try previous
  if @drive_rate <= 0 { return none }
  at_target = @forecast_from_level(held.period.target, period)
  Forecast {
    ..at_target,
    shortfall: at_target.shortfall + @settings.leeway(held.period),
    known_from: match held.outlook {
      :on_track => held.period.from
      :late(ready_at) => ready_at
      :out_of_reach | :wont_hold(_) => return none
    },
    known_until: held.period.until,
  }
}

pub fn Conditions.earliest_start(self, period: Period) -> Moment {
  max(period.from - @settings.max_lead, @now)
}

fn Conditions.start(self, expected: Forecast, period: Period) -> Moment {
  earliest = @earliest_start(period)
  max(expected.latest_start(period.from - @start_margin) else earliest, earliest)
}

// The maximum lead outranks the step, so a start that it holds back may fall between two steps.
fn Conditions.moved_to_step(self, start: Moment, period: Period) -> Moment {
  if @settings.start_step == 0s { return start }
  max(start.round_down(@settings.start_step), @earliest_start(period))
}

fn Conditions.is_in_time(
  self,
  level: Level,
  period: Period,
  start: Moment,
  measured: Forecast,
  carried: Forecast,
) -> Bool {
  if period.from < @now { return @settings.is_within_leeway(level, period) }
  measured.arrives_by(start, period.from) or carried.arrives_by(start, period.from)
}

fn miss(arrival: Moment?, other_arrival: Moment?) -> Outlook {
  match (arrival, other_arrival) {
    (some(one), some(other)) => :late(min(one, other))
    (some(only), none) | (none, some(only)) => :late(only)
    (none, none) => :out_of_reach
  }
}

// How long before a period's end the drive can stop.
fn Conditions.coast_time(self, level: Level, period: Period) -> Span {
  claim result <= @settings.max_coast
  claim result == 0s or @can_coast_for(result, level, period)

  // A level that's past the target earns no more time, since that will be gone before the stop.
  measured_drift = if period.from < @now { @settings.distance(level, period.target) } else { 0 }
  room = period.allowed_drift - max(measured_drift, @settings.tolerance)
  if room <= 0 or @drive_rate <= 0 { return 0s }
  if @drift_rate == 0 { return @settings.max_coast }
  micros = i128(room.units) * micros_per_hour / @drift_rate.units - @stop_margin.micros()
  Int(micros.clamp(0, @settings.max_coast.micros())) * 1us
}

// Whether a coast from now would end beyond the allowed drift. Unlike a stop, this leaves no
// margin, or the least noise in a reading would end a coast that's going as planned.
pub fn Conditions.drifts_too_far(self, level: Level, period: Period) -> Bool {
  allowed_shortfall = period.allowed_drift - @settings.tolerance
  @forecast_from_level(level, period).drifts_beyond(allowed_shortfall, period.until)
}

// The claims above are written in these terms.

pub spec fn Conditions.keeps_limits(self, plan: Plan) -> Bool {
  period = plan.period
  period.from - plan.start <= @settings.max_lead
    and period.until - plan.stop <= @settings.max_coast
    and @now <= plan.start <= max(period.from, @now) <= plan.stop <= period.until
}

// With no step, a start can be at any time.
pub spec fn Conditions.is_on_step(self, time: Moment) -> Bool {
  @settings.start_step == 0s or time.round_down(@settings.start_step) == time
}

pub spec fn Conditions.coasts_safely(self, plan: Plan, level: Level) -> Bool {
  plan.stop >= plan.period.until
    or @can_coast_for(plan.period.until - plan.stop, level, plan.period)
}

// The level would stay within the allowed drift even if it coasted for the margin as well. That's
// so from the edge of the tolerance, and once the period has begun, from the measured level too.
spec fn Conditions.can_coast_for(self, time: Duration, level: Level, period: Period) -> Bool {
  drift = @drift_rate.units * (time.micros() + @stop_margin.micros())
  spare = period.allowed_drift.units * 3_600_000_000 - drift
  spare >= @settings.tolerance.units * 3_600_000_000
    and (@now <= period.from
      or spare >= @settings.distance(level, period.target).units * 3_600_000_000)
}

// Whether the target is predicted to be reached by `due`, if the drive is on from `start`.
pub spec fn Conditions.is_ready(
  self,
  level: Level,
  period: Period,
  previous: Plan?,
  start: Moment,
  due: Moment,
) -> Bool {
  @forecast_from_level(level, period).is_ready(start, due)
    or (@forecast_from_plan(previous, period) is some(carried) and carried.is_ready(start, due))
}

// Whether the level is predicted to be beyond its leeway at some time, though it's driven.
pub spec fn Conditions.has_slipped(self, level: Level, period: Period, time: Moment) -> Bool {
  limit = @settings.leeway(period) - @settings.tolerance
  @forecast_from_level(level, period).has_slipped(limit, max(period.from, @now), time)
}

// The same period, apart from a mark that may have been added.
pub spec fn is_as_cold(colder: Period, period: Period) -> Bool {
  colder == period or colder == Period { ..period, is_cold_start: true }
}

// The same again, except that its target may also be further in the drive's direction.
pub spec fn is_as_demanding(settings: Settings, harder: Period, period: Period) -> Bool {
  is_as_cold(harder, Period { ..period, target: harder.target })
    and settings.distance(period.target, harder.target) >= 0
}
