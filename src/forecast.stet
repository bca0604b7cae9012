// How a shortfall develops: it grows while the level drifts, until that comes to rest, and shrinks
// once the drive starts. The arithmetic is exact, and each time is rounded to the safe side.

part proofs/forecast

import ./quantities { Quantity, Rate, micros_per_hour }

pub type Shortfall = Quantity where -4_000_000_000_000 <= it <= 4_000_000_000_000
pub type DriftRate = Rate where it >= 0

pub data Forecast {
  // The shortfall is known to be no worse than this between the two times. It drifts after that.
  shortfall: Shortfall,
  known_from: Moment,
  known_until: Moment,

  shortfall_at_rest: Shortfall,
  drive_rate: Rate,
  drift_rate: DriftRate,
}

// Whether there's no shortfall left at `due`, if the drive is on from `start`.
pub spec fn Forecast.is_ready(self, start: Moment, due: Moment) -> Bool {
  begin = max(start, @known_from)
  begin <= due
    and if @drive_rate > 0 {
      @exact_work_at(begin) <= @drive_rate.units * (due.micros() - begin.micros())
    } else {
      @exact_work_at(due) <= 0
    }
}

// Whether a drive that loses ground from `start` has let the shortfall past `limit` by some time.
pub spec fn Forecast.has_slipped(self, limit: Shortfall, start: Moment, time: Moment) -> Bool {
  @drive_rate < 0
    and @shortfall_at_rest > limit
    and @exact_work_at(start) - @drive_rate.units * (time.micros() - start.micros())
      > limit.units * 3_600_000_000
}

spec fn Forecast.exact_work_at(self, time: Moment) -> Int {
  room_to_drift = max(@shortfall_at_rest.units - @shortfall.units, 0) * 3_600_000_000
  drift = @drift_rate.units * max(time.micros() - @known_until.micros(), 0)
  @shortfall.units * 3_600_000_000 + min(drift, room_to_drift)
}

// The last moment at which the drive can start, and make up the shortfall by `due`. It's none if
// there's no such moment, or the drive makes no headway.
pub fn Forecast.latest_start(self, due: Moment) -> Moment? {
  claim if result is some(start) { @known_from <= start <= due and @is_ready(start, due) }
  claim if @drive_rate <= 0 { result is none }
  claim every other: Moment {
    if @drive_rate > 0 and @is_ready(other, due) { result is some(start) and other <= start }
  }

  if @drive_rate <= 0 { return none }

  // Each moment of lead that's taken from idle time both drives the level and saves some drift.
  closing_rate = @drive_rate + @drift_rate
  idle = max(due - @known_until, 0s)
  while_drifting = micros_for(work(@shortfall) + work_in(idle, @drift_rate), closing_rate)
  without_drift = micros_for(work(@shortfall), @drive_rate)
  from_rest = micros_for(work(@shortfall_at_rest), @drive_rate)
  lead = max(without_drift, min(while_drifting, from_rest))

  // A start is soon enough just when it leaves at least this lead.
  prove every other: Moment {
    begin = max(other, @known_from)
    @is_ready(other, due) == (due.micros() - begin.micros() >= lead)
  } by {
    time = due.micros() - max(other, @known_from).micros()
    if time >= 0 {
      enough_time(
        time,
        while_drifting,
        work(@shortfall) + work_in(idle, @drift_rate),
        closing_rate.units,
      )
      enough_time(time, without_drift, work(@shortfall), @drive_rate.units)
      enough_time(time, from_rest, work(@shortfall_at_rest), @drive_rate.units)
    }
  }

  if lead > (due - @known_from).micros() { return none }
  due - Int(lead) * 1us
}

// When the shortfall is made up, if the drive is on from `start`. It's none if that's not before
// `limit`, or the drive makes no headway.
pub fn Forecast.arrival(self, start: Moment, limit: Moment) -> Moment? {
  claim if result is some(time) { time < limit and @is_ready(start, time) }
  claim if @drive_rate <= 0 { result is none }
  claim every other: Moment {
    if @drive_rate > 0 and other < limit {
      @is_ready(start, other) == (result is some(time) and time <= other)
    }
  }

  if @drive_rate <= 0 { return none }
  begin = max(start, @known_from)
  needed = micros_for(@work_at(begin), @drive_rate)
  if needed >= (limit - begin).micros() { return none }
  begin + Int(needed) * 1us
}

pub fn Forecast.arrives_by(self, start: Moment, due: Moment) -> Bool {
  claim result == @is_ready(start, due)

  begin = max(start, @known_from)
  if due < begin { return false }

  // Even with a useless drive, a level that's past its target may last.
  if @drive_rate <= 0 { return @work_at(due) <= 0 }
  micros_for(@work_at(begin), @drive_rate) <= (due - begin).micros()
}

// Whether the shortfall would be more than `limit` at a time, if the drive stayed off.
pub fn Forecast.drifts_beyond(self, limit: Shortfall, time: Moment) -> Bool {
  @work_at(time) > work(limit)
}

// The last moment at which the shortfall is within `limit`, if it drifts until `start` and is then
// driven. It's none if that's not before `end`, or the drive loses no ground.
pub fn Forecast.holds_until(self, limit: Shortfall, start: Moment, end: Moment) -> Moment? {
  require if @drive_rate < 0 { not @drifts_beyond(limit, start) }

  claim if result is some(time) { @drive_rate < 0 and start <= time < end }
  claim every other: Moment {
    if other <= end {
      @has_slipped(limit, start, other) == (result is some(time) and time < other)
    }
  }

  if @drive_rate >= 0 or @shortfall_at_rest <= limit { return none }
  held_for = (work(limit) - @work_at(start)) / -@drive_rate.units
  if held_for >= (end - start).micros() { return none }
  start + Int(held_for) * 1us
}

fn Forecast.work_at(self, time: Moment) -> i128 {
  claim result == @exact_work_at(time)

  drifted = work(@shortfall) + work_in(max(time - @known_until, 0s), @drift_rate)
  min(drifted, work(max(@shortfall, @shortfall_at_rest)))
}

// Work is a change of level, scaled so that a rate does a whole amount of it each microsecond.
fn work(change: Quantity) -> i128 { i128(change.units) * micros_per_hour }

fn work_in(time: Duration, rate: Rate) -> i128 { i128(rate.units) * time.micros() }

// How many microseconds some work takes, rounded up.
fn micros_for(amount: i128, rate: Quantity) -> i128 {
  require rate > 0

  claim is_time_for(result, amount, rate.units)

  if amount <= 0 { 0 } else { (amount - 1) / rate.units + 1 }
}
