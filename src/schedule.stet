// The periods in which a level is required.

import ./kind { Kind }
import ./quantities { Distance, Level, Span }

// The level has to be at `target` by `from`. Toward `until`, it may be left to drift, as long as it
// stays within `allowed_drift` of the target.
pub data Period {
  from: Moment,
  until: Moment,
  target: Level,
  allowed_drift: Distance = 0,

  // A cold start, such as a Monday morning, has a driven rate and a margin of its own.
  is_cold_start: Bool = false,
}

internal fn Period.marked_kind(self) -> Kind {
  if @is_cold_start { :cold } else { :ordinary }
}

// Periods in order of time. One may begin just as another ends, but none overlap.
pub type Schedule { pub readonly periods: List<Period> }
  claim every period in @periods { period.from < period.until }
  claim every i in 1..@periods.size { @periods[i - 1].until <= @periods[i].from }
  claim are_in_order(@periods)

pub type ScheduleError = empty_period(Period) | overlap(Period, Period)

pub ScheduleError is Shown {
  fn text(self) -> Text {
    match self {
      :empty_period(period) => "the period from {period.from} doesn't end after it begins"
      :overlap(first, second) => "the periods from {first.from} and from {second.from} overlap"
    }
  }
}

// Takes periods in any order. An overlap is refused, since it asks for two levels at once.
pub fn Schedule.new(periods: [Period]) -> Schedule fails ScheduleError {
  claim if succeeds { is_permutation(result.periods, periods) }
  claim if can_be_kept(periods) { succeeds }

  sorted = periods.sorted_by(period => period.from)
  for i, period in sorted {
    if period.until <= period.from { fail :empty_period(period) }
    if i > 0 and period.from < sorted[i - 1].until { fail :overlap(sorted[i - 1], period) }
  }

  Schedule { periods: sorted }
}

// The same schedule, with a cold start marked after each break of at least `shortest_break`.
// `last_ended` is when the last period before this schedule ended. Without it, the first period is
// left as it is.
pub fn Schedule.with_cold_starts(
  self,
  shortest_break: Span,
  last_ended: Moment? = none,
) -> Schedule {
  claim result.periods.size == @periods.size
  claim every i, period in @periods {
    ended = if i == 0 { last_ended } else { @periods[i - 1].until }
    follows_break =
      ended is some(time) and period.from.micros() >= time.micros() + shortest_break.micros()
    result.periods[i] == Period { ..period, is_cold_start: period.is_cold_start or follows_break }
  }

  periods = List.filled_by(@periods.size, i => {
    period = @periods[i]
    break_began = @periods.get(i - 1)?.until else last_ended
    follows_break = break_began is some(time) and period.from - time >= shortest_break
    Period { ..period, is_cold_start: period.is_cold_start or follows_break }
  })

  Schedule { periods }
}

// The periods that haven't ended.
pub fn Schedule.remaining(self, now: Moment) -> List<Period> {
  claim are_in_order(result)

  @periods.filter(period => now < period.until)
}

// The same, without a copy.
internal fn Schedule.not_ended(self, now: Moment) -> [Period] {
  claim result == @remaining(now)

  @periods[@periods.partition_point(period => period.until <= now)..]
}

// Each period ends before any later one begins.
pub spec fn are_in_order(periods: [Period]) -> Bool {
  every later in 0..periods.size {
    every earlier in 0..later { periods[earlier].until <= periods[later].from }
  }
}

// No period is empty, and no two overlap.
spec fn can_be_kept(periods: [Period]) -> Bool {
  every i, one in periods {
    one.from < one.until
      and every j, other in periods { i == j or one.until <= other.from or other.until <= one.from }
  }
}
