// Lemmas about forecasts.

part of forecast

spec fn is_time_for(micros: Int, amount: Int, rate: Int) -> Bool {
  rate > 0
    and micros >= 0
    and amount <= rate * micros
    and (micros == 0 or rate * (micros - 1) < amount)
}

proof fn enough_time(lead: Int, needed: Int, amount: Int, rate: Int) {
  require lead >= 0, is_time_for(needed, amount, rate)

  claim (lead >= needed) == (amount <= rate * lead)
}

pub proof fn sooner_is_ready_too(expected: Forecast, sooner: Moment, start: Moment) {
  require sooner <= start

  claim every due: Moment {
    if expected.is_ready(start, due) { expected.is_ready(sooner, due) }
  }
}

pub spec fn Forecast.is_no_better_than(self, other: Forecast) -> Bool {
  @shortfall >= other.shortfall
    and @shortfall_at_rest >= other.shortfall_at_rest
    and @known_from >= other.known_from
    and @known_until == other.known_until
    and @drive_rate <= other.drive_rate
    and @drift_rate >= other.drift_rate
}

pub proof fn better_is_ready_too(worse: Forecast, better: Forecast) {
  require worse.is_no_better_than(better)

  claim every start: Moment {
    every due: Moment {
      if worse.is_ready(start, due) { better.is_ready(start, due) }
    }
  }
}

pub proof fn worse_has_slipped_too(
  worse: Forecast,
  better: Forecast,
  limit: Shortfall,
  start: Moment,
  time: Moment,
) {
  require worse.is_no_better_than(better), start <= time

  claim if better.has_slipped(limit, start, time) { worse.has_slipped(limit, start, time) }
}
