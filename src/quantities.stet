// The numbers that the package works with, in whatever units its user measures.
//
// Each is exact to six places and lies within a trillion of zero. That's the roundest range in
// which the difference of two still fits in a Decimal.

pub type Quantity = Decimal(6)

// What has to reach a target, such as a temperature or a depth of water.
pub type Level = Quantity where -1_000_000_000_000 <= it <= 1_000_000_000_000

// How far one level is from another.
pub type Distance = Quantity where 0 <= it <= 1_000_000_000_000

// Whatever speeds the work up or slows it down, such as air temperature or the demand for water.
pub type Influence = Quantity where -1_000_000_000_000 <= it <= 1_000_000_000_000

// A change of level per hour.
pub type Rate = Quantity where -1_000_000_000_000 <= it <= 1_000_000_000_000

pub type Span = Duration where it >= 0s

pub data Reading { at: Moment, level: Level, influence: Influence }

pub const micros_per_hour = 3_600_000_000

// The rate that makes a change in the given time, rounded down. It's none if no time passed, or so
// little that the answer isn't a Rate.
pub fn rate_of(change: Quantity, elapsed: Duration) -> Rate? {
  claim if elapsed > 0s and change.units.abs() * 3600 <= 1_000_000_000_000 * elapsed.micros() {
    result is not none
  }

  claim if result is some(rate) { is_rate_of(rate, change, elapsed) }

  if elapsed <= 0s { return none }
  units = try Int.of((i128(change.units) * micros_per_hour).floor_div(elapsed.micros()))
  Rate.of(Quantity.units(units))
}

pub spec fn is_rate_of(rate: Rate, change: Quantity, elapsed: Duration) -> Bool {
  rate.units * elapsed.micros()
    <= change.units * 3_600_000_000
    < (rate.units + 1) * elapsed.micros()
}
