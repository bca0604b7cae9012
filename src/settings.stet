// What the user knows about the thing that's being prepared, before anything is learned.

import ./history { InfluenceStep }
import ./quantities { Distance, Level, Quantity, Rate, Span }
import ./schedule { Period }

// Which way the drive moves the level: up for a heater or a filling pump, and down for a chiller.
pub type Direction = up | down

pub type PositiveRate = Rate where it > 0

pub data Settings {
  direction: Direction = :up,

  // The longest that a start may come before its period begins, and a stop before it ends.
  max_lead: Span,
  max_coast: Span,

  // The furthest that the level drifts when it's left alone: a room's setback temperature, a cold
  // oven or an empty tank. Give it as your sensor reads it, since a coast that ends short of it by
  // more than the tolerance may be taken to have drifted all the while.
  resting_level: Level,

  // Guesses at how fast the level is driven and how fast it drifts back. Each is used while no
  // episode of its kind is remembered: at first, and again if every drive stalled and is forgotten.
  guessed_drive_rate: PositiveRate,
  guessed_drift_rate: PositiveRate,

  // A level that's this near a target has reached it, since a thermostat may settle just short.
  // Nor does a controller take it to be coasting. A level this near the resting level is at rest.
  tolerance: Distance = 0,

  // The safety margin begins at `min_margin`, and stays between the two.
  min_margin: Span = 5m,
  max_margin: Span = 1h,

  // The least difference in influence that counts as different conditions.
  influence_step: InfluenceStep = 1,

  // The shortest episode that teaches a rate. In less time, the change of level is mostly the
  // sensor's rounding and noise. Lower it for something that's ready within minutes, and raise it
  // for a coarse sensor.
  min_episode: Span = 15m,

  // The most that the cold margin may be, since long warm-ups vary by hours. If this is less than
  // `max_margin`, as it is by default, then `max_margin` applies.
  max_cold_margin: Span = 0s,

  // Each start is moved back to the last whole step, as far as the reading's time and `max_lead`
  // allow. Give 15 minutes if you read and switch on the quarter hour, or zero for no step. Steps
  // are counted from midnight UTC on 1 January 1970, and not by local time.
  start_step: Span = 0s,
} where min_margin <= max_margin

// How far it is from one level to another, where the way that the drive pushes is positive.
pub fn Settings.distance(self, from: Level, to: Level) -> Quantity {
  match @direction {
    :up => to - from
    :down => from - to
  }
}

// How far a level has to be driven to count as having reached a period's target.
pub fn Settings.shortfall(self, level: Level, period: Period) -> Quantity {
  @distance(level, period.target) - @tolerance
}

pub fn Settings.has_reached(self, level: Level, period: Period) -> Bool {
  @shortfall(level, period) <= 0
}

// How far short of its target the level may be during a period.
pub fn Settings.leeway(self, period: Period) -> Distance { max(period.allowed_drift, @tolerance) }

pub fn Settings.is_within_leeway(self, level: Level, period: Period) -> Bool {
  @distance(level, period.target) <= @leeway(period)
}

pub fn Settings.is_at_rest(self, level: Level) -> Bool {
  @distance(@resting_level, level) <= @tolerance
}
