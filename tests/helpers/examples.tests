// The times, periods, readings, episodes and settings that the tests share.

import headstart { Distance, Episode, Influence, Level, Period, Reading, Settings }

// A time, counted from the midnight at which a test begins.
pub fn at(since_midnight: Duration) -> Moment { Moment.epoch() + since_midnight }

pub fn period(from: Duration, until: Duration, target: Level, drift: Distance = 0) -> Period {
  Period { from: at(from), until: at(until), target, allowed_drift: drift }
}

pub fn marked(ordinary: Period) -> Period { Period { ..ordinary, is_cold_start: true } }

pub fn reading(time: Duration, level: Level, influence: Influence = 5) -> Reading {
  Reading { at: at(time), level, influence }
}

// It warms by 2 degrees an hour, and cools by 1 until it's down to 15.
pub const room = Settings {
  max_lead: 4h,
  max_coast: 2h,
  resting_level: 15,
  guessed_drive_rate: 2,
  guessed_drift_rate: 1,
  min_margin: 10m,
}

// This is README.md's office.
pub const office = Settings {
  max_lead: 4h,
  max_coast: 2h,
  resting_level: 15,
  guessed_drive_rate: 2,
  guessed_drift_rate: 1,
  tolerance: 0.2,
}

// The same office, with the longer lead and margin that cold starts need.
pub const heavy_office = Settings { ..office, max_lead: 8h, max_cold_margin: 3h }

pub const today = period(8h, 17h, 21, 1)

// The same hours, some days from today.
pub fn workday(day: Int) -> Period { period(24h * day + 8h, 24h * day + 17h, 21, 1) }

// Today's hours as two periods, of which only the first is marked.
pub const split_day: List<Period> = [marked(period(8h, 9h, 21, 1)), period(9h, 17h, 21, 1)]

pub fn drive(first: Reading, last: Reading, toward: Period = today) -> Episode {
  Episode { activity: :driven(toward), first, last, was_overridden: false }
}

pub fn coast(first: Reading, last: Reading) -> Episode {
  Episode { activity: :coasting, first, last, was_overridden: false }
}

// It gains a degree an hour, and is an hour late for today's hours.
pub fn slow_drive(toward: Period) -> Episode { drive(reading(3h, 15), reading(9h, 21), toward) }
