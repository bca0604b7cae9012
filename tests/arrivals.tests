// Whatever the schedule and the gaps between readings, a controller counts each arrival once.

import headstart { Direction, Level, Period, Quantity, Settings }
import random
import ./helpers/examples { at, office, period, room, today }
import ./helpers/rig { Rig }

test "a start that falls between readings still teaches, though its period has begun" {
  periods = [period(8h, 17h, 21)]
  var rig = Rig(Settings { ..room, guessed_drive_rate: 20 })
  expect rig.see(7h + 30m, 15, periods).target is none

  start = each(8h, 8h + 10m)
  expect rig.see(start, 15, periods).target == 21
  rig.see_all([(start + 1h, 17), (start + 3h, 21)], periods)
  expect rig.ordinary() == (2, 1h)
}

test "being late for a period that was known in advance enlarges the margin" (seed: u32) {
  var dice = random.new(seed)
  var rig = Rig(Settings {
    ..room,
    max_lead: [0s, 5m, 1h, 4h][dice.below(4)],
    guessed_drive_rate: Quantity(1 + dice.below(30)),
  })

  day = period(8h, 17h, Quantity(16 + dice.below(6)))
  minutes_apart = [1, 7, 15, 30, 50, 60][dice.below(6)]
  var level: Level = 15, was_late = false
  for step in 0..14 * 60 / minutes_apart {
    time = 1m * minutes_apart * step
    if at(time) >= day.from and level < day.target { was_late = true }
    if rig.see(time, level, [day]).target is some(target) {
      level = min(level + Quantity.units(50_000 * minutes_apart), target)
    }
  }

  if was_late { expect rig.learner().margin >= 15m }
}

// The margin after one warm-up for a run of short bookings, if it was an hour before.
fn margin_after_arriving(arrival: Duration) -> Duration {
  var rig = Rig(room)
  rig.see_all([(-18h, 15), (-15h, 21)], [period(-16h, -7h, 21)])
  expect rig.learner().margin == 1h

  bookings = List.filled_by(8, i => period(8h + 15m * i, 8h + 15m * (i + 1), 21))
  rig.see_all([(4h, 15), (arrival - 1m, 20.9), (arrival, 21)], bookings)
  rig.learner().margin
}

test "a late arrival isn't outweighed by being early for the bookings after it" {
  expect margin_after_arriving(8h + 10m) == 1h
}

test "one early arrival shrinks the margin once, however many bookings it serves" {
  expect margin_after_arriving(7h + 40m) == 59m
}

test "a slow morning that misses three bookings doesn't outvote two good ones" {
  var rig = Rig(room)
  for day in 0..3 {
    midnight = 24h * day
    bookings = [8h, 9h, 10h].map(from => period(midnight + from, midnight + from + 1h, 21))
    levels: List<(Duration, Level)> = if day < 2 {
      [(4h + 50m, 15), (5h + 50m, 17), (7h + 50m, 21)]
    } else {
      [(5h, 15), (8h, 16.5), (9h, 17), (10h, 17.5), (11h, 18)]
    }

    rig.see_all(levels.map(((time, level)) => (midnight + time, level)), bookings)
  }

  expect rig.learner().driven_rate(5) == 2 and rig.learner().margin == 1h
}

test "however a day is divided into bookings, its warm-up has one vote on the rate" (seed: u32) {
  var dice = random.new(seed)
  var rig = Rig(room)
  for day, is_slow in [false, false, true, true] {
    // No booking asks for more than the first.
    var bookings = List<Period>(), end = 24h * day + 8h
    for i in 0..1 + dice.below(12) {
      from = end
      end += 10m * (1 + dice.below(6))
      bookings.push(period(from, end, if i == 0 { 21 } else { Quantity(19 + dice.below(3)) }))
    }

    gain: Quantity = if is_slow { 0.02 } else { 0.5 }  // A slow day misses every booking.
    var level: Level = 15
    for step in 0..24 * 6 {
      if rig.see(24h * day + 10m * step, level, bookings).target is some(target)
          and level < target {
        level += gain
      }
    }

    // It takes two slow days to match two good ones.
    expect rig.learner().driven_rate(5) == if day < 3 { 3 } else { 0.12 }
  }
}

test "a drive that's canceled after five minutes doesn't silence the rest of the warm-up" {
  bookings = [period(8h, 8h + 30m, 21, 1), period(8h + 30m, 17h, 21, 1)]
  var rig = Rig(office, each(Direction.all))
  _ = rig.see(6h, 15, bookings)
  _ = rig.see(6h + 5m, 15.1, bookings[1..])
  _ = rig.see(8h, 21, bookings[1..])
  expect rig.learner().driven_rate(5) == 3
}

type MinuteOfWarmUp = Int where 0 <= it <= 60
type ShortMinutes = Int where 0 <= it < 15
type Degrees = Int where 20 <= it <= 22

test "a drive that's too short to teach a rate never keeps a warm-up from teaching one" (
  direction: Direction,
  booked_at: MinuteOfWarmUp,
  kept_for: ShortMinutes,
  target: Degrees,
) {
  with_booking: List<Period> = [period(7h + 30m, 8h, Quantity(target)), today]
  steps: List<(Int, List<Period>)> = [
    (0, [today]),
    (booked_at, with_booking),
    (booked_at + kept_for, [today]),
    (120, [today]),
  ]
  var rig = Rig(office, direction)
  for (minute, periods) in steps {
    _ = rig.see(6h + 1m * minute, 15 + Quantity.units(50_000 * minute), periods)
  }

  expect rig.learner().driven_rate(5) == 3
}
