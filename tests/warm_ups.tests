// One warm-up may serve several periods. It teaches one rate, and is early at most once.

import headstart { Direction, Level, Period, Quantity, Settings }
import random
import ./helpers/examples { office, period, room, today }
import ./helpers/rig { Rig }

// The margin after one warm-up for a run of short bookings, if it was an hour before.
fn margin_after_arriving(arrival: Duration) -> Duration {
  var rig = Rig(room)
  rig.see_all([(-18h, 15), (-15h, 21)], [period(-16h, -7h, 21)])
  expect rig.learner().margin == 1h

  bookings = List.filled_by(8, i => period(8h + 15m * i, 8h + 15m * (i + 1), 21))
  rig.see_all([(4h, 15), (arrival - 1m, 20.9), (arrival, 21)], bookings)
  rig.learner().margin
}

test "a late arrival isn't outweighed by being early for the bookings after it" {
  expect margin_after_arriving(8h + 10m) == 1h
}

test "one early arrival shrinks the margin once, however many bookings it serves" {
  expect margin_after_arriving(7h + 40m) == 59m
}

test "a slow morning that misses three bookings doesn't outvote two good ones" {
  var rig = Rig(room)
  for day in 0..3 {
    midnight = 24h * day
    bookings = [8h, 9h, 10h].map(from => period(midnight + from, midnight + from + 1h, 21))
    levels: List<(Duration, Level)> = if day < 2 {
      [(4h + 50m, 15), (5h + 50m, 17), (7h + 50m, 21)]
    } else {
      [(5h, 15), (8h, 16.5), (9h, 17), (10h, 17.5), (11h, 18)]
    }

    rig.see_all(levels.map(((time, level)) => (midnight + time, level)), bookings)
  }

  expect rig.learner().driven_rate(5) == 2 and rig.learner().margin == 1h
}

test "however a day is divided into bookings, its warm-up has one vote on the rate" (seed: u32) {
  var dice = random.new(seed)
  var rig = Rig(room)
  for day, is_slow in [false, false, true, true] {
    // No booking asks for more than the first.
    var bookings = List<Period>(), end = 24h * day + 8h
    for i in 0..1 + dice.below(12) {
      from = end
      end += 10m * (1 + dice.below(6))
      bookings.push(period(from, end, if i == 0 { 21 } else { Quantity(19 + dice.below(3)) }))
    }

    gain: Quantity = if is_slow { 0.02 } else { 0.5 }  // A slow day misses every booking.
    var level: Level = 15
    for step in 0..24 * 6 {
      if rig.see(24h * day + 10m * step, level, bookings).target is some(target)
          and level < target {
        level += gain
      }
    }

    // It takes two slow days to match two good ones.
    expect rig.learner().driven_rate(5) == if day < 3 { 3 } else { 0.12 }
  }
}

test "a drive that's canceled after five minutes doesn't silence the rest of the warm-up" {
  bookings = [period(8h, 8h + 30m, 21, 1), period(8h + 30m, 17h, 21, 1)]
  var rig = Rig(office, each(Direction.all))
  _ = rig.see(6h, 15, bookings)
  _ = rig.see(6h + 5m, 15.1, bookings[1..])
  _ = rig.see(8h, 21, bookings[1..])
  expect rig.learner().driven_rate(5) == 3
}

type MinuteOfWarmUp = Int where 0 <= it <= 60
type ShortMinutes = Int where 0 <= it < 15
type Degrees = Int where 20 <= it <= 22

test "a drive that's too short to teach a rate never keeps a warm-up from teaching one" (
  direction: Direction,
  booked_at: MinuteOfWarmUp,
  kept_for: ShortMinutes,
  target: Degrees,
) {
  with_booking: List<Period> = [period(7h + 30m, 8h, Quantity(target)), today]
  steps: List<(Int, List<Period>)> = [
    (0, [today]),
    (booked_at, with_booking),
    (booked_at + kept_for, [today]),
    (120, [today]),
  ]
  var rig = Rig(office, direction)
  for (minute, periods) in steps {
    _ = rig.see(6h + 1m * minute, 15 + Quantity.units(50_000 * minute), periods)
  }

  expect rig.learner().driven_rate(5) == 3
}

test "two drives that begin and arrive together both count" {
  periods = [period(7h, 8h, 21), today]
  var rig = Rig(Settings { ..room, max_margin: 4h })
  rig.see_all([(6h, 15), (8h + 10m, 21)], periods)
  expect rig.learner().margin == 2h + 17m + 30s  // It was 70 minutes late, and then 10.
}

test "a drive whose warm-up has taught already still counts as an early arrival" {
  periods = [period(7h, 7h + 10m, 21), today]
  var rig = Rig(room)
  rig.see_all([(5h + 10m, 15), (7h + 10m, 20)], periods)
  expect rig.learner().driven_rate(5) == 2.5 and rig.learner().margin == 25m
  _ = rig.see(7h + 40m, 21, periods)
  expect rig.learner().driven_rate(5) == 2.5 and rig.learner().margin == 24m
}
