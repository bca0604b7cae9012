// Late arrivals enlarge the margin quickly, and early ones shrink it slowly. A controller shrinks
// each margin no more than once in twelve hours.

import headstart { Direction, Learner, Level, Period, Quantity, Settings }
import random
import ./helpers/examples { at, drive, heavy_office, marked, period, reading, room }
import ./helpers/rig { Rig }

fn arrive(edit learner: Learner, time: Duration) {
  expect learner.learn(drive(reading(4h, 15), reading(time, 21))) == :learned
}

test "a late arrival enlarges the margin at once, up to its limit" {
  var learner = Learner(room)
  arrive(edit learner, 8h + 25m)
  expect learner.margin == 40m
  arrive(edit learner, 9h)
  expect learner.margin == 1h
}

test "a margin may be fixed" {
  var learner = Learner(Settings { ..room, max_margin: 10m })
  arrive(edit learner, each(5h, 9h))
  expect learner.margin == 10m
}

test "all of a long delay is added to the margin, and no more" {
  var learner = Learner(Settings { ..room, max_margin: 24h })
  arrive(edit learner, 16h)
  expect learner.margin == 8h + 15m
}

test "early arrivals take weeks to undo one late one" {
  var learner = Learner(room)
  arrive(edit learner, 8h + 25m)
  arrive(edit learner, 8h)
  expect learner.margin == 40m
  arrive(edit learner, 5h)
  expect learner.margin == 38m
  arrive(edit learner, 8h - 20m)
  expect learner.margin == 37m
  for _ in 0..21 { arrive(edit learner, 5h) }
  expect learner.margin > 10m
  for _ in 0..7 { arrive(edit learner, 5h) }
  expect learner.margin == 10m
}

test "a drive that never arrived is late only if it ran past its time" {
  var learner = Learner(room)
  _ = learner.learn(drive(reading(5h, 15), reading(7h, 16)))
  expect learner.margin == 10m and learner.driven_rate(5) == 0.5
  _ = learner.learn(drive(reading(5h, 15), reading(8h + 30m, 17)))
  expect learner.margin == 45m
}

test "a drive that's still short just as it's due is late" {
  var learner = Learner(room)
  expect learner.learn(drive(reading(5h, 15), reading(8h, 18))) == :learned
  expect learner.margin == 15m
}

test "a drive that ends within the tolerance has arrived, and can shrink the margin" {
  var learner = Learner(Settings { ..room, tolerance: 0.5 })
  arrive(edit learner, 8h + 25m)
  _ = learner.learn(drive(reading(5h, 15), reading(7h, 20.5)))
  expect learner.margin == 38m
}

test "being late for a period that was known in advance enlarges the margin" (seed: u32) {
  var dice = random.new(seed)
  var rig = Rig(Settings {
    ..room,
    max_lead: [0s, 5m, 1h, 4h][dice.below(4)],
    guessed_drive_rate: Quantity(1 + dice.below(30)),
  })

  day = period(8h, 17h, Quantity(16 + dice.below(6)))
  minutes_apart = [1, 7, 15, 30, 50, 60][dice.below(6)]
  var level: Level = 15, was_late = false
  for step in 0..14 * 60 / minutes_apart {
    time = 1m * minutes_apart * step
    if at(time) >= day.from and level < day.target { was_late = true }
    if rig.see(time, level, [day]).target is some(target) {
      level = min(level + Quantity.units(50_000 * minutes_apart), target)
    }
  }

  if was_late { expect rig.learner().margin >= 15m }
}

const lessons: List<Period> = [
  period(8h, 9h, 21, 1),
  period(12h, 13h, 21, 1),
  period(20h, 21h, 21, 1),
]

// Yesterday's drive was an hour late, so both margins are an hour.
fn after_late_drive(direction: Direction) -> Rig {
  var rig = Rig(heavy_office, direction)
  _ = rig.record(drive(reading(6h, 15), reading(9h, 21)))
  rig
}

test "a second early arrival only shrinks the margin once twelve hours have passed" {
  var rig = after_late_drive(each(Direction.all))
  steps: List<(Duration, Level, Duration)> = [
    (4h + 6m, 15, 1h),
    (7h, 20.8, 57m),
    (10h + 30m, 19, 57m),
    (11h + 30m, 21, 57m),
    (17h + 15m, 17, 57m),
    (19h, 21, 54m + 9s),
  ]

  for (time, level, margin) in steps {
    _ = rig.see(time, level, lessons)
    expect rig.learner().margin == margin
  }
}

// A drive for the period that arrives half an hour early.
fn arrive_early(edit rig: Rig, due: Period) {
  from = due.from - at(0s)
  rig.see_all([(from - 1h, 15), (from - 30m, 21)], [due])
}

test "the cold margin has its own wait before it shrinks again" {
  var rig = after_late_drive(each(Direction.all))
  arrive_early(edit rig, period(8h, 9h, 21))
  arrive_early(edit rig, period(10h, 11h, 21))
  expect rig.learner().margin == 58m + 30s and rig.learner().cold_margin == 1h
  arrive_early(edit rig, marked(period(12h, 13h, 21)))
  expect rig.learner().cold_margin == 58m + 30s
  arrive_early(edit rig, period(20h, 21h, 21))
  arrive_early(edit rig, marked(period(22h, 23h, 21)))
  expect rig.learner().margin == 57m and rig.learner().cold_margin == 58m + 30s
}

test "a new controller, or a clock that's set back, clears the wait to shrink a margin" {
  var rig = after_late_drive(each(Direction.all))
  arrive_early(edit rig, period(8h, 9h, 21))
  if each(true, false) { rig.restart() } else { _ = rig.see(7h + 29m, 21, []) }

  arrive_early(edit rig, period(10h, 11h, 21))
  expect rig.learner().margin == 57m
}

test "an arrival that shrinks nothing begins no wait, and a late one counts during a wait" {
  // No drive is long enough to teach a rate, which would put the next start off.
  var rig = Rig(Settings { ..heavy_office, min_episode: 2h }, each(Direction.all))
  arrive_early(edit rig, period(6h, 7h, 21))
  for (from, margin) in [(8h, 16m + 37s + 500ms), (12h, 34m + 56s + 250ms)] {
    _ = rig.see(from - 1h, 15, [period(from, from + 1h, 21)])
    _ = rig.see(from + 10m, 21, [period(from, from + 1h, 21)])
    arrive_early(edit rig, period(from + 2h, from + 3h, 21))
    expect rig.learner().margin == margin
  }
}

test "however many bookings there are, no twelve hours take over a twentieth off a margin" (
  seed: u32,
  direction: Direction,
) {
  var dice = random.new(seed)
  var bookings = List<Period>(), end = 8h
  for _ in 0..30 {
    from = end + 30m * dice.below(5)
    end = from + 30m * (1 + dice.below(4))
    bookings.push(Period { ..period(from, end, 21, 1), is_cold_start: dice.below(3) == 0 })
  }

  var rig = after_late_drive(direction), level: Level = 15
  var margins = List<(Duration, Duration)>()
  for step in 0..end / 15m {
    is_overridden = dice.below(50) == 0
    target = rig.see(15m * step, level, bookings, is_overridden).target
    level = if target is none { max(level - 0.5, 15) } else { min(level + 1, 21) }

    (ordinary, cold) = (rig.learner().margin, rig.learner().cold_margin)
    for (earlier, earlier_cold) in margins.last_items(12h / 15m) {
      expect ordinary >= earlier - earlier / 20 and cold >= earlier_cold - earlier_cold / 20
    }

    margins.push((ordinary, cold))
  }
}

test "an override doesn't clear a margin's wait, and an arrival during the wait teaches its rate" {
  var rig = after_late_drive(each(Direction.all))
  rig.see_all([(4h + 6m, 15), (7h, 20.8)], lessons[..2])
  expect rig.learner().margin == 57m
  _ = rig.see(8h + 30m, 21, lessons[..2], is_overridden: true)
  rig.see_all([(10h + 15m, 19), (10h + 45m, 19.5), (11h + 45m, 20.8)], lessons[..2])
  expect rig.ordinary() == (1.2, 57m)
}
