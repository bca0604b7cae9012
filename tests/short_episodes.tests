// A minute or two of readings says more about the sensor than about the room.

import headstart {
  Controller, Episode, Learner, Lesson, Level, Period, Quantity, Schedule, Settings,
}
import random
import ./helpers/examples { at, coast, drive, office, period, reading, today, workday }
import ./helpers/rig { Rig }

const tomorrow = workday(1)

test "a coast of exactly the shortest length teaches, and one a microsecond shorter doesn't" {
  var learner = Learner(office)
  expect learner.learn(coast(reading(17h, 21), reading(17h + 15m - 1us, 20.5))) == :too_brief
  expect learner == Learner(office)
  expect learner.learn(coast(reading(17h, 21), reading(17h + 15m, 20.5))) == :learned
  expect learner.coasting_rate(5) == -2
}

test "a short drive moves the margin, and not the rate" {
  var learner = Learner(office)
  late = drive(reading(7h + 55m, 20.5), reading(8h + 5m, 21))
  expect learner.learn(late) == :margin_only
  expect learner.margin == 12m + 30s and learner.driven_rate(5) == 2
  early = drive(reading(24h + 7h + 40m, 20.5), reading(24h + 7h + 50m, 21), tomorrow)
  expect learner.learn(early) == :margin_only
  expect learner.margin == 12m and learner.driven_rate(5) == 2
}

test "the other reasons for refusing an episode come before its being short" {
  arrival = reading(8h + 5m, 21)
  cases: List<(Episode, Lesson)> = [
    (Episode { ..drive(reading(7h + 55m, 20.5), arrival), was_overridden: true }, :overridden),
    (drive(reading(7h + 55m, 20.9), arrival), :began_at_target),
    (drive(reading(8h + 5m - 1us, -1000), arrival), :too_brief),  // No Rate is that fast.
    (coast(reading(17h, 15.1), reading(17h + 5m, 15)), :came_to_rest),
  ]

  for (episode, lesson) in cases {
    var learner = Learner(office)
    expect learner.learn(episode) == lesson
    expect learner == Learner(office)
  }
}

test "a lower min_episode lets a quick drive teach" {
  var learner = Learner(Settings { ..office, min_episode: each(0s, 2m, 5m) })
  expect learner.learn(drive(reading(7h + 50m, 20.5), reading(7h + 55m, 21))) == :learned
  expect learner.driven_rate(5) == 6
}

test "a drive that takes no time is too brief, whatever min_episode is" {
  settings = each(office, Settings { ..office, min_episode: 0s })
  var learner = Learner(settings)
  expect learner.learn(drive(reading(8h + 5m, 20.5), reading(8h + 5m, 21))) == :too_brief
  expect learner == Learner(settings)
}

test "a controller's short drive that arrives late enlarges the margin" {
  var rig = Rig(office)
  rig.see_all([(7h + 55m, 20.5), (8h + 5m, 21)])
  expect rig.learner().margin == 12m + 30s and rig.learner().driven_rate(5) == 2
}

test "extending a period a minute into its warm-up leaves tomorrow on track" {
  extended = [Period { ..today, until: at(18h) }, tomorrow]
  var rig = Rig(office)
  _ = rig.see(5h + 1m, 15, [today, tomorrow])
  rig.see_all([(5h + 2m, 15), (7h + 56m, 20.8)], extended)
  plans = rig.see(8h, 21, extended).plans
  expect rig.learner().driven_rate(5) == 2
  expect plans[1].outlook == :on_track
  expect plans[1].start == at(24h + 5h + 1m) and plans[1].stop == at(24h + 16h + 17m)
}

test "two minutes over the target at a changeover don't show that the room never cools" {
  split = [Period { ..today, until: at(12h) }, Period { ..today, from: at(12h) }, tomorrow]
  var rig = Rig(office)
  rig.see_all([(11h, 21.1), (12h, 21.1), (12h + 2m, 21.1), (12h + 3m, 21)], split)
  plans = rig.see(12h + 4m, 21, split).plans
  expect rig.learner().coasting_rate(5) == -1
  expect plans[0].stop == at(16h + 17m) and plans[1].start == at(24h + 5h + 1m)
}

type MinuteOfDay = Int where 0 <= it < 24 * 60
type Minutes = Int where 0 <= it < 15
type Degrees = Int where 14 <= it <= 23
type Booking = as_planned | extended | lowered | canceled
data Glance { minute: Minutes, level: Degrees, booking: Booking }

test "no readings or edits within less than 15 minutes teach a controller a rate" (
  start: MinuteOfDay,
  glances: List<Glance>,
) {
  var rig = Rig(office)
  for glance in glances.sorted_by(glance => glance.minute) {
    periods: List<Period> = match glance.booking {
      :as_planned => [today]
      :extended => [Period { ..today, until: at(18h) }]
      :lowered => [Period { ..today, target: 18 }]
      :canceled => []
    }

    _ = rig.see(1m * (start + glance.minute), Quantity(glance.level), periods)
    expect rig.learner().driven_rate(5) == 2 and rig.learner().coasting_rate(5) == -1
  }
}

// It reads to the nearest half degree, and flickers between two readings when it's near both.
fn coarse_thermometer(edit noise: random.Rng, level: F64) -> Level {
  halves = (2.0 * (level + 0.6 * (noise.float() - 0.5))).round()
  Quantity.from_float(halves / 2.0, :half_even) else panic("the level is small")
}

test "four weeks of hourly bookings with a half-degree thermometer stay within the allowed drift" {
  var noise = random.new(each(1, 2, 3))
  var controller = Controller(Learner(office)), level = 15.0, cold_minutes = 0
  for day in 0..28 {
    opening = 24h * day + 8h
    bookings = List.filled_by(9, i => period(opening + 1h * i, opening + 1h * (i + 1), 21, 1))
    schedule = Schedule(bookings)
    for minute in 0..24 * 60 {
      now = 24h * day + 1m * minute
      if opening <= now < opening + 9h and level < 20.0 { cold_minutes += 1 }
      measured = reading(now, coarse_thermometer(edit noise, level))
      level = match controller.observe(schedule, measured, is_overridden: false).target {
        some(target) => min(level + 2.0 / 60.0, F64(target))
        none => max(level - 1.0 / 60.0, 15.0)
      }
    }
  }

  expect cold_minutes == 0
}
