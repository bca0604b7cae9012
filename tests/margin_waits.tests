// A controller's early arrivals shrink each margin no more than once in twelve hours.

import headstart { Controller, Direction, Level, Period, Settings }
import random
import ./helpers/examples { at, drive, heavy_office, marked, period, reading }
import ./helpers/rig { Rig }
import ./helpers/mirror { Mirror }

const lessons: List<Period> = [
  period(8h, 9h, 21, 1),
  period(12h, 13h, 21, 1),
  period(20h, 21h, 21, 1),
]

// Yesterday's drive was an hour late, so both margins are an hour.
fn after_late_drive(mirror: Mirror) -> Controller {
  var learner = mirror.learner(heavy_office)
  _ = learner.learn(mirror.drive((6h, 15), (9h, 21), is_cold: false))
  Controller(learner)
}

test "a second early arrival only shrinks the margin once twelve hours have passed" {
  mirror = Mirror { direction: each(Direction.all) }
  var controller = after_late_drive(mirror)
  steps: List<(Duration, Level, Duration)> = [
    (4h + 6m, 15, 1h),
    (7h, 20.8, 57m),
    (10h + 30m, 19, 57m),
    (11h + 30m, 21, 57m),
    (17h + 15m, 17, 57m),
    (19h, 21, 54m + 9s),
  ]

  for (time, level, margin) in steps {
    _ = mirror.show(edit controller, time, level, lessons)
    expect controller.learner.margin == margin
  }
}

// A drive for the period that arrives half an hour early.
fn arrive_early(mirror: Mirror, edit controller: Controller, due: Period) {
  from = due.from - at(0s)
  _ = mirror.show(edit controller, from - 1h, 15, [due])
  _ = mirror.show(edit controller, from - 30m, 21, [due])
}

test "the cold margin has its own wait" {
  mirror = Mirror { direction: each(Direction.all) }
  var controller = after_late_drive(mirror)
  arrive_early(mirror, edit controller, period(8h, 9h, 21))
  arrive_early(mirror, edit controller, period(10h, 11h, 21))
  expect controller.learner.margin == 58m + 30s and controller.learner.cold_margin == 1h
  arrive_early(mirror, edit controller, marked(period(12h, 13h, 21)))
  expect controller.learner.cold_margin == 58m + 30s
  arrive_early(mirror, edit controller, period(20h, 21h, 21))
  arrive_early(mirror, edit controller, marked(period(22h, 23h, 21)))
  expect controller.learner.margin == 57m and controller.learner.cold_margin == 58m + 30s
}

test "a new controller, or a clock that's set back, clears the wait" {
  mirror = Mirror { direction: each(Direction.all) }
  var controller = after_late_drive(mirror)
  arrive_early(mirror, edit controller, period(8h, 9h, 21))
  if each(true, false) {
    controller = Controller(controller.learner)
  } else {
    _ = mirror.show(edit controller, 7h + 29m, 21, [])
  }

  arrive_early(mirror, edit controller, period(10h, 11h, 21))
  expect controller.learner.margin == 57m
}

test "an arrival that shrinks nothing begins no wait, and a late one counts during a wait" {
  mirror = Mirror { direction: each(Direction.all) }

  // No drive is long enough to teach a rate, which would put the next start off.
  var controller = Controller(mirror.learner(Settings { ..heavy_office, min_episode: 2h }))
  arrive_early(mirror, edit controller, period(6h, 7h, 21))
  for (from, margin) in [(8h, 16m + 37s + 500ms), (12h, 34m + 56s + 250ms)] {
    _ = mirror.show(edit controller, from - 1h, 15, [period(from, from + 1h, 21)])
    _ = mirror.show(edit controller, from + 10m, 21, [period(from, from + 1h, 21)])
    arrive_early(mirror, edit controller, period(from + 2h, from + 3h, 21))
    expect controller.learner.margin == margin
  }
}

test "however many bookings there are, no twelve hours take over a twentieth off a margin" (
  seed: u32,
  direction: Direction,
) {
  var dice = random.new(seed)
  mirror = Mirror { direction }
  var bookings = List<Period>(), end = 8h
  for _ in 0..30 {
    from = end + 30m * dice.below(5)
    end = from + 30m * (1 + dice.below(4))
    bookings.push(Period { ..period(from, end, 21, 1), is_cold_start: dice.below(3) == 0 })
  }

  var controller = after_late_drive(mirror), level: Level = 15
  var margins = List<(Duration, Duration)>()
  for step in 0..end / 15m {
    is_overridden = dice.below(50) == 0
    target = mirror.show(edit controller, 15m * step, level, bookings, is_overridden).target
    level = if target is none { max(level - 0.5, 15) } else { min(level + 1, 21) }

    (ordinary, cold) = (controller.learner.margin, controller.learner.cold_margin)
    for (earlier, earlier_cold) in margins.last_items(12h / 15m) {
      expect ordinary >= earlier - earlier / 20 and cold >= earlier_cold - earlier_cold / 20
    }

    margins.push((ordinary, cold))
  }
}

test "an override doesn't clear the wait, and a drive that arrives during it teaches its rate" {
  var rig = Rig(heavy_office, each(Direction.all))
  _ = rig.record(drive(reading(6h, 15), reading(9h, 21)))
  rig.see_all([(4h + 6m, 15), (7h, 20.8)], lessons[..2])
  expect rig.learner().margin == 57m
  _ = rig.see(8h + 30m, 21, lessons[..2], is_overridden: true)
  rig.see_all([(10h + 15m, 19), (10h + 45m, 19.5), (11h + 45m, 20.8)], lessons[..2])
  expect rig.ordinary() == (1.2, 57m)
}
