// Cold drives teach a rate and a margin of their own.

import headstart { Direction, Episode, Experience, Learner, Quantity, Settings }
import json
import ./helpers/examples { heavy_office, office }
import ./helpers/mirror { Mirror, cold, ordinary }

test "a cold drive teaches only the cold rate and the cold margin" {
  mirror = Mirror { direction: each(Direction.all) }
  var learner = mirror.learner(heavy_office)
  expect cold(learner) == (2, 5m)
  for margin in [67m + 30s, 161m + 15s, 3h] {
    expect learner.learn(mirror.slow_drive()) == :learned
    expect cold(learner) == (1, margin)
    expect ordinary(learner) == (2, 5m) and learner.coasting_rate(5) == -1
  }
}

test "an early cold drive shrinks the cold margin slowly" {
  mirror = Mirror { direction: each(Direction.all) }
  var learner = mirror.learner(heavy_office)
  _ = learner.learn(mirror.slow_drive())
  _ = learner.learn(mirror.drive((1h, 15), (7h, 21), is_cold: true))
  expect learner.cold_margin == 64m + 30s
}

test "max_margin applies if the cold maximum is left out, or is less" {
  mirror = Mirror { direction: each(Direction.all) }
  var learner = mirror.learner(
    each(Settings { ..office, max_lead: 8h }, Settings { ..heavy_office, max_cold_margin: 59m })
  )
  _ = learner.learn(mirror.slow_drive())
  expect learner.cold_margin == 1h
}

test "a cold drive that can't be trusted changes nothing" {
  mirror = Mirror { direction: each(Direction.all) }
  var learner = mirror.learner(heavy_office)
  expect learner.learn(Episode { ..mirror.slow_drive(), was_overridden: true }) == :overridden
  expect learner.learn(mirror.drive((9h, 15), (9h, 21), is_cold: true)) == :too_brief
  expect learner.learn(mirror.drive((3h, 20.8), (9h, 21), is_cold: true)) == :began_at_target
  expect learner == mirror.learner(heavy_office)
}

test "a short cold drive counts only for the cold margin" {
  mirror = Mirror { direction: each(Direction.all) }
  var learner = mirror.learner(heavy_office)
  expect learner.learn(mirror.drive((8h, 20), (8h + 6m, 21), is_cold: true)) == :margin_only
  expect cold(learner) == (2, 13m + 30s) and ordinary(learner) == (2, 5m)
}

test "a cold start is never expected to be faster, or given less margin, than an ordinary one" {
  mirror = Mirror { direction: each(Direction.all) }
  var learner = mirror.learner(heavy_office)
  _ = learner.learn(mirror.slow_drive(is_cold: false))
  expect cold(learner) == (1, 1h) and ordinary(learner) == (1, 1h)
  expect learner.learn(mirror.drive((5h, 15), (7h, 21), is_cold: true)) == :learned
  expect cold(learner) == (1, 1h) and ordinary(learner) == (1, 1h)
}

test "the cold margin doesn't follow the ordinary one back down" {
  mirror = Mirror { direction: each(Direction.all) }
  var learner = mirror.learner(heavy_office)
  _ = learner.learn(mirror.slow_drive(is_cold: false))
  _ = learner.learn(mirror.drive((1h, 15), (7h, 21), is_cold: false))
  expect learner.margin == 57m and learner.cold_margin == 1h
}

test "cold drives and the cold margin are saved, and the margin resumes within the new limits" {
  mirror = Mirror { direction: each(Direction.all) }
  var learner = mirror.learner(heavy_office)
  _ = learner.learn(mirror.slow_drive())
  experience = json.decode<Experience>(json.encode(learner.experience()))
  resumed = Learner.resume(learner.settings, experience)
  expect cold(resumed) == (1, 67m + 30s) and ordinary(resumed) == (2, 5m)

  left_out = mirror.learner(Settings { ..office, max_lead: 8h }).settings
  expect cold(Learner.resume(left_out, experience)) == (1, 1h)
  cautious = Settings { ..learner.settings, min_margin: 2h, max_margin: 2h }
  expect cold(Learner.resume(cautious, experience)) == (1, 2h)
}

// The package saved this, before it had cold starts, after the slow drive for an ordinary period.
const saved_before = `{"drives":{"samples":[{"influence":5.000000,"rate":1.000000}]},`
  + `"coasts":{"samples":[]},"margin_micros":3600000000}`

test "experience from before cold starts loads with its margin for both" {
  settings = Mirror { direction: each(Direction.all) }.learner(heavy_office).settings
  experience = json.decode<Experience>(saved_before)
  resumed = Learner.resume(settings, experience)
  expect cold(resumed) == (1, 1h) and ordinary(resumed) == (1, 1h)

  tighter = Learner.resume(Settings { ..settings, max_margin: 20m }, experience)
  expect tighter.margin == 20m and tighter.cold_margin == 1h
}

type Hour = Int where 0 <= it <= 12
type Degrees = Int where 14 <= it <= 22
data Drive { start: Hour, end: Hour, from: Degrees, to: Degrees, is_cold: Bool }

test "ordinary drives teach the same with or without cold ones among them" (
  direction: Direction,
  drives: List<Drive>,
) {
  mirror = Mirror { direction }
  var mixed = mirror.learner(heavy_office), plain = mirror.learner(heavy_office)
  for drive in drives {
    Drive { start, end, from, to, is_cold } = drive
    episode = mirror.drive((1h * start, Quantity(from)), (1h * end, Quantity(to)), is_cold)
    _ = mixed.learn(episode)
    if not is_cold { _ = plain.learn(episode) }
    expect ordinary(mixed) == ordinary(plain)
  }
}
