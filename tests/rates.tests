// The rates that a learner takes from the episodes that it's given.

import headstart { Episode, Experience, InfluenceStep, Learner, Lesson, Settings }
import json
import ./helpers/examples { coast, drive, marked, reading, room, slow_drive, today }

test "each guess lasts until there's an episode of its kind" {
  var learner = Learner(room)
  expect learner.driven_rate(5) == 2 and learner.coasting_rate(5) == -1
  expect learner.learn(drive(reading(6h, 15), reading(8h, 21))) == :learned
  expect learner.driven_rate(5) == 3 and learner.coasting_rate(5) == -1
  expect learner.learn(coast(reading(16h, 21), reading(18h, 20))) == :learned
  expect learner.driven_rate(5) == 3 and learner.coasting_rate(5) == -0.5
}

test "an episode's influence is the mean of its two readings" {
  var learner = Learner(room)
  _ = learner.learn(drive(reading(6h, 15, 8), reading(8h, 21, 12)))
  _ = learner.learn(drive(reading(5h, 15, -1), reading(8h, 21, 1)))
  expect learner.driven_rate(5) == 2.5
}

test "both rates follow a trend just when its influences are at least a step apart" {
  step: InfluenceStep = each(0.5, 2, 2.000001)
  var learner = Learner(Settings { ..room, influence_step: step })
  _ = learner.learn(drive(reading(5h, 15, 4), reading(8h, 21, 4)))
  _ = learner.learn(drive(reading(6h, 15, 6), reading(8h, 21, 6)))
  _ = learner.learn(coast(reading(17h, 21, 4), reading(18h, 19, 4)))
  _ = learner.learn(coast(reading(17h, 21, 6), reading(18h, 20, 6)))
  expect learner.driven_rate(2) == if step <= 2 { 1 } else { 2 }
  expect learner.coasting_rate(2) == if step <= 2 { -3 } else { -2 }
}

test "a chiller's rates count toward its target too" {
  var learner = Learner(Settings { ..room, direction: :down, resting_level: 30 })
  _ = learner.learn(drive(reading(6h, 29), reading(8h, 21)))
  _ = learner.learn(coast(reading(16h, 21), reading(18h, 24)))
  expect learner.driven_rate(5) == 4 and learner.coasting_rate(5) == -1.5
}

test "an episode that can't be trusted changes nothing, and the lesson says why" {
  cases: List<(Episode, Lesson)> = [
    (Episode { ..drive(reading(6h, 15), reading(9h, 21)), was_overridden: true }, :overridden),
    (Episode { ..coast(reading(6h, 21), reading(9h, 20)), was_overridden: true }, :overridden),
    (drive(reading(9h, 15), reading(9h, 21)), :too_brief),
    (drive(reading(9h, 15), reading(7h, 21)), :too_brief),
    (drive(reading(6h, 21), reading(9h, 21)), :began_at_target),
    (coast(reading(17h, 21), reading(60h, 15)), :came_to_rest),
    (coast(reading(17h, 21), reading(60h, 14)), :came_to_rest),
    (coast(reading(17h, 15), reading(18h, 15.1)), :came_to_rest),
  ]

  for (episode, lesson) in cases {
    var learner = Learner(room)
    expect learner.learn(episode) == lesson
    expect learner == Learner(room)
  }
}

// This is what was saved before there were cold starts.
const saved = `{"drives":{"samples":[{"influence":5.000000,"rate":1.333333}]},`
  + `"coasts":{"samples":[{"influence":5.000000,"rate":-0.500000}]},"margin_micros":2700000000}`

fn saved_with_cold(samples: Str, margin_micros: Str) -> Text {
  saved.trim_suffix("}")
    + `,"cold_drives":{"samples":[`
    + samples
    + `]},"cold_margin_micros":`
    + margin_micros
    + "}"
}

test "experience is saved and resumed with nothing lost" {
  var learner = Learner(room)
  expect learner.learn(drive(reading(4h, 15), reading(8h + 30m, 21))) == :learned
  _ = learner.learn(coast(reading(16h, 21), reading(18h, 20)))
  expect json.encode(learner.experience()) == saved_with_cold("", "2700000000")
  expect Learner.resume(room, json.decode<Experience>(saved)) == learner

  _ = learner.learn(slow_drive(marked(today)))
  with_cold = saved_with_cold(`{"influence":5.000000,"rate":1.000000}`, "3600000000")
  expect json.encode(learner.experience()) == with_cold
  expect Learner.resume(room, json.decode<Experience>(with_cold)) == learner
}

test "a resumed margin keeps to the new settings, and the rates are kept" {
  experience = json.decode<Experience>(saved)
  expect Learner.resume(Settings { ..room, max_margin: 20m }, experience).margin == 20m
  expect Learner.resume(Settings { ..room, min_margin: 50m }, experience).margin == 50m
  resumed = Learner.resume(Settings { ..room, max_margin: 20m }, experience)
  expect resumed.driven_rate(5) == 1.333333 and resumed.coasting_rate(5) == -0.5
}

test "damaged experience is refused" {
  damaged = each(
    saved.replace("2700000000", "-1"),
    saved.replace("1.333333", "2000000000000"),
    saved.replace("[", "[" + `{"influence":5,"rate":1},`.repeat(30)),
    saved.replace("coasts", "other"),
    saved_with_cold("", "-1"),
    saved_with_cold(List.filled(31, `{"influence":5,"rate":1}`).join(","), "0"),
  )

  expect json.decode<Experience>(damaged) fails json.Error { .. }
}
