// Saving experience and resuming it, including what older releases saved.

import headstart { Direction, Experience, Learner, Level, Quantity, Settings }
import json
import random
import ./helpers/examples {
  coast, drive, heavy_office, marked, office, period, reading, room, slow_drive, today,
}
import ./helpers/memory { Memory }
import ./helpers/rig { Rig }

// This is what was saved before there were cold starts.
const saved = `{"drives":{"samples":[{"influence":5.000000,"rate":1.333333}]},`
  + `"coasts":{"samples":[{"influence":5.000000,"rate":-0.500000}]},"margin_micros":2700000000}`

fn saved_with_cold(samples: Str, margin_micros: Str) -> Text {
  saved.trim_suffix("}")
    + `,"cold_drives":{"samples":[`
    + samples
    + `]},"cold_margin_micros":`
    + margin_micros
    + "}"
}

test "experience is saved and resumed with nothing lost" {
  var learner = Learner(room)
  expect learner.learn(drive(reading(4h, 15), reading(8h + 30m, 21))) == :learned
  _ = learner.learn(coast(reading(16h, 21), reading(18h, 20)))
  expect json.encode(learner.experience()) == saved_with_cold("", "2700000000")
  expect Learner.resume(room, json.decode<Experience>(saved)) == learner

  _ = learner.learn(slow_drive(marked(today)))
  with_cold = saved_with_cold(`{"influence":5.000000,"rate":1.000000}`, "3600000000")
  expect json.encode(learner.experience()) == with_cold
  expect Learner.resume(room, json.decode<Experience>(with_cold)) == learner
}

test "a resumed margin keeps to the new settings, and the rates are kept" {
  experience = json.decode<Experience>(saved)
  expect Learner.resume(Settings { ..room, max_margin: 20m }, experience).margin == 20m
  expect Learner.resume(Settings { ..room, min_margin: 50m }, experience).margin == 50m
  resumed = Learner.resume(Settings { ..room, max_margin: 20m }, experience)
  expect resumed.driven_rate(5) == 1.333333 and resumed.coasting_rate(5) == -0.5
}

test "damaged experience is refused" {
  damaged = each(
    saved.replace("2700000000", "-1"),
    saved.replace("1.333333", "2000000000000"),
    saved.replace("[", "[" + `{"influence":5,"rate":1},`.repeat(30)),
    saved.replace("coasts", "other"),
    saved_with_cold("", "-1"),
    saved_with_cold(List.filled(31, `{"influence":5,"rate":1}`).join(","), "0"),
  )

  expect json.decode<Experience>(damaged) fails json.Error { .. }
}

test "a rate that was learned near rest and saved is still used" {
  older = `{"drives":{"samples":[]},"coasts":{"samples":[{"influence":5.000000,"rate":-0.103509}]},`
    + `"margin_micros":300000000}`
  expect Learner.resume(office, json.decode<Experience>(older)).coasting_rate(5) == -0.103509
}

test "rates that short episodes taught are kept when they're resumed with a higher min_episode" {
  var rig = Rig(Settings { ..office, min_episode: 0s })
  _ = rig.record(drive(reading(7h + 50m, 20.5), reading(7h + 51m, 21)))
  _ = rig.record(coast(reading(17h, 21), reading(17h + 1m, 20.9)))
  resumed = Rig.resume(office, :up, rig.saved()).learner()
  expect resumed.driven_rate(5) == 30 and resumed.coasting_rate(5) == -6
}

test "cold drives and the cold margin are saved, and the margin resumes within the new limits" {
  direction = each(Direction.all)
  var rig = Rig(heavy_office, direction)
  _ = rig.record(slow_drive(marked(today)))
  resumed = Rig.resume(heavy_office, direction, rig.saved())
  expect resumed.cold() == (1, 67m + 30s) and resumed.ordinary() == (2, 5m)

  left_out = Settings { ..office, max_lead: 8h }
  expect Rig.resume(left_out, direction, rig.saved()).cold() == (1, 1h)
  cautious = Settings { ..heavy_office, min_margin: 2h, max_margin: 2h }
  expect Rig.resume(cautious, direction, rig.saved()).cold() == (1, 2h)
}

// The package saved this, before it had cold starts, after the slow drive for an ordinary period.
const saved_before = `{"drives":{"samples":[{"influence":5.000000,"rate":1.000000}]},`
  + `"coasts":{"samples":[]},"margin_micros":3600000000}`

test "experience from before cold starts loads with its margin for both" {
  direction = each(Direction.all)
  resumed = Rig.resume(heavy_office, direction, saved_before)
  expect resumed.cold() == (1, 1h) and resumed.ordinary() == (1, 1h)

  tighter = Rig.resume(Settings { ..heavy_office, max_margin: 20m }, direction, saved_before)
  expect tighter.learner().margin == 20m and tighter.learner().cold_margin == 1h
}

test "a stall is saved as it was judged, and is forgotten even under a longer lead" {
  direction = each(Direction.all)
  (level, fields, rate): (Level, Str, Quantity) =
    each((15.9, `"rate":0.180000,"stalled":true`, 2), (16, `"rate":0.200000`, 0.2))
  var rig = Rig(heavy_office, direction)
  _ = rig.record(drive(reading(4h, 15), reading(9h, level)))
  expect rig.saved()
    == `{"drives":{"samples":[{"influence":5.000000,`
      + fields
      + `}]},"coasts":{"samples":[]},"margin_micros":3600000000,`
      + `"cold_drives":{"samples":[]},"cold_margin_micros":3600000000}`

  var resumed = Rig.resume(Settings { ..heavy_office, max_lead: 12h }, direction, rig.saved())
  resumed.see_all([(12h, 21), (17h, 21)])
  expect resumed.learner().driven_rate(5) == rate
}

test "of older saved experience, just the drives that gained nothing are forgotten" {
  samples = `{"samples":[{"influence":5,"rate":-1},{"influence":5,"rate":0.000001},`
    + `{"influence":5,"rate":0}]}`
  older = `{"drives":` + samples + `,"coasts":` + samples + `,"margin_micros":0}`
  var rig = Rig.resume(heavy_office, each(Direction.all), older)
  rig.see_all([(12h, 21), (17h, 21)])
  known = Memory(rig.learner())
  expect known.drives.samples.map(sample => sample.rate) == [0.000001]
  expect known.coasts.samples.size == 3
}

test "a drive that arrived isn't saved as stalled, even if its rate was rounded down to nothing" {
  direction = each(Direction.all)
  var rig = Rig(heavy_office, direction)
  _ = rig.record(drive(reading(5h, 20.799999), reading(7h, 20.8)))
  rig = Rig.resume(heavy_office, direction, rig.saved())
  rig.see_all([(12h, 21), (17h, 21)])
  expect rig.learner().driven_rate(5) == 0
}

test "a controller that's resumed forgets the drives that stalled under the one before" {
  direction = each(Direction.all)
  (level, slow): (Level, Quantity) = each((15, 0), (15.9, 0.18))
  var rig = Rig(heavy_office, direction)
  rig.see_all([(4h + 1m, 15), (9h + 1m, level)], [period(7h, 9h, 21, 1)])

  var resumed = Rig.resume(heavy_office, direction, rig.saved())
  _ = resumed.see(12h, 21)
  expect resumed.learner().driven_rate(5) == slow
  _ = resumed.see(17h, 21)
  expect resumed.learner().driven_rate(5) == 2
}

type Count = Int where 0 <= it <= 120

test "whatever it has learned, a learner is the same once it's resumed" (seed: u32, count: Count) {
  var dice = random.new(seed)
  var learner = Learner(Settings { ..room, resting_level: 0 })
  for _ in 0..count {
    influence = Quantity.units(250_000 * dice.below(24))
    level = 18 + Quantity.units(500_000 * (dice.below(13) - 6))
    (first, last) = (reading(6h, 18, influence), reading(7h + 1h * dice.below(3), level, influence))
    episodes = [drive(first, last), drive(first, last, marked(today)), coast(first, last)]
    expect learner.learn(episodes[dice.below(3)]) == :learned
  }

  experience = json.decode<Experience>(json.encode(learner.experience()))
  expect Learner.resume(learner.settings, experience) == learner
}
