// Cold drives teach a rate and a margin of their own.

import headstart { Direction, Episode, Period, Quantity, Settings }
import ./helpers/examples { drive, heavy_office, marked, office, reading, slow_drive, today }
import ./helpers/rig { Rig }

test "a cold drive teaches only the cold rate and the cold margin" {
  var rig = Rig(heavy_office, each(Direction.all))
  expect rig.cold() == (2, 5m)
  for margin in [67m + 30s, 161m + 15s, 3h] {
    expect rig.record(slow_drive(marked(today))) == :learned
    expect rig.cold() == (1, margin)
    expect rig.ordinary() == (2, 5m) and rig.learner().coasting_rate(5) == -1
  }
}

test "an early cold drive shrinks the cold margin slowly" {
  var rig = Rig(heavy_office, each(Direction.all))
  _ = rig.record(slow_drive(marked(today)))
  _ = rig.record(drive(reading(1h, 15), reading(7h, 21), marked(today)))
  expect rig.learner().cold_margin == 64m + 30s
}

test "max_margin applies if the cold maximum is left out, or is less" {
  settings =
    each(Settings { ..office, max_lead: 8h }, Settings { ..heavy_office, max_cold_margin: 59m })
  var rig = Rig(settings, each(Direction.all))
  _ = rig.record(slow_drive(marked(today)))
  expect rig.learner().cold_margin == 1h
}

test "a cold drive that can't be trusted changes nothing" {
  direction = each(Direction.all)
  var rig = Rig(heavy_office, direction)
  expect rig.record(Episode { ..slow_drive(marked(today)), was_overridden: true }) == :overridden
  expect rig.record(drive(reading(9h, 15), reading(9h, 21), marked(today))) == :too_brief
  expect rig.record(drive(reading(3h, 20.8), reading(9h, 21), marked(today))) == :began_at_target
  expect rig.learner() == Rig(heavy_office, direction).learner()
}

test "a short cold drive counts only for the cold margin" {
  var rig = Rig(heavy_office, each(Direction.all))
  expect rig.record(drive(reading(8h, 20), reading(8h + 6m, 21), marked(today))) == :margin_only
  expect rig.cold() == (2, 13m + 30s) and rig.ordinary() == (2, 5m)
}

test "a cold start is never expected to be faster, or given less margin, than an ordinary one" {
  var rig = Rig(heavy_office, each(Direction.all))
  _ = rig.record(slow_drive(today))
  expect rig.cold() == (1, 1h) and rig.ordinary() == (1, 1h)
  expect rig.record(drive(reading(5h, 15), reading(7h, 21), marked(today))) == :learned
  expect rig.cold() == (1, 1h) and rig.ordinary() == (1, 1h)
}

test "the cold margin doesn't follow the ordinary one back down" {
  var rig = Rig(heavy_office, each(Direction.all))
  _ = rig.record(slow_drive(today))
  _ = rig.record(drive(reading(1h, 15), reading(7h, 21)))
  expect rig.learner().margin == 57m and rig.learner().cold_margin == 1h
}

type Hour = Int where 0 <= it <= 12
type Degrees = Int where 14 <= it <= 22
data Drive { start: Hour, end: Hour, from: Degrees, to: Degrees, is_cold: Bool }

test "ordinary drives teach the same with or without cold ones among them" (
  direction: Direction,
  drives: List<Drive>,
) {
  var mixed = Rig(heavy_office, direction), plain = copy mixed
  for past in drives {
    Drive { start, end, from, to, is_cold } = past
    (first, last) = (reading(1h * start, Quantity(from)), reading(1h * end, Quantity(to)))
    episode = drive(first, last, Period { ..today, is_cold_start: is_cold })
    _ = mixed.record(episode)
    if not is_cold { _ = plain.record(episode) }
    expect mixed.ordinary() == plain.ordinary()
  }
}
