// One odd episode among many doesn't set a rate, whichever way the influence is counted.

import headstart { Direction, Influence, Learner, Level, Quantity, Rate }
import random
import ./helpers/examples { coast, drive, heavy_office, marked, reading, today }
import ./helpers/memory { Memory }
import ./helpers/rig { Rig }

// Records some drives from 15 to 21, which arrive at 08:00.
fn record_drives(edit rig: Rig, count: Int, length: Duration, influence: Influence) {
  episode = drive(reading(8h - length, 15, influence), reading(8h, 21, influence))
  for _ in 0..count { expect rig.record(episode) == :learned }
}

// Records some coasts from 21, which last an hour.
fn record_coasts(edit rig: Rig, count: Int, level: Level, influence: Influence) {
  episode = coast(reading(17h, 21, influence), reading(18h, level, influence))
  for _ in 0..count { expect rig.record(episode) == :learned }
}

test "a fast drive doesn't outvote an ordinary one under the same influence" {
  sign = each(1, -1)
  var rig = Rig(heavy_office, each(Direction.all))
  record_drives(edit rig, each(28, 2), 3h, Quantity(5 * sign))
  record_drives(edit rig, 1, 3h, Quantity(6 * sign))
  record_drives(edit rig, 1, 90m, Quantity(6 * sign))
  expect rig.learner().driven_rate(Quantity(6 * sign)) == 2
  expect rig.plan(0h, 15, influence: Quantity(6 * sign)) == [(5h + 1m, 16h + 17m, :on_track)]
}

test "a fast drive that's alone under its influence only sets the slope among fewer than ten" {
  (count, rate): (Int, Rate) = each((9, 2), (8, 4))
  sign = each(1, -1)
  var rig = Rig(heavy_office, each(Direction.all))
  record_drives(edit rig, count, 3h, Quantity(5 * sign))
  record_drives(edit rig, 1, 90m, Quantity(6 * sign))
  expect rig.learner().driven_rate(Quantity(6 * sign)) == rate
}

test "one slow drive among thirty makes no trend toward bad news" {
  sign = each(1, -1)
  var rig = Rig(heavy_office, each(Direction.all))
  record_drives(edit rig, 29, 3h, Quantity(5 * sign))
  record_drives(edit rig, 1, 12h, Quantity(4 * sign))
  expect rig.learner().driven_rate(Quantity(3 * sign)) == 2
}

test "one slow coast among thirty doesn't bring the stop forward" {
  sign = each(1, -1)
  var rig = Rig(heavy_office, each(Direction.all))
  record_coasts(edit rig, 29, 20, Quantity(5 * sign))
  record_coasts(edit rig, 1, 20.9, Quantity(6 * sign))
  expect rig.plan(0h, 15, influence: Quantity(6 * sign)) == [(5h + 1m, 16h + 17m, :on_track)]
}

type Degrees = Int where -3 <= it <= 3
type HalfHours = Int where 1 <= it <= 24
type Others = Int where 9 <= it <= 29

test "one odd drive never changes a rate that nine or more agree on" (
  seed: u32,
  others: Others,
  odd_length: HalfHours,
  odd_influence: Degrees,
  asked: i8,
) {
  var dice = random.new(seed), rig = Rig(heavy_office)
  (spread, position) = (1 + dice.below(3), dice.below(others + 1))
  for i in 0..=others {
    if i == position {
      record_drives(edit rig, 1, 30m * odd_length, Quantity(odd_influence))
    } else {
      record_drives(edit rig, 1, 3h, Quantity(dice.below(spread)))
    }
  }

  expect rig.learner().driven_rate(Quantity(asked)) == 2
}

data Past { kind: Kind, length: HalfHours, first: Degrees, last: Degrees }
type Kind = ordinary | cold | coast

// The three rates under an influence, after some episodes.
fn rates(pasts: [Past], asked: i8, sign: Int) -> (Rate, Rate, Rate) {
  var learner = Learner(heavy_office)
  for past in pasts {
    // An odd number of millionths has to be rounded when it's halved.
    first = reading(0h, 18, Quantity.units(sign * past.first * 1_000_001))
    last = reading(30m * past.length, 20, Quantity(sign * past.last))
    _ = learner.learn(match past.kind {
      :ordinary => drive(first, last)
      :cold => drive(first, last, marked(today))
      :coast => coast(first, last)
    })
  }

  influence = Quantity(sign * asked)
  (learner.driven_rate(influence), learner.cold_rate(influence), learner.coasting_rate(influence))
}

test "negating every influence never changes a learned rate" (pasts: List<Past>, asked: i8) {
  expect rates(pasts, asked, sign: -1) == rates(pasts, asked, sign: 1)
}

test "a stalled drive counts toward the fit's ten, and those that it leaves out are remembered" {
  var rig = Rig(heavy_office, each(Direction.all))
  record_drives(edit rig, 8, 3h, 5)
  record_drives(edit rig, 1, 90m, 6)
  expect rig.learner().driven_rate(6) == 4
  _ = rig.record(drive(reading(5h, 15), reading(7h, 15)))
  expect rig.learner().driven_rate(6) == 2 and Memory(rig.learner()).drives.samples.size == 10
}
