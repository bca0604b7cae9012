// One odd episode among many doesn't set a rate, whichever way the influence is counted.

import headstart {
  Direction, Episode, Influence, Learner, Level, Plan, Quantity, Rate, Reading, Schedule,
}
import random
import ./helpers/examples { at, drive, heavy_office, marked, reading, today, workday }
import ./helpers/memory { Memory }
import ./helpers/rig { Rig }
import ./helpers/mirror { Mirror }

// `sign` is -1 to negate every influence.
data Office { mirror: Mirror, sign: Int, learner: Learner }

fn Office.new(direction: Direction, sign: Int) -> Office {
  mirror = Mirror { direction }
  Office { mirror, sign, learner: mirror.learner(heavy_office) }
}

fn Office.reading(self, time: Duration, level: Level, influence: Influence) -> Reading {
  reading(time, @mirror.level(level), influence * @sign)
}

// Records some drives from 15 to 21, which arrive at 08:00.
fn Office.drive(edit self, count: Int, length: Duration, influence: Influence) {
  episode = Episode {
    activity: :driven(@mirror.period(workday(-1))),
    first: @reading(-16h - length, 15, influence),
    last: @reading(-16h, 21, influence),
    was_overridden: false,
  }

  for _ in 0..count { expect @learner.learn(episode) == :learned }
}

// Records some coasts from 21, which last an hour.
fn Office.coast(edit self, count: Int, level: Level, influence: Influence) {
  (first, last) = (@reading(-7h, 21, influence), @reading(-6h, level, influence))
  episode = Episode { activity: :coasting, first, last, was_overridden: false }
  for _ in 0..count { expect @learner.learn(episode) == :learned }
}

fn Office.rate(self, influence: Influence) -> Rate { @learner.driven_rate(influence * @sign) }

fn Office.plan(self, influence: Influence) -> Plan {
  @learner.plan(Schedule([@mirror.period(today)]), @reading(0h, 15, influence))[0]
}

test "a fast drive doesn't outvote an ordinary one under the same influence" {
  var office = Office(each(Direction.all), each(1, -1))
  office.drive(each(28, 2), 3h, 5)
  office.drive(1, 3h, 6)
  office.drive(1, 90m, 6)
  expect office.rate(6) == 2 and office.plan(6).start == at(5h + 1m)
}

test "a fast drive that's alone under its influence only sets the slope among fewer than ten" {
  (count, rate): (Int, Rate) = each((9, 2), (8, 4))
  var office = Office(each(Direction.all), each(1, -1))
  office.drive(count, 3h, 5)
  office.drive(1, 90m, 6)
  expect office.rate(6) == rate
}

test "one slow drive among thirty makes no trend toward bad news" {
  var office = Office(each(Direction.all), each(1, -1))
  office.drive(29, 3h, 5)
  office.drive(1, 12h, 4)
  expect office.rate(3) == 2
}

test "one slow coast among thirty doesn't bring the stop forward" {
  var office = Office(each(Direction.all), each(1, -1))
  office.coast(29, 20, 5)
  office.coast(1, 20.9, 6)
  expect office.plan(6).stop == at(16h + 17m)
}

type Degrees = Int where -3 <= it <= 3
type HalfHours = Int where 1 <= it <= 24
type Others = Int where 9 <= it <= 29

test "one odd drive never changes a rate that nine or more agree on" (
  seed: u32,
  others: Others,
  odd_length: HalfHours,
  odd_influence: Degrees,
  asked: i8,
) {
  var dice = random.new(seed), office = Office(:up, 1)
  (spread, position) = (1 + dice.below(3), dice.below(others + 1))
  for i in 0..=others {
    if i == position {
      office.drive(1, 30m * odd_length, Quantity(odd_influence))
    } else {
      office.drive(1, 3h, Quantity(dice.below(spread)))
    }
  }

  expect office.rate(Quantity(asked)) == 2
}

data Past { kind: Kind, length: HalfHours, first: Degrees, last: Degrees }
type Kind = ordinary | cold | coast

// The three rates under an influence, after some episodes.
fn rates(pasts: [Past], asked: i8, sign: Int) -> (Rate, Rate, Rate) {
  var learner = Learner(heavy_office)
  for past in pasts {
    _ = learner.learn(Episode {
      activity: match past.kind {
        :ordinary => :driven(today)
        :cold => :driven(marked(today))
        :coast => :coasting
      },
      // An odd number of millionths has to be rounded when it's halved.
      first: reading(0h, 18, Quantity.units(sign * past.first * 1_000_001)),
      last: reading(30m * past.length, 20, Quantity(sign * past.last)),
      was_overridden: false,
    })
  }

  influence = Quantity(sign * asked)
  (learner.driven_rate(influence), learner.cold_rate(influence), learner.coasting_rate(influence))
}

test "negating every influence never changes a learned rate" (pasts: List<Past>, asked: i8) {
  expect rates(pasts, asked, sign: -1) == rates(pasts, asked, sign: 1)
}

test "a stalled drive counts toward the ten, and those that the fit leaves out are still saved" {
  var rig = Rig(heavy_office, each(Direction.all))
  for _ in 0..8 { _ = rig.record(drive(reading(5h, 15), reading(8h, 21))) }
  _ = rig.record(drive(reading(6h + 30m, 15, 6), reading(8h, 21, 6)))
  expect rig.learner().driven_rate(6) == 4
  _ = rig.record(drive(reading(5h, 15), reading(7h, 15)))
  expect rig.learner().driven_rate(6) == 2 and Memory(rig.learner()).drives.samples.size == 10
}
