// One odd episode among many doesn't set a rate, whichever way the influence is counted.

import headstart { Direction, Episode, Influence, Learner, Level, Plan, Rate, Reading, Schedule }
import /src/helpers { at, heavy_office, reading, today, workday }
import ./mirror { Mirror }

// `sign` is -1 to negate every influence.
data Office { mirror: Mirror, sign: Int, learner: Learner }

fn Office.new(direction: Direction, sign: Int) -> Office {
  mirror = Mirror { direction }
  Office { mirror, sign, learner: mirror.learner(heavy_office) }
}

fn Office.reading(self, time: Duration, level: Level, influence: Influence) -> Reading {
  reading(time, @mirror.level(level), influence * @sign)
}

// Records some drives from 15 to 21, which arrive at 08:00.
fn Office.drive(edit self, count: Int, length: Duration, influence: Influence) {
  episode = Episode {
    activity: :driven(@mirror.period(workday(-1))),
    first: @reading(-16h - length, 15, influence),
    last: @reading(-16h, 21, influence),
    was_overridden: false,
  }

  for _ in 0..count { expect @learner.learn(episode) == :learned }
}

// Records some coasts from 21, which last an hour.
fn Office.coast(edit self, count: Int, level: Level, influence: Influence) {
  (first, last) = (@reading(-7h, 21, influence), @reading(-6h, level, influence))
  episode = Episode { activity: :coasting, first, last, was_overridden: false }
  for _ in 0..count { expect @learner.learn(episode) == :learned }
}

fn Office.rate(self, influence: Influence) -> Rate { @learner.driven_rate(influence * @sign) }

fn Office.plan(self, influence: Influence) -> Plan {
  @learner.plan(Schedule([@mirror.period(today)]), @reading(0h, 15, influence))[0]
}

test "a fast drive doesn't outvote an ordinary one under the same influence" {
  var office = Office(each(Direction.all), each(1, -1))
  office.drive(each(28, 2), 3h, 5)
  office.drive(1, 3h, 6)
  office.drive(1, 90m, 6)
  expect office.rate(6) == 2 and office.plan(6).start == at(5h + 1m)
}

test "a fast drive that's alone under its influence only sets the slope among fewer than ten" {
  (count, rate): (Int, Rate) = each((9, 2), (8, 4))
  var office = Office(each(Direction.all), each(1, -1))
  office.drive(count, 3h, 5)
  office.drive(1, 90m, 6)
  expect office.rate(6) == rate
}

test "one slow drive among thirty makes no trend toward bad news" {
  var office = Office(each(Direction.all), each(1, -1))
  office.drive(29, 3h, 5)
  office.drive(1, 12h, 4)
  expect office.rate(3) == 2
}

test "one slow coast among thirty doesn't bring the stop forward" {
  var office = Office(each(Direction.all), each(1, -1))
  office.coast(29, 20, 5)
  office.coast(1, 20.9, 6)
  expect office.plan(6).stop == at(16h + 17m)
}
