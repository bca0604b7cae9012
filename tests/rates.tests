// The rates that a learner takes from the episodes that it's given.

import headstart { Episode, InfluenceStep, Learner, Lesson, Settings }
import ./helpers/examples { coast, drive, reading, room }

test "each guess is used while no episode of its kind is remembered" {
  var learner = Learner(room)
  expect learner.driven_rate(5) == 2 and learner.coasting_rate(5) == -1
  expect learner.learn(drive(reading(6h, 15), reading(8h, 21))) == :learned
  expect learner.driven_rate(5) == 3 and learner.coasting_rate(5) == -1
  expect learner.learn(coast(reading(16h, 21), reading(18h, 20))) == :learned
  expect learner.driven_rate(5) == 3 and learner.coasting_rate(5) == -0.5
}

test "an episode's influence is the mean of its two readings" {
  var learner = Learner(room)
  _ = learner.learn(drive(reading(6h, 15, 8), reading(8h, 21, 12)))
  _ = learner.learn(drive(reading(5h, 15, -1), reading(8h, 21, 1)))
  expect learner.driven_rate(5) == 2.5
}

test "both rates follow a trend just when its influences are at least a step apart" {
  step: InfluenceStep = each(0.5, 2, 2.000001)
  var learner = Learner(Settings { ..room, influence_step: step })
  _ = learner.learn(drive(reading(5h, 15, 4), reading(8h, 21, 4)))
  _ = learner.learn(drive(reading(6h, 15, 6), reading(8h, 21, 6)))
  _ = learner.learn(coast(reading(17h, 21, 4), reading(18h, 19, 4)))
  _ = learner.learn(coast(reading(17h, 21, 6), reading(18h, 20, 6)))
  expect learner.driven_rate(2) == if step <= 2 { 1 } else { 2 }
  expect learner.coasting_rate(2) == if step <= 2 { -3 } else { -2 }
}

test "a chiller's rates count toward its target too" {
  var learner = Learner(Settings { ..room, direction: :down, resting_level: 30 })
  _ = learner.learn(drive(reading(6h, 29), reading(8h, 21)))
  _ = learner.learn(coast(reading(16h, 21), reading(18h, 24)))
  expect learner.driven_rate(5) == 4 and learner.coasting_rate(5) == -1.5
}

test "an episode that can't be trusted changes nothing, and the lesson says why" {
  cases: List<(Episode, Lesson)> = [
    (Episode { ..drive(reading(6h, 15), reading(9h, 21)), was_overridden: true }, :overridden),
    (Episode { ..coast(reading(6h, 21), reading(9h, 20)), was_overridden: true }, :overridden),
    (drive(reading(9h, 15), reading(9h, 21)), :too_brief),
    (drive(reading(9h, 15), reading(7h, 21)), :too_brief),
    (drive(reading(6h, 21), reading(9h, 21)), :began_at_target),
    (coast(reading(17h, 21), reading(60h, 15)), :came_to_rest),
    (coast(reading(17h, 21), reading(60h, 14)), :came_to_rest),
    (coast(reading(17h, 15), reading(18h, 15.1)), :came_to_rest),
  ]

  for (episode, lesson) in cases {
    var learner = Learner(room)
    expect learner.learn(episode) == lesson
    expect learner == Learner(room)
  }
}
