// Compares the learned rates with a slow model of README.md's line, which counts where the package
// sorts.

import headstart { Learner, Period, Quantity, Settings }
import random
import ./helpers/examples { coast, drive, reading, room, today }

// Both are in millionths.
data Point { influence: Int, rate: Int }

data Slope { rise: Int, run: Int }

// It leaves out the oldest of the highest, and the oldest of the lowest among the rest.
fn fitted(points: [Point]) -> List<Point> {
  var kept = copy points
  if points.size < 10 { return kept }
  for sign in [1, -1] {
    extreme = kept.find_where(point => kept.all(other => sign * other.rate <= sign * point.rate))
    _ = kept.remove(extreme else panic("one is the furthest"))
  }

  kept
}

// Of two slopes in the middle it takes the flatter, or none if they point opposite ways. Of two
// estimates it takes the lower.
fn model_rate(all_points: [Point], influence: Int, step: Int) -> Quantity? {
  points = fitted(all_points.last_items(30))
  best = try points.map(point => point.rate).max()
  var slopes = List<Slope>()
  for from in points {
    for to in points {
      if to.influence >= from.influence + step {
        slopes.push(Slope { rise: to.rate - from.rate, run: to.influence - from.influence })
      }
    }
  }

  middle = slopes.filter(slope => {
    below = slopes.count(other => other.rise * slope.run < slope.rise * other.run)
    above = slopes.count(other => other.rise * slope.run > slope.rise * other.run)
    2 * below <= slopes.size and 2 * above <= slopes.size
  })

  median = middle.first_where(slope => {
    middle.all(other => {
      slope.rise.sign() == other.rise.sign()
        and slope.rise.abs() * other.run <= other.rise.abs() * slope.run
    })
  })

  Slope { rise, run } = (median else Slope { rise: 0, run: 1 })
  estimates =
    points.map(point => (point.rate * run + rise * (influence - point.influence)).floor_div(run))
  upper_half = estimates.filter(one => 2 * estimates.count(other => other <= one) >= points.size)
  Quantity.units(min(try upper_half.min(), best))
}

type Count = Int where 0 <= it <= 120

test "a learner's rates are the model's" (seed: u32, count: Count) {
  var dice = random.new(seed)
  step = [250_000, 500_000, 1_000_000, 3_000_000][dice.below(4)]
  spread = [2, 4, 24][dice.below(3)]
  settings = Settings {
    ..room,
    resting_level: 0,
    guessed_drive_rate: 3,
    guessed_drift_rate: 0.7,
    influence_step: Quantity.units(step),
  }

  var learner = Learner(settings), drives = List<Point>(), coasts = List<Point>()
  var cold_drives = List<Point>()
  for _ in 0..count {
    (influence, change) = (250_000 * dice.below(spread), 500_000 * (dice.below(13) - 6))
    hours = 1 + dice.below(3)
    (is_driven, is_cold) = (dice.below(3) > 0, dice.below(2) == 0)
    first = reading(6h, 18, Quantity.units(influence) - 1)
    last = reading(6h + 1h * hours, 18 + Quantity.units(change), Quantity.units(influence) + 1)
    toward = Period { ..today, is_cold_start: is_cold }
    episode = if is_driven { drive(first, last, toward) } else { coast(first, last) }
    expect learner.learn(episode) == :learned
    edit points = if not is_driven { coasts } else if is_cold { cold_drives } else { drives }
    points.push(Point { influence, rate: change.floor_div(hours) })
  }

  asked = 100_000 * (dice.below(200) - 70)
  driven_rate = model_rate(drives, asked, step) else 3
  expect learner.driven_rate(Quantity.units(asked)) == driven_rate
  expect learner.cold_rate(Quantity.units(asked))
    == min(model_rate(cold_drives, asked, step) else driven_rate, driven_rate)
  expect learner.coasting_rate(Quantity.units(asked)) == (model_rate(coasts, asked, step) else -0.7)
}
