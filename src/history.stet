// Predicts a rate from the rates that were measured under other outside influences.
//
// It fits a straight line by the Theil-Sen method, which takes medians where least squares takes
// means. So one odd episode, such as a morning with a window open, hardly moves the line, as long
// as there are ten in all, or the others span enough influences to show a slope.

import json { Json }
import ./quantities { Influence, Quantity, Rate }

// About a month of daily episodes, which is enough to find a trend, and few enough to follow the
// seasons or a new boiler.
const capacity = 30

// From this many samples on, the highest and lowest rates are left out of the fit.
const enough_to_trim = 10

const lowest_rate: Rate = -1_000_000_000_000

pub data Sample {
  influence: Influence,

  // This is positive toward the target, so a lower one is always the more cautious.
  rate: Rate,

  // Whether a drive stalled. If this is left out, as it is in older saved experience, then it did
  // just if it gained nothing.
  stalled: Bool? = none,
}

pub fn Sample.has_stalled(self) -> Bool { @stalled else (@rate <= 0) }

// It's left out wherever it can be, so that the same experience is always saved in the same way.
pub fn Sample.with_stalled(self, has_stalled: Bool) -> Sample {
  claim result.has_stalled() == has_stalled

  Sample { ..self, stalled: if has_stalled == (@rate <= 0) { none } else { has_stalled } }
}

pub type InfluenceStep = Influence where it > 0

// The latest samples, oldest first.
pub type History { pub readonly samples: List<Sample> } where samples.size <= capacity
pub History is Json

// The rate changes by `rise` when the influence grows by `run`, both in a Quantity's units.
type Slope { rise: Int, run: Int } where -(1 << 61) <= rise <= 1 << 61 and 1 <= run <= 1 << 61

const flat = Slope { rise: 0, run: 1 }

pub fn History.new() -> History { History { samples: [] } }

pub fn History.add(edit self, sample: Sample) {
  claim @samples == (old @samples).last_items(capacity - 1) + [sample]

  if @samples.size == capacity { _ = @samples.remove(0) }
  @samples.push(sample)
}

pub fn History.forget_stalled(edit self) {
  claim @samples == (old @samples).filter(sample => not sample.has_stalled())

  @samples.retain(sample => not sample.has_stalled())
}

// The rate to expect under an influence, or none if nothing has been measured.
pub fn History.predict(self, influence: Influence, step: InfluenceStep) -> Rate? {
  claim (result is none) == @samples.is_empty()

  // Following a trend too far toward good news would make the user late, so it stops at the best
  // rate that was fitted. A trend toward bad news is followed all the way.
  claim if result is some(rate) { @samples.any(sample => rate <= sample.rate) }

  // Among ten or more, no one sample can make it any better than that.
  claim if result is some(rate) and @samples.size >= 10 {
    @samples.count(sample => rate <= sample.rate) >= 2
  }

  // Influences that are less than a step apart show no trend, so the rate is one that was seen.
  claim if result is some(rate) and are_within(@samples, step) {
    @samples.any(sample => rate == sample.rate)
  }

  fitted = @without_extremes()
  best = try fitted.max_by(sample => sample.rate)
  slope = median_slope(fitted, step)
  estimates = fitted.map(sample => slope.carry(sample, influence)).sorted()
  median = estimates[(estimates.size - 1) / 2]
  Quantity.units(Int(median.clamp(lowest_rate.units, best.rate.units)))
}

// The samples to fit. An odd one that's alone under its influence is part of every slope, so the
// median wouldn't keep it out.
fn History.without_extremes(self) -> List<Sample> {
  var rest = copy @samples
  if rest.size < enough_to_trim { return rest }

  // Each search finds the oldest in a tie.
  _ = rest.remove(rest.find_max_by(sample => sample.rate) else panic("there are several"))
  _ = rest.remove(rest.find_min_by(sample => sample.rate) else panic("there are several"))
  rest
}

// The median slope between two samples. Those that are less than a step apart aren't compared,
// since the slope between them is mostly noise.
fn median_slope(samples: [Sample], step: InfluenceStep) -> Slope {
  claim if are_within(samples, step) { result == flat }

  var slopes = List<Slope>()
  for low in samples {
    for high in samples {
      run = high.influence - low.influence
      if run >= step {
        slopes.push(Slope { rise: (high.rate - low.rate).units, run: run.units })
      }
    }
  }

  if slopes.is_empty() { return flat }
  slopes.sort_with((a, b) => i128(a.rise) * b.run < i128(b.rise) * a.run)

  // Of two in the middle, the flatter is the same one whichever way the influence is counted.
  (lower, higher) = (slopes[(slopes.size - 1) / 2], slopes[slopes.size / 2])
  if lower.rise > 0 { lower } else if higher.rise < 0 { higher } else { flat }
}

// What a sample's rate would have been under another influence, in a Quantity's units.
fn Slope.carry(self, sample: Sample, influence: Influence) -> i128 {
  sample.rate.units + (i128(@rise) * (influence - sample.influence).units).floor_div(@run)
}

// The samples that there's still room for, after some more are added.
pub spec fn kept(samples: [Sample], added: Int) -> [Sample] {
  samples[(samples.size + added - 30).clamp(0, samples.size)..]
}

// Some samples were added, and only as many were dropped as that took.
pub spec fn is_extended(before: [Sample], after: [Sample], added: Int) -> Bool {
  dropped = max(before.size + added - 30, 0)
  after.size == before.size + added - dropped
    and every i in dropped..before.size { after[i - dropped] == before[i] }
}

pub spec fn are_within(samples: [Sample], step: InfluenceStep) -> Bool {
  every low in samples {
    every high in samples { high.influence - low.influence < step }
  }
}
