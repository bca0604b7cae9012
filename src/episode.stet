// What a drive or a coast shows by itself, whoever timed it.

import ./history { Sample }
import ./kind { Kind }
import ./quantities { Reading, rate_of }
import ./schedule { Period }
import ./settings { Settings }

// A driven episode runs from a start until the period's target is reached, or the attempt ends. A
// coasting one begins when the drive is turned off.
pub type Activity = driven(Period) | coasting

// `was_overridden` says that someone took control at any time between the two readings.
pub data Episode { activity: Activity, first: Reading, last: Reading, was_overridden: Bool }

// What came of an episode. Only `:learned` and `:margin_only` change anything.
pub type Lesson =
  | learned
  | overridden
  | too_brief        // It's too short to work out any rate, or it's a coast under `min_episode`.
  | began_at_target  // There was nothing to drive, so it doesn't show how fast the drive is.
  | came_to_rest     // It may have lain there for hours, which would make coasting look safer.
  | margin_only      // It's a drive under `min_episode`, so it counted only for the margin.

// `kind` says which rate and margin it teaches. It may be cold though its period isn't marked.
pub data Drive { period: Period, kind: Kind, first: Reading, last: Reading }

pub data Coast { first: Reading, last: Reading }

// A drive that shows a rate counts for the margin too.
pub type Finding = nothing(Lesson) | margin_only | rate(Sample)

pub inline fn Drive.examine(self, settings: Settings) -> Finding {
  sample = measure(settings, @first, @last) else return :nothing(:too_brief)
  if settings.has_reached(@first.level, @period) { return :nothing(:began_at_target) }
  if not is_long_enough(settings, @first, @last) { return :margin_only }
  :rate(sample.with_stalled(@has_stalled(settings)))
}

pub fn Drive.has_arrived(self, settings: Settings) -> Bool {
  settings.has_reached(@last.level, @period)
}

// Whether it has lasted until its period began.
pub fn Drive.is_due(self) -> Bool { @period.from <= @last.at }

// Whether it ended short, at a rate that wouldn't cover the whole way in four maximum leads.
fn Drive.has_stalled(self, settings: Settings) -> Bool {
  whole_way = i128(settings.distance(@first.level, @period.target).units)
  gain = i128(settings.distance(@first.level, @last.level).units)
  not @has_arrived(settings)
    and whole_way * (@last.at - @first.at).micros() > gain * 4 * settings.max_lead.micros()
}

// The average rate between two readings, at their mean influence.
pub fn measure(settings: Settings, first: Reading, last: Reading) -> Sample? {
  Sample {
    influence: (first.influence + last.influence).div(2, :half_even),
    rate: try rate_of(settings.distance(first.level, last.level), last.at - first.at),
  }
}

pub fn is_long_enough(settings: Settings, first: Reading, last: Reading) -> Bool {
  last.at - first.at >= settings.min_episode
}
