// How the safety margin answers to arrivals. Being late costs much more than being early, so one
// late arrival outweighs many early ones.

import ./episode { Drive }
import ./quantities { Span }
import ./settings { Settings }

// The margin after a drive has ended, which stays between `least` and `most`.
pub fn after(drive: Drive, settings: Settings, margin: Span, least: Span, most: Span) -> Span {
  lateness = drive.last.at - drive.period.from
  if lateness <= 0s and drive.has_arrived(settings) {
    max(margin - min(-lateness, margin) / 20, least)
  } else if lateness >= 0s {
    min(margin + margin / 2 + lateness, most)
  } else {
    margin  // It was given up before it was due, so it was neither late nor early.
  }
}
