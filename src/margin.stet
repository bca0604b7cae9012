// How the safety margin answers to arrivals. Being late costs much more than being early, so one
// late arrival outweighs many early ones.

import ./quantities { Span }

pub fn after_late(margin: Span, lateness: Span, max_margin: Span) -> Span {
  min(margin + margin / 2 + lateness, max_margin)
}

pub fn after_early(margin: Span, earliness: Span, min_margin: Span) -> Span {
  max(margin - min(earliness, margin) / 20, min_margin)
}
