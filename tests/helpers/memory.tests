// What a learner remembers, as it's read from saved experience.

import headstart { Experience, Influence, Learner, Rate, Settings }
import json { Json }

pub data Sample { influence: Influence, rate: Rate, stalled: Bool? = none }

pub fn Sample.has_stalled(self) -> Bool { @stalled else (@rate <= 0) }

pub data Samples { samples: List<Sample> }

pub data Memory {
  drives: Samples,
  cold_drives: Samples,
  coasts: Samples,
  margin_micros: Int,
  cold_margin_micros: Int,
}

pub Memory is Json

pub fn Memory.new(learner: Learner) -> Memory {
  json.decode<Memory>(json.encode(learner.experience()))
}

pub fn Memory.learner(self, settings: Settings) -> Learner {
  Learner.resume(settings, json.decode<Experience>(json.encode(self)))
}
