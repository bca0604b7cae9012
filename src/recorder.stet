// Cuts a stream of readings into episodes.

import ./episode { Activity, Episode }
import ./quantities { Distance, Level, Quantity, Reading }
import ./runs { Changeover }
import ./schedule { Period }
import ./settings { Settings }

pub type Recorder {
  // The episodes that are under way. Several periods may be prepared for at once.
  pub readonly open: List<Episode>,

  // The periods whose drives are cold ones, whether or not they're marked. An override ends a
  // drive's episode, but the building is still cold until that drive is over.
  cold: List<Period> = [],

  // How far past its setting the thermostat may hold the level, during the coast that's under way.
  overshoot: Quantity = 0,

  // The allowed drift of the period whose stop began that coast.
  allowed_drift: Distance = 0,
}

pub fn Recorder.new() -> Recorder { Recorder { open: [] } }

// Takes a reading, and returns the episodes that ended. A cold drive is returned as one for a
// marked period.
pub fn Recorder.record(
  edit self,
  settings: Settings,
  reading: Reading,
  change: Changeover,
) -> List<Episode> {
  // No episode reaches back to a time when it wasn't open.
  claim every episode in result { (old self).has_episode_from(episode.first) }
  claim every episode in @open {
    episode.first == reading or (old self).has_episode_from(episode.first)
  }

  claim result.size <= (old @open).size
  claim every episode in result { episode.activity is :coasting or episode.last == reading }

  // Each drive for a period that was known in advance is recorded, whatever else is being driven.
  claim every period in change.started {
    settings.has_reached(reading.level, period) or @has_drive_from(reading, period)
  }

  // It's followed until it arrives or is given up, and then it's handed over.
  claim every episode in old @open {
    if episode.activity is :driven(period) {
      extended = Episode { ..episode, last: reading }
      if settings.has_reached(reading.level, period) or not change.driven.has(period) {
        result.has((old self).marked_if_cold(extended))
      } else {
        @open.has(extended)
      }
    }
  }

  // A drive is never handed over as ordinary if it was being timed as cold.
  claim every episode in result {
    if episode.activity is :driven(period) and not period.is_cold_start {
      (old self).has_ordinary_drive()
    }
  }

  Changeover { was_driven, driven, started, .. } = change
  var ended = List<Episode>(), open = List<Episode>()
  for episode in @open {
    extended = Episode { ..episode, last: reading }
    if episode.activity is :coasting
        and not is_adrift(settings, reading.level, was_driven, @overshoot) {
      ended.push(episode)  // The drift was halted at some time since the reading before.
    } else if @is_over(settings, extended, driven) {
      ended.push(@marked_if_cold(extended))
    } else {
      open.push(extended)
    }
  }

  // A drive that begins with a cold one, or during it, is part of the same warm-up.
  begun = started.filter(period => not settings.has_reached(reading.level, period))
  var cold = @cold.filter(period => not has_drive_ended(settings, reading.level, period, driven))
  if not cold.is_empty() or begun.any(period => period.is_cold_start) { cold.extend(begun) }

  var activities = begun.map(period => Activity.driven(period))
  var overshoot = @overshoot, allowed_drift = @allowed_drift
  if was_driven.first_where(period => not driven.has(period)) is some(stopped)
      and not open.any(episode => episode.activity is :coasting) {
    overshoot = measure_overshoot(settings, reading.level, was_driven)
    allowed_drift = stopped.allowed_drift
    if is_adrift(settings, reading.level, driven, overshoot) { activities.push(:coasting) }
  }

  for activity in activities {
    open.push(Episode { activity, first: reading, last: reading, was_overridden: false })
  }

  self = Recorder { open, cold, overshoot, allowed_drift }
  ended
}

// Drops the episodes that are under way. A drive or a coast that carries on isn't picked up again.
pub fn Recorder.interrupt(edit self) { @open.clear() }

fn Recorder.marked_if_cold(self, episode: Episode) -> Episode {
  if episode.activity is :driven(period) and @cold.has(period) {
    Episode { ..episode, activity: :driven(Period { ..period, is_cold_start: true }) }
  } else {
    episode
  }
}

// A thermostat that has left the level past one target may hold it as far past the next. It may
// also wander by the tolerance.
fn measure_overshoot(settings: Settings, level: Level, was_driven: [Period]) -> Quantity {
  past_target = was_driven.map(period => settings.distance(period.target, level)).min()
    else panic("a coast follows a drive")
  max(past_target, settings.tolerance)
}

fn Recorder.is_over(self, settings: Settings, episode: Episode, driven: [Period]) -> Bool {
  Episode { activity, first, last, .. } = episode
  match activity {
    :driven(period) => has_drive_ended(settings, last.level, period, driven)
    :coasting => not is_adrift(settings, last.level, driven, @overshoot)
      or last.at - first.at >= coast_window(settings)
      or has_drifted_enough(settings, episode, @allowed_drift)
  }
}

fn has_drive_ended(settings: Settings, level: Level, period: Period, driven: [Period]) -> Bool {
  settings.has_reached(level, period) or not driven.has(period)
}

// Whether the level is free to drift, with neither the drive nor its resting level to hold it.
fn is_adrift(settings: Settings, level: Level, driven: [Period], overshoot: Quantity) -> Bool {
  settings.distance(settings.resting_level, level) > overshoot
    and driven.all(period => settings.distance(period.target, level) > overshoot)
}

// Drift is usually fastest at first, so a coast is only measured for as long as an early stop can
// last. If there are no early stops, the rate is only used to plan leads. But a coast that was cut
// off before `min_episode` would teach nothing.
fn coast_window(settings: Settings) -> Duration {
  useful = if settings.max_coast > 0s { settings.max_coast } else { settings.max_lead }
  max(useful, settings.min_episode)
}

// An early stop loses no more than the allowed drift, so the slower drift after that says nothing
// about one. That doesn't matter if the settings or the period allow no early stop.
fn has_drifted_enough(settings: Settings, coast: Episode, allowed_drift: Distance) -> Bool {
  can_stop_early = settings.max_coast > 0s and allowed_drift > settings.tolerance
  can_stop_early
    and coast.last.at - coast.first.at >= settings.min_episode
    and settings.distance(coast.last.level, coast.first.level) > allowed_drift
}

pub spec fn Recorder.has_episode_from(self, first: Reading) -> Bool {
  any episode in @open { episode.first == first }
}

pub spec fn Recorder.has_ordinary_drive(self) -> Bool {
  any episode in @open {
    episode.activity is :driven(period) and not period.is_cold_start and not @cold.has(period)
  }
}

pub spec fn Recorder.has_drive_from(self, first: Reading, period: Period) -> Bool {
  @open.has(Episode { activity: :driven(period), first, last: first, was_overridden: false })
}
