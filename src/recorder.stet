// Cuts a stream of readings into drives and coasts.

import ./episode { Coast, Drive, is_long_enough }
import ./kind { Kind }
import ./quantities { Distance, Level, Quantity, Reading }
import ./runs { Changeover }
import ./schedule { Period }
import ./settings { Settings }

pub data OpenDrive {
  period: Period,
  kind: Kind,
  first: Reading,

  // It will teach nothing, but is followed to its end, since a cold building stays cold.
  was_overridden: Bool,
}

pub data OpenCoast {
  so_far: Coast,
  overshoot: Quantity,      // How far past its setting the thermostat may hold the level.
  allowed_drift: Distance,  // That of the period whose stop began it.
}

// The episodes that are under way. Several periods may be prepared for at once, and their drives
// are in the order that they began.
pub type Recorder {
  pub readonly drives: List<OpenDrive> = [],
  pub readonly coast: OpenCoast? = none,
}
  claim every drive in @drives { drive.kind is :cold or not drive.period.is_cold_start }

// The episodes that ended at one reading, with no override.
pub data Ended { drives: List<Drive>, coast: Coast? }

pub fn Recorder.new() -> Recorder { Recorder {} }

pub fn Recorder.record(
  edit self,
  settings: Settings,
  reading: Reading,
  change: Changeover,
  is_overridden: Bool,
) -> Ended {
  claim if is_overridden {
    result.drives.is_empty() and result.coast is none and @is_idle()
  }

  // No episode reaches back to a time when it wasn't being timed.
  claim @carries_on_from(old self, reading)
  claim if result.coast is some(coast) {
    (old @coast) is some(open) and open.so_far.first == coast.first
  }

  claim result.drives.size <= (old self).timed_count()
  claim every drive in result.drives {
    drive.last == reading and (old self).is_timing(drive.period, drive.kind, drive.first)
  }

  // Each drive for a period that was known in advance is timed, whatever else is being driven.
  claim every period in change.started {
    is_overridden or settings.has_reached(reading.level, period) or @has_drive_from(reading, period)
  }

  // It's followed until it arrives or is given up, and then it's handed over.
  claim every drive in old @drives {
    OpenDrive { period, kind, first, was_overridden } = drive
    if not was_overridden and not is_overridden {
      if settings.has_reached(reading.level, period) or not change.driven.has(period) {
        result.drives.has(Drive { period, kind, first, last: reading })
      } else {
        @drives.has(drive)
      }
    }
  }

  if is_overridden { @interrupt() }
  drives = @end_drives(settings, reading, change.driven)
  @begin_drives(settings, reading, change.started, is_overridden)
  coast = @end_coast(settings, reading, change)
  if not is_overridden { @begin_coast(settings, reading, change) }
  Ended { drives, coast }
}

// A drive or a coast that carries on isn't picked up again.
fn Recorder.interrupt(edit self) {
  for edit drive in @drives { drive.was_overridden = true }
  @coast = none
}

// A drive ends when it arrives or is given up.
fn Recorder.end_drives(
  edit self,
  settings: Settings,
  reading: Reading,
  driven: [Period],
) -> List<Drive> {
  var ended = List<Drive>(), open = List<OpenDrive>()
  for drive in @drives {
    OpenDrive { period, kind, first, was_overridden } = drive
    if not settings.has_reached(reading.level, period) and driven.has(period) {
      open.push(drive)
    } else if not was_overridden {
      ended.push(Drive { period, kind, first, last: reading })
    }
  }

  @drives = open
  ended
}

fn Recorder.begin_drives(
  edit self,
  settings: Settings,
  reading: Reading,
  started: [Period],
  was_overridden: Bool,
) {
  begun = started.filter(period => not settings.has_reached(reading.level, period))

  // A drive that begins with a cold one, or during it, is part of the same warm-up.
  is_cold = begun.any(period => period.is_cold_start) or @drives.any(drive => drive.kind is :cold)
  kind = if is_cold { Kind.cold } else { Kind.ordinary }
  for period in begun {
    @drives.push(OpenDrive { period, kind, first: reading, was_overridden })
  }
}

fn Recorder.end_coast(
  edit self,
  settings: Settings,
  reading: Reading,
  change: Changeover,
) -> Coast? {
  open = try @coast.take()
  if not is_adrift(settings, reading.level, change.was_driven, open.overshoot) {
    return open.so_far  // The drift was halted at some time since the reading before.
  }

  coast = Coast { ..open.so_far, last: reading }
  if not is_adrift(settings, reading.level, change.driven, open.overshoot)
      or coast.last.at - coast.first.at >= coast_window(settings)
      or has_drifted_enough(settings, coast, open.allowed_drift) {
    return coast
  }

  @coast = OpenCoast { ..open, so_far: coast }
  none
}

fn Recorder.begin_coast(edit self, settings: Settings, reading: Reading, change: Changeover) {
  if @coast is not none { return }
  stopped = change.was_driven.first_where(period => not change.driven.has(period)) else return
  overshoot = measure_overshoot(settings, reading.level, change.was_driven)
  if is_adrift(settings, reading.level, change.driven, overshoot) {
    so_far = Coast { first: reading, last: reading }
    @coast = OpenCoast { so_far, overshoot, allowed_drift: stopped.allowed_drift }
  }
}

// A thermostat that has left the level past one target may hold it as far past the next. It may
// also wander by the tolerance.
fn measure_overshoot(settings: Settings, level: Level, was_driven: [Period]) -> Quantity {
  past_target = was_driven.map(period => settings.distance(period.target, level)).min()
    else panic("a coast follows a drive")
  max(past_target, settings.tolerance)
}

// Whether the level is free to drift, with neither the drive nor its resting level to hold it.
fn is_adrift(settings: Settings, level: Level, driven: [Period], overshoot: Quantity) -> Bool {
  settings.distance(settings.resting_level, level) > overshoot
    and driven.all(period => settings.distance(period.target, level) > overshoot)
}

// Drift is usually fastest at first, so a coast is only measured for as long as an early stop can
// last. If there are no early stops, the rate is only used to plan leads. But a coast that was cut
// off before `min_episode` would teach nothing.
fn coast_window(settings: Settings) -> Duration {
  useful = if settings.max_coast > 0s { settings.max_coast } else { settings.max_lead }
  max(useful, settings.min_episode)
}

// An early stop loses no more than the allowed drift, so the slower drift after that says nothing
// about one. That doesn't matter if the settings or the period allow no early stop.
fn has_drifted_enough(settings: Settings, coast: Coast, allowed_drift: Distance) -> Bool {
  can_stop_early = settings.max_coast > 0s and allowed_drift > settings.tolerance
  can_stop_early
    and is_long_enough(settings, coast.first, coast.last)
    and settings.distance(coast.last.level, coast.first.level) > allowed_drift
}

// The claims above, and a controller's, are written in these terms.

pub spec fn Recorder.is_timing(self, period: Period, kind: Kind, first: Reading) -> Bool {
  @drives.has(OpenDrive { period, kind, first, was_overridden: false })
}

pub spec fn Recorder.timed_count(self) -> Int { @drives.count(drive => not drive.was_overridden) }

pub spec fn Recorder.is_timing_any(self, kind: Kind) -> Bool {
  any drive in @drives { drive.kind == kind and not drive.was_overridden }
}

pub spec fn Recorder.is_idle(self) -> Bool {
  @coast is none and every drive in @drives { drive.was_overridden }
}

pub spec fn Recorder.has_drive_from(self, first: Reading, period: Period) -> Bool {
  @is_timing(period, :ordinary, first) or @is_timing(period, :cold, first)
}

// Each episode that's being timed begins at this reading, or was being timed before.
pub spec fn Recorder.carries_on_from(self, before: Recorder, reading: Reading) -> Bool {
  (every drive in @drives {
    drive.was_overridden or drive.first == reading or before.drives.has(drive)
  })
    and if @coast is some(open) {
      open.so_far.first == reading
        or (before.coast is some(earlier) and earlier.so_far.first == open.so_far.first)
    }
}
