// Decides what a controller's drives teach its learner. They differ in two ways from those that a
// user records. One warm-up is timed for each period that it serves, and mustn't count as that
// many. And an arrival is only seen at the next reading, however long after it that is.

import ./episode { Drive, is_long_enough, measure }
import ./history { Sample, is_extended, kept }
import ./kind { ByKind, Kind }
import ./learner { Learner, agree_but_for_drives, agree_on_coasts, only_forgets }
import ./quantities { Level, Rate, Reading }
import ./recorder { Ended }
import ./runs { has_marked_kind }
import ./schedule { Period }

// A drive, together with those that overlap it and go no further.
type WarmUp { target: Level, until: Moment }

// A day of short bookings has many easy arrivals, which would wear away the morning's margin.
const wait_to_shrink = 12h

pub type Teacher {
  taught: WarmUp?,             // This is the last warm-up that taught a rate.
  shrunk_at: ByKind<Moment?>,  // When an early arrival last shrank each margin.
}

pub fn Teacher.new() -> Teacher {
  Teacher { taught: none, shrunk_at: ByKind { ordinary: none, cold: none } }
}

// `previous` is the reading before the one at which these episodes ended.
pub fn Teacher.teach(edit self, edit learner: Learner, ended: Ended, previous: Reading) {
  claim learner.settings == old learner.settings
  claim if ended.coast is none { agree_on_coasts(learner, old learner) }
  claim if ended.drives.is_empty() { learner.cold_margin == old learner.cold_margin }
  claim every kind: Kind {
    ended.drives.any(drive => drive.kind == kind) or teaches_nothing(old learner, learner, kind)
  }

  claim shrinks_slowly(old learner, learner)
  claim if ended.drives.any(drive => drive.is_due()) { shrinks_neither(old learner, learner) }
  claim only_makes_room(old learner, learner, ended.drives.size)
  claim every now: Moment {
    if ended.drives.all(drive => drive.last.at == now) {
      keeps_waits(old self, old learner, self, learner, now)
    }
  }

  // Drives that end at the same reading are one arrival. It counts for each period that's due, and
  // if none is, only for the first drive.
  due = ended.drives.filter(drive => drive.is_due())
  if due.is_empty() and ended.drives.first() is some(drive) {
    @teach_drive(edit learner, drive, previous)
  } else {
    // This counts the drives that have been remembered so far.
    spec var added = ByKind<Int> { ordinary: 0, cold: 0 }
    for i, drive in due {
      invariant every kind: Kind {
        0 <= added.of(kind) <= i
          and is_extended((old learner).drives_of(kind), learner.drives_of(kind), added.of(kind))
      }

      spec untaught = learner
      @teach_drive(edit learner, drive, previous)
      spec added.of(drive.kind) += count_added(untaught, learner, drive.kind)
    }
  }

  if ended.coast is some(coast) { _ = learner.learn_coast(coast) }
}

fn Teacher.teach_drive(edit self, edit learner: Learner, drive: Drive, previous: Reading) {
  spec before = old learner

  claim learner.settings == before.settings and agree_on_coasts(learner, before)
  claim every kind: Kind { kind == drive.kind or teaches_nothing(before, learner, kind) }
  claim shrinks_slowly(before, learner)
  claim if drive.is_due() { shrinks_neither(before, learner) }
  claim keeps_waits(old self, before, self, learner, drive.last.at)
  claim every kind: Kind {
    is_extended(before.drives_of(kind), learner.drives_of(kind), count_added(before, learner, kind))
  }

  @teach_margin(edit learner, drive)

  // A drive that goes further does teach, since the last part of the way may be the slowest.
  if edit @taught is some(warm_up)
      and drive.first.at < warm_up.until
      and learner.settings.distance(warm_up.target, drive.period.target) <= 0 {
    warm_up.until = drive.last.at
  } else if teach_rate(edit learner, drive, previous) {
    @taught = WarmUp { target: drive.period.target, until: drive.last.at }
  }
}

fn Teacher.teach_margin(edit self, edit learner: Learner, drive: Drive) {
  if drive.examine(learner.settings) is :nothing(_) { return }

  now = drive.last.at
  edit shrunk_at = @shrunk_at.of(drive.kind)
  if not drive.is_due() and is_waiting(shrunk_at, now) { return }

  old_margin = learner.margin_for(drive.kind)
  learner.count_arrival(drive)
  if learner.margin_for(drive.kind) < old_margin { shrunk_at = now }
}

// Returns whether the drive showed a rate.
fn teach_rate(edit learner: Learner, drive: Drive, previous: Reading) -> Bool {
  claim if not result { identical(learner, old learner) }
  claim if drive.last.at - drive.first.at < learner.settings.min_episode { not result }

  // If the level kept up the expected rate for as long as it was seen short of its target, then no
  // slower one is learned, however long it was held there afterward.
  claim every pace: Rate {
    if result and keeps_pace(old learner, drive, previous, pace) {
      learner.drives_of(drive.kind).last() is some(sample) and sample.rate >= pace
    }
  }

  sample = rate_shown(learner, drive, previous) else return false
  learner.remember_drive(drive.kind, sample)
  true
}

fn rate_shown(learner: Learner, drive: Drive, previous: Reading) -> Sample? {
  settings = learner.settings
  :rate(whole) = drive.examine(settings) else return none
  if not drive.has_arrived(settings) { return whole }

  // It arrived at some time after the previous reading, and may have been held at its target since.
  // So the whole drive only shows that the rate is at least this.
  if is_long_enough(settings, drive.first, previous)
      and measure(settings, drive.first, previous) is some(on_the_way) {
    return if on_the_way.rate > whole.rate { on_the_way } else { whole }
  }

  if whole.rate > learner.rate_for(drive.kind, whole.influence) { whole } else { none }
}

// A stalled drive can keep the drive on for good, so that no other is ever timed to outvote it. A
// period that's met is then the only sign that the drive works again. This goes by the period's
// mark, whichever kind its own drive was.
pub fn forget_stalled(edit learner: Learner, met: [Period]) {
  claim agree_but_for_drives(learner, old learner)
  claim every kind: Kind {
    only_forgets(old learner, learner, kind, has_marked_kind(met, kind))
  }

  if met.any(period => period.marked_kind() is :ordinary) { learner.forget_stalled(:ordinary) }
  if met.any(period => period.marked_kind() is :cold) { learner.forget_stalled(:cold) }
}

fn is_waiting(shrunk_at: Moment?, now: Moment) -> Bool {
  shrunk_at is some(time) and now - time < wait_to_shrink
}

// The claims above, and a controller's, are written in these terms.

spec fn count_added(before: Learner, after: Learner, kind: Kind) -> Int {
  if after.drives_of(kind) == before.drives_of(kind) { 0 } else { 1 }
}

// No drive is lost, except as many of the oldest as make room for this many more.
pub spec fn only_makes_room(before: Learner, after: Learner, added: Int) -> Bool {
  every kind: Kind {
    every drive in kept(before.drives_of(kind), added) { after.drives_of(kind).has(drive) }
  }
}

// The cold margin is left out, since it rises with the ordinary one.
spec fn teaches_nothing(before: Learner, after: Learner, kind: Kind) -> Bool {
  after.drives_of(kind) == before.drives_of(kind)
    and (kind is :cold or after.margin == before.margin)
}

// A margin only shrinks if it hasn't in the last twelve hours, and then its wait begins.
pub spec fn keeps_waits(
  before: Teacher,
  learner: Learner,
  after: Teacher,
  taught: Learner,
  now: Moment,
) -> Bool {
  every kind: Kind {
    shrunk_at = before.shrunk_at.of(kind)
    if taught.margin_for(kind) < learner.margin_for(kind) {
      after.shrunk_at.of(kind) == now and not (shrunk_at is some(time) and now - time < 12h)
    } else {
      after.shrunk_at.of(kind) == shrunk_at
    }
  }
}

// At least this rate is expected, and the drive averaged it up to its last reading that was short.
spec fn keeps_pace(learner: Learner, drive: Drive, previous: Reading, pace: Rate) -> Bool {
  Drive { period, kind, first, last } = drive
  influence = (first.influence + last.influence).div(2, :half_even)
  expected = if kind is :cold {
    learner.cold_rate(influence)
  } else {
    learner.driven_rate(influence)
  }

  short = if learner.settings.has_reached(last.level, period) { previous } else { last }
  pace <= expected
    and pace.units * (short.at - first.at).micros()
      <= learner.settings.distance(first.level, short.level).units * 3_600_000_000
}

// Neither margin loses more than a twentieth.
pub spec fn shrinks_slowly(before: Learner, after: Learner) -> Bool {
  after.margin >= before.margin - before.margin / 20
    and after.cold_margin >= before.cold_margin - before.cold_margin / 20
}

pub spec fn shrinks_neither(before: Learner, after: Learner) -> Bool {
  after.margin >= before.margin and after.cold_margin >= before.cold_margin
}
