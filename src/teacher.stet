// Passes a controller's episodes to its learner. One warm-up is timed for each period that it
// serves, and mustn't count as that many.

import ./history { is_extended, kept }
import ./kind { ByKind, Kind }
import ./learner { Episode, Learner, agree_on_ordinary_drives, learn_margin_only, learn_rate_only }
import ./quantities { Level, Reading }

// A drive, together with those that overlap it and go no further.
type WarmUp { target: Level, until: Moment }

// A day of short bookings has many easy arrivals, which would wear away the morning's margin.
const wait_to_shrink = 12h

pub type Teacher {
  taught: WarmUp?,             // This is the last warm-up that taught a rate.
  shrunk_at: ByKind<Moment?>,  // When an early arrival last shrank each margin.
}

pub fn Teacher.new() -> Teacher {
  Teacher { taught: none, shrunk_at: ByKind { ordinary: none, cold: none } }
}

// Drives that end at the same reading are one arrival. It counts for each period that's due, and if
// none is, only for the first drive. `previous` is the reading before that one.
pub fn Teacher.teach(edit self, edit learner: Learner, episodes: [Episode], previous: Reading) {
  claim learner.settings == old learner.settings
  claim if episodes.is_empty() { identical(learner, old learner) }
  claim shrinks_slowly(old learner, learner)
  claim if episodes.any(is_due_drive) { shrinks_neither(old learner, learner) }
  claim if not episodes.any(is_ordinary_drive) { agree_on_ordinary_drives(learner, old learner) }
  claim every kind: Kind {
    every drive in kept((old learner).drives_of(kind), episodes.size) {
      learner.drives_of(kind).has(drive)
    }
  }

  claim every now: Moment {
    if are_drives_ending_at(episodes, now) {
      keeps_waits(old self, old learner, self, learner, now)
    }
  }

  // This counts the drives that have been remembered so far.
  spec var added = ByKind<Int> { ordinary: 0, cold: 0 }
  var may_be_early = not episodes.any(is_due_drive)
  for episode in episodes {
    invariant every kind: Kind {
      is_extended((old learner).drives_of(kind), learner.drives_of(kind), added.of(kind))
    }

    invariant if may_be_early {
      every kind: Kind { learner.margin_for(kind) == (old learner).margin_for(kind) }
    }

    invariant not (may_be_early and episodes.any(is_due_drive))

    if episode.activity is :driven(_) and not is_due_drive(episode) {
      if not may_be_early { continue }
      may_be_early = false
    }

    spec untaught = learner
    @teach_one(edit learner, episode, previous)
    spec added = ByKind {
      ordinary: added.ordinary
        + if learner.drives_of(:ordinary) == untaught.drives_of(:ordinary) { 0 } else { 1 },
      cold: added.cold + if learner.drives_of(:cold) == untaught.drives_of(:cold) { 0 } else { 1 },
    }
  }
}

fn Teacher.teach_one(edit self, edit learner: Learner, episode: Episode, previous: Reading) {
  spec before = old learner

  claim learner.settings == before.settings
  claim shrinks_slowly(before, learner)
  claim if episode.activity is :coasting { learner.cold_margin == before.cold_margin }
  claim if is_due_drive(episode) { shrinks_neither(before, learner) }
  claim if not is_ordinary_drive(episode) { agree_on_ordinary_drives(learner, before) }
  claim keeps_waits(old self, before, self, learner, episode.last.at)
  claim every kind: Kind {
    learner.drives_of(kind) == before.drives_of(kind)
      or is_extended(before.drives_of(kind), learner.drives_of(kind), 1)
  }

  :driven(period) = episode.activity else {
    _ = learner.learn(episode)
    return
  }

  @teach_margin(edit learner, episode, period.marked_kind())

  // A drive that goes further does teach, since the last part of the way may be the slowest.
  if edit @taught is some(warm_up)
      and episode.first.at < warm_up.until
      and learner.settings.distance(warm_up.target, period.target) <= 0 {
    warm_up.until = episode.last.at
  } else if learn_rate_only(edit learner, episode, previous) {
    @taught = WarmUp { target: period.target, until: episode.last.at }
  }
}

fn Teacher.teach_margin(edit self, edit learner: Learner, drive: Episode, kind: Kind) {
  now = drive.last.at
  if not is_due_drive(drive) and is_waiting(@shrunk_at.of(kind), now) { return }

  margin = learner.margin_for(kind)
  learn_margin_only(edit learner, drive)
  if learner.margin_for(kind) < margin { @shrunk_at.of(kind) = now }
}

fn is_waiting(shrunk_at: Moment?, now: Moment) -> Bool {
  shrunk_at is some(time) and now - time < wait_to_shrink
}

fn is_due_drive(episode: Episode) -> Bool {
  episode.activity is :driven(period) and period.from <= episode.last.at
}

spec fn are_drives_ending_at(episodes: [Episode], now: Moment) -> Bool {
  every episode in episodes { episode.activity is :coasting or episode.last.at == now }
}

// A margin only shrinks if it hasn't in the last twelve hours, and then its wait begins.
pub spec fn keeps_waits(
  before: Teacher,
  learner: Learner,
  after: Teacher,
  taught: Learner,
  now: Moment,
) -> Bool {
  every kind: Kind {
    shrunk_at = before.shrunk_at.of(kind)
    if taught.margin_for(kind) < learner.margin_for(kind) {
      after.shrunk_at.of(kind) == now and not (shrunk_at is some(time) and now - time < 12h)
    } else {
      after.shrunk_at.of(kind) == shrunk_at
    }
  }
}

// Neither margin loses more than a twentieth.
pub spec fn shrinks_slowly(before: Learner, after: Learner) -> Bool {
  after.margin >= before.margin - before.margin / 20
    and after.cold_margin >= before.cold_margin - before.cold_margin / 20
}

pub spec fn shrinks_neither(before: Learner, after: Learner) -> Bool {
  after.margin >= before.margin and after.cold_margin >= before.cold_margin
}

spec fn is_ordinary_drive(episode: Episode) -> Bool {
  episode.activity is :driven(period) and not period.is_cold_start
}
