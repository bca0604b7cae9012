// Passes a controller's episodes to its learner. One warm-up is timed for each period that it
// serves, and mustn't count as that many.

import ./history { is_extended, kept }
import ./learner {
  Episode, Learner, agree_on_ordinary_drives, drives_of, learn_margin_only, learn_rate_only,
}
import ./quantities { Level, Reading }
import ./schedule { Period }

// A drive, together with those that overlap it and go no further.
type WarmUp { target: Level, until: Moment }

// A day of short bookings has many easy arrivals, which would wear away the morning's margin.
const wait_to_shrink = 12h

pub type Teacher {
  taught: WarmUp?,  // This is the last warm-up that taught a rate.

  // When an early arrival last shrank each margin.
  shrunk_at: Moment?,
  cold_shrunk_at: Moment?,
}

pub fn Teacher.new() -> Teacher {
  Teacher { taught: none, shrunk_at: none, cold_shrunk_at: none }
}

// Drives that end at the same reading are one arrival. It counts for each period that's due, and if
// none is, only for the first drive. `previous` is the reading before that one.
pub fn Teacher.teach(edit self, edit learner: Learner, episodes: [Episode], previous: Reading) {
  spec before = old learner.margin

  claim learner.settings == old learner.settings
  claim if episodes.is_empty() { identical(learner, old learner) }
  claim learner.margin >= before - before / 20
  claim if episodes.any(is_due_drive) { learner.margin >= before }

  // The cold margin is as slow to shrink, and cold drives leave the ordinary one alone.
  spec cold_before = old learner.cold_margin

  claim learner.cold_margin >= cold_before - cold_before / 20
  claim if episodes.any(is_due_drive) { learner.cold_margin >= cold_before }
  claim if not episodes.any(is_ordinary_drive) { agree_on_ordinary_drives(learner, old learner) }

  claim every is_cold: Bool {
    every drive in kept(drives_of(old learner, is_cold), episodes.size) {
      drives_of(learner, is_cold).has(drive)
    }
  }

  claim every now: Moment {
    if are_drives_ending_at(episodes, now) {
      keeps_waits(old self, old learner, self, learner, now)
    }
  }

  // These count the drives of each kind that have been remembered so far.
  spec var added = 0
  spec var cold_added = 0
  var may_be_early = not episodes.any(is_due_drive)
  for episode in episodes {
    invariant is_extended(drives_of(old learner, false), drives_of(learner, false), added)
    invariant is_extended(drives_of(old learner, true), drives_of(learner, true), cold_added)
    invariant if may_be_early {
      learner.margin == before and learner.cold_margin == cold_before
    }

    invariant not (may_be_early and episodes.any(is_due_drive))

    if episode.activity is :driven(_) and not is_due_drive(episode) {
      if not may_be_early { continue }
      may_be_early = false
    }

    spec untaught = learner
    @teach_one(edit learner, episode, previous)
    spec added += if drives_of(learner, false) == drives_of(untaught, false) { 0 } else { 1 }
    spec cold_added += if drives_of(learner, true) == drives_of(untaught, true) { 0 } else { 1 }
  }
}

fn Teacher.teach_one(edit self, edit learner: Learner, episode: Episode, previous: Reading) {
  spec before = old learner

  claim learner.settings == before.settings
  claim learner.margin >= before.margin - before.margin / 20
  claim learner.cold_margin >= before.cold_margin - before.cold_margin / 20
  claim if episode.activity is :coasting { learner.cold_margin == before.cold_margin }
  claim if is_due_drive(episode) {
    learner.margin >= before.margin and learner.cold_margin >= before.cold_margin
  }

  claim if not is_ordinary_drive(episode) { agree_on_ordinary_drives(learner, before) }
  claim keeps_waits(old self, before, self, learner, episode.last.at)
  claim every is_cold: Bool {
    drives_of(learner, is_cold) == drives_of(before, is_cold)
      or is_extended(drives_of(before, is_cold), drives_of(learner, is_cold), 1)
  }

  :driven(period) = episode.activity else {
    _ = learner.learn(episode)
    return
  }

  @teach_margin(edit learner, episode, period)

  // A drive that goes further does teach, since the last part of the way may be the slowest.
  if edit @taught is some(warm_up)
      and episode.first.at < warm_up.until
      and learner.settings.distance(warm_up.target, period.target) <= 0 {
    warm_up.until = episode.last.at
  } else if learn_rate_only(edit learner, episode, previous) {
    @taught = WarmUp { target: period.target, until: episode.last.at }
  }
}

fn Teacher.teach_margin(edit self, edit learner: Learner, drive: Episode, period: Period) {
  now = drive.last.at
  shrunk_at = if period.is_cold_start { @cold_shrunk_at } else { @shrunk_at }
  if not is_due_drive(drive) and is_waiting(shrunk_at, now) { return }

  (margin, cold_margin) = (learner.margin, learner.cold_margin)
  learn_margin_only(edit learner, drive)
  if learner.margin < margin { @shrunk_at = now }
  if learner.cold_margin < cold_margin { @cold_shrunk_at = now }
}

fn is_waiting(shrunk_at: Moment?, now: Moment) -> Bool {
  shrunk_at is some(time) and now - time < wait_to_shrink
}

fn is_due_drive(episode: Episode) -> Bool {
  episode.activity is :driven(period) and period.from <= episode.last.at
}

spec fn are_drives_ending_at(episodes: [Episode], now: Moment) -> Bool {
  every episode in episodes { episode.activity is :coasting or episode.last.at == now }
}

// A margin only shrinks if it hasn't in the last twelve hours, and then its wait begins.
pub spec fn keeps_waits(
  before: Teacher,
  learner: Learner,
  after: Teacher,
  taught: Learner,
  now: Moment,
) -> Bool {
  keeps_wait(before.shrunk_at, after.shrunk_at, taught.margin < learner.margin, now)
    and keeps_wait(
      before.cold_shrunk_at,
      after.cold_shrunk_at,
      taught.cold_margin < learner.cold_margin,
      now,
    )
}

spec fn keeps_wait(before: Moment?, after: Moment?, has_shrunk: Bool, now: Moment) -> Bool {
  if has_shrunk {
    after == now and not (before is some(time) and now - time < 12h)
  } else {
    after == before
  }
}

spec fn is_ordinary_drive(episode: Episode) -> Bool {
  episode.activity is :driven(period) and not period.is_cold_start
}
