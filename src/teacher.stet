// Passes a controller's episodes to its learner. One warm-up is timed for each period that it
// serves, and mustn't count as that many.

import ./learner { Episode, Learner, agree_on_ordinary_drives, learn_margin_only, learn_rate_only }
import ./quantities { Level, Reading }
import ./schedule { Period }

// A drive, together with those that overlap it and go no further.
type WarmUp { target: Level, until: Moment }

// A day of short bookings has many easy arrivals, which would wear away the morning's margin.
const wait_to_shrink = 12h

pub type Teacher {
  taught: WarmUp?,  // This is the last warm-up that taught a rate.

  // When an early arrival last shrank each margin.
  shrunk_at: Moment?,
  cold_shrunk_at: Moment?,
}

pub fn Teacher.new() -> Teacher {
  Teacher { taught: none, shrunk_at: none, cold_shrunk_at: none }
}

// Drives that end at the same reading are one arrival. It counts for each period that's due, and if
// none is, only for the first drive. `previous` is the reading before that one.
pub fn Teacher.teach(edit self, edit learner: Learner, episodes: [Episode], previous: Reading) {
  spec before = old learner.margin

  claim learner.settings == old learner.settings
  claim if episodes.is_empty() { identical(learner, old learner) }
  claim learner.margin >= before - before / 20
  claim if episodes.any(is_due_drive) { learner.margin >= before }

  // The cold margin is as slow to shrink, and cold drives leave the ordinary one alone.
  spec cold_before = old learner.cold_margin

  claim learner.cold_margin >= cold_before - cold_before / 20
  claim if episodes.any(is_due_drive) { learner.cold_margin >= cold_before }
  claim if not episodes.any(is_ordinary_drive) { agree_on_ordinary_drives(learner, old learner) }

  var may_be_early = not episodes.any(is_due_drive)
  for episode in episodes {
    invariant if may_be_early or episodes.any(is_due_drive) { learner.margin >= before }
    invariant if may_be_early or episodes.any(is_due_drive) { learner.cold_margin >= cold_before }
    invariant not (may_be_early and episodes.any(is_due_drive))

    if episode.activity is :driven(_) and not is_due_drive(episode) {
      if not may_be_early { continue }
      may_be_early = false
    }

    @teach_one(edit learner, episode, previous)
  }
}

fn Teacher.teach_one(edit self, edit learner: Learner, episode: Episode, previous: Reading) {
  :driven(period) = episode.activity else {
    _ = learner.learn(episode)
    return
  }

  @teach_margin(edit learner, episode, period)

  // A drive that goes further does teach, since the last part of the way may be the slowest.
  if edit @taught is some(warm_up)
      and episode.first.at < warm_up.until
      and learner.settings.distance(warm_up.target, period.target) <= 0 {
    warm_up.until = episode.last.at
  } else if learn_rate_only(edit learner, episode, previous) {
    @taught = WarmUp { target: period.target, until: episode.last.at }
  }
}

fn Teacher.teach_margin(edit self, edit learner: Learner, drive: Episode, period: Period) {
  now = drive.last.at
  shrunk_at = if period.is_cold_start { @cold_shrunk_at } else { @shrunk_at }
  if not is_due_drive(drive) and is_waiting(shrunk_at, now) { return }

  (margin, cold_margin) = (learner.margin, learner.cold_margin)
  learn_margin_only(edit learner, drive)
  if learner.margin < margin { @shrunk_at = now }
  if learner.cold_margin < cold_margin { @cold_shrunk_at = now }
}

fn is_waiting(shrunk_at: Moment?, now: Moment) -> Bool {
  shrunk_at is some(time) and now - time < wait_to_shrink
}

fn is_due_drive(episode: Episode) -> Bool {
  episode.activity is :driven(period) and period.from <= episode.last.at
}

spec fn is_ordinary_drive(episode: Episode) -> Bool {
  episode.activity is :driven(period) and not period.is_cold_start
}
