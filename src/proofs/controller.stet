// Why a controller that follows its plans drives when it has to, and forgets no more than it may.

part of controller

proof fn runs_are_driven_when_needed(
  learner: Learner,
  schedule: Schedule,
  reading: Reading,
  before: [Run],
  after: [Run],
) {
  spec plans = learner.plan(schedule, reading)

  require every run in before {
    run.phase is :waiting | :driving or run.period.from <= reading.at
  }

  require after.size == plans.size
  require every i, plan in plans { follows(plan, learner, reading, before, after[i]) }

  claim every run in after {
    schedule.periods.has(run.period) and reading.at < run.period.until
  }

  claim every plan in plans {
    if plan.start <= reading.at < plan.period.from { drives_for(after, plan.period) }
  }

  claim every period in schedule.periods {
    if needs_drive(learner, reading, period) { drives_for(after, period) }
  }

  // A coast that would go too far neither begins nor goes on.
  prove every plan in plans {
    if plan.stop <= reading.at { not drifts_too_far(learner, reading, plan.period) }
  }

  prove every plan in plans {
    if needs_drive(learner, reading, plan.period) { drives_for(after, plan.period) }
  }
}

proof fn others_are_kept(
  before: Learner,
  taught: Learner,
  after: Learner,
  room: Int,
  met: [Period],
) {
  require only_makes_room(before, taught, room)
  require every kind: Kind {
    only_forgets(taught, after, kind, has_marked_kind(met, kind))
  }

  claim every kind: Kind {
    keeps_the_rest(before, after, kind, has_marked_kind(met, kind), room)
  }
}
