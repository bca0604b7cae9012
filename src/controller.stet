// Follows plans from one reading to the next, and learns from how they turn out.
//
// A plan moves as soon as the drive changes the level, so a program that obeyed each new plan would
// switch on and off around every start and stop. A Controller sticks to what it has begun.

part proofs/controller

import ./history { kept }
import ./kind { Kind }
import ./learner { Learner, agree_on_coasts, only_forgets }
import ./planner { Plan }
import ./quantities { Level, Reading }
import ./recorder { Recorder }
import ./runs {
  Run, Runs, drifts_too_far, drives_for, follows, has_marked_kind, meets_period, remembers_override,
  was_foreseen,
}
import ./schedule { Period, Schedule }
import ./settings { Settings }
import ./teacher {
  Teacher, forget_stalled, keeps_waits, only_makes_room, shrinks_neither, shrinks_slowly,
}

// `target` is the level to drive toward and hold now, or none to coast. `plans` are made afresh
// from the reading, and their outlooks warn of targets that will be missed or can't be held.
pub data Advice { target: Level?, plans: List<Plan> }

pub type Controller {
  pub readonly learner: Learner,
  runs: Runs,
  recorder: Recorder,
  teacher: Teacher,
  last_reading: Reading?,
}
  // A period only waits until it begins, and only coasts once it has.
  claim every run in @runs.all {
    @last_reading is some(last) and match run.phase {
      :waiting => last.at < run.period.from
      :driving => run.period.from - last.at <= @learner.settings.max_lead
      :coasting | :recovering => run.period.from <= last.at
    }
  }

pub fn Controller.new(take learner: Learner) -> Controller {
  claim identical(result.learner, old learner) and result.runs.all.is_empty()

  Controller { learner, runs: Runs(), recorder: Recorder(), teacher: Teacher(), last_reading: none }
}

// Call this with each reading, and follow its advice until the next. The schedule may change
// between calls. `is_overridden` says that someone has had control at any time since the last call.
pub fn Controller.observe(
  edit self,
  schedule: Schedule,
  reading: Reading,
  is_overridden: Bool,
) -> Advice {
  // Each rule that's named here is spelled out at the end of this file.
  spec call = Call { before: old self, schedule, reading, is_overridden, advice: result }

  // Every plan is passed on with its warning, so what's proved of plans holds of the advice too.
  claim result.plans == (old @learner).plan(schedule, reading)
  claim @learner.settings == (old @learner).settings and @last_reading == reading

  claim call.follows_the_plans(self)
  claim call.drives_for_its_runs(self)
  claim call.keeps_the_lead() and call.drives_when_needed() by {
    runs_are_driven_when_needed(old @learner, schedule, reading, call.runs_before(), @runs.all)
  }

  claim call.obeys_interruptions(self)
  claim call.times_foreseen_drives(self)
  claim call.learns_only_from_open_episodes(self)
  claim call.forgets_just_the_stalled(self)
  claim call.shrinks_margins_slowly(self)

  settings = @learner.settings
  plans = @learner.plan(schedule, reading)
  previous = @last_reading else reading
  @last_reading = reading

  if reading.at < previous.at {
    // The clock was set back, so what was begun may no longer be due, and can't be timed.
    @recorder = Recorder()
    @teacher = Teacher()
    @runs.put_off()
    change = @runs.advance(plans, @learner, reading, is_overridden)
    return Advice { target: most_demanding(settings, change.driven), plans }
  }

  change = @runs.advance(plans, @learner, reading, is_overridden)
  ended = @recorder.record(settings, reading, change, is_overridden)
  @teacher.teach(edit @learner, ended, previous)
  spec taught = @learner
  forget_stalled(edit @learner, change.met)
  proof others_are_kept(old @learner, taught, @learner, (old @recorder).timed_count(), change.met)
  Advice { target: most_demanding(settings, change.driven), plans }
}

fn most_demanding(settings: Settings, periods: [Period]) -> Level? {
  claim if result is some(target) { periods.any(period => period.target == target) }
  claim every period in periods {
    result is some(target) and settings.distance(period.target, target) >= 0
  }

  targets = periods.map(period => period.target)
  match settings.direction {
    :up => targets.max()
    :down => targets.min()
  }
}

// One call of `observe`, which its claims are about. `after` is the controller that it leaves.
spec data Call {
  before: Controller,
  schedule: Schedule,
  reading: Reading,
  is_overridden: Bool,
  advice: Advice,
}

// Each period goes through its phases on time.
spec fn Call.follows_the_plans(self, after: Controller) -> Bool {
  runs = after.runs.all
  runs.size == @advice.plans.size and every i, plan in @advice.plans {
    follows(plan, @before.learner, @reading, @runs_before(), runs[i])
  }
}

// The target is the most demanding of the periods that are being driven.
spec fn Call.drives_for_its_runs(self, after: Controller) -> Bool {
  runs = after.runs.all
  (every run in runs {
    if run.phase is :driving | :recovering { @serves(run.period) }
  })
    and if @advice.target is some(target) {
      any run in runs {
        run.phase is :driving | :recovering and run.period.target == target
      }
    }
}

// The drive is only ever on for a period that's within the maximum lead, and hasn't ended.
spec fn Call.keeps_the_lead(self) -> Bool {
  target = @advice.target else return true
  any period in @schedule.periods {
    period.target == target
      and period.from - @reading.at <= @before.learner.settings.max_lead
      and @reading.at < period.until
  }
}

// Whatever else is under way, nobody waits for a period to begin once its start is due.
spec fn Call.drives_when_needed(self) -> Bool {
  (every plan in @advice.plans {
    if plan.start <= @reading.at < plan.period.from { @serves(plan.period) }
  })
    and every period in @schedule.periods {
      if needs_drive(@before.learner, @reading, period) { @serves(period) }
    }
}

// A period that's under way is short, or would be predicted to coast further than it allows.
spec fn needs_drive(learner: Learner, reading: Reading, period: Period) -> Bool {
  is_left_short =
    period.from < reading.at and not learner.settings.is_within_leeway(reading.level, period)
  period.from <= reading.at < period.until
    and (is_left_short or drifts_too_far(learner, reading, period))
}

// An override teaches nothing and leaves no episode being timed, as does a clock that was set back.
// An override also counts against each period that has been started.
spec fn Call.obeys_interruptions(self, after: Controller) -> Bool {
  (not @is_interrupted()
      or (after.recorder.is_idle() and identical(after.learner, @before.learner)))
    and every run in after.runs.all { remembers_override(@before.runs.all, run, @is_overridden) }
}

// Without an interruption, each drive for a period that was known in advance is timed. No episode
// reaches back to a time when it wasn't being timed.
spec fn Call.times_foreseen_drives(self, after: Controller) -> Bool {
  runs = @before.runs.all
  after.recorder.carries_on_from(@before.recorder, @reading) and every plan in @advice.plans {
    if not @is_interrupted()
        and plan.start <= @reading.at < plan.stop
        and was_foreseen(runs, plan.period, @reading.at)
        and not @before.learner.settings.has_reached(@reading.level, plan.period)
        and every run in runs { run.period != plan.period or run.phase is :waiting } {
      after.recorder.has_drive_from(@reading, plan.period)
    }
  }
}

// But for forgetting stalled drives, nothing changes unless an episode of its kind was being timed.
// The cold margin rises with the ordinary one, so a drive of either kind may move it.
spec fn Call.learns_only_from_open_episodes(self, after: Controller) -> Bool {
  (recorder, learner, taught) = (@before.recorder, @before.learner, after.learner)
  (recorder.coast is not none or agree_on_coasts(learner, taught))
    and (recorder.is_timing_any(:ordinary) or taught.margin == learner.margin)
    and (recorder.timed_count() > 0 or taught.cold_margin == learner.cold_margin)
    and every kind: Kind {
      recorder.is_timing_any(kind) or only_forgets(learner, taught, kind, @forgets(after, kind))
    }
}

// Stalled drives are forgotten just when a period of their kind is met. No other drive is, except
// to make room for those that were being timed.
spec fn Call.forgets_just_the_stalled(self, after: Controller) -> Bool {
  every kind: Kind {
    keeps_the_rest(
      @before.learner,
      after.learner,
      kind,
      @forgets(after, kind),
      @before.recorder.timed_count(),
    )
  }
}

spec fn keeps_the_rest(
  before: Learner,
  after: Learner,
  kind: Kind,
  forgets: Bool,
  room: Int,
) -> Bool {
  remembered = after.drives_of(kind)
  (not forgets or remembered.all(drive => not drive.has_stalled()))
    and every drive in kept(before.drives_of(kind), room) {
      remembered.has(drive) or (forgets and drive.has_stalled())
    }
}

// However many drives end together, each margin shrinks slowly, and not at all if one was due. Once
// it has shrunk, it waits, unless the clock is set back.
spec fn Call.shrinks_margins_slowly(self, after: Controller) -> Bool {
  (learner, taught) = (@before.learner, after.learner)
  has_due_arrival = any drive in @before.recorder.drives {
    not drive.was_overridden
      and drive.period.from <= @reading.at
      and learner.settings.has_reached(@reading.level, drive.period)
  }

  shrinks_slowly(learner, taught)
    and (not has_due_arrival or shrinks_neither(learner, taught))
    and (@was_set_back()
      or keeps_waits(@before.teacher, learner, after.teacher, taught, @reading.at))
}

// Whether a period is met whose mark is of this kind.
spec fn Call.forgets(self, after: Controller, kind: Kind) -> Bool {
  not @is_interrupted()
    and meets_period(@before.runs.all, after.runs.all, @before.learner.settings, @reading, kind)
}

// Whether the advised target does all that a period needs.
spec fn Call.serves(self, period: Period) -> Bool {
  @advice.target is some(level) and @before.learner.settings.distance(period.target, level) >= 0
}

// What had been begun, which is nothing if the clock has been set back.
spec fn Call.runs_before(self) -> [Run] {
  if @was_set_back() { [] } else { @before.runs.all }
}

spec fn Call.was_set_back(self) -> Bool {
  @before.last_reading is some(last) and @reading.at < last.at
}

spec fn Call.is_interrupted(self) -> Bool { @is_overridden or @was_set_back() }
