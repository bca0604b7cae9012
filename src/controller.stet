// Follows plans from one reading to the next, and learns from how they turn out.
//
// A plan moves as soon as the drive changes the level, so a program that obeyed each new plan would
// switch on and off around every start and stop. A Controller sticks to what it has begun.

import ./history { kept }
import ./kind { Kind }
import ./learner { Learner, agree_on_coasts, only_forgets }
import ./planner { Plan }
import ./quantities { Level, Reading }
import ./recorder { Recorder }
import ./runs {
  Run, Runs, drifts_too_far, drives_for, follows, meets, remembers_override, was_foreseen,
}
import ./schedule { Period, Schedule }
import ./settings { Settings }
import ./teacher { Teacher, forget_stalled, keeps_waits, shrinks_neither, shrinks_slowly }

// `target` is the level to drive toward and hold now, or none to coast. `plans` are made afresh
// from the reading, and their outlooks warn of targets that will be missed or can't be held.
pub data Advice { target: Level?, plans: List<Plan> }

pub type Controller {
  pub readonly learner: Learner,
  runs: Runs,
  recorder: Recorder,
  teacher: Teacher,
  last_reading: Reading?,
}
  // A period only waits until it begins, and only coasts once it has.
  claim every run in @runs.all {
    @last_reading is some(last) and match run.phase {
      :waiting => last.at < run.period.from
      :driving => run.period.from - last.at <= @learner.settings.max_lead
      :coasting | :recovering => run.period.from <= last.at
    }
  }

pub fn Controller.new(take learner: Learner) -> Controller {
  claim identical(result.learner, old learner) and result.runs.all.is_empty()

  Controller { learner, runs: Runs(), recorder: Recorder(), teacher: Teacher(), last_reading: none }
}

// Call this with each reading, and follow its advice until the next. The schedule may change
// between calls. `is_overridden` says that someone has had control at any time since the last call.
pub fn Controller.observe(
  edit self,
  schedule: Schedule,
  reading: Reading,
  is_overridden: Bool,
) -> Advice {
  // Every plan is passed on with its warning, so what's proved of plans holds of the advice too.
  claim result.plans == (old @learner).plan(schedule, reading)
  claim @learner.settings == (old @learner).settings

  // An override teaches nothing and leaves no episode open, as does a clock that was set back. Only
  // an open episode can teach, and none reaches back to a time when it wasn't open.
  spec is_interrupted =
    is_overridden or ((old @last_reading) is some(last) and reading.at < last.at)

  claim if is_interrupted { @recorder.is_idle() and identical(@learner, old @learner) }

  // But for forgetting stalled drives, nothing changes unless an episode of its kind is being
  // timed.
  claim (old @recorder).coast is not none or agree_on_coasts(@learner, old @learner)
  claim (old @recorder).is_timing_any(:ordinary) or @learner.margin == (old @learner).margin
  claim (old @recorder).timed_count() > 0 or @learner.cold_margin == (old @learner).cold_margin
  claim every kind: Kind {
    forgets = not is_interrupted and (old self).meets_period(@runs.all, reading, kind)
    (old @recorder).is_timing_any(kind) or only_forgets(old @learner, @learner, kind, forgets)
  }

  claim @recorder.carries_on_from(old @recorder, reading)

  // Stalled drives are forgotten just when a period of their kind is met with no override. No other
  // drive is, except to make room for those that were being timed.
  claim every kind: Kind {
    forgets = not is_interrupted and (old self).meets_period(@runs.all, reading, kind)
    after = @learner.drives_of(kind)
    (not forgets or after.all(drive => not drive.has_stalled()))
      and every drive in kept((old @learner).drives_of(kind), (old @recorder).timed_count()) {
        after.has(drive) or (forgets and drive.has_stalled())
      }
  }

  claim every run in @runs.all { remembers_override((old @runs).all, run, is_overridden) }

  // Without an interruption, each drive for a period that was known in advance is recorded.
  claim every plan in result.plans {
    if not is_interrupted
        and plan.start <= reading.at < plan.stop
        and was_foreseen((old @runs).all, plan.period, reading.at)
        and not @learner.settings.has_reached(reading.level, plan.period)
        and every run in (old @runs).all { run.period != plan.period or run.phase is :waiting } {
      @recorder.has_drive_from(reading, plan.period)
    }
  }

  // However many drives end together, each margin shrinks slowly, and not at all if one was due.
  claim shrinks_slowly(old @learner, @learner)
  claim every drive in (old @recorder).drives {
    if not drive.was_overridden
        and drive.period.from <= reading.at
        and @learner.settings.has_reached(reading.level, drive.period) {
      shrinks_neither(old @learner, @learner)
    }
  }

  // Once a margin has shrunk, it waits, unless the clock is set back.
  claim if (old @last_reading) is some(last) and last.at <= reading.at {
    keeps_waits(old @teacher, old @learner, @teacher, @learner, reading.at)
  }

  // The drive is only ever on for a period that's within the maximum lead, and hasn't ended.
  claim if result.target is some(target) {
    any period in schedule.periods {
      period.target == target
        and period.from - reading.at <= @learner.settings.max_lead
        and reading.at < period.until
    }
  }

  // Nobody is left short during a period with the drive off.
  claim every period in schedule.periods {
    if is_left_short(@learner.settings, reading, period) { @serves(result.target, period) }
  }

  // No period is left to coast when that's predicted to take the level further than it allows.
  claim every period in schedule.periods {
    if period.from <= reading.at < period.until and drifts_too_far(old @learner, reading, period) {
      @serves(result.target, period)
    }
  }

  // Whatever else is under way, nobody waits for a period to begin once its start is due.
  claim every plan in result.plans {
    if plan.start <= reading.at < plan.period.from { @serves(result.target, plan.period) }
  }

  // Each period goes through its phases on time, and the target is that of the ones being driven.
  claim @runs.all.size == result.plans.size
  claim every i, plan in result.plans {
    follows(plan, old @learner, reading, (old self).runs_at(reading.at), @runs.all[i])
  }

  claim every run in @runs.all {
    if run.phase is :driving | :recovering { @serves(result.target, run.period) }
  }

  claim if result.target is some(target) {
    any run in @runs.all {
      run.phase is :driving | :recovering and run.period.target == target
    }
  }

  claim @last_reading == reading

  settings = @learner.settings
  plans = @learner.plan(schedule, reading)
  previous = @last_reading else reading
  @last_reading = reading

  if reading.at < previous.at {
    // The clock was set back, so what was begun may no longer be due, and can't be timed.
    @recorder = Recorder()
    @teacher = Teacher()
    @runs.put_off()
    change = @runs.advance(plans, @learner, reading, is_overridden)
    return Advice { target: most_demanding(settings, change.driven), plans }
  }

  change = @runs.advance(plans, @learner, reading, is_overridden)
  ended = @recorder.record(settings, reading, change, is_overridden)
  @teacher.teach(edit @learner, ended, previous)
  forget_stalled(edit @learner, change.met)
  Advice { target: most_demanding(settings, change.driven), plans }
}

fn most_demanding(settings: Settings, periods: [Period]) -> Level? {
  claim if result is some(target) { periods.any(period => period.target == target) }
  claim every period in periods {
    result is some(target) and settings.distance(period.target, target) >= 0
  }

  targets = periods.map(period => period.target)
  match settings.direction {
    :up => targets.max()
    :down => targets.min()
  }
}

spec fn is_left_short(settings: Settings, reading: Reading, period: Period) -> Bool {
  period.from < reading.at < period.until and not settings.is_within_leeway(reading.level, period)
}

// Whether driving toward a target does all that a period needs.
spec fn Controller.serves(self, target: Level?, period: Period) -> Bool {
  target is some(level) and @learner.settings.distance(period.target, level) >= 0
}

// What has been begun, which is nothing if the clock has been set back.
spec fn Controller.runs_at(self, now: Moment) -> [Run] {
  if @last_reading is some(last) and now < last.at { [] } else { @runs.all }
}

// Whether it meets a period whose mark is of this kind.
spec fn Controller.meets_period(self, after: [Run], reading: Reading, kind: Kind) -> Bool {
  any run in @runs.all {
    run.period.is_cold_start == (kind is :cold)
      and meets(@runs.all, after, @learner.settings, reading, run.period)
  }
}
