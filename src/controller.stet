// Follows plans from one reading to the next, and learns from how they turn out.
//
// A plan moves as soon as the drive changes the level, so a program that obeyed each new plan would
// switch on and off around every start and stop. A Controller sticks to what it has begun.

import ./history { kept }
import ./kind { Kind }
import ./learner { Learner, agree_but_for_drives, only_forgets, planner_for }
import ./planner { Plan }
import ./prediction { Prediction }
import ./quantities { Level, Reading }
import ./recorder { Recorder, is_worth_timing }
import ./schedule { Period, Schedule }
import ./settings { Settings }
import ./teacher { Teacher, keeps_waits, shrinks_neither, shrinks_slowly }

// `target` is the level to drive toward and hold now, or none to coast. `plans` are made afresh
// from the reading, and their outlooks warn of targets that will be missed or can't be held.
pub data Advice { target: Level?, plans: List<Plan> }

// A period is `recovering` if its coast was given up. It's then driven until it ends.
type Phase = driving | coasting | recovering

// A period whose start has come, and which hasn't ended.
type Run { period: Period, phase: Phase }

pub type Controller {
  pub readonly learner: Learner,
  recorder: Recorder,
  teacher: Teacher,
  runs: List<Run>,
  awaited: List<Period>,     // These were still to come at the last reading.
  overridden: List<Period>,  // Someone has had control since these were started.
  last_reading: Reading?,
}
  claim every run in @runs {
    @last_reading is some(last) and run.period.from - last.at <= @learner.settings.max_lead
  }
  // Only a period that has begun can coast.
  claim every run in @runs {
    run.phase is :driving or (@last_reading is some(last) and run.period.from <= last.at)
  }
  claim has_one_phase_each(@runs)
  claim every period in @recorder.driven {
    any run in @runs { run.period == period }
  }

pub fn Controller.new(take learner: Learner) -> Controller {
  claim identical(result.learner, old learner) and result.runs.is_empty()

  Controller {
    learner,
    recorder: Recorder(),
    teacher: Teacher(),
    runs: [],
    awaited: [],
    overridden: [],
    last_reading: none,
  }
}

// Call this with each reading, and follow its advice until the next. The schedule may change
// between calls. `is_overridden` says that someone has had control at any time since the last call.
pub fn Controller.observe(
  edit self,
  schedule: Schedule,
  reading: Reading,
  is_overridden: Bool,
) -> Advice {
  // Every plan is passed on with its warning, so what's proved of plans holds of the advice too.
  claim result.plans == (old @learner).plan(schedule, reading)
  claim @learner.settings == (old @learner).settings

  // An override teaches nothing and leaves no episode open, as does a clock that was set back. Only
  // an open episode can teach, and none reaches back to a time when it wasn't open.
  spec is_interrupted =
    is_overridden or ((old @last_reading) is some(last) and reading.at < last.at)

  claim if is_interrupted {
    @recorder.open.is_empty() and identical(@learner, old @learner)
  }

  // With no episode open, all that it can do is forget stalled drives.
  claim if (old @recorder).open.is_empty() {
    agree_but_for_drives(@learner, old @learner) and every kind: Kind {
      forgets = not is_interrupted and (old self).meets_period(@recorder.driven, reading, kind)
      only_forgets(old @learner, @learner, kind, forgets)
    }
  }

  claim every episode in @recorder.open {
    episode.first == reading or (old @recorder).has_episode_from(episode.first)
  }

  // Stalled drives are forgotten just when a period of their kind is met with no override. No other
  // drive is, except to make room for those that were being timed.
  claim every kind: Kind {
    forgets = not is_interrupted and (old self).meets_period(@recorder.driven, reading, kind)
    after = @learner.drives_of(kind)
    (not forgets or after.all(drive => not drive.has_stalled()))
      and every drive in kept((old @learner).drives_of(kind), (old @recorder).open.size) {
        after.has(drive) or (forgets and drive.has_stalled())
      }
  }

  claim every plan in result.plans {
    @overridden.has(plan.period)
      == ((old @overridden).has(plan.period)
        or (is_overridden and any run in @runs { run.period == plan.period }))
  }

  // Without an interruption, each drive for a period that was known in advance is recorded.
  claim every period: Period {
    @awaited.has(period) == (schedule.periods.has(period) and reading.at < period.from)
  }

  claim every plan in result.plans {
    if not is_interrupted
        and plan.start <= reading.at < plan.stop
        and is_worth_timing(@learner.settings, reading, plan.period, old @awaited)
        and every run in old @runs { run.period != plan.period } {
      @recorder.has_drive_from(reading, plan.period)
    }
  }

  // However many drives end together, each margin shrinks slowly, and not at all if one was due.
  claim shrinks_slowly(old @learner, @learner)
  claim every episode in (old @recorder).open {
    if episode.activity is :driven(period)
        and period.from <= reading.at
        and @learner.settings.has_reached(reading.level, period) {
      shrinks_neither(old @learner, @learner)
    }
  }

  // Once a margin has shrunk, it waits, unless the clock is set back.
  claim if (old @last_reading) is some(last) and last.at <= reading.at {
    keeps_waits(old @teacher, old @learner, @teacher, @learner, reading.at)
  }

  claim if not (old @recorder).has_ordinary_drive() {
    forgets = not is_interrupted and (old self).meets_period(@recorder.driven, reading, :ordinary)
    @learner.margin == (old @learner).margin
      and only_forgets(old @learner, @learner, :ordinary, forgets)
  }

  // The drive is only ever on for a period that's within the maximum lead, and hasn't ended.
  claim if result.target is some(target) {
    any period in schedule.periods {
      period.target == target
        and period.from - reading.at <= @learner.settings.max_lead
        and reading.at < period.until
    }
  }

  // Nobody is left short during a period with the drive off.
  claim every period in schedule.periods {
    if is_left_short(@learner.settings, reading, period) { @serves(result.target, period) }
  }

  // No period is left to coast when that's predicted to take the level further than it allows.
  claim every period in schedule.periods {
    if period.from <= reading.at < period.until and drifts_too_far(old @learner, reading, period) {
      @serves(result.target, period)
    }
  }

  // Whatever else is under way, nobody waits for a period to begin once its start is due.
  claim every plan in result.plans {
    if plan.start <= reading.at < plan.period.from { @serves(result.target, plan.period) }
  }

  // Each period goes through its phases on time, and the target is that of the ones being driven.
  claim every plan in result.plans {
    follows(plan, old @learner, reading, (old self).runs_at(reading.at), @runs)
  }

  claim every run in @runs {
    if run.phase is not :coasting { @serves(result.target, run.period) }
  }

  claim if result.target is some(target) {
    any run in @runs { run.phase is not :coasting and run.period.target == target }
  }

  claim every run in @runs {
    any plan in result.plans { plan.period == run.period }
  }

  claim @last_reading == reading

  // If the clock was set back, what was begun may no longer be due, and can't be timed.
  previous = @last_reading else reading
  was_set_back = reading.at < previous.at
  if was_set_back {
    @runs.clear()
    @teacher = Teacher()
  }

  plans = @learner.plan(schedule, reading)

  // A run only begins at its plan's start, so it keeps to the same lead.
  prove every plan in plans { plan.period.from - plan.start <= @learner.settings.max_lead }

  @runs = next_runs(@runs, plans, @learner, reading)
  @last_reading = reading

  settings = @learner.settings
  driven = driven_periods(@runs)

  // Each driven period traces back to the schedule, and each that's left short is driven.
  prove every plan in plans {
    schedule.periods.has(plan.period) and reading.at < plan.period.until
  }

  prove every plan in plans {
    if is_left_short(settings, reading, plan.period) { driven.has(plan.period) }
  }

  // A coast that would go too far neither begins nor goes on.
  prove every plan in plans {
    if plan.stop <= reading.at { not drifts_too_far(@learner, reading, plan.period) }
  }

  prove every plan in plans {
    if plan.period.from <= reading.at and drifts_too_far(@learner, reading, plan.period) {
      driven.has(plan.period)
    }
  }

  // A period that hasn't begun can't be coasting, so once its start is due, it's driven.
  prove every plan in plans {
    if plan.start <= reading.at < plan.period.from {
      @runs.has(Run { period: plan.period, phase: :driving })
    }
  }

  prove every plan in plans {
    if plan.start <= reading.at < plan.period.from { driven.has(plan.period) }
  }

  // A period that has only just been started is driven, and wasn't before.
  prove every plan in plans {
    if plan.start <= reading.at < plan.stop
        and every run in old @runs { run.period != plan.period } {
      @runs.has(Run { period: plan.period, phase: :driving })
        and driven.has(plan.period)
        and not @recorder.driven.has(plan.period)
    }
  }

  if was_set_back {
    @recorder.restart(driven)
  } else if is_overridden {
    // The recorder still has to see which drives begin and end, to know which are cold.
    _ = @recorder.record(settings, reading, driven, @awaited)
    @recorder.interrupt()
  } else {
    // A stalled drive can keep the drive on for good, so that no other is ever timed to outvote it.
    // A period that's met is then the only sign that the drive works again.
    met = @recorder.driven.filter(period => {
      not driven.has(period) and not @overridden.has(period) and is_met(settings, reading, period)
    })

    prove every kind: Kind {
      met.any(period => period.marked_kind() == kind)
        == (old self).meets_period(driven, reading, kind)
    }

    episodes = @recorder.record(settings, reading, driven, @awaited)
    @teacher.teach(edit @learner, episodes, previous)
    prove every kind: Kind {
      every drive in kept((old @learner).drives_of(kind), (old @recorder).open.size) {
        @learner.drives_of(kind).has(drive)
      }
    }

    if met.any(period => period.marked_kind() is :ordinary) { @learner.forget_stalled(:ordinary) }
    if met.any(period => period.marked_kind() is :cold) { @learner.forget_stalled(:cold) }
  }

  @overridden = overridden_periods(@overridden, plans, @runs, is_overridden)
  @awaited = schedule.periods.filter(period => reading.at < period.from)
  Advice { target: most_demanding(settings, driven), plans }
}

fn is_met(settings: Settings, reading: Reading, period: Period) -> Bool {
  period.from <= reading.at and settings.has_reached(reading.level, period)
}

fn overridden_periods(
  before: [Period],
  plans: [Plan],
  runs: [Run],
  is_overridden: Bool,
) -> List<Period> {
  claim every plan in plans {
    result.has(plan.period)
      == (before.has(plan.period)
        or (is_overridden and any run in runs { run.period == plan.period }))
  }

  planned = before.filter(period => plans.any(plan => plan.period == period))
  if not is_overridden { return planned }
  planned + runs.map(run => run.period).filter(period => not planned.has(period))
}

fn next_runs(runs: [Run], plans: [Plan], learner: Learner, reading: Reading) -> List<Run> {
  proved require has_one_phase_each(runs)
  proved require every plan in plans {
    every other in plans {
      if plan.period == other.period { plan == other }
    }
  }

  claim has_one_phase_each(result)
  claim every plan in plans { follows(plan, learner, reading, runs, result) }
  claim every run in result {
    any plan in plans { plan.period == run.period }
  }

  plans.filter_map(plan => next_run(runs, plan, learner, reading))
}

fn next_run(runs: [Run], plan: Plan, learner: Learner, reading: Reading) -> Run? {
  begun = runs.first_where(run => run.period == plan.period)?.phase
  if begun is none and reading.at < plan.start { return none }
  phase: Phase = match begun else :driving {
    :driving => if plan.stop <= reading.at { :coasting } else { :driving }
    :coasting => if may_keep_coasting(plan, learner, reading) { :coasting } else { :recovering }
    :recovering => :recovering
  }

  Run { period: plan.period, phase }
}

fn may_keep_coasting(plan: Plan, learner: Learner, reading: Reading) -> Bool {
  claim result == is_coast_safe(plan, learner, reading)

  // A period that's coasting has begun, so no plan comes before it, and only its mark makes it
  // cold.
  conditions = planner_for(learner, reading).conditions(plan.period.marked_kind())
  plan.outlook is :on_track and not conditions.drifts_too_far(reading.level, plan.period)
}

fn driven_periods(runs: [Run]) -> List<Period> {
  claim every run in runs {
    if run.phase is not :coasting { result.has(run.period) }
  }

  claim every period in result {
    any run in runs { run.period == period and run.phase is not :coasting }
  }

  runs.filter(run => run.phase is not :coasting).map(run => run.period)
}

fn most_demanding(settings: Settings, periods: [Period]) -> Level? {
  claim if result is some(target) { periods.any(period => period.target == target) }
  claim every period in periods {
    result is some(target) and settings.distance(period.target, target) >= 0
  }

  targets = periods.map(period => period.target)
  match settings.direction {
    :up => targets.max()
    :down => targets.min()
  }
}

spec fn is_left_short(settings: Settings, reading: Reading, period: Period) -> Bool {
  period.from < reading.at < period.until and not settings.is_within_leeway(reading.level, period)
}

// Whether driving toward a target does all that a period needs.
spec fn Controller.serves(self, target: Level?, period: Period) -> Bool {
  target is some(level) and @learner.settings.distance(period.target, level) >= 0
}

// What has been begun, which is nothing if the clock has been set back.
spec fn Controller.runs_at(self, now: Moment) -> [Run] {
  if @last_reading is some(last) and now < last.at { [] } else { @runs }
}

// Whether it stops driving for a period of this kind that has begun and hasn't been overridden,
// with the level at its target.
spec fn Controller.meets_period(self, driven: [Period], reading: Reading, kind: Kind) -> Bool {
  any period in @recorder.driven {
    period.is_cold_start == (kind is :cold)
      and not driven.has(period)
      and not @overridden.has(period)
      and period.from <= reading.at
      and @learner.settings.has_reached(reading.level, period)
  }
}

spec fn has_one_phase_each(runs: [Run]) -> Bool {
  every run in runs {
    every other in runs {
      if run.period == other.period { run == other }
    }
  }
}

spec fn drifts_too_far(learner: Learner, reading: Reading, period: Period) -> Bool {
  Prediction(learner, reading, period.is_cold_start).drifts_too_far(period)
}

spec fn is_coast_safe(plan: Plan, learner: Learner, reading: Reading) -> Bool {
  plan.outlook is :on_track and not drifts_too_far(learner, reading, plan.period)
}

// A period is driven from its start until its stop, even if a later plan puts the start off. Then
// it coasts while that's safe, and if it ever isn't, it's driven until it ends.
spec fn follows(
  plan: Plan,
  learner: Learner,
  reading: Reading,
  before: [Run],
  after: [Run],
) -> Bool {
  now = reading.at
  driving = Run { period: plan.period, phase: :driving }
  coasting = Run { ..driving, phase: :coasting }
  recovering = Run { ..driving, phase: :recovering }
  is_due = before.has(driving)
    or (plan.start <= now and not before.has(coasting) and not before.has(recovering))
  is_safe = is_coast_safe(plan, learner, reading)

  after.has(driving) == (is_due and now < plan.stop)
    and after.has(coasting) == ((is_due and plan.stop <= now) or (before.has(coasting) and is_safe))
    and after.has(recovering) == (before.has(recovering) or (before.has(coasting) and not is_safe))
}
