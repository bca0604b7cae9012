// Keeps track of how far a controller has got with each period.

import ./kind { Kind }
import ./learner { Learner, planner_for }
import ./planner { Plan }
import ./prediction { Prediction }
import ./quantities { Reading }
import ./schedule { Period }
import ./settings { Settings }

// A period is `recovering` if its coast was given up. It's then driven until it ends.
pub type Phase = waiting | driving | coasting | recovering

// An edited period is a new one, so it begins a new run.
pub data Run {
  period: Period,
  phase: Phase = :waiting,
  was_overridden: Bool = false,  // Someone has had control since it was started.
}

fn Run.is_driven(self) -> Bool { @phase is :driving | :recovering }

pub type Runs {
  // One for each period that was planned at the last reading, in order of time.
  pub readonly all: List<Run> = [],

  // This saves going through a long schedule again to find the few that are driven.
  driven: List<Run> = [],
}
  claim are_in_order(@all)
  claim @driven == @all.filter(run => run.is_driven())

// What a reading does to the drive. Each list is in order of time.
pub data Changeover {
  was_driven: List<Period>,  // These were driven until this reading.
  driven: List<Period>,      // These are driven from now on.
  started: List<Period>,     // These have just been started, and were known in advance.
  met: List<Period>,         // These have just been stopped at their targets, with no override.
}

pub fn Runs.new() -> Runs { Runs {} }

// Moves each period on, by its plan for a new reading.
pub fn Runs.advance(
  edit self,
  plans: [Plan],
  learner: Learner,
  reading: Reading,
  is_overridden: Bool,
) -> Changeover {
  proved require are_plans_in_order(plans)

  claim are_next(@all, old @all, plans, learner, reading, is_overridden)
  claim every period: Period { result.driven.has(period) == drives_for(@all, period) }
  claim every period: Period {
    if drives_for(@all, period)
        and not drives_for(old @all, period)
        and was_foreseen(old @all, period, reading.at) {
      result.started.has(period)
    }
  }

  claim every kind: Kind {
    has_marked_kind(result.met, kind)
      == (not is_overridden and meets_period(old @all, @all, learner.settings, reading, kind))
  }

  next = next_runs(@all, plans, learner, reading, is_overridden)
  was_driven = @driven.map(run => run.period)
  driven = next.driven.map(run => run.period)

  // A period that had begun before it was first seen says nothing about the margin.
  started = driven.filter(period => {
    not was_driven.has(period)
      and (reading.at < period.from
        or @all.any(run => run.period == period and run.phase is :waiting))
  })

  met = @driven.filter(run => {
    not is_overridden
      and not run.was_overridden
      and run.period.from <= reading.at
      and learner.settings.has_reached(reading.level, run.period)
      and not driven.has(run.period)
  })

  self = next
  Changeover { was_driven, driven, started, met: met.map(run => run.period) }
}

// Makes every period wait for its start again. An override still counts against it.
pub fn Runs.put_off(edit self) {
  self = Runs { all: @all.map(run => Run { ..run, phase: :waiting }) }
}

// Both lists are in order of time, so one pass finds each plan's run, however long the schedule is.
fn next_runs(
  runs: [Run],
  plans: [Plan],
  learner: Learner,
  reading: Reading,
  is_overridden: Bool,
) -> Runs {
  proved require are_in_order(runs) and are_plans_in_order(plans)

  claim are_next(result.all, runs, plans, learner, reading, is_overridden)

  var all = List<Run>(), driven = List<Run>(), at = 0
  all.reserve(plans.size)
  for i, plan in plans {
    invariant every passed in runs[..at] { i > 0 and passed.period.from < plans[i - 1].period.from }

    while at < runs.size and runs[at].period.from < plan.period.from {
      invariant 0 <= at <= runs.size

      at += 1
    }

    earlier = if runs.get(at) is some(known) and known.period == plan.period {
      known
    } else {
      Run { period: plan.period }
    }

    phase = next_phase(earlier.phase, plan, learner, reading)
    was_overridden = earlier.was_overridden or (is_overridden and phase is not :waiting)
    run = Run { period: plan.period, phase, was_overridden }
    all.push(run)
    if run.is_driven() { driven.push(run) }
  }

  Runs { all, driven }
}

fn next_phase(phase: Phase, plan: Plan, learner: Learner, reading: Reading) -> Phase {
  match phase {
    :waiting if reading.at < plan.start => :waiting
    :waiting | :driving => if plan.stop <= reading.at { :coasting } else { :driving }
    :coasting => if may_keep_coasting(plan, learner, reading) { :coasting } else { :recovering }
    :recovering => :recovering
  }
}

fn may_keep_coasting(plan: Plan, learner: Learner, reading: Reading) -> Bool {
  claim result == is_coast_safe(plan, learner, reading)

  // A period that's coasting has begun, so no plan comes before it, and only its mark makes it
  // cold.
  conditions = planner_for(learner, reading).conditions(plan.period.marked_kind())
  plan.outlook is :on_track and not conditions.drifts_too_far(reading.level, plan.period)
}

// The claims above, and a controller's, are written in these terms.

spec fn are_in_order(runs: [Run]) -> Bool {
  every later in 0..runs.size {
    every earlier in 0..later { runs[earlier].period.from < runs[later].period.from }
  }
}

pub spec fn are_plans_in_order(plans: [Plan]) -> Bool {
  every later in 0..plans.size {
    every earlier in 0..later { plans[earlier].period.from < plans[later].period.from }
  }
}

pub spec fn is_in_phase(runs: [Run], period: Period, phase: Phase) -> Bool {
  any run in runs { run.period == period and run.phase == phase }
}

pub spec fn drives_for(runs: [Run], period: Period) -> Bool {
  any run in runs { run.period == period and run.phase is :driving | :recovering }
}

// It's still to come, or was at the reading before.
pub spec fn was_foreseen(before: [Run], period: Period, now: Moment) -> Bool {
  now < period.from or is_in_phase(before, period, :waiting)
}

pub spec fn has_marked_kind(periods: [Period], kind: Kind) -> Bool {
  any period in periods { period.is_cold_start == (kind is :cold) }
}

// The drive stops for a period that's marked as of this kind, has begun and hasn't been overridden,
// with the level at its target.
pub spec fn meets_period(
  before: [Run],
  after: [Run],
  settings: Settings,
  reading: Reading,
  kind: Kind,
) -> Bool {
  any run in before {
    run.period.is_cold_start == (kind is :cold)
      and run.phase is :driving | :recovering
      and not drives_for(after, run.period)
      and not run.was_overridden
      and run.period.from <= reading.at
      and settings.has_reached(reading.level, run.period)
  }
}

spec fn are_next(
  after: [Run],
  before: [Run],
  plans: [Plan],
  learner: Learner,
  reading: Reading,
  is_overridden: Bool,
) -> Bool {
  after.size == plans.size and every i, plan in plans {
    follows(plan, learner, reading, before, after[i])
      and remembers_override(before, after[i], is_overridden)
  }
}

// A period is driven from its start until its stop, even if a later plan puts the start off. Then
// it coasts while that's safe, and if it ever isn't, it's driven until it ends.
pub spec fn follows(
  plan: Plan,
  learner: Learner,
  reading: Reading,
  before: [Run],
  run: Run,
) -> Bool {
  now = reading.at
  was_coasting = is_in_phase(before, plan.period, :coasting)
  was_recovering = is_in_phase(before, plan.period, :recovering)
  is_due = is_in_phase(before, plan.period, :driving)
    or (plan.start <= now and not was_coasting and not was_recovering)
  is_safe = is_coast_safe(plan, learner, reading)

  run.period == plan.period
    and (run.phase is :driving) == (is_due and now < plan.stop)
    and (run.phase is :coasting) == ((is_due and plan.stop <= now) or (was_coasting and is_safe))
    and (run.phase is :recovering) == (was_recovering or (was_coasting and not is_safe))
}

// An override counts against a period from its start on, and nothing clears it.
pub spec fn remembers_override(before: [Run], run: Run, is_overridden: Bool) -> Bool {
  run.was_overridden
    == ((is_overridden and run.phase is not :waiting)
      or any earlier in before { earlier.period == run.period and earlier.was_overridden })
}

pub spec fn drifts_too_far(learner: Learner, reading: Reading, period: Period) -> Bool {
  Prediction(learner, reading, period.is_cold_start).drifts_too_far(period)
}

spec fn is_coast_safe(plan: Plan, learner: Learner, reading: Reading) -> Bool {
  plan.outlook is :on_track and not drifts_too_far(learner, reading, plan.period)
}
