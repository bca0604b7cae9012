// Follows plans from one reading to the next.
//
// A plan moves as soon as the drive changes the level, so a program that obeyed each new plan would
// switch on and off around every start and stop. A Controller sticks to what it has begun.

import ./learner { Learner }
import ./planner { Plan }
import ./quantities { Level, Reading }
import ./schedule { Period, Schedule }

// `target` is the level to drive toward and hold now, or none to coast. `plans` are made afresh
// from the reading, and their outlooks warn of targets that will be missed.
pub data Advice { target: Level?, plans: List<Plan> }

// A period is `recovering` if its coast went too far. It's then driven until it ends.
type Phase = driving | coasting | recovering

// A period whose start has come, and which hasn't ended.
type Run { period: Period, phase: Phase }

pub type Controller { pub readonly learner: Learner, runs: List<Run>, last_time: Moment? }

pub fn Controller.new(take learner: Learner) -> Controller {
  Controller { learner, runs: [], last_time: none }
}

// Call this with each reading, and follow its advice until the next. The schedule may change
// between calls.
pub fn Controller.observe(edit self, schedule: Schedule, reading: Reading) -> Advice {
  // If the clock was set back, what was begun may no longer be due.
  if @last_time is some(time) and reading.at < time { @runs.clear() }
  @last_time = reading.at

  plans = @learner.plan(schedule, reading)
  @runs = plans.filter_map(plan => @next_run(plan, reading.at))
  Advice { target: @target(), plans }
}

fn Controller.next_run(self, plan: Plan, now: Moment) -> Run? {
  begun = @runs.first_where(run => run.period == plan.period)?.phase
  if begun is none and now < plan.start { return none }
  phase: Phase = match begun else :driving {
    :driving => if plan.stop <= now { :coasting } else { :driving }
    :coasting => if plan.outlook is :on_track { :coasting } else { :recovering }
    :recovering => :recovering
  }

  Run { period: plan.period, phase }
}

// The most demanding of the targets that are being driven.
fn Controller.target(self) -> Level? {
  targets = @runs.filter(run => run.phase is not :coasting).map(run => run.period.target)
  match @learner.settings.direction {
    :up => targets.max()
    :down => targets.min()
  }
}
