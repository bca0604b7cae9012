// Compares a controller with a slow one that's written from README.md and NOTES.md. That keeps a
// diary of every reading, and looks back through it for episodes. They share only the Learner.

import headstart {
  Advice, Controller, Direction, Episode, Learner, Level, Period, Quantity, Reading, Schedule,
  Settings,
}
import random
import ./helpers/examples { period, reading }
import ./helpers/memory { Memory, Sample }

// `driven` is the periods that were driven from this reading until the next.
data Entry {
  reading: Reading,
  schedule: Schedule,
  driven: List<Period>,
  was_set_back: Bool,
  is_interrupted: Bool,
}

data Model {
  learner: Learner,
  diary: List<Entry> = [],
  started: List<Period> = [],
  stopped: List<Period> = [],
  restarted: List<Period> = [],
  overridden: List<Period> = [],
  warm_up: List<Episode> = [],  // The last drive that taught a rate, and those that repeated it.
  shrinkings: List<(Moment, Bool)> = [],  // When a margin shrank, and whether it was the cold one.
}

fn Model.observe(edit self, schedule: Schedule, now: Reading, is_overridden: Bool) -> Advice {
  plans = @learner.plan(schedule, now)
  was_set_back = @diary.last() is some(last) and now.at < last.reading.at
  still_planned = if was_set_back { List<Period>() } else { plans.map(plan => plan.period) }
  @started.retain(begun => still_planned.has(begun))
  @stopped.retain(begun => still_planned.has(begun))
  @restarted.retain(begun => still_planned.has(begun))

  var driven = List<Period>(), target: Level? = none
  for plan in plans {
    due = plan.period
    if @stopped.has(due) and (plan.outlook is not :on_track or @would_end_too_low(now, due)) {
      @restarted.push_unique(due)
    }

    if plan.start <= now.at { @started.push_unique(due) }
    if plan.stop <= now.at { @stopped.push_unique(due) }
    if (@started.has(due) and not @stopped.has(due)) or @restarted.has(due) {
      driven.push(due)
      if @height(due.target) >= @height(target else due.target) { target = due.target }
    }
  }

  @diary.push(Entry {
    reading: now,
    schedule,
    driven,
    was_set_back,
    is_interrupted: is_overridden or was_set_back,
  })

  ended = @episodes_just_ended()
  drives = ended.filter(episode => episode.activity is not :coasting)
  due_drives = drives.filter(drive => drive.activity is :driven(toward) and toward.from <= now.at)
  counted = if due_drives.is_empty() { drives.first_items(1) } else { due_drives[..] }
  for episode in ended {
    if episode.activity is :coasting { _ = @learner.learn(episode) }
    if counted.has(episode) { @count_drive(episode) }
  }

  for met in @periods_just_met() {
    if not @overridden.has(met) { @forget_stalled(met.is_cold_start) }
  }

  if is_overridden { @overridden.extend(@started) }
  @overridden.retain(begun => schedule.periods.has(begun) and now.at < begun.until)
  if was_set_back {
    @warm_up.clear()
    @shrinkings.clear()
  }

  Advice { target, plans }
}

fn Model.periods_just_met(self) -> List<Period> {
  [before, entry] = @diary.last_items(2) else return []
  if entry.is_interrupted { return [] }
  before.driven.filter(held => {
    not entry.driven.has(held) and held.from <= entry.reading.at and @has_arrived(entry, held)
  })
}

fn Model.forget_stalled(edit self, is_cold: Bool) {
  var known = Memory(@learner)
  edit drives = if is_cold { known.cold_drives } else { known.drives }
  drives.samples.retain(drive => not drive.has_stalled())
  @learner = known.learner(@learner.settings)
}

fn Model.would_end_too_low(self, now: Reading, due: Period) -> Bool {
  rate = min(@learner.coasting_rate(now.influence), @expected_rate(due, now.influence))
  lowest = @height(due.target) - due.allowed_drift
  spare = @height(now.level) - lowest
  spare < 0
    or (@height(@learner.settings.resting_level) < lowest
      and spare * 60 + rate * ((due.until - now.at) / 1m) < 0)
}

fn Model.count_drive(edit self, drive: Episode) {
  :driven(toward) = drive.activity else panic("it's a drive")
  overlaps = @warm_up.any(earlier => drive.first.at < earlier.last.at)
  goes_no_further = @warm_up.any(earlier => {
    earlier.activity is :driven(other) and @height(toward.target) <= @height(other.target)
  })

  @count_arrival(drive, toward.is_cold_start)
  if overlaps and goes_no_further {
    @warm_up.push(drive)
  } else if @rate_shown(drive, toward) is some(sample) {
    var known = Memory(@learner)
    edit drives = if toward.is_cold_start { known.cold_drives } else { known.drives }
    drives.samples = drives.samples.last_items(29) + [sample]
    @learner = known.learner(@learner.settings)
    @warm_up = [drive]
  }
}

fn Model.count_arrival(edit self, drive: Episode, is_cold: Bool) {
  var known = Memory(@learner), taught = copy @learner
  _ = taught.learn(drive)
  if taught.margin < @learner.margin or taught.cold_margin < @learner.cold_margin {
    if @shrinkings.any(((time, was_cold)) => was_cold == is_cold and drive.last.at < time + 12h) {
      return
    }

    @shrinkings.push((drive.last.at, is_cold))
  }

  known.margin_micros = taught.margin.micros()
  known.cold_margin_micros = taught.cold_margin.micros()
  @learner = known.learner(@learner.settings)
}

// What a drive that has just ended shows, if anything.
fn Model.rate_shown(self, drive: Episode, toward: Period) -> Sample? {
  Episode { first, last, .. } = drive
  Settings { min_episode, max_lead, .. } = @learner.settings
  [before, entry] = @diary.last_items(2) else panic("a drive has two readings")
  if last.at == first.at or last.at < first.at + min_episode { return none }
  whole = @sample(first, last)
  if not @has_arrived(entry, toward) {
    gain = @height(last.level) - @height(first.level)
    way = @height(toward.target) - @height(first.level)
    has_stalled = gain <= 0 or (last.at - first.at) * way.units / gain.units > max_lead * 4
    return if has_stalled and gain > 0 { Sample { ..whole, stalled: true } } else { whole }
  }

  if before.reading.at > first.at and before.reading.at >= first.at + min_episode {
    shortened = @sample(first, before.reading)
    return if shortened.rate > whole.rate { shortened } else { whole }
  }

  if whole.rate > @expected_rate(toward, whole.influence) { whole } else { none }
}

fn Model.sample(self, first: Reading, last: Reading) -> Sample {
  gain = @height(last.level) - @height(first.level)
  Sample {
    influence: Quantity.units((first.influence + last.influence).units / 2),
    rate: Quantity.units((gain.units * 60).floor_div((last.at - first.at) / 1m)),
  }
}

fn Model.expected_rate(self, due: Period, influence: Quantity) -> Quantity {
  if due.is_cold_start { @learner.cold_rate(influence) } else { @learner.driven_rate(influence) }
}

fn Model.episodes_just_ended(self) -> List<Episode> {
  var episodes = List<Episode>(), coasting_until = 0
  var cold_until = 0  // This is the first entry at which none of the cold drives so far goes on.
  since = (@diary.find_last_where(entry => entry.was_set_back) else -1) + 1
  last_interruption = @diary.find_last_where(entry => entry.is_interrupted) else -1
  for start in since..@diary.size {
    entries = @diary[start..]
    first = entries[0]
    before = if start == 0 { List<Period>() } else { @diary[start - 1].driven }
    var timed = List<(Period, Int)>()
    for toward in first.driven {
      was_foreseen = @diary[..start + 1].last_items(2).any(entry => {
        entry.reading.at < toward.from and entry.schedule.periods.has(toward)
      })

      if before.has(toward) or not was_foreseen { continue }
      end = entries.find_where(entry => @has_arrived(entry, toward) or not entry.driven.has(toward))
      if end != 0 { timed.push((toward, end else entries.size)) }
    }

    is_cold = start < cold_until or timed.any(((toward, _)) => toward.is_cold_start)
    for (toward, end) in timed {
      if is_cold { cold_until = max(cold_until, start + end) }
      if end == entries.size - 1 and start > last_interruption {
        last = entries[end].reading
        episodes.push(Episode {
          activity: :driven(Period { ..toward, is_cold_start: is_cold }),
          first: first.reading,
          last,
          was_overridden: false,
        })
      }
    }

    if start <= last_interruption { continue }
    if start < coasting_until or before.all(held => first.driven.has(held)) { continue }
    top = before.map(held => @height(held.target)).max() else panic("a drive has stopped")
    overshoot = max(@height(first.reading.level) - top, @learner.settings.tolerance)
    if not @is_free(first.reading, first.driven, overshoot) { continue }

    stopped = before.filter(held => not first.driven.has(held))
    earliest = stopped.min_by(held => held.from) else panic("a drive has stopped")
    coasting_until = @diary.size
    (steps, last) = @end_of_coast(entries, overshoot, earliest.allowed_drift) else continue
    coasting_until = start + steps
    if coasting_until == @diary.size - 1 {
      episodes.push(Episode {
        activity: :coasting,
        first: first.reading,
        last,
        was_overridden: false,
      })
    }
  }

  episodes
}

// Which entry ended a coast that began with the first, and the last reading that counts.
fn Model.end_of_coast(
  self,
  entries: [Entry],
  overshoot: Quantity,
  allowed_drift: Quantity,
) -> (Int, Reading)? {
  Settings { max_coast, max_lead, min_episode, tolerance, .. } = @learner.settings
  window = max(if max_coast == 0s { max_lead } else { max_coast }, min_episode)
  for i in 1..entries.size {
    (earlier, later) = (entries[i - 1], entries[i])
    if not @is_free(later.reading, earlier.driven, overshoot) { return (i, earlier.reading) }
    if not @is_free(later.reading, later.driven, overshoot)
        or later.reading.at >= entries[0].reading.at + window {
      return (i, later.reading)
    }

    if allowed_drift <= tolerance or max_coast == 0s { continue }
    if later.reading.at >= entries[0].reading.at + min_episode
        and @height(later.reading.level) < @height(entries[0].reading.level) - allowed_drift {
      return (i, later.reading)
    }
  }

  none
}

fn Model.is_free(self, now: Reading, driven: [Period], overshoot: Quantity) -> Bool {
  floors = driven.map(held => held.target) + [@learner.settings.resting_level]
  floors.all(floor => @height(now.level) > @height(floor) + overshoot)
}

fn Model.has_arrived(self, entry: Entry, toward: Period) -> Bool {
  @height(entry.reading.level) + @learner.settings.tolerance >= @height(toward.target)
}

fn Model.height(self, level: Level) -> Quantity {
  if @learner.settings.direction is :up { level } else { -level }
}

// All times are multiples of this, and all levels are whole, so that there are many ties.
const tick = 20m

fn pick<T: Copy>(edit dice: random.Rng, choices: [T]) -> T { choices[dice.below(choices.size)] }

// Periods that are short and close together, so that several are often driven at once.
fn crowded_periods(edit dice: random.Rng, sign: Int) -> List<Period> {
  var periods = List<Period>(), until = 2h
  for _ in 0..20 {
    from = until + tick * pick(edit dice, [0, 0, 1, 3, 12])
    until = from + tick * pick(edit dice, [1, 2, 3, 9])
    target = Quantity(sign * (17 + dice.below(5)))
    periods.push(period(from, until, target, Quantity(dice.below(4))))
  }

  periods
}

test "a controller advises and learns as the model does" (seed: u32, direction: Direction) {
  var dice = random.new(seed)
  sign = if direction is :up { 1 } else { -1 }
  learner = Learner(Settings {
    direction,
    max_lead: pick(edit dice, [40m, 4h]),
    max_coast: pick(edit dice, [0s, 20m, 2h]),
    resting_level: Quantity(sign * 15),
    guessed_drive_rate: 2,
    guessed_drift_rate: 1,
    tolerance: Quantity(dice.below(2)),
    max_margin: 3h,
    max_cold_margin: 6h,
    min_episode: pick(edit dice, [0s, 15m, 1h]),
    start_step: if each(false, true) { pick(edit dice, [tick, 50m, 7h]) } else { 0s },
  })

  var controller = Controller(learner), model = Model { learner }
  var periods = crowded_periods(edit dice, sign), time = 0s, degrees = 15
  has_marks = each(false, true)
  if has_marks {
    periods = Schedule(periods).with_cold_starts(pick(edit dice, [20m, 4h])).periods
  }

  for _ in 0..120 {
    if has_marks and dice.below(10) == 0 {
      edit edited = periods[dice.below(periods.size)]
      edited.is_cold_start = not edited.is_cold_start
    }

    if dice.below(10) == 0 {
      edit edited = periods[dice.below(periods.size)]
      edited.allowed_drift = Quantity(dice.below(4))
    }

    schedule = Schedule(periods.filter(_ => dice.below(100) > 0))
    now = reading(time, Quantity(sign * degrees), Quantity(dice.below(4)))
    is_overridden = dice.below(25) == 0
    advice = controller.observe(schedule, now, is_overridden)
    expect advice == model.observe(schedule, now, is_overridden)
    expect controller.learner == model.learner

    // The level usually moves as it's advised to, and the clock usually moves forward.
    is_rising = advice.target is some(target) and Quantity(degrees) < target * sign
    degrees += if is_rising {
      pick(edit dice, [0, 1, 1, 3])
    } else {
      pick(edit dice, [-1, -1, 0, 1])
    }

    degrees = max(degrees, 14)
    time += tick * if dice.below(40) == 0 { -2 } else { pick(edit dice, [0, 1, 1, 1, 1, 3]) }
  }
}
