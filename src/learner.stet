// Learns the driven rate, the coasting rate and the safety margin from past episodes. Cold starts
// have a driven rate and a margin of their own.

import json { Json }
import ./episode { Coast, Drive, Episode, Lesson, is_long_enough, measure }
import ./forecast { DriftRate }
import ./history { History, InfluenceStep, Sample, are_within }
import ./kind { ByKind, Kind }
import ./margin as margins
import ./planner { Conditions, Plan, Planner }
import ./quantities { Influence, Rate, Reading, Span, is_rate_of }
import ./schedule { Period, Schedule }
import ./settings { Settings }

pub type Learner {
  pub readonly settings: Settings,
  pub readonly margin: Span,
  pub readonly cold_margin: Span,
  drives: ByKind<History>,
  coasts: History,
}
  claim @settings.min_margin <= @margin <= @settings.max_margin
  claim @margin <= @cold_margin <= max(@settings.max_cold_margin, @settings.max_margin)

type Microseconds = Int where 0 <= it <= 1 << 60  // This is as long as a Duration can be.

// All that has been learned, in a form to keep between runs of a program.
pub type Experience {
  drives: History,
  coasts: History,
  margin_micros: Microseconds,

  // What was saved before there were cold starts has neither of these.
  cold_drives: History = History(),
  cold_margin_micros: Microseconds? = none,
}

pub Experience is Json { is_saved = true }

pub fn Learner.new(settings: Settings) -> Learner {
  claim result.settings == settings and result.margin == settings.min_margin
  claim result.cold_margin == settings.min_margin and result.coasts.samples.is_empty()
  claim every kind: Kind { result.drives_of(kind).is_empty() }

  Learner {
    settings,
    margin: settings.min_margin,
    cold_margin: settings.min_margin,
    drives: ByKind { ordinary: History(), cold: History() },
    coasts: History(),
  }
}

// Carries on from an earlier learner's experience. The settings may have changed since, and the
// margins are brought within their limits. The direction and the units have to be the same.
pub fn Learner.resume(settings: Settings, take experience: Experience) -> Learner {
  claim result.settings == settings
  claim identical(result.drives.ordinary, (old experience).drives)
  claim identical(result.coasts, (old experience).coasts)
  claim identical(result.drives.cold, (old experience).cold_drives)

  Experience { drives, coasts, margin_micros, cold_drives, cold_margin_micros } = take experience
  margin = (margin_micros * 1us).clamp(settings.min_margin, settings.max_margin)
  cold_margin = ((cold_margin_micros else margin_micros) * 1us).clamp(margin, cold_limit(settings))
  Learner {
    settings,
    margin,
    cold_margin,
    drives: ByKind { ordinary: drives, cold: cold_drives },
    coasts,
  }
}

pub fn Learner.experience(self) -> Experience {
  claim identical(Learner.resume(@settings, result), self)

  Experience {
    drives: @drives.ordinary,
    coasts: @coasts,
    margin_micros: @margin.micros(),
    cold_drives: @drives.cold,
    cold_margin_micros: @cold_margin.micros(),
  }
}

// How fast the level is expected to move toward a target while it's driven.
pub fn Learner.driven_rate(self, influence: Influence) -> Rate {
  claim is_backed_by(
    @drives.ordinary, result, @settings.guessed_drive_rate, @settings.influence_step,
  )

  @drives.ordinary.predict(influence, @settings.influence_step) else @settings.guessed_drive_rate
}

// The same for a cold start, which is never expected to be the faster.
pub fn Learner.cold_rate(self, influence: Influence) -> Rate {
  claim result <= @driven_rate(influence)
  claim if @drives.cold.samples.is_empty() { result == @driven_rate(influence) }
  claim if @drives.cold.predict(influence, @settings.influence_step) is some(fitted) {
    result == min(fitted, @driven_rate(influence))
  }

  @cold_rate_up_to(@driven_rate(influence), influence)
}

fn Learner.cold_rate_up_to(self, driven_rate: Rate, influence: Influence) -> Rate {
  min(@drives.cold.predict(influence, @settings.influence_step) else driven_rate, driven_rate)
}

// The same while it coasts, so this is negative when the level drifts away.
pub fn Learner.coasting_rate(self, influence: Influence) -> Rate {
  claim is_backed_by(@coasts, result, -@settings.guessed_drift_rate, @settings.influence_step)

  @coasts.predict(influence, @settings.influence_step) else (-@settings.guessed_drift_rate)
}

internal fn Learner.rate_for(self, kind: Kind, influence: Influence) -> Rate {
  if kind is :cold { @cold_rate(influence) } else { @driven_rate(influence) }
}

internal fn Learner.margin_for(self, kind: Kind) -> Span {
  if kind is :cold { @cold_margin } else { @margin }
}

// Returns a plan for each period that hasn't ended, in order of time. A start or a stop that's
// already due is given as the reading's time.
pub fn Learner.plan(self, schedule: Schedule, reading: Reading) -> List<Plan> {
  claim result.map(plan => plan.period)
    == schedule.periods.filter(period => reading.at < period.until)
  claim every later in 0..result.size {
    every earlier in 0..later { result[earlier].period.from < result[later].period.from }
  }

  claim every plan in result { plan.period.from <= plan.stop }

  // A period that has begun and is too far short is driven from now until it ends.
  claim every plan in result {
    if plan.period.from < reading.at
        and not @settings.is_within_leeway(reading.level, plan.period) {
      plan.outlook is not :on_track and plan.start == reading.at and plan.stop == plan.period.until
    }
  }

  // A stop is only due if the level can be left from now.
  claim every plan in result {
    if plan.stop <= reading.at {
      conditions = planner_for(self, reading).conditions(plan.period.marked_kind())
      not conditions.drifts_too_far(reading.level, plan.period)
    }
  }

  planner_for(self, reading).plan_all(reading.level, schedule.not_ended(reading.at))
}

// This isn't a method, so that the package's users don't see it.
pub fn planner_for(learner: Learner, reading: Reading) -> Planner {
  drive_rate = learner.driven_rate(reading.influence)
  cold_rate = learner.cold_rate_up_to(drive_rate, reading.influence)
  coasting_rate = learner.coasting_rate(reading.influence)
  ordinary = Conditions {
    now: reading.at,
    settings: learner.settings,
    start_margin: learner.margin,
    stop_margin: learner.margin,
    drive_rate,
    drift_rate: drift_rate(coasting_rate, drive_rate),
  }

  cold = Conditions {
    ..ordinary,
    start_margin: learner.cold_margin,
    drive_rate: cold_rate,
    drift_rate: drift_rate(coasting_rate, cold_rate),
  }

  Planner { ordinary, cold }
}

// A plan doesn't count on coasting to gain anything, or to do better than the drive would.
fn drift_rate(coasting_rate: Rate, drive_rate: Rate) -> DriftRate {
  -min(min(coasting_rate, drive_rate), 0)
}

pub fn Learner.learn(edit self, episode: Episode) -> Lesson {
  claim episode.was_overridden == (result is :overridden)
  claim if result is not :learned | :margin_only { identical(self, old self) }
  claim @settings == old @settings
  claim if result is :learned | :margin_only and episode.activity is :driven(period) {
    if period.is_cold_start {
      limits = (@margin, max(@settings.max_cold_margin, @settings.max_margin))
      margin_follows(@settings, limits, old @cold_margin, @cold_margin, episode.last, period)
    } else {
      limits = (@settings.min_margin, @settings.max_margin)
      margin_follows(@settings, limits, old @margin, @margin, episode.last, period)
    }
  }

  claim if episode.activity is :coasting { @margin == old @margin }

  // A cold drive teaches nothing else, and nothing else teaches the cold rate. Otherwise the cold
  // margin only moves when it's overtaken.
  claim if episode.activity is :driven(period) and period.is_cold_start {
    @margin == old @margin
      and identical(@drives.ordinary, old @drives.ordinary)
      and identical(@coasts, old @coasts)
  } else {
    @cold_margin == max(old @cold_margin, @margin) and identical(@drives.cold, old @drives.cold)
  }

  // A short episode changes no rate, and displaces nothing that's remembered.
  spec is_short = episode.last.at - episode.first.at < (old @settings).min_episode

  claim if is_short {
    identical(@drives, old @drives) and identical(@coasts, old @coasts)
  }

  // Being short never keeps a drive's arrival from counting.
  claim if episode.activity is :driven(period)
      and not episode.was_overridden
      and (has_rate(episode) or measure(@settings, episode.first, episode.last) is not none)
      and not @settings.has_reached(episode.first.level, period) {
    if is_short { result is :margin_only } else { result is :learned }
  }

  // An episode that's fit to learn from is never turned away, and no other is let in.
  claim if result is :learned { is_fit(@settings, episode) }
  claim if is_fit(@settings, episode) and has_rate(episode) { result is :learned }
  claim if result is :margin_only {
    episode.activity is :driven(period) and not @settings.has_reached(episode.first.level, period)
  }

  // Its own rate is remembered, with those of its own kind.
  claim if result is :learned {
    if episode.activity is :driven(period) {
      kind = period.marked_kind()
      remembers(@settings, episode, (old @drives).of(kind), @drives.of(kind))
        and identical(@coasts, old @coasts)
    } else {
      remembers(@settings, episode, old @coasts, @coasts) and identical(@drives, old @drives)
    }
  }

  // A drive that arrived never counts as stalled, and one that gained nothing always does.
  claim if result is :learned and episode.activity is :driven(period) {
    @drives_of(period.marked_kind()).last() is some(drive)
      and if @settings.has_reached(episode.last.level, period) {
        not drive.has_stalled()
      } else {
        drive.has_stalled() or @settings.distance(episode.first.level, episode.last.level) > 0
      }
  }

  Episode { activity, first, last, was_overridden } = episode
  if was_overridden { return :overridden }
  match activity {
    :driven(period) => @learn_drive(Drive { period, kind: period.marked_kind(), first, last })
    :coasting => @learn_coast(Coast { first, last })
  }
}

// A drive that the user recorded counts in full. src/teacher.stet is more choosy with a
// controller's.
fn Learner.learn_drive(edit self, drive: Drive) -> Lesson {
  finding = drive.examine(@settings)
  if finding is :nothing(reason) { return reason }
  @count_arrival(drive)
  :rate(sample) = finding else return :margin_only
  @remember_drive(drive.kind, sample)
  :learned
}

internal fn Learner.learn_coast(edit self, coast: Coast) -> Lesson {
  Coast { first, last } = coast
  sample = measure(@settings, first, last) else return :too_brief
  if @settings.is_at_rest(first.level) or @settings.is_at_rest(last.level) { return :came_to_rest }
  if not is_long_enough(@settings, first, last) { return :too_brief }
  @coasts.add(sample)
  :learned
}

internal fn Learner.count_arrival(edit self, drive: Drive) {
  match drive.kind {
    :ordinary => {
      @margin = margins.after(drive, @settings, @margin, @settings.min_margin, @settings.max_margin)
      @cold_margin = max(@cold_margin, @margin)
    }
    :cold =>
      @cold_margin = margins.after(drive, @settings, @cold_margin, @margin, cold_limit(@settings))
  }
}

internal fn Learner.remember_drive(edit self, kind: Kind, sample: Sample) {
  @drives.of(kind).add(sample)
}

internal fn Learner.forget_stalled(edit self, kind: Kind) {
  claim identical(self, Learner { ..old self, drives: @drives })
  claim every other: Kind { only_forgets(old self, self, other, forgets: other == kind) }

  @drives.of(kind).forget_stalled()
}

fn cold_limit(settings: Settings) -> Span { max(settings.max_cold_margin, settings.max_margin) }

// The claims above, and a controller's, are written in these terms.

internal spec fn Learner.drives_of(self, kind: Kind) -> [Sample] { @drives.of(kind).samples }

// No drive of this kind is added, and none is lost but the stalled ones, if it forgets those.
pub spec fn only_forgets(before: Learner, after: Learner, kind: Kind, forgets: Bool) -> Bool {
  drives = before.drives_of(kind)
  after.drives_of(kind)
    == if forgets { drives.filter(drive => not drive.has_stalled()) } else { drives }
}

pub spec fn agree_on_coasts(one: Learner, other: Learner) -> Bool {
  identical(one.coasts, other.coasts)
}

// They have the same settings, margins and coasts.
pub spec fn agree_but_for_drives(one: Learner, other: Learner) -> Bool {
  one.settings == other.settings
    and one.margin == other.margin
    and one.cold_margin == other.cold_margin
    and identical(one.coasts, other.coasts)
}

// A rate is the guess until one is remembered, and then never better than the best of those, or the
// second best of ten. It's exactly one of them, unless two were measured at least a step apart.
spec fn is_backed_by(history: History, rate: Rate, guess: Rate, step: InfluenceStep) -> Bool {
  if history.samples.size >= 10 and history.samples.count(sample => rate <= sample.rate) < 2 {
    false
  } else if history.samples.is_empty() {
    rate == guess
  } else if are_within(history.samples, step) {
    any sample in history.samples { rate == sample.rate }
  } else {
    any sample in history.samples { rate <= sample.rate }
  }
}

spec fn is_fit(settings: Settings, episode: Episode) -> Bool {
  Episode { activity, first, last, was_overridden } = episode
  not was_overridden and last.at - first.at >= settings.min_episode and match activity {
    :driven(period) => not settings.has_reached(first.level, period)
    :coasting => not settings.is_at_rest(first.level) and not settings.is_at_rest(last.level)
  }
}

// Some time passed, and the level changed by no more than a trillion an hour.
spec fn has_rate(episode: Episode) -> Bool {
  micros = (episode.last.at - episode.first.at).micros()
  change = episode.last.level.units - episode.first.level.units
  micros > 0 and max(change, -change) * 3600 <= 1_000_000_000_000 * micros
}

// The episode joins the 29 before it, at the mean of its two influences.
spec fn remembers(settings: Settings, episode: Episode, before: History, after: History) -> Bool {
  Episode { first, last, .. } = episode
  after.samples.last() is some(sample)
    and after.samples == before.samples.last_items(29) + [sample]
    and is_rate_of(sample.rate, settings.distance(first.level, last.level), last.at - first.at)
    and -1 <= 2 * sample.influence.units - first.influence.units - last.influence.units <= 1
}

// Within its limits, the margin grows by at least the lateness and by at least a half. It shrinks
// just when an arrival is early, by no more than a twentieth, which may round to nothing.
spec fn margin_follows(
  settings: Settings,
  limits: (Span, Span),
  before: Span,
  after: Span,
  last: Reading,
  period: Period,
) -> Bool {
  (least, most) = limits
  lateness = last.at - period.from
  if lateness > 0s or (lateness == 0s and not settings.has_reached(last.level, period)) {
    after >= min(before + max(lateness, before / 2), most)
  } else if settings.has_reached(last.level, period) {
    before - min(-lateness, before) / 20 <= after <= before
      and (after < before or before == least or min(-lateness, before) < 20us)
  } else {
    after == before
  }
}
