// A drive that stalled is forgotten once the drive has been seen to work again.

import headstart { Direction, Level, Period, Quantity, Settings }
import random
import ./helpers/examples { at, drive, heavy_office, marked, period, reading, split_day, today }
import ./helpers/memory { Memory }
import ./helpers/rig { Rig }

fn home(day: Int) -> List<Period> {
  midnight = 24h * day
  [period(midnight + 7h, midnight + 9h, 21, 1), period(midnight + 17h, midnight + 23h, 21, 1)]
}

const two_days = home(0) + home(1)

// A window is open until 09:00, so the morning only reaches this level. The evening is in time.
fn after_bad_morning(direction: Direction, level: Level, is_overridden: Bool = false) -> Rig {
  var rig = Rig(heavy_office, direction)
  rig.see_all([(4h + 1m, 15), (9h + 1m, level), (9h + 2m, level), (12h + 2m, 21)], two_days)
  _ = rig.see(17h, 21, two_days, is_overridden)
  rig
}

test "a morning that gained nothing is forgotten when the evening ends at its target" {
  var rig = after_bad_morning(each(Direction.all), 15)
  expect rig.learner().driven_rate(5) == 0
  _ = rig.see(23h, 21, two_days)
  expect rig.learner().driven_rate(5) == 2
  plans = rig.see(24h, 20, two_days).plans
  expect plans.map(plan => (plan.start, plan.outlook))
    == [(at(24h + 3h + 46m), :on_track), (at(24h + 13h + 26m), :on_track)]
}

test "a slow morning has only stalled if the whole way would take over four leads" {
  (level, rate): (Level, Quantity) = each((15.9, 1.7), (15.9375, 0.1875), (16, 0.2))
  var rig = after_bad_morning(each(Direction.all), level)
  _ = rig.see(23h, 21, two_days)
  expect rig.learner().driven_rate(5) == rate
}

test "no stalled drive is forgotten if a period ends further short than the tolerance" {
  (level, rate): (Level, Quantity) = each((20.7, 0), (20.8, 2))
  var rig = after_bad_morning(each(Direction.all), 15)
  _ = rig.see(23h, level, two_days)
  expect rig.learner().driven_rate(5) == rate
}

test "an overridden evening forgets nothing, and the next morning does, even after a restart" {
  (level, slow, rate): (Level, Quantity, Quantity) = each((15, 0, 2), (15.9, 0.18, 1.7))
  var rig = after_bad_morning(each(Direction.all), level, is_overridden: true)
  _ = rig.see(23h, 21, two_days)
  expect rig.learner().driven_rate(5) == slow

  rig.restart()
  _ = rig.see(24h + 7h, 21, two_days)
  expect rig.learner().driven_rate(5) == slow
  _ = rig.see(24h + 9h, 21, two_days)
  expect rig.learner().driven_rate(5) == rate
}

test "a home recovers from ten days in which its heating gained nothing" {
  var rig = Rig(Settings { ..heavy_office, max_lead: 12h }, each(Direction.all))
  var sixtieths = 15 * 60  // This is the level, which moves by whole sixtieths in a minute.
  for day in 0..19 {
    periods = home(day) + home(day + 1)
    var was_warned = false, was_late = false
    for minute in 0..24 * 60 {
      (time, level) = (24h * day + 1m * minute, Quantity(sixtieths).div(60, :half_even))
      advice = rig.see(time, level, periods)
      if advice.plans.any(plan => plan.outlook is not :on_track) { was_warned = true }
      if level < 20.8 and periods.any(due => due.from == at(time)) { was_late = true }
      if day < 10 { continue }
      sixtieths = (sixtieths + if advice.target is none { -1 } else { 2 }).clamp(15 * 60, 21 * 60)
    }

    if 1 <= day < 10 { expect was_warned }
    if day == 10 { expect rig.learner().driven_rate(5) == 2 }
    if day >= 12 { expect not was_warned and not was_late }
  }
}

// Yesterday's drive gained nothing, whether it's taken as cold or ordinary.
fn after_stalls(direction: Direction) -> Rig {
  var rig = Rig(heavy_office, direction)
  for due in [marked(today), today] { _ = rig.record(drive(reading(5h, 15), reading(7h, 15), due)) }
  rig
}

test "a marked period forgets only cold drives, and any other only ordinary ones" {
  (due, counts) = each((today, (0, 1)), (marked(today), (1, 0)))
  var rig = after_stalls(each(Direction.all))
  rig.see_all([(12h, 21), (17h, 21)], [due])
  known = Memory(rig.learner())
  expect (known.drives.samples.size, known.cold_drives.samples.size) == counts
}

test "a period that's canceled at its target only forgets if it has begun" {
  (time, rate): (Duration, Quantity) = each((8h - 1us, 0), (8h, 2))
  var rig = after_stalls(each(Direction.all))
  _ = rig.see(7h, 21)
  _ = rig.see(time, 21, [])
  expect rig.learner().driven_rate(5) == rate
}

test "an override counts against a period from its start on, even if the clock is set back" {
  times = [-2h, 0h, 12h, -1h, 13h, 17h]
  overridden_time = each(times)
  var rig = after_stalls(each(Direction.all))
  for time in times { _ = rig.see(time, 21, [today], time == overridden_time) }

  expect rig.learner().driven_rate(5) == if overridden_time < 0h { 2 } else { 0 }
}

const tick = 10m

test "whatever the schedule and the lead, the warnings end soon after a breakdown is mended" (
  seed: u32,
  direction: Direction,
) {
  var dice = random.new(seed)
  max_lead = 1h * (5 + dice.below(20))
  var rig = Rig(Settings { ..heavy_office, max_lead, min_margin: 30m, min_episode: 1h }, direction)
  var daily = List<Period>(), end = 0s
  for _ in 0..1 + dice.below(3) {
    from = end + 1h * (1 + dice.below(4))
    end = from + 1h * (1 + dice.below(4))
    daily.push(Period { ..period(from, end, 21, 1), is_cold_start: dice.below(3) == 0 })
  }

  // Someone has control both when it breaks and when it's mended, so no drive is half of each.
  broken = 24 * 6 + dice.below(24 * 6 * 2)
  mended = broken + dice.below(24 * 6 * 6)
  var sixths = 15 * 6  // This is the level, which moves by whole sixths in a tick.
  for step in 0..mended + 24 * 6 * 4 {
    midnight = 24h * (step / (24 * 6))
    periods = [midnight, midnight + 24h].flat_map(day => {
      daily.map(due => Period { ..due, from: due.from + day, until: due.until + day })
    })

    level = Quantity(sixths).div(6, :half_even)
    is_overridden = step == broken or step == mended
    advice = rig.see(tick * step, level, periods, is_overridden)
    if step >= mended + 24 * 6 * 3 { expect advice.plans.all(plan => plan.outlook is :on_track) }

    is_warming = advice.target is not none and not (broken <= step < mended)
    sixths = (sixths + if is_warming { 2 } else { -1 }).clamp(15 * 6, 21 * 6)
  }
}

test "an unmarked period forgets the ordinary stalled drives, though its own drive was cold" {
  var rig = Rig(heavy_office, each(Direction.all))
  _ = rig.record(drive(reading(5h, 15), reading(7h, 15)))
  rig.see_all([(1h, 15), (3h, 18), (5h, 21), (9h, 21)], split_day)
  expect rig.learner().driven_rate(5) == 0
  _ = rig.see(17h, 21, split_day)
  expect rig.learner().driven_rate(5) == 2 and rig.learner().cold_rate(5) == 1.5
}

test "with no lead, even a brisk drive has stalled if it ends short" {
  (max_lead, rate): (Duration, Quantity) = each((0h, 2), (8h, 1.9))
  var rig = Rig(Settings { ..heavy_office, max_lead }, each(Direction.all))
  _ = rig.record(drive(reading(8h, 15), reading(11h, 20.7)))
  expect rig.learner().driven_rate(5) == 1.9
  rig.see_all([(12h, 21), (17h, 21)])
  expect rig.learner().driven_rate(5) == rate
}

// Yesterday's drive stalled at a rate of 0.18, and today is at its target at noon.
fn at_noon_after_stall(direction: Direction, is_overridden: Bool) -> Rig {
  var rig = Rig(heavy_office, direction)
  _ = rig.record(drive(reading(2h, 15), reading(7h, 15.9)))
  expect rig.learner().driven_rate(5) == 0.18
  _ = rig.see(12h, 21, is_overridden: is_overridden)
  rig
}

test "an override keeps a period from forgetting, through a coast and a recovery" {
  (is_overridden, rate): (Bool, Quantity) = each((true, 0.18), (false, 2))
  var rig = at_noon_after_stall(each(Direction.all), is_overridden)
  expect rig.see(16h + 17m, 21).target is none
  expect rig.learner().driven_rate(5) == rate
  expect rig.see(16h + 30m, 20.1).target == 21
  _ = rig.see(17h, 21)
  expect rig.learner().driven_rate(5) == rate
}

test "an overridden period that's edited is a new one, which forgets at its own stop" {
  var rig = at_noon_after_stall(each(Direction.all), is_overridden: true)
  extended = [Period { ..today, until: at(18h) }]
  _ = rig.see(13h, 21, extended)
  expect rig.learner().driven_rate(5) == 0.18
  _ = rig.see(17h + 17m, 21, extended)
  expect rig.learner().driven_rate(5) == 2
}
