// On a plant that does just what's predicted, a controller has to keep every promise that it makes.
// This tests the rules themselves, such as counting on the period before, and not just the code.

import headstart { Controller, Direction, Learner, Period, Quantity, Schedule, Settings }
import random
import ./helpers/examples { at, period, reading, room }
import ./helpers/rig { Rig }

const tick = 10m

test "a period that's ever called on track is ready in time, and keeps within its drift" (
  seed: u32,
  direction: Direction,
) {
  var dice = random.new(seed)
  sign = if direction is :up { 1 } else { -1 }
  (gain, loss, tolerance) = (1 + dice.below(4), 1 + dice.below(4), dice.below(3))

  // The readings are as far apart as README.md allows for this margin, or closer. If there's one on
  // every step, no start is overdue, so it needs no margin at all.
  start_step = each(0s, tick, tick * 3)
  least_margin = if start_step == 0s { tick * (gain + loss) / gain } else { 0s }
  margin = least_margin + tick * dice.below(3)

  // The guesses are right, and nothing is learned. The level rests at zero.
  var controller = Controller(Learner(Settings {
    direction,
    max_lead: tick * dice.below(16),
    max_coast: tick * dice.below(16),
    resting_level: 0,
    guessed_drive_rate: Quantity(6 * gain),
    guessed_drift_rate: Quantity(6 * loss),
    tolerance: Quantity(tolerance),
    min_margin: margin,
    max_margin: margin,
    min_episode: 1000h,
    start_step,
  }))

  var periods = List<Period>(), end = 0s
  for _ in 0..8 {
    from = end + tick * [0, 0, 1, 4, 20][dice.below(5)]
    end = from + tick * (1 + dice.below(12))
    periods.push(period(from, end, Quantity(sign * dice.below(40)), Quantity(dice.below(12))))
  }

  schedule = Schedule(periods)
  var height = dice.below(40), promised = List<Period>()
  for step in 0..=end / tick {
    now = reading(tick * step, Quantity(sign * height))
    advice = controller.observe(schedule, now, is_overridden: false)
    for plan in advice.plans {
      if plan.outlook is :on_track { promised.push_unique(plan.period) }
    }

    for due in promised {
      shortfall = (due.target - now.level) * sign
      if now.at == due.from { expect shortfall <= Quantity(tolerance) }
      if due.from < now.at <= due.until {
        expect shortfall <= max(due.allowed_drift, Quantity(tolerance))
      }
    }

    // The thermostat settles as far short as it may.
    drifted = max(height - loss, 0)
    height = match advice.target {
      some(target) => max(drifted, min(height + gain, sign * target.units / 1_000_000 - tolerance))
      none => drifted
    }
  }
}

test "a start that falls between readings costs the drift too, so the margin may not cover it" {
  var rig =
    Rig(Settings { ..room, resting_level: 0, guessed_drive_rate: 12, guessed_drift_rate: 18 })
  periods = [period(170m, 230m, 17)]
  waiting = rig.see(130m, 12, periods)
  expect waiting.target is none and waiting.plans[0].start == at(132m)

  // Eight minutes after its start, it has lost all ten minutes of its margin and ten more.
  overdue = rig.see(140m, 9, periods)
  expect overdue.target == 17 and overdue.plans[0].outlook == :late(at(180m))
  _ = rig.see(180m, 17, periods)
  expect rig.learner().margin == 25m
}
