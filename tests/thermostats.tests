// A thermostat needn't hold the level exactly at its target, and holding it isn't coasting.

import headstart { Controller, Direction, Learner, Period, Quantity, Schedule, Settings }
import random
import ./helpers/examples { at, period, reading, room }
import ./helpers/rig { Rig }

test "a level that's held just over its target after a changeover isn't coasting" {
  periods = [period(8h, 12h, 21), period(12h, 17h, 21, 1)]
  (tolerance, stop): (Quantity, Duration) = each((0, 16h + 10m), (0.2, 16h + 22m))
  var rig = Rig(Settings { ..room, tolerance })
  for hour in 11..=15 {
    advice = rig.see(1h * hour, 21.1, periods)
    expect advice.target == 21 and advice.plans.last()?.stop == at(stop)
  }

  expect rig.learner().coasting_rate(5) == -1
}

test "a coast ends when the level is held just over a lower target, or its setback" {
  day = period(8h, 17h, 21)
  has_evening = each(true, false)
  periods: List<Period> = if has_evening { [day, period(17h, 22h, 20)] } else { [day] }
  settings = Settings { ..room, resting_level: if has_evening { 15 } else { 20 } }
  var rig = Rig(settings)
  rig.see_all([(16h, 21.1), (17h, 21.1), (17h + 15m, 20.6), (19h, 20.1)], periods)
  expect rig.learner().coasting_rate(5) == -2
}

// One holds the level at a steady distance past its target. The other switches on and off on either
// side of it, within the tolerance.
type Thermostat = offset | cycling

const tick = 10m

test "whatever the thermostat and the schedule, the coasting rate that's learned is the true one" (
  seed: u32,
  direction: Direction,
  thermostat: Thermostat,
) {
  var dice = random.new(seed)
  sign = if direction is :up { 1 } else { -1 }
  (loss, error) = (1 + dice.below(3), dice.below(6))
  var controller = Controller(Learner(Settings {
    direction,
    max_lead: tick * dice.below(16),
    max_coast: tick * dice.below(16),
    resting_level: 0,
    guessed_drive_rate: 60,
    guessed_drift_rate: 30,
    tolerance: Quantity(if thermostat is :cycling { error } else { dice.below(3) }),
  }))

  // The last period is always followed by a long coast, so there's something to learn.
  var periods = List<Period>(), end = 0s
  for target in List.filled_by(8, _ => [3, 10, 20, 20, 22, 40][dice.below(6)]) + [100] {
    from = end + tick * [0, 0, 1, 20][dice.below(4)]
    end = from + tick * if target == 100 { 120 } else { 1 + dice.below(20) }
    periods.push(period(from, end, Quantity(sign * target), Quantity(dice.below(12))))
  }

  schedule = Schedule(periods)
  var height = error, is_on = false
  for step in 0..end / tick + 20 {
    now = reading(tick * step, Quantity(sign * height))
    target = controller.observe(schedule, now, is_overridden: false).target
    rate = controller.learner.coasting_rate(5)
    expect rate == -30 or rate == Quantity(-6 * loss)

    // With no target, the thermostat holds the resting level.
    setting = sign * (target else 0).units / 1_000_000
    match thermostat {
      :offset => height = max(height - loss, setting + error)
      :cycling => {
        is_on = height < setting + error and (is_on or height <= setting - error)
        height += if is_on { 1 } else { -loss }
      }
    }
  }

  expect controller.learner.coasting_rate(5) == Quantity(-6 * loss)
}
