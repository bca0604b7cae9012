// Heats a simulated office whose walls lose their warmth over a weekend.

import headstart { Controller, Learner, Quantity, Schedule, Settings }
import ./helpers/examples { heavy_office, reading, workday }

data Building { air: F64, walls: F64 }

fn Building.pass_a_minute(edit self, thermostat: Quantity) {
  heat = if @air < F64(thermostat) { 5.5 } else { 0.0 }
  flow = @air - @walls
  @air += (heat - 0.9 * flow) / 60.0
  @walls += (0.08 * flow - 0.008 * (@walls - 5.0)) / 60.0
}

data Morning { is_monday: Bool, earliness: Duration }

// How the mornings of six weeks went, apart from the first two weeks. Day 0 is a Monday.
fn mornings(has_marks: Bool) -> List<Morning> {
  settings = Settings { ..heavy_office, resting_level: 12, max_lead: 16h }
  weeks = Schedule(List.filled_by(30, i => workday(i / 5 * 7 + i % 5)))
  schedule = if has_marks { weeks.with_cold_starts(48h) } else { weeks }
  var controller = Controller(Learner(settings)), building = Building { air: 18.0, walls: 18.0 }
  var seen = List<Morning>()
  for step in 0..40 * 24 * 12 {
    level = Quantity.from_float(building.air, :half_even) else panic("a temperature is small")
    now = reading(5m * step, level)
    target = controller.observe(schedule, now, is_overridden: false).target
    for _ in 0..5 { building.pass_a_minute(target else settings.resting_level) }

    next = schedule.periods.get(seen.size) else break
    if next.from - now.at < 12h and settings.has_reached(level, next) {
      seen.push(Morning { is_monday: seen.size % 5 == 0, earliness: next.from - now.at })
    }
  }

  expect seen.size == 30
  copy seen[10..]
}

test "with nothing marked, Mondays are very late, and make the other days early" {
  for morning in mornings(has_marks: false) {
    expect if morning.is_monday { morning.earliness < -1h } else { morning.earliness > 30m }
  }
}

test "with Mondays marked, every day is ready in time, and the others aren't very early" {
  for morning in mornings(has_marks: true) {
    expect morning.earliness >= 0s
    if not morning.is_monday { expect morning.earliness <= 25m }
  }
}
