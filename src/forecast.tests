import /tests/helpers/examples { at }

// It's 2 degrees short at midnight, and would be 6 short by 4:00 if it were left.
const night = Forecast {
  shortfall: 2,
  known_from: at(0h),
  known_until: at(0h),
  shortfall_at_rest: 6,
  drive_rate: 2,
  drift_rate: 1,
}

test "a start allows for the drift before it" {
  expect night.latest_start(at(4h)) == at(2h)
  expect night.arrival(at(2h), at(9h)) == at(4h)
}

test "drift ends at the resting level" {
  expect night.latest_start(at(60h)) == at(57h)
  expect night.arrival(at(57h), at(99h)) == at(60h)
}

test "a level that's beyond its resting level isn't expected to recover by itself" {
  expect Forecast { ..night, shortfall: 8 }.latest_start(at(60h)) == at(56h)
}

test "there's no drift while the level is held" {
  held = Forecast { ..night, known_until: at(4h) }
  expect held.latest_start(at(4h)) == at(3h)
  expect held.latest_start(at(4h + 30m)) == at(3h + 30m)
  expect held.latest_start(at(8h)) == at(6h)
}

test "there's no start or arrival when time is too short" {
  expect night.latest_start(at(1h)) == at(0h)
  expect night.latest_start(at(1h - 1us)) is none
  expect night.arrival(at(0h), at(1h)) is none
}

test "a drive that makes no headway never arrives" {
  weak = Forecast { ..night, drive_rate: each(0, -1) }
  expect weak.latest_start(at(99h)) is none and weak.arrival(at(0h), at(99h)) is none
}

test "a level that's past its target lasts for a while" {
  warm = Forecast { ..night, shortfall: -3 }
  expect warm.latest_start(at(3h)) == at(3h)
  unheated = Forecast { ..warm, drive_rate: 0 }
  expect unheated.arrives_by(at(0h), at(3h)) and not unheated.arrives_by(at(0h), at(3h + 1us))
}

test "times are rounded to the safe side" {
  uneven = Forecast { ..night, drive_rate: 7, drift_rate: 0 }
  expect uneven.latest_start(at(1h)) == at(1h - 1_028_571_429us)
  expect uneven.arrival(at(0h), at(1h)) == at(1_028_571_429us)
  losing = Forecast { ..night, drive_rate: -7 }
  expect losing.holds_until(4, at(0h), at(1h)) == at(1_028_571_428us)
}
