import ./helpers { period }

test "periods are put in order, and may touch" {
  morning = period(6h, 9h, 18)
  day = period(9h, 17h, 21)
  expect Schedule([day, morning]).periods == [morning, day]
}

expect Schedule([]).periods.is_empty()

test "a period has to end after it begins" {
  empty = period(9h, each(9h, 8h), 21)
  expect Schedule([period(1h, 2h, 21), empty]) fails :empty_period(_)
}

test "overlapping periods are refused" {
  other = each(period(9h, 17h, 21), period(10h, 11h, 23), period(6h, 9h + 1us, 18))
  expect Schedule([period(9h, 17h, 21), other]) fails :overlap(_, _)
}

test "the periods at fault are picked out from among good ones" {
  (early, day, late) = (period(1h, 2h, 21), period(9h, 17h, 21), period(20h, 22h, 21))
  (empty, lunch) = (period(18h, 18h, 21), period(12h, 13h, 23))
  expect Schedule([late, empty, day, early]) fails ScheduleError.empty_period(empty)
  expect Schedule([late, lunch, day, early]) fails ScheduleError.overlap(day, lunch)
}

test "a year of hourly periods is accepted" {
  hours = List.filled_by(24 * 365, i => period(1h * i, 1h * (i + 1), 21))
  expect Schedule(hours.reversed()).periods == hours
}

test "an error says which periods are at fault" {
  empty = period(9h, each(9h, 8h), 21)
  expect "{ScheduleError.empty_period(empty)}"
    == "the period from 1970-01-01T09:00:00.000Z doesn't end after it begins"
  expect "{ScheduleError.overlap(period(6h, 10h, 18), period(9h, 17h, 21))}"
    == "the periods from 1970-01-01T06:00:00.000Z and from 1970-01-01T09:00:00.000Z overlap"
}
