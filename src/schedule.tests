import /tests/helpers/examples { at, marked, period, workday }

test "periods are put in order, and may touch" {
  morning = period(6h, 9h, 18)
  day = period(9h, 17h, 21)
  expect Schedule([day, morning]).periods == [morning, day]
}

expect Schedule([]).periods.is_empty()

test "a period has to end after it begins" {
  empty = period(9h, each(9h, 8h), 21)
  expect Schedule([period(1h, 2h, 21), empty]) fails :empty_period(_)
}

test "overlapping periods are refused" {
  other = each(period(9h, 17h, 21), period(10h, 11h, 23), period(6h, 9h + 1us, 18))
  expect Schedule([period(9h, 17h, 21), other]) fails :overlap(_, _)
}

test "the periods at fault are picked out from among good ones" {
  (early, day, late) = (period(1h, 2h, 21), period(9h, 17h, 21), period(20h, 22h, 21))
  (empty, lunch) = (period(18h, 18h, 21), period(12h, 13h, 23))
  expect Schedule([late, empty, day, early]) fails ScheduleError.empty_period(empty)
  expect Schedule([late, lunch, day, early]) fails ScheduleError.overlap(day, lunch)
}

test "a year of hourly periods is accepted" {
  hours = List.filled_by(24 * 365, i => period(1h * i, 1h * (i + 1), 21))
  expect Schedule(hours.reversed()).periods == hours
}

test "an error says which periods are at fault" {
  empty = period(9h, each(9h, 8h), 21)
  expect "{ScheduleError.empty_period(empty)}"
    == "the period from 1970-01-01T09:00:00.000Z doesn't end after it begins"
  expect "{ScheduleError.overlap(period(6h, 10h, 18), period(9h, 17h, 21))}"
    == "the periods from 1970-01-01T06:00:00.000Z and from 1970-01-01T09:00:00.000Z overlap"
}

test "a period is marked if it follows a long enough break, and keeps a mark that it has" {
  (thursday, friday, monday, tuesday) = (workday(0), workday(1), workday(4), workday(5))
  last = each(tuesday, marked(tuesday))
  week = Schedule([thursday, friday, monday, last])
  expect week.with_cold_starts(63h).periods == [thursday, friday, marked(monday), last]
  expect week.with_cold_starts(63h + 1m).periods == week.periods
  expect week.with_cold_starts(15h).periods
    == [thursday, marked(friday), marked(monday), marked(tuesday)]

  monday_before = at(17h - 72h)
  expect week.with_cold_starts(63h, last_ended: monday_before).periods
    == [marked(thursday), friday, marked(monday), last]
}

test "a first period that follows too short a break, or none, is left as it is" {
  first = each(period(8h, 17h, 21), marked(period(8h, 17h, 21)))
  last_ended = at(each(1us, 8h, 100h))
  expect Schedule([first]).with_cold_starts(8h, last_ended).periods == [first]
}

test "periods that touch have a break of zero" {
  (morning, day) = (period(6h, 9h, 18), period(9h, 17h, 21))
  expect Schedule([day, morning]).with_cold_starts(0s).periods == [morning, marked(day)]
  expect Schedule([day, morning]).with_cold_starts(1us).periods == [morning, day]
}

expect Schedule([]).with_cold_starts(0s, at(0s)).periods.is_empty()
