// Heats a simulated office for two weeks. The first guess at its rate is too hopeful, someone
// overrides the heating on day 6, and a cold snap arrives on day 10.

import headstart { Controller, Learner, Period, Quantity, Reading, Schedule, Settings }

const office = Settings {
  max_lead: 6h,
  max_coast: 2h,
  resting_level: 14,
  guessed_drive_rate: 3,
  guessed_drift_rate: 1,
  tolerance: 0.2,
}

const air_temperatures = [8, 7, 4, 9, 12, 6, 2, 0, 3, -12, -14, -3, 5, 10]
const overridden_day = 6

// What happened on one day.
data Diary {
  started: Moment? = none,
  ready: Moment? = none,
  stopped: Moment? = none,
  warned: Moment? = none,
}

type Room { temperature: F64 }

// The controller knows nothing of this physics. With no target, the thermostat holds its setback.
fn Room.pass_a_minute(edit self, air: Int, target: Quantity?) {
  heat = if @temperature < F64(target else office.resting_level) { 2.4 } else { 0.0 }
  @temperature += (heat - 0.05 * (@temperature - F64(air))) / 60.0
}

fn Room.thermometer(self) -> Quantity {
  Quantity.from_float(@temperature, :half_even) else panic("a room's temperature is a small number")
}

fn run_day(edit controller: Controller, edit room: Room, day: Int, air: Int) -> Diary {
  midnight = Moment.epoch() + 24h * day
  workday = Period { from: midnight + 8h, until: midnight + 17h, target: 21, allowed_drift: 1 }
  schedule = Schedule([workday])
  var diary = Diary {}
  for minute in 0..24 * 60 {
    now = midnight + 1m * minute
    reading = Reading { at: now, level: room.thermometer(), influence: Quantity(air) }
    is_overridden = day == overridden_day and 6h <= now - midnight <= 7h
    advice = controller.observe(schedule, reading, is_overridden)
    room.pass_a_minute(air, if is_overridden { none } else { advice.target })

    if advice.target is not none {
      diary.started = diary.started else now
      diary.stopped = now + 1m
    }

    if office.has_reached(reading.level, workday) { diary.ready = diary.ready else now }
    if advice.plans.any(plan => plan.outlook is not :on_track) {
      diary.warned = diary.warned else now
    }
  }

  diary
}

fn clock_time(moment: Moment?) -> Text {
  minutes = (moment else return "  -  ").seconds() / 60
  "{(minutes / 60 % 24).zero_pad(2)}:{(minutes % 60).zero_pad(2)}"
}

fn main() {
  var controller = Controller(Learner(office)), room = Room { temperature: 14.0 }
  Console.print("The office should be at 21 degrees from 08:00 until 17:00.\n")
  Console.print("day  air  start  ready   stop  alert  margin")
  for index, air in air_temperatures {
    day = index + 1
    diary = run_day(edit controller, edit room, day, air)
    times = [diary.started, diary.ready, diary.stopped, diary.warned].map(clock_time).join("  ")
    margin = "{controller.learner.margin / 1m} min"
    Console.print("{"{day}".pad_start(3)}  {"{air}".pad_start(3)}  {times}  {margin.pad_start(6)}")
  }
}
