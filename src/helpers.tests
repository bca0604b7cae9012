import ./quantities { Distance, Level }
import ./schedule { Period }

// A time, counted from the midnight at which a test begins.
pub fn at(since_midnight: Duration) -> Moment { Moment.epoch() + since_midnight }

pub fn period(from: Duration, until: Duration, target: Level, drift: Distance = 0) -> Period {
  Period { from: at(from), until: at(until), target, allowed_drift: drift }
}
