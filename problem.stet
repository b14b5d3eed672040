// Why a call can fail, and the ranges of the numbers that callers pass in.

// A call that fails has changed nothing.
pub type Problem =
  | no_parts
  | duplicate_part(Text)
  | unknown_part(Text)
  | out_of_range(Text)  // It holds what the number was for, such as "power".
  | sizes_too_far_apart
  | in_the_past

Problem is Shown {
  fn text(self) -> Text {
    match self {
      :no_parts => "a device needs at least one part"
      :duplicate_part(name) => "two parts are named {name}"
      :unknown_part(name) => "no part is named {name}"
      :out_of_range(what) => "the {what} is out of range"
      :sizes_too_far_apart => "the parts' sizes are too far apart to model accurately"
      :in_the_past => "that time is before the latest power report"
    }
  }
}

// Within these two limits, nothing overflows, and rounding stays far below a millionth of a degree.
pub const max_watts = 1e12
const max_temperature = 10_000.0

const absolute_zero = -273.15

// Half of a Duration's range, or 18,000 years, which leaves the other half for looking ahead.
const last_time: Duration = (1 << 59) * 1us

// Each of these tests is written so that a NaN fails it.

pub fn check_power(watts: F64) {
  if not 0.0 <= watts <= max_watts { fail Problem.out_of_range("power") }
}

pub fn check_temperature(degrees: F64, what: Str) {
  if not absolute_zero <= degrees <= max_temperature { fail Problem.out_of_range(what) }
}

pub fn check_positive(size: F64, what: Str) {
  if not (size > 0.0 and size.is_finite()) { fail Problem.out_of_range(what) }
}

pub fn check_time(time: Duration, now: Duration) {
  if not 0s <= time <= last_time { fail Problem.out_of_range("time") }
  if time < now { fail Problem.in_the_past }
}
