// Why a call can fail, and the ranges of the numbers that callers pass in.

// A call that fails has changed nothing.
pub type Problem =
  | no_parts
  | duplicate_part(Text)
  | unknown_part(Text)
  | out_of_range(Text)  // It holds what the number was for, such as "power".
  | sizes_too_far_apart
  | in_the_past
  | not_on_record
  | not_started
  | power_not_reported

Problem is Shown {
  fn text(self) -> Text {
    match self {
      :no_parts => "a device needs at least one part"
      :duplicate_part(name) => "two parts are named {name}"
      :unknown_part(name) => "no part is named {name}"
      :out_of_range(what) => "the {what} is out of range"
      :sizes_too_far_apart => "the parts' sizes are too far apart to model accurately"
      :in_the_past => "that time is before the latest power report"
      :not_on_record => "that grant has already been finished or canceled"
      :not_started => "a burst can't finish before it starts, but it can be canceled"
      :power_not_reported => "report the power up to a burst's end before finishing it"
    }
  }
}

// Within these two limits, nothing overflows, and rounding stays far below a millionth of a degree.
pub const max_watts = 1e12
pub const max_temperature = 10_000.0

const absolute_zero = -273.15

// The longest Duration, of about 36,000 years. Sums of Durations stop at it.
pub const forever: Duration = (1 << 60) * 1us

// Half of a Duration's range, or 18,000 years, which leaves the other half for looking ahead.
pub const last_time: Duration = (1 << 59) * 1us

// A NaN is outside every range.
pub fn check_range(number: F64, low: F64, high: F64, what: Str) {
  if not low <= number <= high { fail Problem.out_of_range(what) }
}

pub fn check_power(watts: F64) { check_range(watts, 0.0, max_watts, "power") }

pub fn check_temperature(degrees: F64, what: Str) {
  check_range(degrees, absolute_zero, max_temperature, what)
}

// A capacity or a resistance. No real one comes near these limits, which keep the products of
// several from overflowing.
pub fn check_size(size: F64, what: Str) { check_range(size, 1e-30, 1e30, what) }

// No sensor is perfect, and the filter divides by the square of its error.
pub fn check_sensor_error(degrees: F64) {
  check_range(degrees, 1e-9, max_temperature, "sensor's error")
}

pub fn check_time(time: Duration, now: Duration) {
  if not 0s <= time <= last_time { fail Problem.out_of_range("time") }
  if time < now { fail Problem.in_the_past }
}

pub fn check_duration(duration: Duration) {
  if duration <= 0s { fail Problem.out_of_range("duration") }
}
