// Tracks the hidden heat in a motor, a processor or an amplifier, and says how hard it may run now
// and for how long.
//
// Temperatures are in degrees Celsius, and power is the heat given off, in watts. A time is a
// Duration on the caller's own clock. The package reads no clock: "now" is the time of the latest
// power report.

pub module

import ./device
import ./estimate { Estimate }
import ./problem { check_power, check_sensor_error, check_temperature, check_time }

pub type Part = device.Part
pub type Device = device.Device
pub type Doubts = device.Doubts
pub type Problem = problem.Problem

pub type Tracker { device: Device, estimate: Estimate, pub readonly now: Duration }

pub fn Tracker.new(take device: Device, now: Duration = 0s) -> Tracker fails Problem {
  device.check()
  check_time(now, 0s)
  Tracker { estimate: Estimate(device), device, now }
}

// Reports the power that the device has given off since the last report, including its idle power
// and any bursts, and moves the clock on. The power is taken to have been steady, so report each
// large change separately.
pub fn Tracker.report_power(edit self, watts: F64, until: Duration) fails Problem {
  claim if succeeds { @now == until } else { identical(self, old self) }

  check_power(watts)
  check_time(until, @now)
  @estimate.advance(@device, watts, until - @now)
  @now = until
}

// Reports a sensor's reading of a part, taken now, so report the power up to it first. It corrects
// every part's temperature and the cooling rate. `error` is the sensor's standard deviation.
pub fn Tracker.report_temperature(edit self, part: Str, degrees: F64, error: F64 = 0.5)
    fails Problem {
  claim if fails { identical(self, old self) }

  index = @device.find(part)
  check_temperature(degrees, "reading")
  check_sensor_error(error)
  @estimate.correct(@device, index, degrees - @device.ambient, error)
}

// Sets the temperature of the surroundings from now on.
pub fn Tracker.set_ambient(edit self, degrees: F64) fails Problem {
  claim if fails { identical(self, old self) }

  check_temperature(degrees, "ambient temperature")
  @estimate.shift_ambient(degrees - @device.ambient)
  @device.ambient = degrees
}

// The model's temperature for a part, now.
pub fn Tracker.temperature(self, part: Str) -> F64 fails Problem {
  @device.ambient + @estimate.rises[@device.find(part)]
}

// The standard deviation of that temperature, in degrees.
pub fn Tracker.uncertainty(self, part: Str) -> F64 fails Problem {
  @estimate.uncertainty(@device.find(part))
}

// The model's rate of cooling from the last part to the surroundings, in W/K.
pub fn Tracker.cooling_rate(self) -> F64 { @device.cooling_rate(@estimate.log_cooling) }
