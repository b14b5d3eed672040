// A tracker beside a stand-in for the real device, for the tests that feed it readings.

import ../burst { Device, Problem, Tracker, Verdict, forever }
import ../reference { Plant }

// What stands in for the real device. No reading ever corrects it, so it only follows the physics.
pub trait Hardware {
  give_off(edit self, watts: F64, duration: Duration) fails Problem
  true_temperature(self, part: Str) -> F64 fails Problem
}

// A second tracker suits any device and any length of time.
pub Tracker is Hardware {
  fn give_off(edit self, watts: F64, duration: Duration) {
    @report_power(watts, until: @now + duration)
  }

  fn true_temperature(self, part: Str) -> F64 { @temperature(part) }
}

// A simulation shares no code with the package, and can be changed as it runs. It takes steps that
// are shorter than `step`.
pub data Simulation { device: Device, plant: Plant, step: Duration }

pub Simulation is Hardware {
  fn give_off(edit self, watts: F64, duration: Duration) {
    @plant.run(watts, duration.float_seconds(), 1 + duration / @step)
  }

  fn true_temperature(self, part: Str) -> F64 {
    index = @device.parts.find_where(each => each.name == part) else panic("no part is {part}")
    @device.ambient + @plant.rises[index]
  }
}

// It starts at the room's temperature.
pub fn plant_of(device: Device) -> Plant {
  Plant {
    capacities: device.parts.map(part => part.capacity),
    resistances: device.parts.map(part => part.resistance),
    rises: device.parts.map(_ => 0.0),
  }
}

pub data Rig<Real: Hardware + Owned> { real: Real, tracker: Tracker }

// The real device is as described, unless another is given.
pub fn modeled(described: Device, real: Device? = none) -> Rig<Tracker> {
  Rig { real: Tracker(real else described), tracker: Tracker(described) }
}

pub fn simulated(device: Device, step: Duration = 10s) -> Rig<Simulation> {
  Rig { real: Simulation { device, plant: plant_of(device), step }, tracker: Tracker(device) }
}

pub fn Rig.run(edit self, watts: F64, duration: Duration, reports: Int = 1) {
  @real.give_off(watts, duration)
  for _ in 0..reports {
    @tracker.report_power(watts, until: @tracker.now + duration / reports)
  }
}

pub fn Rig.read(edit self, part: Str, off_by: F64 = 0.0) -> ignorable Verdict {
  @tracker.report_temperature(part, @real.true_temperature(part) + off_by)
}

// Reads a part after each minute.
pub fn Rig.run_and_read(
  edit self,
  watts: F64,
  minutes: Int,
  part: Str = "housing",
  off_by: F64 = 0.0,
) {
  for _ in 0..minutes {
    @run(watts, 1m)
    @read(part, off_by)
  }
}

// Runs a motor for hours at 50 W, which leaves its housing at 65 degrees and its winding at 100.
pub fn Rig.settled(take self) -> Rig<Real> {
  var rig = self
  for _ in 0..40 {
    rig.run(50.0, 10m)
    rig.read("housing")
  }

  rig
}

// How much hotter the tracker takes a part to be than it is.
pub fn Rig.error(self, part: Str) -> F64 {
  @tracker.temperature(part) - @real.true_temperature(part)
}

// The motor can give off 56.25 W for ever.
pub fn Rig.rating(self) -> F64 { @tracker.highest_power(forever) }
