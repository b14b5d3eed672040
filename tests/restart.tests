// A program that starts while its device is already warm.

import random
import ../burst { Overheat, Tracker }
import ./rig { simulated }
import ../samples { any_gap, motor, random_chain }

fn temperatures(tracker: Tracker) -> List<F64> {
  motor().parts.map(part => tracker.temperature(part.name))
}

// The winding, the stator and the housing, in that order.
fn expect_near(tracker: Tracker, expected: [F64], tolerance: F64) {
  for part, degrees in temperatures(tracker) { expect degrees.is_near(expected[part], tolerance) }
}

fn restarted(housing: F64) -> Tracker {
  var tracker = Tracker(motor())
  tracker.report_temperature("housing", housing)
  tracker
}

test "a housing that's warm at the start means a hotter winding" {
  tracker = restarted(65.0)
  expect_near(tracker, [100.0, 75.0, 65.0], 1.0)
  expect 196.0 <= tracker.highest_power(10s) <= 207.0
}

test "that holds if power is reported before the first reading" {
  var tracker = Tracker(motor())
  tracker.report_power(50.0, until: each(1s, 1m, 10m))
  tracker.report_temperature("housing", 65.0)
  expect_near(tracker, [100.0, 75.0, 65.0], 1.0)
}

test "the winding's own sensor takes that heat back" {
  var tracker = restarted(65.0)
  expect tracker.report_temperature("winding", 65.0) == :counted
  expect_near(tracker, [65.0, 65.0, 65.0], 2.0)
}

test "the housing's next reading takes it back" {
  var tracker = restarted(85.0)
  tracker.report_power(0.0, until: 1s)
  expect tracker.report_temperature("housing", 25.0) == :counted
  expect_near(tracker, [25.0, 25.0, 25.0], 1.0)
}

test "start temperatures that were given are believed" {
  var device = motor()
  for edit part in device.parts { part.start_temperature = 65.0 }
  var tracker = Tracker(device)
  tracker.report_temperature("housing", 65.0)
  expect tracker.temperature("winding") == 65.0
}

test "a first reading that's cold holds for every part" {
  expect_near(restarted(15.0), [15.0, 15.0, 15.0], 1.0)
}

test "one start temperature is enough to turn the assumption off" {
  var device = motor()
  device.parts[each(0..3)].start_temperature = 25.0
  var tracker = Tracker(device)
  tracker.report_temperature("housing", 65.0)
  expect_near(tracker, [65.0, 65.0, 65.0], 0.1)
}

test "the parts beyond the one that was read are only as warm as it is" {
  var tracker = Tracker(motor())
  tracker.report_temperature("stator", 75.0)
  expect_near(tracker, [100.0, 75.0, 75.0], 0.2)
}

test "a first reading of the winding holds every offer back for minutes" {
  var rig = simulated(motor())
  rig.real.plant.rises = [75.0, 50.0, 40.0]
  rig.read("winding")
  expect rig.tracker.temperature("housing").is_near(100.0, 0.2)
  expect rig.tracker.next_overheat() == Overheat { part: "housing", time: 0s }
  while rig.tracker.now < 150s {
    expect rig.tracker.highest_power(10s) == 0.0
    rig.run(0.0, 10s)
    rig.read("winding")
  }

  expect rig.tracker.highest_power(10s) > 0.0
}

test "heat that can't have been there since the start isn't put down to it" {
  var device = motor()
  device.parts[0].start_temperature = 25.0
  var tracker = Tracker(motor()), known_cold = Tracker(device)
  (watts, until) = (each(0.0, 50.0), each(1h, 8h, 1000h))
  tracker.report_power(watts, until)
  known_cold.report_power(watts, until)
  tracker.report_temperature("housing", 85.0)
  known_cold.report_temperature("housing", 85.0)
  expect_near(tracker, temperatures(known_cold), 0.1)
  expect tracker.cooling_rate() == known_cold.cooling_rate()
}

test "a start over the limit is believed" {
  var tracker = Tracker(motor())
  tracker.report_power(75.0, until: each(0s, 1m))
  tracker.report_temperature("housing", 85.0)
  expect_near(tracker, [137.5, 100.0, 85.0], 0.2)
}

test "only the first reading that counts is put down to the start" {
  var tracker = Tracker(motor())
  first = each(-127.0, 25.0)
  tracker.report_temperature("housing", first)
  tracker.report_temperature("housing", 65.0)
  expect tracker.temperature("winding").is_near(if first < 0.0 { 100.0 } else { 65.0 }, 0.2)
}

test "the assumed heat outlasts noisy readings that agree with it" {
  var tracker = restarted(65.0), rng = random.new(1)
  for _ in 0..600 {
    tracker.report_power(50.0, until: tracker.now + 100ms)
    tracker.report_temperature("housing", 65.0 + 0.5 * rng.normal())
    expect tracker.temperature("winding").is_near(100.0, 2.0)
  }
}

test "the winding's sensor can still take it back after the other parts are read" {
  var tracker = restarted(65.0)
  (part, degrees) = each(("housing", 65.0), ("stator", 75.0))
  for _ in 0..3 { tracker.report_temperature(part, degrees) }
  expect tracker.report_temperature("winding", degrees) == :counted
  expect tracker.temperature("winding").is_near(degrees, 1.0)
}

test "the housing's next reading takes back as much as it finds missing" {
  first = each(35.0, 50.0, 85.0)
  var tracker = restarted(first)
  tracker.report_power(0.0, until: 1us)
  second = each(25.0, 30.0, first)
  expect tracker.report_temperature("housing", second) == :counted
  expect_near(tracker, temperatures(restarted(second)), 1.0)
}

test "heat that a part's own sensor has confirmed is no longer in doubt" {
  var tracker = restarted(65.0)
  expect tracker.uncertainty("winding").is_near(25.0, 0.1)
  tracker.report_temperature("winding", 100.0)
  tracker.report_power(50.0, until: each(0s, 1us))
  expect tracker.report_temperature("winding", 25.0) == :set_aside
  tracker.report_temperature("housing", 25.0)
  expect tracker.temperature("winding").is_near(100.0, 0.5)
}

test "cold glitches take back no more than was assumed" {
  var tracker = restarted(65.0)
  tracker.report_temperature("housing", 65.0)
  for _ in 0..2 { tracker.report_temperature("winding", 25.0) }
  expect tracker.temperature("winding") > 63.0
}

// This looks at the harm, and knows nothing of how the hidden heat is worked out.
test "after a restart from steady running, one true reading finds the heat behind it" (seed: u64) {
  var rng = random.new(seed)
  device = random_chain(edit rng, rng.between(2, 5))
  var real = Tracker(device)
  real.report_power(80.0 * rng.float(), until: 100h)
  var tracker = Tracker(device, now: real.now)
  for _ in 0..rng.below(3) {
    watts = 80.0 * rng.float()
    real.report_power(watts, until: real.now + any_gap(edit rng, 10_000s))
    tracker.report_power(watts, until: real.now)
  }

  sensor = rng.below(device.parts.size)
  name = device.parts[sensor].name
  tracker.report_temperature(name, real.temperature(name), error: 0.01)
  for part in device.parts[..=sensor] {
    expect tracker.temperature(part.name).is_near(real.temperature(part.name), 0.5)
  }
}
