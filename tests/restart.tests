// A program that starts while its device is already warm.

import ../burst { Tracker }
import ../samples { motor }

fn temperatures(tracker: Tracker) -> List<F64> {
  motor().parts.map(part => tracker.temperature(part.name))
}

// The winding, the stator and the housing, in that order.
fn expect_near(tracker: Tracker, expected: [F64], tolerance: F64) {
  for part, degrees in temperatures(tracker) { expect degrees.is_near(expected[part], tolerance) }
}

fn restarted(housing: F64) -> Tracker {
  var tracker = Tracker(motor())
  tracker.report_temperature("housing", housing)
  tracker
}

test "a housing that's warm at the start means a hotter winding" {
  tracker = restarted(65.0)
  expect_near(tracker, [100.0, 75.0, 65.0], 1.0)
  expect 196.0 <= tracker.highest_power(10s) <= 207.0
}

test "that holds if power is reported before the first reading" {
  var tracker = Tracker(motor())
  tracker.report_power(50.0, until: each(1s, 1m, 10m))
  tracker.report_temperature("housing", 65.0)
  expect_near(tracker, [100.0, 75.0, 65.0], 1.0)
}

test "the winding's own sensor takes that heat back" {
  var tracker = restarted(65.0)
  expect tracker.report_temperature("winding", 65.0) == :counted
  expect_near(tracker, [65.0, 65.0, 65.0], 2.0)
}

test "the housing's next reading takes it back" {
  var tracker = restarted(85.0)
  tracker.report_power(0.0, until: 1s)
  expect tracker.report_temperature("housing", 25.0) == :counted
  expect_near(tracker, [25.0, 25.0, 25.0], 1.0)
}

test "start temperatures that were given are believed" {
  var device = motor()
  for edit part in device.parts { part.start_temperature = 65.0 }
  var tracker = Tracker(device)
  tracker.report_temperature("housing", 65.0)
  expect tracker.temperature("winding") == 65.0
}

test "a first reading that's cold holds for every part" {
  expect_near(restarted(15.0), [15.0, 15.0, 15.0], 1.0)
}
