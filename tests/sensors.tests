// Devices with more than one sensor, whose readings mustn't undo each other.

import ../burst { Tracker }
import ../samples { motor }

// The winding is at 100 degrees, the stator at 75 and the housing at 65.
fn settled_motor() -> Tracker {
  var tracker = Tracker(motor())
  tracker.report_power(50.0, until: 8h)
  tracker.report_temperature("housing", 65.0)
  tracker
}

test "a usual housing doesn't hide a winding that read over its limit" {
  var tracker = settled_motor()
  tracker.report_temperature("winding", 139.0)
  tracker.report_power(50.0, until: tracker.now + each(0s, 1s))
  tracker.report_temperature("housing", 65.0)
  expect tracker.temperature("winding") > 137.0 and tracker.temperature("housing") < 66.0
  expect tracker.request(190.0, 10s) is :refused(refusal) and refusal.part == "winding"
}

test "two sensors find a motor that started warm, in either order" {
  var tracker = Tracker(motor())
  readings: List<(Text, F64)> = [("winding", 100.0), ("housing", 65.0)]
  for (part, degrees) in each(readings, readings.reversed()) {
    tracker.report_temperature(part, degrees)
  }

  for (part, degrees) in readings + [("stator", 75.0)] {
    expect tracker.temperature(part).is_near(degrees, 0.5)
  }
}
