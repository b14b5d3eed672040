// Start temperatures that were guessed high, and that readings then bring down.

import ../burst { Tracker }
import ../samples { motor }

// The winding, the stator and the housing, which are at 100, 75 and 65 when steady at 50 W.
fn guessed(guesses: [F64]) -> Tracker {
  var device = motor()
  for index, guess in guesses { device.parts[index].start_temperature = guess }
  Tracker(device)
}

test "a true housing doesn't bring a high guess at the winding down too far" {
  var tracker = guessed([110.0, 110.0, 110.0])
  for second in -2..=60 {
    tracker.report_power(50.0, until: max(second, 0) * 1s)
    tracker.report_temperature("housing", 65.0)
    expect tracker.temperature("winding") >= 99.0 and tracker.highest_power(10s) <= 207.0
  }

  expect tracker.highest_power(10s) >= 150.0
}

test "a cold motor that was guessed hot gets its room back" {
  var tracker = guessed([110.0, 110.0, 110.0])
  for second in -2..=60 {
    tracker.report_power(0.0, until: max(second, 0) * 1s)
    tracker.report_temperature("housing", 25.0)
  }

  expect tracker.highest_power(10s) >= 500.0
}

test "a true winding doesn't bring a high guess at the housing down too far" {
  var tracker = guessed([130.0, 110.0, 70.0])
  tracker.report_temperature("winding", 100.0)
  expect tracker.temperature("housing") >= 64.0 and tracker.highest_power(5m) <= 68.0
}

test "guesses that are right stay as they are" {
  var tracker = guessed([100.0, 75.0, 65.0])
  tracker.report_temperature("housing", 65.0)
  expect tracker.highest_power(10s).is_near(201.0, 0.5)
}
