// Start temperatures that were guessed high, and that readings then bring down.

import random
import ../burst { Tracker }
import ../samples { any_gap, any_part, guessed_motor, random_chain }

test "a true housing doesn't bring a high guess at the winding down too far" {
  var tracker = Tracker(guessed_motor([110.0, 110.0, 110.0]))
  for second in -2..=60 {
    tracker.report_power(50.0, until: max(second, 0) * 1s)
    tracker.report_temperature("housing", 65.0)
    expect tracker.temperature("winding") >= 99.0 and tracker.highest_power(10s) <= 207.0
  }

  expect tracker.highest_power(10s) >= 150.0
}

test "a cold motor that was guessed hot gets its room back" {
  var tracker = Tracker(guessed_motor([110.0, 110.0, 110.0]))
  for second in -2..=60 {
    tracker.report_power(0.0, until: max(second, 0) * 1s)
    tracker.report_temperature("housing", 25.0)
  }

  expect tracker.highest_power(10s) >= 500.0
}

test "a true winding doesn't bring a high guess at the housing down too far" {
  var tracker = Tracker(guessed_motor([130.0, 110.0, 70.0]))
  tracker.report_temperature("winding", 100.0)
  expect tracker.temperature("housing") >= 64.0 and tracker.highest_power(5m) <= 68.0
}

test "guesses that are right stay as they are" {
  var tracker = Tracker(guessed_motor([100.0, 75.0, 65.0]))
  tracker.report_temperature("housing", 65.0)
  expect tracker.highest_power(10s).is_near(201.0, 0.5)
}

test "a part is kept no hotter than its own guess" {
  var tracker = Tracker(guessed_motor([80.0, 80.0, 80.0]))
  tracker.report_temperature("housing", 65.0)
  expect tracker.temperature("winding") == 80.0
    and tracker.temperature("stator").is_near(75.0, 1e-9)
}

test "a part's own sensor takes back what was kept of its guess" {
  var tracker = Tracker(guessed_motor([110.0, 110.0, 110.0]))
  for _ in 0..5 { tracker.report_temperature("housing", 65.0) }
  expect tracker.uncertainty("winding") > 10.0
  expect tracker.report_temperature("winding", 65.0) == :counted
  expect tracker.temperature("winding").is_near(65.0, 0.5) and tracker.uncertainty("winding") < 0.5
}

test "high guesses come down as far when the room has just changed" {
  var tracker = Tracker(guessed_motor([110.0, 110.0, 110.0]))
  tracker.set_ambient(each(45.0, 5.0))
  verdicts = List.filled_by(5, _ => tracker.report_temperature("housing", 65.0))
  expect verdicts == [:set_aside, :backed_up, :counted, :counted, :counted]
  expect tracker.temperature("winding").is_near(100.0, 0.1)
  expect tracker.temperature("stator").is_near(75.0, 0.1)
  expect tracker.highest_power(10s).is_near(201.3, 0.5)
}

// This looks at the harm, and knows nothing of how far a guess may come down. `real` stands in for
// the hardware. It's never corrected, so it only follows the physics.
fn expect_no_more_than_fits(seed: u64) {
  var rng = random.new(seed), device = random_chain(edit rng, rng.between(2, 5))
  for index in 0..device.parts.size {
    to_ambient = device.parts[index..].sum(part => part.resistance)
    device.parts[index].limit = 25.0 + to_ambient * (60.0 + 30.0 * rng.float())
  }

  var real = Tracker(device)
  real.report_power(55.0 * rng.float(), until: 100h)
  for edit part in device.parts {
    excess = if rng.chance(0.2) { 0.0 } else { F64(150.0).pow(rng.float()) }
    part.start_temperature = real.temperature(part.name) + excess
  }

  var tracker = Tracker(device, now: real.now)
  sensors = List.filled_by(rng.between(1, 3), _ => any_part(edit rng, device))
  for _ in 0..20 {
    (watts, until) = (55.0 * rng.float(), real.now + rng.below(2) * any_gap(edit rng, 2000s))
    real.report_power(watts, until)
    tracker.report_power(watts, until)
    sensor = sensors[rng.below(sensors.size)]
    tracker.report_temperature(sensor, real.temperature(sensor))
    for part in device.parts {
      expect tracker.temperature(part.name) > real.temperature(part.name) - 0.05
    }

    duration = any_gap(edit rng, 2000s)
    expect tracker.highest_power(duration) <= 1.01 * real.highest_power(duration)
  }
}

test "after steady running, high guesses and true readings offer no more than fits" (seed: u64) {
  expect_no_more_than_fits(seed)
}

test "that holds when a high guess is partly blamed on the cooling" {
  expect_no_more_than_fits(each(27_396, 1_245_184))
}
