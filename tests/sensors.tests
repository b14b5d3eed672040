// Devices with more than one sensor, whose readings mustn't undo each other.

import random
import ../burst { Tracker }
import ./rig { modeled }
import ../samples { any_gap, motor, random_chain }

// The winding is at 100 degrees, the stator at 75 and the housing, which was read once, at 65.
fn once_read_motor() -> Tracker {
  var tracker = Tracker(motor())
  tracker.report_power(50.0, until: 8h)
  tracker.report_temperature("housing", 65.0)
  tracker
}

test "a usual housing doesn't hide a winding that read over its limit" {
  var tracker = once_read_motor()
  tracker.report_temperature("winding", 139.0)
  tracker.report_power(50.0, until: tracker.now + each(0s, 1s))
  tracker.report_temperature("housing", 65.0)
  expect tracker.temperature("winding") > 137.0 and tracker.temperature("housing") < 66.0
  expect tracker.request(190.0, 10s) is :refused(refusal) and refusal.part == "winding"
}

test "two sensors find a motor that started warm, in either order" {
  var tracker = Tracker(motor())
  readings: List<(Text, F64)> = [("winding", 100.0), ("housing", 65.0)]
  for (part, degrees) in each(readings, readings.reversed()) {
    tracker.report_temperature(part, degrees)
  }

  for (part, degrees) in readings + [("stator", 75.0)] {
    expect tracker.temperature(part).is_near(degrees, 0.5)
  }
}

// A reading may leave its part three sensor errors cooler than it said.
fn expect_rounds_of_readings_to_stand(seed: u64) {
  var rng = random.new(seed)
  device = random_chain(edit rng, rng.between(2, 5))
  var real = Tracker(device), tracker = Tracker(device)
  for _ in 0..8 {
    watts = 60.0 * rng.float()
    gap = any_gap(edit rng)
    unreported_joules = F64(rng.below(2)) * 10_000.0 * rng.float()
    real.report_power(watts + unreported_joules / gap.float_seconds(), until: real.now + gap)
    tracker.report_power(watts, until: real.now)

    var sensors = device.parts.map(part => part.name).filter(_ => rng.chance(0.7))
    rng.shuffle(edit sensors)
    for part in sensors { tracker.report_temperature(part, real.temperature(part)) }
    for part in sensors {
      expect tracker.temperature(part) > real.temperature(part) - 1.501
    }
  }
}

test "after a round of true readings, no part is much cooler than it read" (seed: u64) {
  expect_rounds_of_readings_to_stand(seed)
}

test "a reading stands even if it was too cold to count in full" {
  expect_rounds_of_readings_to_stand(each(22, 1_111_556_105))
}

test "a reading that was set aside stands when the room changes, but not once time has passed" {
  var tracker = once_read_motor()
  tracker.report_power(50.0, until: 16h)
  tracker.report_temperature("winding", 90.0)
  tracker.report_temperature("housing", 45.0)
  is_later = each(false, true)
  if is_later { tracker.report_power(50.0, until: 17h) } else { tracker.set_ambient(26.0) }
  tracker.report_temperature("housing", 45.0)
  expect tracker.temperature("winding").is_near(if is_later { 80.0 } else { 88.5 }, 0.2)
}

test "a reading that was set aside doesn't undo an earlier one of its part" {
  var tracker = once_read_motor()
  tracker.report_power(50.0, until: 16h)
  tracker.report_temperature("winding", 100.0, error: 3.0)
  expect tracker.report_temperature("winding", each(-127.0, 30.0)) == :set_aside
  for _ in 0..4 { tracker.report_temperature("housing", 45.0) }
  expect tracker.temperature("winding").is_near(91.0, 1e-9)
}

test "a hot glitch is taken back by its own sensor, even after another has been read" {
  var tracker = once_read_motor()
  (glitched, other) = each(("winding", "housing"), ("housing", "winding"), ("stator", "housing"))
  before = copy tracker
  tracker.report_temperature(glitched, 200.0)
  tracker.report_temperature(other, before.temperature(other))
  tracker.report_power(50.0, until: tracker.now + 1us)
  tracker.report_temperature(glitched, before.temperature(glitched))
  for part in motor().parts {
    expect tracker.temperature(part.name).is_near(before.temperature(part.name), 0.5)
  }
}

test "the parts that a hot reading only implies are as uncertain as a third of the jump" {
  var tracker = once_read_motor()
  tracker.report_temperature("housing", 95.0)
  expect tracker.uncertainty("winding").is_near(10.0, 0.1)
}

// The winding has been read truly each minute, and is at 100 degrees.
fn watched_motor() -> Tracker {
  var rig = modeled(motor())
  rig.run_and_read(50.0, minutes: 120, part: "winding")
  rig.tracker
}

test "of two sensors on one part, the hotter wins, in either order" {
  var tracker = watched_motor()
  phases = each([140.0, 100.0], [100.0, 140.0])
  for _ in 0..60 {
    tracker.report_power(50.0, until: tracker.now + 1s)
    for degrees in phases { tracker.report_temperature("winding", degrees) }
    expect tracker.temperature("winding") >= 138.5
    expect tracker.next_overheat() is not none and tracker.highest_power(10s) == 0.0
  }
}

test "a low sensor that's reported before a true one can still raise the cooling rate" {
  var rig = modeled(motor())
  (shares, rating) = each(([1.0, 5.0 / 6.0], 56.2), ([5.0 / 6.0, 1.0], 61.3))
  while rig.tracker.now < 2h {
    rig.run(40.0, 2s)
    rise = rig.real.temperature("winding") - 25.0
    for share in shares {
      rig.tracker.report_temperature("winding", 25.0 + share * rise)
    }
  }

  expect rig.rating().is_near(rating, 0.2)
  expect rig.tracker.temperature("winding").is_near(85.0, 0.5)
}

test "a hot reading stands through every call that doesn't move the clock" {
  var tracker = watched_motor()
  tracker.report_power(50.0, until: tracker.now + 1s)
  tracker.report_temperature("winding", 140.0)
  tracker.report_power(50.0, until: tracker.now)
  tracker.set_ambient(30.0)
  tracker.set_idle_power(1.0)
  expect tracker.report_temperature("winding", 100.0) == :set_aside
  expect tracker.report_temperature("winding", 100.0) == :backed_up
  expect tracker.temperature("winding") >= 138.5 and tracker.next_overheat() is not none
}

test "a reading that a hotter one overrules isn't reported as counted" {
  var tracker = watched_motor()
  expect tracker.report_temperature("winding", 140.0) == :counted
  expect tracker.report_temperature("winding", 100.0) == :set_aside
}

test "a hot reading can be taken back once the clock has moved" {
  var tracker = watched_motor()
  tracker.report_temperature("winding", 140.0)
  tracker.report_power(50.0, until: tracker.now + each(1us, 1s))
  tracker.report_temperature("winding", 100.0)
  expect tracker.temperature("winding").is_near(100.0, 1.0) and tracker.next_overheat() is none
}

test "the hidden heat that a hot reading implies stands too" {
  var tracker = if each(true, false) { watched_motor() } else { Tracker(motor()) }
  usual = tracker.temperature("housing")
  tracker.report_temperature("housing", 85.0)
  implied = tracker.temperature("winding")
  for _ in 0..3 { tracker.report_temperature("housing", usual) }
  expect tracker.temperature("winding").is_near(implied, 1.5)
}

// This looks at the harm, and knows nothing of which readings count.
test "no reading wipes out a hotter one from the same instant" (seed: u64) {
  var rng = random.new(seed), device = random_chain(edit rng, rng.between(1, 4))
  if rng.chance(0.3) {
    for edit part in device.parts { part.start_temperature = 25.0 + 100.0 * rng.float() }
  }

  var tracker = Tracker(device)
  for _ in 0..6 {
    var least = device.parts.map(_ => -1000.0)
    for _ in 0..rng.between(1, 8) {
      (sensor, error) = (rng.below(device.parts.size), 0.1 + 2.0 * rng.float())
      degrees = 150.0 * rng.float()
      tracker.report_temperature(device.parts[sensor].name, degrees, error)
      least[sensor] = max(least[sensor], degrees - 3.0 * error)
      for index, part in device.parts {
        expect tracker.temperature(part.name) > least[index] - 1e-9
      }
    }

    elapsed = any_gap(edit rng)
    tracker.report_power(60.0 * rng.float(), until: tracker.now + elapsed)
  }
}
