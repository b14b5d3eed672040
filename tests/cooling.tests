// What the cooling rate may be learned from, and what it mustn't be.

import random
import ../burst { Device, Doubts, Tracker, forever }
import ./rig { Rig, modeled, simulated }
import ../samples { any_gap, any_part, motor, random_chain, uncapped }

fn motor_at_its_limits() -> Device {
  var device = uncapped(motor())
  for edit part in device.parts { part.start_temperature = part.limit }
  device
}

test "a weekend of noisy readings at rest leaves the rating alone" {
  var rig = modeled(uncapped(motor())).settled(), rng = random.new(1)
  sensor = each("housing", "winding")
  for _ in 0..48 * 120 {
    rig.run(0.0, 30s)
    rig.read(sensor, off_by: 0.5 * rng.normal())
  }

  expect rig.rating().is_near(56.25, 2.0)
}

test "a night's idling with a sensor that's a degree off barely moves the rating" {
  var rig = modeled(uncapped(motor())).settled()
  (idle_watts, off_by) = (each(0.0, 2.0), each(-1.0, 1.0))
  rig.run_and_read(idle_watts, minutes: 16 * 60, off_by: off_by)
  expect rig.rating().is_near(56.25, 6.0)
}

test "a start that was guessed too warm isn't taken for good cooling" {
  var rig = modeled(motor_at_its_limits(), real: motor())
  gap = each(1s, 30s)
  for _ in 0..1000 {
    rig.run(0.0, gap)
    rig.read("housing")
  }

  expect rig.rating().is_near(56.25, 0.1)
}

test "with no power, no guess or reading changes the cooling rate" (seed: u64) {
  var rng = random.new(seed), device = random_chain(edit rng, rng.between(1, 5))
  for edit part in device.parts { part.start_temperature = 150.0 * rng.float() - 50.0 }
  var tracker = Tracker(device)
  described = tracker.cooling_rate()
  for _ in 0..30 {
    tracker.report_power(0.0, until: tracker.now + any_gap(edit rng))
    off_by = F64(100.0).pow(rng.float()) * (rng.float() - 0.5)
    tracker.report_temperature(any_part(edit rng, device), 25.0 + off_by)
    expect tracker.cooling_rate() == described
  }
}

test "with too little power to measure, a sensor's error doesn't change the cooling rate" (
  seed: u64,
) {
  var rng = random.new(seed)
  device = random_chain(edit rng, rng.between(1, 5))
  var rig = modeled(device)
  offset = 2.0 * rng.float() - 1.0
  for _ in 0..30 {
    rig.run(rng.float(), any_gap(edit rng))
    rig.read(any_part(edit rng, device), off_by: offset + rng.float() - 0.5)
    expect rig.tracker.cooling_rate() == rig.real.cooling_rate()
  }
}

test "the cooling is measured once the last part is three of the model's doubts above the room" {
  model = each(0.5, 2.0)
  var rig = modeled(Device { ..motor(), doubts: Doubts { model } })
  doubts_above = each(2.9, 3.1)
  rig.run(doubts_above * model / 0.8, 8h)
  rig.read("housing", off_by: 0.5)
  expect (rig.tracker.cooling_rate() < 1.25) == (doubts_above > 3.0)
}

test "cooling that has failed is noticed, even where the data sheet's would be too good to measure" {
  var described = motor()
  described.parts[2].resistance = 0.05
  var rig = modeled(described, real: motor())
  rig.run_and_read(50.0, minutes: 60)
  expect rig.rating().is_near(56.25, 1.0)
}

test "a room that turns colder shows the cooling, as power would" {
  var real = motor()
  real.parts[2].resistance = 1.6
  var rig = modeled(motor(), real)
  rig.real.set_ambient(-5.0)
  rig.tracker.set_ambient(-5.0)
  for _ in 0..60 {
    rig.read("housing")
    rig.run(0.0, 1m)
  }

  expect rig.tracker.cooling_rate().is_near(0.625, 0.06)
}

// Reads the housing truly for a while, and returns the highest rating on the way.
fn Rig.highest_rating(edit self, watts: F64, gap: Duration) -> F64 {
  var highest = 0.0
  for _ in 0..40 {
    @run(watts, gap)
    @read("housing")
    highest = max(highest, @rating())
  }

  highest
}

test "taking back readings that were too hot doesn't raise the rating" {
  var rig = modeled(uncapped(motor())).settled()
  (glitches, gap) = each((1, 5m), (2, 1s), (2, 30s), (5, 30s))
  for _ in 0..glitches {
    rig.run(50.0, gap)
    rig.read("housing", off_by: 10.0)
  }

  expect 40.0 < rig.highest_rating(50.0, gap) < 56.5
}

test "a start that was guessed too warm doesn't raise the rating under load" {
  var rig = modeled(motor_at_its_limits(), real: motor())
  expect rig.highest_rating(30.0, gap: 30s).is_near(56.25, 0.25)
}

test "noise that reopens the cooling rate doesn't let it run high" {
  var rig = modeled(uncapped(motor())).settled(), rng = random.new(1)
  for _ in 0..4000 {
    rig.run(40.0, 1s)
    for part in motor().parts { rig.read(part.name, off_by: 0.5 * rng.normal()) }
    expect rig.tracker.cooling_rate() < 1.06 * 1.25
  }
}

// This looks at the harm, and knows nothing of how a reading is weighed.
fn expect_cooling_no_better_than_it_is(seed: u64) {
  var rng = random.new(seed)
  device = random_chain(edit rng, rng.between(1, 5))
  var guess = uncapped(device), real = copy device
  for edit part in guess.parts { part.start_temperature = 25.0 + F64(rng.below(2)) * 80.0 }
  real.parts[real.parts.size - 1].resistance *= F64(0.5).pow(rng.float())
  var rig = modeled(guess, real)
  for _ in 0..40 {
    if rng.chance(0.1) {
      rig.real.report_power(1000.0 * rng.float(), until: rig.real.now + 1s)
      rig.tracker.report_power(0.0, until: rig.real.now)
    }

    rig.run(60.0 * rng.float(), any_gap(edit rng))
    off_by = if rng.chance(0.2) { F64(100.0).pow(rng.float()) } else { 0.0 }
    rig.read(any_part(edit rng, device), off_by)
    expect rig.tracker.cooling_rate() < 1.0001 * rig.real.cooling_rate()
  }
}

test "if no reading is too cold, the cooling is never thought better than it is" (seed: u64) {
  expect_cooling_no_better_than_it_is(seed)
}

test "a cooling rate that glitches drove far down doesn't overshoot on its way back" {
  expect_cooling_no_better_than_it_is(each(10, 101, 11_534))
}

test "a room that has just warmed up isn't taken for good cooling" {
  var rig = modeled(uncapped(motor())).settled()
  rig.real.set_ambient(35.0)
  rig.tracker.set_ambient(35.0)
  rig.read("housing", off_by: 10.0)
  expect rig.highest_rating(40.0, gap: 5m).is_near(43.75, 0.1)
}

test "a night with a sensor that reads a degree low raises the rating by a tenth at most" {
  var rig = modeled(motor())
  rig.run_and_read(5.0, minutes: 8 * 60, off_by: -1.0)
  expect rig.tracker.cooling_rate() <= 1.375 and rig.rating() <= 61.9
}

test "one wrong first reading raises the rating by a tenth at most" {
  var rig = modeled(motor())
  rig.run(50.0, 8h)
  expect rig.tracker.report_temperature("housing", 30.0) == :counted
  expect rig.rating() <= 61.9
}

fn motor_with(doubts: Doubts) -> Device { Device { ..motor(), doubts } }

test "with a factor of 1, a low sensor never raises the rating" {
  var rig = modeled(motor_with(Doubts { max_cooling_improvement: 1.0 }))
  rig.run_and_read(5.0, minutes: 8 * 60, off_by: -1.0)
  expect rig.tracker.cooling_rate() <= 1.25 and rig.rating() <= 56.25
}

// Two hours of true readings, from a motor whose housing has another resistance than described.
fn misdescribed_motor(resistance: F64, watts: F64, doubts: Doubts = Doubts {}) -> Tracker {
  var real = motor()
  real.parts[2].resistance = resistance
  var rig = modeled(motor_with(doubts), real)
  rig.run_and_read(watts, minutes: 120)
  rig.tracker
}

test "readings still correct the temperatures when the cooling rate is at its ceiling" {
  tracker = misdescribed_motor(0.4, 50.0)
  expect tracker.cooling_rate() == 1.375 and 79.0 <= tracker.temperature("winding") <= 85.0
}

test "a cooling rate that's at its ceiling comes down within minutes when the cooling fails" {
  var rig = simulated(motor())
  rig.real.plant.resistances[2] = 0.4
  rig.run_and_read(50.0, minutes: 120)
  expect rig.tracker.cooling_rate() == 1.375

  rig.real.plant.resistances[2] = 1.6
  rig.run_and_read(50.0, minutes: 4)
  expect rig.tracker.cooling_rate() < 1.2
  rig.run_and_read(50.0, minutes: 2)
  expect rig.tracker.cooling_rate() < 0.75
}

test "better cooling is learned as far as the tighter of the two factors allows" {
  (max_cooling_improvement, max_cooling_factor, rate) =
    each((3.0, 20.0, 2.5), (1e300, 20.0, 2.5), (3.0, 1.6, 2.0), (1.6, 3.0, 2.0))
  tracker = misdescribed_motor(0.4, 50.0, Doubts { max_cooling_improvement, max_cooling_factor })
  expect tracker.cooling_rate().is_near(rate, 0.02 * rate)
}

test "the ceiling doesn't stop worse cooling from being learned" {
  expect misdescribed_motor(1.6, 25.0).cooling_rate().is_near(0.625, 0.02 * 0.625)
}

// This looks at the harm: what the real device is offered for ever, on a sensor's word alone.
test "whatever the sensors say, the cooling is at most a tenth better than described" (seed: u64) {
  var rng = random.new(seed)
  device = random_chain(edit rng, rng.between(1, 5))
  var rig = modeled(device)
  for _ in 0..30 {
    rig.run(60.0 * rng.float(), any_gap(edit rng))
    rig.read(any_part(edit rng, device), off_by: F64(100.0).pow(rng.float()) * (rng.float() - 0.8))
    expect rig.tracker.cooling_rate() <= rig.real.cooling_rate() * 1.1
  }

  rig.run(0.0, 1000h)
  expect rig.rating() <= rig.real.highest_power(forever) * 1.100001
}
