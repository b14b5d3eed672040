// Readings that are wrong: which ones are set aside, which count, and what the caller is told.

import random
import ../burst { Device, Doubts, Tracker, Verdict, forever }
import ./rig { Rig, Simulation, simulated }
import ../samples { any_gap, any_part, block, motor, random_chain, uncapped }

fn settled_rig() -> Rig<Simulation> { simulated(uncapped(motor())).settled() }

fn answers(tracker: Tracker) -> List<F64> {
  [tracker.cooling_rate(), tracker.highest_power(10s), tracker.highest_power(forever)]
    + motor().parts.map(part => tracker.temperature(part.name))
    + motor().parts.map(part => tracker.uncertainty(part.name))
}

fn Rig.expect_set_aside(edit self, part: Str, degrees: F64) {
  before = answers(@tracker)
  expect @tracker.report_temperature(part, degrees) == :set_aside
  expect answers(@tracker) == before
}

test "one wild cold reading changes nothing, however long the sensor was quiet" {
  var rig = settled_rig()
  rig.run(50.0, each(30s, 1h, 8h, 48h), reports: each(1, 100))
  rig.expect_set_aside("housing", each(-127.0, 0.0, 25.0, 50.0, 60.0))
  expect rig.tracker.highest_power(forever).is_near(56.25, 0.01)
}

test "a reading that's only a little cold is believed at once" {
  var rig = settled_rig()
  rig.run(50.0, 8h)
  rig.tracker.report_temperature("housing", 62.0)
  expect rig.tracker.temperature("housing").is_near(62.0, 0.1)
}

test "the caller is told what became of each reading" {
  var rig = settled_rig()
  readings: List<(F64, Verdict)> = [
    (64.0, :counted),
    (40.0, :set_aside),
    (40.0, :backed_up),
    (65.0, :counted),
    (200.0, :counted),
  ]

  for (degrees, verdict) in readings {
    rig.run(50.0, 1m)
    before = rig.tracker.temperature("housing")
    expect rig.tracker.report_temperature("housing", degrees) == verdict
    expect (rig.tracker.temperature("housing") == before) == (verdict == :set_aside)
  }
}

test "a reading is wild beyond three deviations of the sensor and the model together" {
  (error, model) = each((3.0, 4.0), (4.0, 3.0))
  var device = Device { ..block(), doubts: Doubts { start_temperature: 0.0, model } }
  start = each(20.0, -20.0)
  device.parts[0].start_temperature = start
  var tracker = Tracker(device)
  shortfall = each(14.9, 15.1)
  tracker.report_temperature("block", start - shortfall, error)
  expect (tracker.temperature("block") == start) == (shortfall > 15.0)
}

test "a night of idle readings doesn't wear down what was learned" {
  var rig = settled_rig()
  for _ in 0..24 {
    rig.run(0.0, 1h)
    rig.read("housing")
  }

  rig.run(50.0, 1h)
  rig.expect_set_aside("housing", 25.0)
}

test "a model that has never been read still knows that nothing is colder than the room" {
  var rig = simulated(motor())
  rig.run(50.0, 1h)
  rig.expect_set_aside("housing", each(0.0, 20.0))
}

test "the first reading corrects a start temperature that was guessed too warm" {
  var tracker = Tracker(motor())
  tracker.report_temperature("housing", 5.0)
  expect tracker.temperature("housing").is_near(5.0, 0.1)
}

test "glitches don't back each other up across sensors, or across a true reading" {
  var rig = settled_rig()
  for _ in 0..2 {
    rig.run(50.0, 8h)
    degrees = each(0.0, 40.0)
    for part in motor().parts { rig.expect_set_aside(part.name, degrees) }
    for part in motor().parts { rig.read(part.name) }
  }
}

test "a true reading at rest clears a glitch that was colder than the room" {
  var rig = settled_rig()
  rig.expect_set_aside("housing", 0.0)
  rig.run(0.0, 8h)
  rig.read("housing")
  rig.run(50.0, 8h)
  rig.expect_set_aside("housing", 0.0)
}

test "a true reading under a lighter load clears a glitch that was warmer than it" {
  var rig = settled_rig()
  rig.expect_set_aside("housing", 55.0)
  rig.run(20.0, 2h)
  rig.read("housing")
  rig.run(50.0, 8h)
  rig.expect_set_aside("housing", 0.0)
}

test "two wild readings in a row count for less the further off they are" {
  drops = [55.0, 40.0, 25.0].map(degrees => {
    var rig = settled_rig()
    for _ in 0..2 { rig.tracker.report_temperature("housing", degrees) }
    -rig.error("winding")
  })

  expect 0.5 > drops[0] > drops[1] > drops[2] > 0.0
}

test "two cold readings count only as far as the milder one" {
  var rig = settled_rig()
  rig.run(50.0, 8h)
  (first, second) = each((58.0, 25.0), (25.0, 58.0))
  rig.expect_set_aside("housing", first)
  rig.tracker.report_temperature("housing", second)
  expect rig.tracker.temperature("housing").is_near(58.0, 0.1)
}

test "better cooling is learned from the second reading, which then backs up no glitch" {
  var rig = settled_rig()
  rig.real.plant.resistances[2] = 0.5
  for _ in 0..2 {
    rig.run(50.0, 2h)
    rig.read("housing")
  }

  expect rig.error("winding").abs() < 0.5
  rig.run(50.0, 8h)
  rig.expect_set_aside("housing", 25.0)
}

test "better cooling is learned from a sensor that's only read before and after each run" {
  var rig = settled_rig()
  rig.real.plant.resistances[2] = 0.5
  for _ in 0..4 {
    rig.run(0.0, 8h)
    rig.read("housing")
    rig.run(50.0, 2h)
    rig.read("housing")
  }

  expect rig.error("winding").abs() < 0.5 and rig.tracker.cooling_rate().is_near(2.0, 0.05)
}

test "worse cooling is believed from the first reading, however long the sensor was quiet" {
  var rig = settled_rig()
  rig.real.plant.resistances[2] = 1.2
  rig.run(50.0, each(1h, 8h))
  rig.read("housing")
  expect rig.error("winding").abs() < 1.0 and rig.tracker.highest_power(forever) < 38.0
}

test "one true reading takes back a hot glitch, but the chance to do so passes" {
  var rig = settled_rig()
  rig.tracker.report_temperature("housing", 200.0)
  if each(true, false) {
    rig.run(50.0, each(1us, 1m))
    rig.tracker.report_temperature("housing", each(64.0, 65.0, 66.0))
    expect rig.error("winding").abs() < 3.0
  } else {
    rig.run(50.0, 8h)
  }

  rig.expect_set_aside("housing", 25.0)
}

test "a hot glitch opens no door for a cold one" {
  var rig = settled_rig()
  (hot, cold) = each((70.0, 55.0), (200.0, 25.0))
  rig.tracker.report_temperature("housing", hot)
  rig.run(50.0, each(0s, 1us))
  rig.expect_set_aside("housing", cold)
}

fn Rig.read_housing_each_second(edit self, readings: [F64]) {
  for degrees in readings {
    @run(50.0, 1s)
    @tracker.report_temperature("housing", degrees)
  }
}

test "taking back a hot glitch doesn't make a cold one believed" {
  var rig = simulated(motor())
  rig.run_and_read(50.0, minutes: 120)
  rig.read_housing_each_second([85.0, 45.0, 45.0])
  expect rig.tracker.temperature("winding").is_near(100.0, 1.0)
}

test "cold glitches do no more harm after a hot one than they would alone" (seed: u64) {
  var rng = random.new(seed), alone = settled_rig()
  var after_hot = copy alone
  (hot, cold) = (70.0 + 100.0 * rng.float(), 25.0 + 30.0 * rng.float())
  alone.read_housing_each_second([cold, cold])
  after_hot.read_housing_each_second([hot, cold, cold])
  expect after_hot.error("winding") > alone.error("winding") - 1.0
}

// This looks at the harm, and knows nothing of which readings count as wild.
test "after true readings, no one reading leaves the winding much cooler than it is" (seed: u64) {
  var rng = random.new(seed), rig = simulated(uncapped(motor()))
  rig.real.plant.resistances[2] = 0.5 + 0.5 * rng.float()
  sensor = any_part(edit rng, motor())
  for _ in 0..12 {
    rig.run(30.0 + 20.0 * rng.float(), rng.between(10, 60) * 1m)
    rig.read(sensor)
  }

  rig.run(50.0 * rng.float(), rng.between(1, 600) * 1m, reports: rng.between(1, 50))
  rig.read(sensor, off_by: -F64(200.0).pow(rng.float()))
  expect rig.error("winding") > -5.0
}

test "an unplugged sensor is set aside for as long as it's unplugged" {
  var rig = simulated(motor())
  rig.run_and_read(50.0, minutes: 60)
  var unread = copy rig
  degrees = each(-127.0, 0.0)
  for _ in 0..60 {
    rig.run(50.0, 1m)
    unread.run(50.0, 1m)
    expect rig.tracker.report_temperature("housing", degrees) == :set_aside
  }

  expect answers(rig.tracker) == answers(unread.tracker)
}

test "an impossible reading neither backs up a wild one nor cancels it" {
  var rig = simulated(motor())
  rig.run_and_read(50.0, minutes: 60)
  verdicts = [-127.0, 26.0, -127.0, 26.0, 65.0].map(degrees => {
    rig.run(50.0, 1m)
    rig.tracker.report_temperature("housing", degrees)
  })

  expect verdicts == [:set_aside, :set_aside, :set_aside, :backed_up, :counted]
}

test "a wild reading is impossible beyond three deviations under the room and every part" {
  (error, model) = each((3.0, 4.0), (4.0, 3.0))
  var device = Device { ..motor(), doubts: Doubts { start_temperature: 0.0, model, cooling: 0.0 } }
  (winding, coldest) = each((60.0, 25.0), (5.0, 5.0))
  for edit part in device.parts { part.start_temperature = 60.0 }
  device.parts[0].start_temperature = winding
  var tracker = Tracker(device)
  under = each(14.9, 15.1)
  expect tracker.report_temperature("housing", coldest - under, error) == :set_aside
  expect tracker.report_temperature("housing", coldest - under, error)
    == if under > 15.0 { :set_aside } else { :backed_up }
}

test "a sensor that's unplugged just after a hot reading doesn't take it back" {
  var rig = simulated(motor())
  rig.tracker.report_temperature("housing", 65.0)
  for _ in 0..3 { rig.expect_set_aside("housing", each(-127.0, 0.0, 15.0)) }
}

// Twins get the same day, with true readings and glitches, but one has a bad wire as well. They're
// compared all day, so a bad reading mustn't change what's made of a later one either.
fn expect_impossible_readings_to_leave_no_trace(seed: u64) {
  var rng = random.new(seed)
  doubts = Doubts { start_temperature: F64(rng.below(2)) * 10.0, model: 2.0 * rng.float() }
  device = Device { ..motor(), doubts }
  var real = Tracker(device), sound = Tracker(device), loose = Tracker(device)
  for _ in 0..12 {
    for _ in 0..rng.below(4) {
      error = 0.1 + 2.0 * rng.float()

      // The guess at the start may be too warm, and then a reading that's as much colder isn't
      // wild.
      coldest = 25.0 - 3.0 * (error.hypot(doubts.model) + doubts.start_temperature)
      degrees = coldest - 0.01 * F64(10_000.0).pow(rng.float())
      name = any_part(edit rng, device)
      expect loose.report_temperature(name, degrees, error) == :set_aside
    }

    if rng.chance(0.5) {
      (watts, until) = (60.0 * rng.float(), real.now + any_gap(edit rng))
      real.report_power(watts, until)
      sound.report_power(watts, until)
      loose.report_power(watts, until)
    }

    name = any_part(edit rng, device)
    degrees = if rng.chance(0.5) { real.temperature(name) } else { 25.0 + 100.0 * rng.float() }
    expect loose.report_temperature(name, degrees) == sound.report_temperature(name, degrees)
    expect answers(loose) == answers(sound)
  }
}

test "readings that are colder than anything around leave no trace" (seed: u64) {
  expect_impossible_readings_to_leave_no_trace(seed)
}

test "that holds after another sensor has cooled a part that read hot" {
  expect_impossible_readings_to_leave_no_trace(9_744_750_708_552_192_107)
}

// Reads a motor at rest each second for ten minutes, and returns the last second with a warning.
fn last_warning_after_glitch(sensors: [Text], glitch_seconds: [Int]) -> Int {
  var tracker = Tracker(motor()), last = 0
  for second in 1..=600 {
    tracker.report_power(0.0, until: second * 1s)
    degrees = if glitch_seconds.has(second) { 150.0 } else { 25.0 }
    for part in sensors {
      verdict = tracker.report_temperature(part, degrees)
      expect verdict != :counted or tracker.temperature(part) <= degrees + 10.0
    }

    if tracker.next_overheat() is not none { last = second }
  }

  last
}

test "after a short glitch, true readings that are ignored aren't reported as counted" {
  expect last_warning_after_glitch(["housing"], [11]) == 11
  expect last_warning_after_glitch(["housing"], [11, 12]) < 420
  expect last_warning_after_glitch(["winding", "housing"], [10]) < 300
}

// This looks at the harm, and knows nothing of how a reading is judged or weighed.
test "a reading that's reported as counted leaves its part at most 10 degrees above it" (
  seed: u64,
) {
  var rng = random.new(seed), device = random_chain(edit rng, rng.between(1, 4))
  if rng.chance(0.3) {
    for edit part in device.parts { part.start_temperature = 25.0 + 100.0 * rng.float() }
  }

  var tracker = Tracker(device)
  for _ in 0..40 {
    elapsed = rng.below(2) * any_gap(edit rng)
    tracker.report_power(F64(rng.below(2)) * 60.0 * rng.float(), until: tracker.now + elapsed)
    name = any_part(edit rng, device)
    degrees = 20.0 + F64(150.0).pow(rng.float())
    if tracker.report_temperature(name, degrees) == :counted {
      expect tracker.temperature(name) <= degrees + 10.0
    }
  }
}
