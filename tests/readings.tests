import random
import ../burst { Device, Doubts, Tracker, forever }
import ./rig { Rig, Simulation, simulated }
import ../samples { any_gap, any_part, block, motor, uncapped }

// The real motor's cooling may differ from the description.
fn motor_rig(cooling_rate: F64 = 1.25) -> Rig<Simulation> {
  var rig = simulated(uncapped(motor()), step: 6s)
  rig.real.plant.resistances[2] = 1.0 / cooling_rate
  rig
}

// Runs at random powers, and reads a noisy sensor every 30 seconds.
fn Rig.run_at_random(edit self, edit rng: random.Rng, minutes: Int, sensor: Str = "housing") {
  for _ in 0..2 * minutes {
    @run(80.0 * rng.float(), 30s)
    @read(sensor, off_by: 0.5 * rng.normal())
  }
}

test "one sensor is enough to learn the cooling rate and the hidden temperatures" {
  cooling_rate = each(0.4, 1.25, 3.0)
  var rig = motor_rig(cooling_rate), rng = random.new(each(1, 2))
  rig.run_at_random(edit rng, minutes: 40, sensor: each("winding", "housing"))
  expect rig.tracker.cooling_rate().is_near(cooling_rate, 0.1 * cooling_rate)
  for part in motor().parts { expect rig.error(part.name).abs() < 1.0 }
}

test "a motor that started hot is found out by the first reading" {
  var rig = motor_rig(), rng = random.new(1)
  rig.real.plant.rises = [75.0, 50.0, 40.0]
  rig.run_at_random(edit rng, minutes: 1)
  expect rig.error("winding").abs() < 3.0
  expect rig.tracker.cooling_rate().is_near(1.25, 0.25)
}

test "a motor that was warmed from outside is thought too hot, but not for long" {
  var rig = motor_rig(), rng = random.new(1)
  rig.real.plant.rises = [50.0, 50.0, 50.0]
  rig.run_at_random(edit rng, minutes: 1)
  expect rig.error("winding") > 0.0 and rig.tracker.cooling_rate().is_near(1.25, 0.25)
  rig.run_at_random(edit rng, minutes: 1)
  expect rig.error("winding").abs() < 3.0
}

test "a fan that stops is noticed within minutes, and so is its repair" {
  var rig = motor_rig(), rng = random.new(each(1, 2, 3))
  rig.run_at_random(edit rng, minutes: 30)
  rig.real.plant.resistances[2] = 3.0
  rig.run_at_random(edit rng, minutes: 6)
  expect rig.tracker.cooling_rate() < 0.5 and rig.error("winding").abs() < 1.5
  rig.real.plant.resistances[2] = 0.8
  rig.run_at_random(edit rng, minutes: 40)
  expect rig.tracker.cooling_rate().is_near(1.25, 0.1) and rig.error("winding").abs() < 1.5
}

test "one wild cold reading barely moves the model" {
  var rig = motor_rig(), rng = random.new(1)
  rig.run_at_random(edit rng, minutes: 30)
  before = copy rig.tracker
  rig.tracker.report_temperature("housing", each(0.0, -127.0))
  expect rig.tracker.temperature("winding").is_near(before.temperature("winding"), 0.1)
  expect rig.tracker.cooling_rate().is_near(before.cooling_rate(), 0.01)
}

test "a hot glitch is believed, and the next reading takes it back" {
  var rig = motor_rig(), rng = random.new(1)
  rig.run_at_random(edit rng, minutes: 30)
  rig.tracker.report_temperature("housing", 200.0)
  expect rig.tracker.temperature("housing") > 199.0 and rig.tracker.temperature("winding") > 199.0
  rig.run_at_random(edit rng, minutes: 1)
  expect rig.error("winding").abs() < 1.0 and rig.tracker.cooling_rate().is_near(1.25, 0.15)
}

test "a loose wire that reads too hot and then too cold doesn't leave the model cold" {
  var rig = motor_rig(), rng = random.new(1)
  rig.run_at_random(edit rng, minutes: 30)
  rig.tracker.report_temperature("housing", 200.0)
  rig.tracker.report_temperature("housing", each(0.0, -127.0))
  expect rig.error("winding") > 0.0
}

test "a large correction doesn't leave a hidden part colder than anything around it" {
  var tracker = Tracker(motor())
  tracker.report_power(200.0, until: 1h)
  tracker.report_temperature("winding", 100.0)
  expect tracker.temperature("winding") < 101.0 and tracker.temperature("housing") >= 25.0
}

test "a winding that reads hot while warming up doesn't raise the rating" {
  var tracker = Tracker(motor())
  tracker.report_power(76.5, until: 158s)
  tracker.report_temperature("housing", 36.3)
  before = copy tracker
  tracker.report_temperature("winding", before.temperature("winding") + each(2.0, 3.5, 4.0))
  expect tracker.highest_power(forever) <= before.highest_power(forever)
}

test "a hot reading warms its part, cools none, and never improves the cooling" (seed: u64) {
  var rng = random.new(seed), tracker = Tracker(motor())
  for _ in 0..12 {
    elapsed = any_gap(edit rng, 30_000s)
    tracker.report_power(80.0 * rng.float() * F64(rng.below(2)), until: tracker.now + elapsed)
    before = copy tracker
    name = any_part(edit rng, motor())
    surprise = 2.0 * rng.normal()
    tracker.report_temperature(name, before.temperature(name) + surprise)
    if surprise < 0.001 { continue }
    expect tracker.temperature(name) > before.temperature(name)
    expect tracker.cooling_rate() <= before.cooling_rate()
    for part in motor().parts {
      expect tracker.temperature(part.name) >= before.temperature(part.name)
    }
  }
}

// Now and then, noise alone reads hot enough to reopen the question of the cooling rate, which then
// wanders for a few minutes. So this takes the median of the last quarter of an hour.
fn expect_learning_from_three_sensors(seed: u64) {
  cooling_rate = [0.6, 1.25, 2.5][Int(seed % 3)]
  var rig = motor_rig(cooling_rate), rng = random.new(seed), rates = List<F64>()
  for minute in 0..60 {
    rig.run_at_random(edit rng, minutes: 1, sensor: motor().parts[minute % 3].name)
    if minute >= 45 { rates.push(rig.tracker.cooling_rate()) }
  }

  expect rates.sorted_by(rate => rate)[7].is_near(cooling_rate, 0.1 * cooling_rate)
  for part in motor().parts { expect rig.error(part.name).abs() < 1.5 }
}

test "several noisy sensors, read in turn, lead to the true cooling rate" (seed: u64) {
  expect_learning_from_three_sensors(seed)
}

test "noise that reopens the cooling rate near the end doesn't undo what was learned" {
  expect_learning_from_three_sensors(5382)
}

type Percent = Int where 0 <= it <= 100
type Report = power(u16, u16) | absurd_power | reading(u8, Percent) | long_wait

test "whatever came before, a part is never left much cooler than it just read" (
  reports: List<Report>,
) {
  var tracker = Tracker(uncapped(motor()))
  for report in reports {
    match report {
      :power(watts, ms) => tracker.report_power(F64(watts), until: tracker.now + Int(ms) * 1ms)
      :absurd_power => tracker.report_power(1e12, until: tracker.now + 1h)
      :long_wait => tracker.report_power(0.0, until: tracker.now + 1000h)
      :reading(pick, percent) => {
        part = motor().parts[Int(pick) % 3].name
        degrees = 5.0 * F64(percent) - 200.0
        tracker.report_temperature(part, degrees, error: 0.5)
        expect tracker.temperature(part) >= degrees - 1.501
      }
    }

    expect 1.25 / 20.001 <= tracker.cooling_rate() <= 1.25 * 20.001
    expect tracker.temperature("winding").is_finite() and tracker.uncertainty("winding").is_finite()
  }
}

test "uncertainty shrinks with a reading, and grows back without one" {
  var tracker = Tracker(block())
  expect tracker.uncertainty("block").is_near(F64(101.0).sqrt(), 1e-9)
  tracker.report_temperature("block", 20.0, error: 0.1)
  expect tracker.uncertainty("block").is_near(0.1, 0.001)
  tracker.report_power(0.0, until: 1h)
  expect tracker.uncertainty("block").is_near(1.0, 1e-6)
}

test "each part has its own uncertainty" {
  (part, to_ambient) = each(("winding", 1.5), ("stator", 1.0), ("housing", 0.8))
  var tracker = Tracker(motor())

  // The model's doubt of one degree is shared out along the resistances.
  model_variance = to_ambient / 1.5
  expect tracker.uncertainty(part).is_near((100.0 + model_variance).sqrt(), 1e-9)
  tracker.report_power(0.0, until: 24h)
  expect tracker.uncertainty(part).is_near(model_variance.sqrt(), 1e-9)

  // Every part shares the housing's rise of 4 degrees, which is in doubt by half.
  tracker.report_power(5.0, until: 48h)
  expect tracker.uncertainty(part).is_near((model_variance + 4.0).sqrt(), 1e-3)
}

test "a reading pins down the part that was read, and the others less" {
  read_part = each("winding", "stator", "housing")
  var tracker = Tracker(motor())
  tracker.report_temperature(read_part, 25.0, error: 0.01)
  for part in motor().parts {
    uncertainty = tracker.uncertainty(part.name)
    expect if part.name == read_part { uncertainty <= 0.01 } else { 0.3 < uncertainty < 1.0 }
  }

  expect tracker.uncertainty("fan") fails :unknown_part("fan")
}

test "the cooling rate can be fixed" {
  var tracker = Tracker(Device { ..block(), doubts: Doubts { cooling: 0.0 } })
  tracker.report_power(30.0, until: 1h)
  tracker.report_temperature("block", 95.0)
  expect tracker.cooling_rate() == 0.5
}

test "a reading is weighed by its sensor's error, in any room" {
  var tracker = Tracker(block())
  tracker.set_ambient(each(-10.0, 20.0, 45.0))
  (surprise, error) = (each(-10.0, 10.0), each(0.5, 10.0))
  tracker.report_temperature("block", 20.0 + surprise, error)
  expect tracker.temperature("block")
    .is_near(20.0 + surprise * 101.0 / (101.0 + error * error), 1e-9)
}

test "the doubts that were given are the ones that count" {
  doubts = Doubts { start_temperature: 4.0, model: 3.0, cooling: 2.0, max_cooling_factor: 2.0 }
  var tracker = Tracker(uncapped(Device { ..block(), doubts }))
  expect tracker.uncertainty("block").is_near(5.0, 1e-9)
  (degrees, furthest) = each((21.0, 1.0), (95.0, 0.25))
  for hour in 1..=2 {
    tracker.report_power(10.0, until: hour * 1h)
    tracker.report_temperature("block", degrees)
  }

  expect tracker.cooling_rate().is_near(furthest, 1e-9)
}

test "a correction may take a hidden part below the reading, and leaves a colder one cold" {
  var hot = Tracker(motor())
  hot.report_power(50.0, until: 1h)
  hot.report_temperature("winding", 90.0)
  expect hot.temperature("housing").is_near(55.0, 0.5)

  var device = motor()
  device.parts[0].start_temperature = -20.0
  var chilled = Tracker(device)
  chilled.report_temperature("housing", 25.0)
  expect chilled.temperature("winding") == -20.0
}

test "a bad reading or doubt is refused" {
  var tracker = Tracker(block())
  bad = each(-500.0, F64.nan(), F64.infinity())
  expect tracker.report_temperature("block", bad) fails :out_of_range("reading")
  expect tracker.report_temperature("block", 20.0, error: bad) fails :out_of_range("sensor's error")
  expect tracker.report_temperature("block", 20.0, error: 0.0) fails :out_of_range("sensor's error")
  expect tracker.report_temperature("fan", 20.0) fails :unknown_part("fan")
  for doubts in [
    Doubts { start_temperature: bad },
    Doubts { model: bad },
    Doubts { cooling: bad },
    Doubts { max_cooling_factor: bad },
    Doubts { max_cooling_improvement: bad },
    Doubts { max_cooling_improvement: 0.9 },
  ] {
    expect Tracker(Device { ..block(), doubts }) fails :out_of_range(_)
  }
}
