// Devices and helpers that several test files use.
//
// Some tests pin a seed that once found a bug. To keep their inputs, don't change what a random
// helper draws, or in which order.

import random
import ./burst { Answer, Burst, Device, Doubts, GrantId, Part, Series, Step, Tracker, endless }

// A single store, whose answers can be worked out by hand. Its time constant is 100 s, and it can
// give off 40 W for ever.
pub fn block() -> Device {
  Device {
    parts: [Part { name: "block", capacity: 50.0, resistance: 2.0, limit: 100.0 }],
    ambient: 20.0,
  }
}

pub fn motor() -> Device {
  Device {
    parts: [
      Part { name: "winding", capacity: 40.0, resistance: 0.5, limit: 130.0 },
      Part { name: "stator", capacity: 200.0, resistance: 0.2, limit: 110.0 },
      Part { name: "housing", capacity: 400.0, resistance: 0.8, limit: 70.0 },
    ],
    ambient: 25.0,
  }
}

// Has start temperatures for the winding, the stator and the housing, which are at 100, 75 and 65
// when steady at 50 W.
pub fn guessed_motor(guesses: [F64]) -> Device {
  var device = motor()
  for index, guess in guesses { device.parts[index].start_temperature = guess }
  device
}

// Lets the cooling be found far better than described, so that the default ceiling neither stops a
// test from learning it nor hides a rate that runs high.
pub fn uncapped(take device: Device) -> Device {
  Device { ..device, doubts: Doubts { ..device.doubts, max_cooling_improvement: 20.0 } }
}

// Something like a motor, with limits that are out of the way. Its last part rises by at least half
// a degree for each watt, and its longest time constant is from 2 to 40 minutes.
pub fn random_chain(edit rng: random.Rng, size: Size) -> Device {
  parts = List.filled_by(size, index => Part {
    name: "part {index}",
    capacity: 400.0 * F64(index + 1) / F64(size) * (0.6 + 0.4 * rng.float()),
    resistance: 0.5 * rng.float() + if index + 1 == size { 0.5 } else { 0.05 },
    limit: 1000.0,
  })

  Device { parts, ambient: 25.0 }
}

pub fn any_part(edit rng: random.Rng, device: Device) -> Text {
  device.parts[rng.below(device.parts.size)].name
}

// Whole seconds, with each order of magnitude up to the longest as likely as any other.
pub fn any_gap(edit rng: random.Rng, longest: Duration = 3000s) -> Duration {
  Int(longest.float_seconds().pow(rng.float())) * 1s
}

pub fn granted(answer: Answer) -> GrantId {
  :granted(id) = answer else panic("the burst was refused")
  id
}

// One step of 20 s and a rest of 100 s, from time 0.
pub fn job(watts: F64, repeats: Int = endless) -> Series {
  Series { steps: [Step { watts, duration: 20s }], rest: 100s, repeats, start: 0s }
}

// Each pulse warms the block by 30 of the 80 degrees that it has room for.
pub fn block_pulses(delay: Duration, period: Duration, start: Duration) -> Series {
  steps = [Step { watts: 0.0, duration: delay }, Step { watts: 158.0, duration: 10s }]
  Series { steps, rest: period - delay - 10s, repeats: endless, start }
}

// Up to twelve repeats of up to three steps. Some steps are 0 W, and some rests are 0 s.
pub fn random_series(edit rng: random.Rng, period: Duration, most_watts: F64) -> Series {
  var steps = List<Step>(), rest = period
  for _ in 0..rng.between(1, 3) {
    duration = if rng.chance(0.1) { rest } else { rest * rng.between(1, 50) / 100 }
    watts = if rng.chance(0.2) { 0.0 } else { most_watts * rng.float() }
    if duration > 0s { steps.push(Step { watts, duration }) }
    rest -= duration
  }

  if steps.all(step => step.watts == 0.0) { steps[0].watts = most_watts }
  Series { steps, rest, repeats: rng.between(1, 12), start: period * rng.below(500) / 100 }
}

// Each step of each repeat.
pub fn bursts_of(series: Series) -> List<Burst> {
  var bursts = List<Burst>(), start = series.start
  for _ in 0..series.repeats {
    for step in series.steps {
      bursts.push(Burst { watts: step.watts, start, duration: step.duration })
      start += step.duration
    }

    start += series.rest
  }

  bursts
}

pub fn request(edit tracker: Tracker, series: Series) -> Answer {
  tracker.request_series(series.steps, series.rest, series.repeats, series.start)
}

pub fn would_grant(tracker: Tracker, watts: F64, duration: Duration, start: Duration) -> Bool {
  var trial = copy tracker
  trial.request(watts, duration, start) is :granted(_)
}

pub fn would_grant_series(tracker: Tracker, series: Series) -> Bool {
  var trial = copy tracker
  request(edit trial, series) is :granted(_)
}
