// Runs random devices through random days, and checks every answer by plain simulation.

import random
import ../burst { Burst, Device, Part, Tracker }
import ../reference { Plant }
import ../samples { granted }

// The simulation's own error, in degrees.
const tolerance = 0.005

// Each part's limit is near the temperature that 10 W would hold it at, so any of them can be the
// one that matters.
fn random_device(edit rng: random.Rng) -> Device {
  var parts = List<Part>(), to_ambient = 0.0
  for index in 0..rng.between(1, 4) {
    resistance = 0.5 + rng.float()
    to_ambient += resistance
    limit = 20.0 + 10.0 * to_ambient * (0.5 + 1.5 * rng.float())
    parts.insert(0, Part {
      name: "part {index}",
      capacity: 2.0 + 4.0 * rng.float(),
      resistance,
      limit,
    })
  }

  Device { parts, ambient: 20.0, idle_watts: 2.0 * rng.float() }
}

// The bursts are the test's own record of what was granted.
type Day { device: Device, tracker: Tracker, bursts: List<Burst> }

// The most by which any part is over its limit from one more burst's start onward. It starts from
// the temperatures and the cooling rate that the tracker reports.
fn Day.worst_excess(self, extra: Burst) -> F64 {
  parts = @device.parts
  var plant = Plant {
    capacities: parts.map(part => part.capacity),
    resistances: parts.map(part => part.resistance),
    rises: parts.map(part => @tracker.temperature(part.name) - 20.0),
  }

  plant.resistances[parts.size - 1] = 1.0 / @tracker.cooling_rate()
  bursts = @bursts + [extra]
  var edges = bursts.flat_map(burst => [burst.start, burst.start + burst.duration])
  edges.push((edges.max() else 0s) + 30s)

  // In the long run, only the idle power is left.
  var worst = -1000.0, time = @tracker.now
  for i, part in parts {
    settled = @device.idle_watts * plant.resistances[i..].sum()
    worst = max(worst, 20.0 + settled - part.limit)
  }

  loop {
    if time >= extra.start {
      for i, part in parts { worst = max(worst, 20.0 + plant.rises[i] - part.limit) }
    }

    next_edge = edges.filter(edge => edge > time).min() else return worst
    step = min(next_edge - time, 25ms)
    running = bursts.filter(burst => burst.start <= time < burst.start + burst.duration)
    plant.step(@device.idle_watts + running.sum(burst => burst.watts), step.float_seconds())
    time += step
  }
}

fn Day.check_request(edit self, burst: Burst) {
  excess = @worst_excess(burst)
  match @tracker.request(burst.watts, burst.duration, burst.start) {
    :granted(_) => {
      expect excess < tolerance
      @bursts.push(burst)
    }
    :refused(refusal) => {
      expect excess > -tolerance

      // No earlier start fits, of those that we try.
      searched = (refusal.fits_at else burst.start + 1m) - burst.start
      for sixth in 1..=6 {
        expect @worst_excess(Burst { ..burst, start: burst.start + searched * sixth / 6 })
          > -tolerance
      }

      if refusal.fits_at is some(start) { @take_offer(Burst { ..burst, start }) }
    }
  }
}

fn Day.take_offer(edit self, burst: Burst) {
  expect @worst_excess(burst) < tolerance
  _ = granted(@tracker.request(burst.watts, burst.duration, burst.start))
  @bursts.push(burst)
}

// An offer of nothing, or of anything else, has to leave no room over.
fn Day.check_offer(edit self, burst: Burst) {
  expect @worst_excess(burst) > -tolerance
  if burst.watts > 0.0 and burst.duration > 0s { @take_offer(burst) }
}

test "every answer agrees with a plain simulation" (seed: u64) {
  set_time_limit(120s)
  var rng = random.new(seed)
  device = random_device(edit rng)
  var day = Day { tracker: Tracker(device), device, bursts: [] }
  for _ in 0..8 {
    watts = 25.0 + 20.0 * rng.float() - 20.0 * rng.float()
    duration = rng.between(1, 4000) * 1ms
    start = day.tracker.now + rng.below(3) * rng.below(10_000) * 1ms
    match rng.below(8) {
      0 => day.tracker.report_power(watts / 2.0, until: day.tracker.now + duration)
      1 => {
        part = day.device.parts[rng.below(day.device.parts.size)].name
        day.tracker.report_temperature(part, day.tracker.temperature(part) + rng.normal())
      }
      2 => if day.tracker.grants().first() is some(oldest) {
        day.tracker.cancel(oldest.id)
        day.bursts.remove(0)
      }
      3 => day.check_offer(Burst {
        watts: day.tracker.highest_power(duration, start),
        start,
        duration,
      })
      4 => {
        longest = day.tracker.longest_duration(watts, start)
        if longest < 1m { day.check_offer(Burst { watts, start, duration: longest }) }
      }
      else => day.check_request(Burst { watts, start, duration })
    }

    expect day.tracker.grants().map(grant => grant.burst) == day.bursts
  }
}
