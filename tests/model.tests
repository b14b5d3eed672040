// Runs random devices through random days, and checks every answer by plain simulation.

import random
import ../burst { Burst, Device, Grant, Part, Series, Tracker, forever }
import ../reference { Plant }
import ./rig { plant_of }
import ../samples { bursts_of, granted, random_series, request }

// The simulation's own error, in degrees.
const tolerance = 0.005

// Every series has this period, since mixed ones aren't judged exactly.
const period = 3s

// Each part's limit is near the temperature that 10 W would hold it at, so any of them can be the
// one that matters.
fn random_device(edit rng: random.Rng) -> Device {
  var parts = List<Part>(), to_ambient = 0.0
  for index in 0..rng.between(1, 4) {
    resistance = 0.5 + rng.float()
    to_ambient += resistance
    limit = 20.0 + 10.0 * to_ambient * (0.5 + 1.5 * rng.float())
    parts.insert(0, Part {
      name: "part {index}",
      capacity: 2.0 + 4.0 * rng.float(),
      resistance,
      limit,
    })
  }

  Device { parts, ambient: 20.0, idle_watts: 2.0 * rng.float() }
}

// All but the tracker are the test's own record of the day. The plant only copies the tracker after
// a reading, since it has no filter of its own.
type Day {
  tracker: Tracker,
  device: Device,
  plant: Plant,
  grants: List<Grant>,
  series: Map<Int, Series>,
}

fn Day.new(device: Device) -> Day {
  Day { tracker: Tracker(device), device, plant: plant_of(device), grants: [], series: Map() }
}

// A series counts just as its steps would if each were a single burst.
fn Day.bursts(self) -> List<Burst> {
  @grants.flat_map(grant => if @series.get(grant.id.number) is some(series) {
    bursts_of(series)
  } else {
    [grant.burst]
  })
}

fn Day.excess(self, part: Size, rise: F64) -> F64 {
  @device.ambient + rise - @device.parts[part].limit
}

fn Day.watts_at(self, bursts: [Burst], time: Duration) -> F64 {
  running = bursts.filter(burst => burst.start <= time < burst.start + burst.duration)
  @device.idle_watts + running.sum(burst => burst.watts)
}

// The rises at the end of a simulation, and the most by which each part was over its limit.
data Outcome { rises: List<F64>, excesses: List<F64> }

// Simulates some bursts up to a time, which may be forever, and watches the parts from `from` on.
fn Day.run(self, bursts: [Burst], from: Duration, until: Duration) -> Outcome {
  edges = bursts.flat_map(burst => [burst.start, burst.start + burst.duration]) + [from, until]
  var plant = copy @plant, excesses = @plant.rises.map(_ => -1000.0), time = @tracker.now
  loop {
    if time >= from {
      for part, rise in plant.rises { excesses[part] = max(excesses[part], @excess(part, rise)) }
    }

    if time == until { return Outcome { rises: plant.rises, excesses } }
    next_edge = edges.filter(edge => edge > time).min() else until
    watts = @watts_at(bursts, time)
    if next_edge == forever and plant.is_past_its_peaks(watts) {
      for part, edit rise in plant.rises { rise = watts * plant.resistances[part..].sum() }
      time = forever
    } else {
      step = min(next_edge - time, 25ms)
      plant.step(watts, step.float_seconds())
      time += step
    }
  }
}

// The most by which each part is over its limit from one more burst's start onward.
fn Day.excesses(self, extra: Burst) -> List<F64> {
  @run(@bursts() + [extra], extra.start, forever).excesses
}

fn worst(excesses: [F64]) -> F64 { excesses.max() else panic("a device has parts") }

fn Day.worst_excess(self, extra: Burst) -> F64 { worst(@excesses(extra)) }

fn Day.part_named(self, name: Str) -> Size {
  @device.parts.find_where(part => part.name == name) else panic("no part is named {name}")
}

fn Day.check_request(edit self, burst: Burst) {
  excesses = @excesses(burst)
  match @tracker.request(burst.watts, burst.duration, burst.start) {
    :granted(id) => {
      expect worst(excesses) < tolerance
      @grants.push(Grant { id, burst })
    }
    :refused(refusal) => {
      expect excesses[@part_named(refusal.part)] > -tolerance

      // No earlier start fits, of those that we try.
      searched = (refusal.fits_at else burst.start + 1m) - burst.start
      for sixth in 1..=6 {
        expect @worst_excess(Burst { ..burst, start: burst.start + searched * sixth / 6 })
          > -tolerance
      }

      if refusal.fits_at is some(start) { @take_offer(Burst { ..burst, start }) }
    }
  }
}

fn Day.take_offer(edit self, burst: Burst) {
  expect @worst_excess(burst) < tolerance
  id = granted(@tracker.request(burst.watts, burst.duration, burst.start))
  @grants.push(Grant { id, burst })
}

fn Day.check_series_request(edit self, series: Series) {
  excesses = @run(@bursts() + bursts_of(series), series.start, forever).excesses
  match request(edit @tracker, series) {
    :granted(id) => {
      expect worst(excesses) < tolerance
      watts = series.steps.map(step => step.watts).max() else panic("a series has steps")
      @grants.push(Grant {
        id,
        burst: Burst { watts, start: series.start, duration: period * series.repeats },
      })

      @series[id.number] = series
    }
    :refused(refusal) => {
      expect excesses[@part_named(refusal.part)] > -tolerance
      if refusal.fits_at is some(start) {
        count = @grants.size
        @check_series_request(Series { ..series, start })
        expect @grants.size == count + 1
      }
    }
  }
}

// Only the grant's start changes, and it runs whole from there.
fn Day.with_start(self, index: Size, start: Duration) -> Day {
  var day = self
  day.grants[index].burst.start = start
  if edit day.series.get(@grants[index].id.number) is some(series) { series.start = start }
  day
}

fn Day.excesses_from(self, from: Duration) -> List<F64> { @run(@bursts(), from, forever).excesses }

// Returns whether it was granted. If not, it takes the start that's offered.
fn Day.check_put_off(edit self, index: Size, start: Duration) -> ignorable Bool {
  id = @grants[index].id
  excesses = @with_start(index, start).excesses_from(start)
  match @tracker.put_off(id, start) {
    :granted(same) => {
      expect same == id and worst(excesses) < tolerance
      self = @with_start(index, start)
      true
    }
    :refused(refusal) => {
      expect excesses[@part_named(refusal.part)] > -tolerance
      expect @tracker.grants() == @grants

      searched = (refusal.fits_at else start + 1m) - start
      for third in 1..=3 {
        early = start + searched * third / 3
        expect worst(@with_start(index, early).excesses_from(early)) > -tolerance
      }

      if refusal.fits_at is some(time) { expect @check_put_off(index, time) }
      false
    }
  }
}

fn Day.put_off_any(edit self, edit rng: random.Rng) {
  if @grants.is_empty() { return }
  index = rng.below(@grants.size)
  soonest = max(@grants[index].burst.start + 1ms, @tracker.now)
  @check_put_off(index, soonest + rng.below(3) * rng.below(5000) * 1ms)
}

// An offer of nothing, or of anything else, has to leave no room over.
fn Day.check_offer(edit self, burst: Burst) {
  expect @worst_excess(burst) > -tolerance
  if burst.watts > 0.0 and burst.duration > 0s { @take_offer(burst) }
}

fn Day.check_predictions(self, time: Duration) {
  for index, rise in @run(@bursts(), time, time).rises {
    predicted = @tracker.predict(@device.parts[index].name, time)
    expect predicted.is_near(@device.ambient + rise, tolerance)
  }

  now = @tracker.now
  overheat = @tracker.next_overheat() else {
    expect worst(@run(@bursts(), now, forever).excesses) < tolerance
    return
  }

  outcome = @run(@bursts(), now, overheat.time)
  part = @part_named(overheat.part)
  expect @excess(part, outcome.rises[part]) > -tolerance
  expect overheat.time == now or worst(outcome.excesses) < tolerance
}

fn Day.report_power(edit self, watts: F64, duration: Duration) {
  @tracker.report_power(watts, until: @tracker.now + duration)
  @plant.run(watts, duration.float_seconds(), 1 + duration.ms() / 25)
}

fn Day.report_temperature(edit self, part: Size, surprise: F64) {
  name = @device.parts[part].name
  @tracker.report_temperature(name, @tracker.temperature(name) + surprise)
  @plant.rises = @device.parts.map(each => @tracker.temperature(each.name) - @device.ambient)
  @plant.resistances[@device.parts.size - 1] = 1.0 / @tracker.cooling_rate()
}

fn Day.set_ambient(edit self, degrees: F64) {
  @tracker.set_ambient(degrees)
  for edit rise in @plant.rises { rise += @device.ambient - degrees }
  @device.ambient = degrees
}

fn Day.set_idle_power(edit self, watts: F64) {
  @tracker.set_idle_power(watts)
  @device.idle_watts = watts
}

fn Day.cancel(edit self, index: Size) { @tracker.cancel(@grants.remove(index).id) }

// Runs as planned until some way into a burst, or past its end, and then finishes it.
fn Day.finish(edit self, index: Size, after: Duration) {
  Grant { id, burst } = @grants[index]
  ended = max(burst.start + after, @tracker.now)
  edges = @bursts().flat_map(each => [each.start, each.start + each.duration])
  for edge in (edges + [ended]).sorted() {
    if @tracker.now < edge <= ended {
      @report_power(@watts_at(@bursts(), @tracker.now), edge - @tracker.now)
    }
  }

  @tracker.finish(id, ended)
  @grants.remove(index)
}

fn Day.take_random_step(edit self, edit rng: random.Rng) {
  watts = 25.0 + 20.0 * rng.float() - 20.0 * rng.float()
  duration = rng.between(1, 4000) * 1ms
  start = @tracker.now + rng.below(3) * rng.below(10_000) * 1ms
  match rng.below(13) {
    0 => @report_power(watts / 2.0, duration)
    1 => @report_temperature(rng.below(@device.parts.size), rng.normal())
    2 => if not @grants.is_empty() { @cancel(rng.below(@grants.size)) }
    3 => if not @grants.is_empty() { @finish(rng.below(@grants.size), after: duration) }
    4 => @set_ambient(12.0 + 14.0 * rng.float())
    5 => @set_idle_power(6.0 * rng.float())
    6 => @check_offer(Burst { watts: @tracker.highest_power(duration, start), start, duration })
    7 => {
      longest = @tracker.longest_duration(watts, start)
      if longest < 1m or longest == forever {
        burst = Burst { watts, start, duration: longest }
        if longest == forever { @take_offer(burst) } else { @check_offer(burst) }
      }
    }
    8 => @check_request(Burst { watts: watts / 10.0, start, duration: forever })
    else => @check_request(Burst { watts, start, duration })
  }
}

fn Day.check_state(self, edit rng: random.Rng) {
  expect @tracker.grants() == @grants
  for index, part in @device.parts {
    simulated = @device.ambient + @plant.rises[index]
    expect @tracker.temperature(part.name).is_near(simulated, tolerance)
  }

  @check_predictions(@tracker.now + rng.below(5000) * 1ms)
}

test "every answer agrees with a plain simulation" (seed: u64) {
  set_time_limit(120s)
  var rng = random.new(seed), day = Day(random_device(edit rng))
  for _ in 0..13 {
    day.take_random_step(edit rng)
    day.check_state(edit rng)
  }
}

test "every answer agrees with a plain simulation, with series on record" (seed: u64) {
  set_time_limit(120s)
  var rng = random.new(seed), day = Day(random_device(edit rng))
  for step in 0..6 {
    if step % 3 == 0 {
      series = random_series(edit rng, period, most_watts: 25.0)
      day.check_series_request(Series { ..series, start: day.tracker.now + series.start })
    } else {
      day.take_random_step(edit rng)
    }

    day.check_state(edit rng)
  }
}

test "every answer agrees with a plain simulation, as grants are put off" (seed: u64) {
  set_time_limit(120s)
  var rng = random.new(seed), day = Day(random_device(edit rng))
  day.check_series_request(random_series(edit rng, period, most_watts: 25.0))
  for _ in 0..3 {
    day.take_random_step(edit rng)
    day.put_off_any(edit rng)
    day.check_state(edit rng)
  }
}
