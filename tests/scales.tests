// Devices whose time constants run from under a microsecond to months are beyond a plain
// simulation, so these tests check the answers against each other, and against the predictions.

import random
import ../burst { Device, Doubts, Grant, Part, Series, Tracker, endless, forever }
import ../samples { any_part, granted, random_series, request, would_grant, would_grant_series }

fn power_of_ten(edit rng: random.Rng, low: F64, high: F64) -> F64 {
  F64(10.0).pow(low + (high - low) * rng.float())
}

fn any_duration(edit rng: random.Rng) -> Duration { Int(power_of_ten(edit rng, 0.0, 13.0)) * 1us }

fn any_device(edit rng: random.Rng) -> Device {
  parts = List.filled_by(rng.between(1, 6), index => Part {
    name: "part {index}",
    capacity: power_of_ten(edit rng, -4.0, 5.0),
    resistance: power_of_ten(edit rng, -3.0, 2.0),
    limit: 20.0 + power_of_ten(edit rng, 0.0, 3.9),
  })

  Device { parts, ambient: 20.0 }
}

// Sampling shares nothing with the search for peaks. It looks at each grant's end, and at times
// after that which are ever further apart.
fn expect_samples_within_limits(tracker: Tracker, device: Device) {
  for grant in tracker.grants() {
    for doublings in 0..48 by 2 {
      time = grant.burst.end() + ((1 << doublings) - 1) * 1us
      for part in device.parts { expect tracker.predict(part.name, time) <= part.limit }
    }
  }
}

// Takes the start that's offered if it has to, and returns the one that the grant is left with.
fn put_off_at_least(edit tracker: Tracker, grant: Grant, delay: Duration) -> Duration {
  asked = grant.burst.start + delay
  if asked > forever / 2 { return grant.burst.start }
  :refused(refusal) = tracker.put_off(grant.id, asked) else return asked
  offered = refusal.fits_at else return grant.burst.start
  expect tracker.put_off(grant.id, offered) == :granted(grant.id)
  offered
}

test "at any scale, offers are granted and keep the parts within their limits" (seed: u64) {
  set_time_limit(120s)
  var rng = random.new(seed)
  device = any_device(edit rng)
  var tracker = Tracker(device, now: any_duration(edit rng))
  for _ in 0..4 {
    duration = any_duration(edit rng)
    start = tracker.now + rng.below(2) * any_duration(edit rng)
    most = tracker.highest_power(duration, start)
    if most == 0.0 { continue }
    expect would_grant(tracker, most, duration, start)
    expect tracker.longest_duration(most, start) >= duration

    watts = if rng.chance(0.3) { most } else { most * rng.float() }
    _ = granted(tracker.request(watts, duration, start))
    expect tracker.next_overheat() is none

    // With no idle power, whatever fitted once fits again.
    expect tracker.earliest_start(watts, duration) is some(again)
      and would_grant(tracker, watts, duration, again)
  }

  expect_samples_within_limits(tracker, device)
  for grant in tracker.grants() {
    _ = put_off_at_least(edit tracker, grant, any_duration(edit rng))
    expect tracker.next_overheat() is none
  }

  expect_samples_within_limits(tracker, device)
}

test "at any scale, a cold device is offered all that would fit" (seed: u64) {
  var rng = random.new(seed)
  tracker = Tracker(any_device(edit rng))
  duration = any_duration(edit rng)
  more = tracker.highest_power(duration) * 1.00001
  expect more > 1e12 or not would_grant(tracker, more, duration, 0s)
}

fn any_series(edit rng: random.Rng, period: Duration, now: Duration) -> Series {
  Series {
    ..random_series(edit rng, period, most_watts: power_of_ten(edit rng, -3.0, 6.0)),
    repeats: if rng.chance(0.3) { endless } else { Int(power_of_ten(edit rng, 0.0, 10.0)) },
    start: now + rng.below(2) * any_duration(edit rng),
  }
}

// Asks each question about a series, and returns the start that's offered.
fn expect_series_offers_granted(tracker: Tracker, series: Series) -> Duration? {
  Series { steps, rest, repeats, start } = series
  most = tracker.most_repeats(steps, rest, start)
  expect most == 0 or would_grant_series(tracker, Series { ..series, repeats: most })
  if tracker.shortest_rest(steps, repeats, start) is some(shortest) {
    expect would_grant_series(tracker, Series { ..series, rest: shortest })
  }

  earliest = try tracker.earliest_series_start(steps, rest, repeats, start)
  expect would_grant_series(tracker, Series { ..series, start: earliest })
  earliest
}

// Looks at times all over a series and after it, and at the end of each step in some repeats.
fn expect_series_within_limits(
  edit rng: random.Rng,
  tracker: Tracker,
  device: Device,
  series: Series,
) {
  for repeat in [
    0,
    series.repeats - 1,
    rng.below(series.repeats),
    rng.below(min(series.repeats, 1000)),
  ] {
    var time = series.start + series.period() * repeat
    for duration in series.steps.map(step => step.duration) + [any_duration(edit rng)] {
      time += duration
      if time > forever / 2 { break }
      for part in device.parts { expect tracker.predict(part.name, time) <= part.limit }
    }
  }
}

test "at any scale, series that are offered are granted, and stay within the limits" (seed: u64) {
  set_time_limit(120s)
  var rng = random.new(seed)
  device = any_device(edit rng)
  periods = List.filled_by(2, _ => any_duration(edit rng) + 100us)
  var tracker = Tracker(device, now: any_duration(edit rng)), booked = List<Series>()
  for _ in 0..3 {
    unit = any_series(edit rng, periods[rng.below(2)], tracker.now)
    factor = tracker.highest_factor(unit.steps, unit.rest, unit.repeats, unit.start)
    if factor == 0.0 { continue }
    expect would_grant_series(tracker, unit.scaled(factor))
    expect tracker.most_repeats(unit.scaled(factor).steps, unit.rest, unit.start) >= unit.repeats

    series = unit.scaled(min(factor * 1.3 * (1.0 - rng.float()), 1e6))
    start = expect_series_offers_granted(tracker, series) else continue
    booked.push(Series { ..series, start })
    _ = granted(request(edit tracker, Series { ..series, start }))
    expect tracker.next_overheat() is none
  }

  for series in booked {
    expect_series_within_limits(edit rng, tracker, device, series)
  }

  if booked.is_empty() { return }
  index = rng.below(booked.size)
  start = put_off_at_least(edit tracker, tracker.grants()[index], any_duration(edit rng))
  expect tracker.next_overheat() is none
  expect_series_within_limits(edit rng, tracker, device, Series { ..booked[index], start })
}

fn book_any_series(edit rng: random.Rng, edit tracker: Tracker) {
  unit = any_series(edit rng, any_duration(edit rng) + 100us, tracker.now)
  factor = tracker.highest_factor(unit.steps, unit.rest, unit.repeats, unit.start)
  _ = granted(request(edit tracker, unit.scaled(factor)))
}

fn expect_answers_after_any_reports(edit rng: random.Rng, device: Device, edit tracker: Tracker) {
  for _ in 0..5 {
    watts = power_of_ten(edit rng, -3.0, 12.0)
    tracker.report_power(watts, until: tracker.now + any_duration(edit rng))
    part = any_part(edit rng, device)
    degrees = power_of_ten(edit rng, 0.0, 4.0) - 200.0
    if rng.chance(0.7) {
      tracker.report_temperature(part, degrees, power_of_ten(edit rng, -9.0, 4.0))
    }

    if rng.chance(0.1) { tracker.set_ambient(degrees) }
    if rng.chance(0.1) { tracker.set_idle_power(watts) }
    expect tracker.temperature(part).is_finite() and tracker.uncertainty(part).is_finite()
  }

  duration = any_duration(edit rng)
  start = tracker.now + rng.below(2) * any_duration(edit rng)
  most = tracker.highest_power(duration, start)
  expect most == 0.0 or would_grant(tracker, most, duration, start)
  watts = power_of_ten(edit rng, -3.0, 6.0)
  if tracker.earliest_start(watts, duration) is some(time) {
    expect would_grant(tracker, watts, duration, time)
  }

  _ = expect_series_offers_granted(tracker, any_series(edit rng, duration + 100us, tracker.now))
}

test "after any reports, with any doubts, questions are answered" (seed: u64) {
  var rng = random.new(seed), device = any_device(edit rng)
  if rng.chance(0.5) {
    device.doubts = Doubts {
      start_temperature: F64(rng.below(2)) * power_of_ten(edit rng, -3.0, 4.0),
      model: F64(rng.below(2)) * power_of_ten(edit rng, -3.0, 4.0),
      cooling: F64(rng.below(2)) * power_of_ten(edit rng, -3.0, 1.0),
      max_cooling_improvement: power_of_ten(edit rng, 0.0, 3.0),
    }
  }

  var tracker = Tracker(device)
  if rng.chance(0.5) { book_any_series(edit rng, edit tracker) }
  expect_answers_after_any_reports(edit rng, device, edit tracker)
}

fn expect_absurd_device_answered_for(seed: u64) {
  var rng = random.new(seed), device = any_device(edit rng)
  digits = rng.choice([10.0, 30.0, 305.0]) else panic("there are three")
  for edit part in device.parts {
    if rng.chance(0.3) { part.capacity = power_of_ten(edit rng, -digits, digits) }
    if rng.chance(0.3) { part.resistance = power_of_ten(edit rng, -digits, digits) }
  }

  if device.parts.any(
    part => [part.capacity, part.resistance].any(size => not 1e-30 <= size <= 1e30)
  ) {
    expect Tracker(device) fails :out_of_range(_)
    return
  }

  var tracker = Tracker(device) catch :sizes_too_far_apart { return }
  duration = any_duration(edit rng)
  expect would_grant(tracker, tracker.highest_power(duration), duration, 0s)
  if rng.chance(0.5) { book_any_series(edit rng, edit tracker) }
  expect_answers_after_any_reports(edit rng, device, edit tracker)
}

test "a device of absurd sizes is either refused or answered for" (seed: u64) {
  expect_absurd_device_answered_for(seed)
}

test "a slight breach at the start doesn't keep a search from leaping past a deep one" {
  expect_absurd_device_answered_for(100_000)
}

test "at any scale, offers that are squeezed in before each other are granted" (seed: u64) {
  set_time_limit(120s)
  var rng = random.new(seed)
  device = any_device(edit rng)
  resistance = device.parts.sum(part => part.resistance)
  slowest = Int(1e6 * resistance * device.parts.sum(part => part.capacity)) * 1us + 100us
  var tracker = Tracker(device), start = slowest * 100
  for _ in 0..8 {
    duration = min(any_duration(edit rng) + 100us, slowest)
    if rng.chance(0.8) {
      watts = tracker.highest_power(duration, start)
      if watts > 0.0 { _ = granted(tracker.request(watts, duration, start)) }
      if tracker.earliest_start(watts, duration, start) is some(again) {
        expect would_grant(tracker, watts, duration, again)
      }
    } else {
      unit = Series { ..any_series(edit rng, duration, 0s), start }
      factor = tracker.highest_factor(unit.steps, unit.rest, unit.repeats, start)
      if factor > 0.0 { _ = granted(request(edit tracker, unit.scaled(factor))) }
    }

    expect tracker.next_overheat() is none
    start -= slowest * rng.below(600) / 100
  }
}
