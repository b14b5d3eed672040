// Runs the package at sizes far past a usual device's, and prints how long each call takes.

import burst { Device, GrantId, Part, Series, Step, Tracker, endless }

fn chain_of(size: Int) -> Device {
  parts = List.filled_by(size, index => Part {
    name: "part {index}",
    capacity: F64(1000.0).pow(F64(index) / F64(size)),
    resistance: 1.0 / F64(size),
    limit: 120.0 - 70.0 * F64(index) / F64(size),
  })

  Device { parts, ambient: 20.0, idle_watts: 1.0 }
}

fn timed<E>(title: Str, calls: Int, call: fn() fails E) fails E {
  start = Clock.monotonic()
  for _ in 0..calls { call() }
  Console.print("  {title}: {(Clock.monotonic() - start) / calls}")
}

// Books a burst as soon as it fits, which packs the schedule as tightly as it can be.
fn book(edit tracker: Tracker, watts: F64, from: Duration) -> Duration {
  start = tracker.earliest_start(watts, 60s, from) else panic("the burst fits a cold device")
  :granted(_) = tracker.request(watts, 60s, start) else panic("an offer was refused")
  start
}

// Puts a grant off to a start, or else to the one that's offered, if any is.
fn put_off(edit tracker: Tracker, id: GrantId, start: Duration) {
  :refused(refusal) = tracker.put_off(id, start) else return
  offered = refusal.fits_at else return
  :granted(_) = tracker.put_off(id, offered) else panic("an offer was refused")
}

fn run(parts: Int, reports: Int, grants: Int) {
  Console.print("{parts} parts, {grants} grants")
  var tracker = Tracker(chain_of(parts))
  timed("report_power", reports, () => tracker.report_power(10.0, until: tracker.now + 1ms))
  timed("report_temperature", 10, () => tracker.report_temperature("part 0", 22.0))

  watts = 0.5 * tracker.highest_power(60s)
  var last = tracker.now
  timed("earliest_start and request", grants, () => { last = book(edit tracker, watts, last) })
  timed("earliest_start past every grant", 1, () => {
    if book(edit tracker, watts, tracker.now) < last { panic("the schedule had a gap") }
  })

  timed("highest_power", 1, () => { _ = tracker.highest_power(10s) })
  timed("highest_power after every grant", 1, () => { _ = tracker.highest_power(10s, last + 1h) })
  timed("longest_duration", 1, () => { _ = tracker.longest_duration(1.0) })
  first = tracker.grants()[0].id
  timed("put_off past every grant", 1, () => put_off(edit tracker, first, last))
  if tracker.next_overheat() is not none { panic("the grants overheat a part") }
}

fn motor() -> Device {
  Device {
    parts: [
      Part { name: "winding", capacity: 40.0, resistance: 0.5, limit: 130.0 },
      Part { name: "stator", capacity: 200.0, resistance: 0.2, limit: 110.0 },
      Part { name: "housing", capacity: 400.0, resistance: 0.8, limit: 70.0 },
    ],
    ambient: 25.0,
  }
}

// Uneven steps that take up a fifth of the period, at a mean of about 1 W over all of it.
fn cycle(steps: Int, period: Duration, repeats: Int, start: Duration) -> Series {
  duration = period / 5 / steps
  Series {
    steps: List.filled_by(steps, index => Step {
      watts: F64(5 + index % 2 * (index % 7 - 3)),
      duration,
    }),
    rest: period - duration * steps,
    repeats,
    start,
  }
}

// With three parts and ten grants, every call has to take under a second.
fn promptly<E>(title: Str, call: fn() fails E) fails E {
  start = Clock.monotonic()
  timed(title, 1, call)
  if Clock.monotonic() - start >= 1s { panic("{title} took a second or more") }
}

// Books eight series and two bursts on a warm motor. The series run for months, start and end at
// different times, and take the motor near its limit. `spread` is the gap between their periods.
fn busy_motor(steps: Int, period: Duration, spread: Duration) -> Tracker {
  var tracker = Tracker(motor())
  tracker.report_power(55.0, until: 1h)
  for index in 0..8 {
    repeats = if index % 2 == 0 { endless } else { (index + 2) * 720h / period }
    series = cycle(steps, period + spread * index, repeats, 1h + (100s + period / 9) * index)
    factor =
      tracker.highest_factor(series.steps, series.rest, repeats, series.start) / F64(9 - index)
    :granted(_) = tracker.request_series(
      series.scaled(factor).steps,
      series.rest,
      repeats,
      series.start,
    ) else {
      panic("an offer was refused")
    }
  }

  for start in [240h, 2400h] {
    watts = 0.9 * tracker.highest_power(5s, start)
    :granted(_) = tracker.request(watts, 5s, start) else panic("an offer was refused")
  }

  tracker
}

fn run_series(steps: Int, period: Duration, spread: Duration) {
  Console.print("series of {steps} steps, every {period}, with periods {spread} apart")
  var tracker = busy_motor(steps, period, spread)
  unit = cycle(steps, period + spread * 7, endless, tracker.now)
  var factor = 0.0, watts = 0.0
  promptly("highest_factor", () => {
    factor = tracker.highest_factor(unit.steps, unit.rest, 1_000_000)
  })

  promptly("highest_power", () => { watts = tracker.highest_power(5s, start: 2h) })
  promptly("longest_duration", () => { _ = tracker.longest_duration(watts / 10.0) })

  // What's only just too much is the hardest to find a place for.
  for excess in [1.00001, 1.01, 1.5, 5.0] {
    Series { steps: over, rest, .. } = unit.scaled(factor * excess)
    promptly("most_repeats", () => { _ = tracker.most_repeats(over, rest) })
    promptly("shortest_rest", () => { _ = tracker.shortest_rest(over, endless) })
    for repeats in [1_000_000, endless] {
      promptly("earliest_series_start", () => {
        _ = tracker.earliest_series_start(over, rest, repeats)
      })
    }

    promptly("earliest_start", () => { _ = tracker.earliest_start(watts * excess, 5s, from: 2h) })
  }

  for grant in tracker.grants() {
    var late = copy tracker
    promptly("put_off", () => put_off(edit late, grant.id, grant.burst.start + period / 9))
    if late.next_overheat() is not none { panic("a grant that was put off overheats a part") }

    var fewer = copy tracker
    promptly("cancel and highest_power", () => {
      fewer.cancel(grant.id)
      if fewer.highest_power(5s, start: 2h) < 0.9999 * watts { panic("canceling took room away") }
    })
  }

  if tracker.next_overheat() is not none { panic("the grants overheat a part") }
  tracker.set_ambient(40.0)
  promptly("next_overheat", () => {
    if tracker.next_overheat() is none { panic("a warmer room overheats a part") }
  })
}

fn main() {
  run(parts: 3, reports: 100_000, grants: 5)
  run(parts: 3, reports: 1, grants: 1000)
  run(parts: 40, reports: 100, grants: 5)
  for steps in [1, 10] {
    for period in [10ms, 120s] {
      for spread in [0s, 1ms] { run_series(steps, period, spread) }
    }
  }
}
