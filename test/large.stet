// Runs the package at sizes far past a usual device's, and prints how long each call takes.

import burst { Device, Part, Tracker }

fn chain_of(size: Int) -> Device {
  parts = List.filled_by(size, index => Part {
    name: "part {index}",
    capacity: F64(1000.0).pow(F64(index) / F64(size)),
    resistance: 1.0 / F64(size),
    limit: 120.0 - 70.0 * F64(index) / F64(size),
  })

  Device { parts, ambient: 20.0, idle_watts: 1.0 }
}

fn timed<E>(title: Str, calls: Int, call: fn() fails E) fails E {
  start = Clock.monotonic()
  for _ in 0..calls { call() }
  Console.print("  {title}: {(Clock.monotonic() - start) / calls}")
}

// Books a burst as soon as it fits, which packs the schedule as tightly as it can be.
fn book(edit tracker: Tracker, watts: F64, from: Duration) -> Duration {
  start = tracker.earliest_start(watts, 60s, from) else panic("the burst fits a cold device")
  :granted(_) = tracker.request(watts, 60s, start) else panic("an offer was refused")
  start
}

fn run(parts: Int, reports: Int, grants: Int) {
  Console.print("{parts} parts, {grants} grants")
  var tracker = Tracker(chain_of(parts))
  timed("report_power", reports, () => tracker.report_power(10.0, until: tracker.now + 1ms))
  timed("report_temperature", 10, () => tracker.report_temperature("part 0", 22.0))

  watts = 0.5 * tracker.highest_power(60s)
  var last = tracker.now
  timed("earliest_start and request", grants, () => { last = book(edit tracker, watts, last) })
  timed("earliest_start past every grant", 1, () => {
    if book(edit tracker, watts, tracker.now) < last { panic("the schedule had a gap") }
  })

  timed("highest_power", 1, () => { _ = tracker.highest_power(10s) })
  timed("highest_power after every grant", 1, () => { _ = tracker.highest_power(10s, last + 1h) })
  timed("longest_duration", 1, () => { _ = tracker.longest_duration(1.0) })
  if tracker.next_overheat() is not none { panic("the grants overheat a part") }
}

fn main() {
  run(parts: 3, reports: 100_000, grants: 5)
  run(parts: 3, reports: 1, grants: 1000)
  run(parts: 40, reports: 100, grants: 5)
}
