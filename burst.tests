import ./samples { block, granted, motor }

test "reported power warms the parts and moves the clock" {
  var tracker = Tracker(block(), now: 5s)
  expect tracker.temperature("block") == 20.0
  tracker.report_power(10.0, until: 105s)
  expect tracker.now == 105s
  expect tracker.temperature("block").is_near(40.0 - 20.0 * F64(-1.0).exp(), 1e-9)
}

test "many short reports come to the same as one long one" {
  var once = Tracker(motor()), often = Tracker(motor())
  once.report_power(80.0, until: 100s)
  for second in 0..=100 { often.report_power(80.0, until: second * 1s) }
  for part in motor().parts {
    expect often.temperature(part.name).is_near(once.temperature(part.name), 1e-9)
  }
}

test "a device can start warm" {
  var warm = motor()
  warm.parts[1].start_temperature = 60.0
  tracker = Tracker(warm)
  expect tracker.temperature("stator") == 60.0 and tracker.temperature("winding") == 25.0
}

test "the parts follow a change of ambient gradually" {
  var tracker = Tracker(block())
  tracker.set_ambient(30.0)
  expect tracker.temperature("block") == 20.0
  tracker.report_power(0.0, until: 100s)
  expect tracker.temperature("block").is_near(30.0 - 10.0 * F64(-1.0).exp(), 1e-9)
}

test "a device that can't exist is refused" {
  part = block().parts[0]
  expect Tracker(Device { ..block(), parts: [] }) fails :no_parts
  expect Tracker(Device { ..block(), parts: [part, part] }) fails :duplicate_part("block")
  expect Tracker(Device { ..block(), ambient: -300.0 }) fails :out_of_range("ambient temperature")
  expect Tracker(Device { ..block(), idle_watts: -1.0 }) fails :out_of_range("power")
  expect Tracker(block(), now: -1s) fails :out_of_range("time")
  expect with_part(Part { ..part, capacity: 1e300, resistance: 1e300 }) fails :out_of_range(_)
  expect with_part(Part { ..part, capacity: 1e-297, resistance: 1e-239 }) fails :out_of_range(_)

  bad = each(-500.0, F64.nan(), F64.infinity())
  expect with_part(Part { ..part, capacity: bad }) fails :out_of_range("capacity of block")
  expect with_part(Part { ..part, resistance: bad }) fails :out_of_range("resistance of block")
  expect with_part(Part { ..part, limit: bad }) fails :out_of_range("limit of block")
  expect with_part(Part { ..part, start_temperature: bad }) fails :out_of_range(_)
}

fn with_part(part: Part) -> Tracker { Tracker(Device { ..block(), parts: [part] }) }

test "a bad report is refused" {
  var tracker = Tracker(block(), now: 10s)
  bad = each(-500.0, F64.nan(), 1e13)
  expect tracker.report_power(bad, until: 11s) fails :out_of_range("power")
  expect tracker.set_ambient(bad) fails :out_of_range("ambient temperature")
  expect tracker.report_power(1.0, until: 9s) fails :in_the_past
  expect tracker.report_power(1.0, until: 20_000 * 365 * 24h) fails :out_of_range("time")
  expect tracker.temperature("fan") fails :unknown_part("fan")
}

test "sizes that can't be modeled accurately are refused" {
  parts = [
    Part { name: "a", capacity: 1.0, resistance: 1.0, limit: 100.0 },
    Part { name: "b", capacity: 1.0, resistance: 1e-20, limit: 100.0 },
    Part { name: "c", capacity: 1e20, resistance: 1.0, limit: 100.0 },
  ]

  expect Tracker(Device { parts, ambient: 20.0 }) fails :sizes_too_far_apart
}

fn problem_of(call: fn() fails Problem) -> Text {
  call() catch problem { return "{problem}" }
  panic("the call succeeded")
}

test "a problem says what went wrong" {
  var tracker = Tracker(motor())
  id = granted(tracker.request(300.0, 20s, start: 60s))
  expect problem_of(() => tracker.finish(id, ended: 10s))
    == "a burst can't finish before it starts, but it can be canceled"
  expect problem_of(() => tracker.finish(id, ended: 70s))
    == "report the power up to a burst's end before finishing it"
  expect problem_of(() => { _ = tracker.put_off(id, 30s) }) == "the new start is out of range"
  expect problem_of(() => { _ = tracker.temperature("fan") }) == "no part is named fan"

  tracker.report_power(0.0, until: 10s)
  expect problem_of(() => tracker.report_power(0.0, until: 5s))
    == "that time is before the latest power report"

  tracker.cancel(id)
  expect problem_of(() => tracker.cancel(id)) == "that grant has already been finished or canceled"
}
