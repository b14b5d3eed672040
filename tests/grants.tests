import ../burst { Burst, Device, Grant, Overheat, Tracker, forever }
import ../samples { block, granted, motor }

// From cold, 80 W takes the block to its limit in 69.3 seconds.

test "a burst is granted up to the limit, and refused past it" {
  var tracker = Tracker(block())
  expect tracker.request(80.0, 69_315ms) is :refused(refusal) and refusal.part == "block"
  expect tracker.grants().is_empty()
  id = granted(tracker.request(80.0, 69_314ms))
  expect tracker.grants()
    == [Grant { id, burst: Burst { watts: 80.0, start: 0s, duration: 69_314ms } }]
  expect tracker.predict("block", 69_314ms).is_near(100.0, 0.001)
}

test "a refusal names the part that would get too hot" {
  var device = motor()
  index = each(0..3)
  device.parts[index].limit = 30.0
  var tracker = Tracker(device)
  expect tracker.request(30.0, 1h) is :refused(refusal) and refusal.part == device.parts[index].name
}

test "a room that warms up can make a grant unsafe" {
  var tracker = Tracker(block())
  _ = granted(tracker.request(80.0, 69s, start: 1h))
  tracker.set_ambient(30.0)
  expect tracker.next_overheat() is some(overheat) and 1h < overheat.time < 1h + 69s
  expect tracker.request(80.0, 69s, start: 2h) is :refused(refusal) and refusal.fits_at is none
}

test "bursts that overlap add up" {
  var tracker = Tracker(block())
  _ = granted(tracker.request(50.0, 70s))
  expect tracker.request(30.0, 70s) is :refused(_)
  expect tracker.request(29.0, 70s) is :granted(_)
}

test "an earlier burst can't use up what a later grant needs" {
  var tracker = Tracker(block())
  later = granted(tracker.request(80.0, 65s, start: 60s))
  expect tracker.request(80.0, 10s) is :refused(_)
  tracker.cancel(later)
  expect tracker.request(80.0, 10s) is :granted(_)
}

test "the idle power counts, for all time" {
  var tracker = Tracker(Device { ..block(), idle_watts: 30.0 })
  expect tracker.request(10.1, forever) is :refused(_)
  tracker.cancel(granted(tracker.request(9.9, forever)))
  tracker.set_idle_power(41.0)
  expect tracker.request(0.0, 1s) is :refused(_)
  expect tracker.set_idle_power(F64.nan()) fails :out_of_range("power")
}

test "a burst under way is counted once, as reported power and then as what's left" {
  var tracker = Tracker(block())
  _ = granted(tracker.request(80.0, 60s))
  planned = tracker.predict("block", 60s)
  tracker.report_power(80.0, until: 25s)
  expect tracker.predict("block", 60s).is_near(planned, 1e-9)
}

test "a grant is finished or canceled exactly once" {
  var tracker = Tracker(block())
  id = granted(tracker.request(10.0, 10s))
  tracker.report_power(10.0, until: 10s)
  if each(true, false) { tracker.finish(id, ended: 10s) } else { tracker.cancel(id) }
  other = granted(tracker.request(10.0, 10s))
  expect tracker.finish(id, ended: 10s) fails :not_on_record
  expect tracker.cancel(id) fails :not_on_record
  expect tracker.granted_burst(id) is none and tracker.grants().map(grant => grant.id) == [other]
}

test "a grant whose time has passed stays on record, and holds nothing back" {
  var tracker = Tracker(block())
  id = granted(tracker.request(80.0, 69s))
  tracker.report_power(0.0, until: 1h)
  expect tracker.request(80.0, 69s) is :granted(_) and tracker.granted_burst(id) is not none
}

test "a burst can't be finished until its heat has been reported" {
  var tracker = Tracker(block())
  id = granted(tracker.request(80.0, 60s, start: 5s))
  tracker.report_power(0.0, until: 5s)
  expect tracker.finish(id, ended: 4s) fails :not_started
  expect tracker.finish(id, ended: 15s) fails :power_not_reported
  tracker.report_power(80.0, until: 15s)
  tracker.finish(id, ended: 15s)
  expect tracker.predict("block", 65s) < tracker.temperature("block")
}

test "a reading that makes a grant unsafe leaves it on record, and raises the alarm" {
  var tracker = Tracker(block())
  id = granted(tracker.request(80.0, 60s, start: 10s))
  expect tracker.next_overheat() is none
  tracker.report_temperature("block", 70.0)
  expect tracker.next_overheat() is some(overheat)
    and overheat.part == "block"
    and 10s < overheat.time < 70s
  expect tracker.request(0.001, 1s) is :refused(_)
  tracker.cancel(id)
  expect tracker.next_overheat() is none
}

test "the alarm is raised for a part that's only just over its limit" {
  var device = block()
  excess = each(-1e-9, 1e-9)
  device.parts[0].start_temperature = 100.0 + excess
  expect (Tracker(device).next_overheat() is not none) == (excess > 0.0)
}

test "a device that's too hot is refused now, and can book a later time" {
  var tracker = Tracker(motor())
  tracker.report_temperature("housing", 75.0)
  expect tracker.next_overheat() == Overheat { part: "housing", time: 0s }
  expect tracker.request(1.0, 1s) is :refused(_)
  expect tracker.request(1.0, 1s, start: 10m) is :granted(_)
}

test "a request that makes no sense fails" {
  var tracker = Tracker(block(), now: 10s)
  expect tracker.request(each(-1.0, F64.nan(), 1e13), 1s) fails :out_of_range("power")
  expect tracker.request(1.0, each(0s, -1s)) fails :out_of_range("duration")
  expect tracker.request(1.0, 1s, start: 9s) fails :in_the_past
  expect tracker.request(1e12, 1s, start: forever) fails :out_of_range("time")
  expect tracker.predict("block", 9s) fails :in_the_past
}
