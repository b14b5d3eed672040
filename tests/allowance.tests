import ../burst { Device, Tracker, forever }
import ../samples { block, granted, motor }

test "one store's highest power is the textbook's" {
  seconds = each(1, 30, 100, 1000)
  expected = 40.0 / (1.0 - (F64(-seconds) / 100.0).exp())
  watts = Tracker(block()).highest_power(seconds * 1s)
  expect expected * (1.0 - 1e-7) < watts < expected
}

test "forever gives the continuous rating of the part that limits it" {
  // The housing may rise by 45 degrees, at 0.8 for each watt.
  expect Tracker(motor()).highest_power(forever).is_near(56.25, 1e-5)
  expect Tracker(Device { ..motor(), idle_watts: 6.0 }).highest_power(forever).is_near(50.25, 1e-5)
}

test "a warmer room leaves less room under the same limits" {
  var tracker = Tracker(motor())
  ambient = each(-15.0, 45.0, 69.0)
  tracker.set_ambient(ambient)
  tracker.report_power(0.0, until: 24h)
  rating = (70.0 - ambient) / 0.8
  expect tracker.highest_power(forever).is_near(min(rating, (130.0 - ambient) / 1.5), 1e-5)
  expect tracker.request(rating + 0.001, forever) is :refused(_)
}

test "a warm device is allowed less, until it has cooled" {
  var tracker = Tracker(motor())
  cold = tracker.highest_power(20s)
  tracker.report_power(50.0, until: 1h)
  expect tracker.highest_power(20s) < 0.6 * cold
  expect tracker.highest_power(20s, start: 10h).is_near(cold, 1e-4)
}

test "a later grant limits what's offered now" {
  var tracker = Tracker(block())
  _ = granted(tracker.request(tracker.highest_power(10s, start: 100s), 10s, start: 100s))
  expect tracker.highest_power(10s) < 0.001
  expect tracker.highest_power(10s, start: 200s) > 200.0
}

test "a grant that's at the limit tomorrow doesn't hold back today" {
  var tracker = Tracker(block())
  before = tracker.highest_power(10s)
  _ = granted(tracker.request(tracker.highest_power(10s, start: 24h), 10s, start: 24h))
  expect tracker.highest_power(10s).is_near(before, 1e-4)
}

test "a device that's too hot is offered nothing" {
  var tracker = Tracker(motor())
  tracker.report_temperature("housing", 75.0)
  expect tracker.highest_power(1us) == 0.0 and tracker.longest_duration(1.0) == 0s
}

test "the power never grows with the duration, even where it's flat" {
  var tracker = Tracker(motor())
  _ = granted(tracker.request(200.0, 15s, start: 100s))
  var last = F64.infinity()
  for duration in [
    1us,
    2us,
    1s,
    100s,
    115s,
    115s + 1us,
    1h,
    3h,
    3h + 1us,
    4h,
    5h,
    24h,
    999h,
    forever,
  ] {
    watts = tracker.highest_power(duration)
    expect 0.0 < watts <= last
    last = watts
  }
}

test "one store's longest duration is the textbook's" {
  tracker = Tracker(block())
  expect (tracker.longest_duration(80.0) - 69_314_718us).abs() < 5us
  expect tracker.longest_duration(39.9) == forever
  expect tracker.longest_duration(1e12) == 0s
}

test "a question that makes no sense fails" {
  tracker = Tracker(block(), now: 10s)
  expect tracker.highest_power(each(0s, -1s)) fails :out_of_range("duration")
  expect tracker.highest_power(1s, start: 9s) fails :in_the_past
  expect tracker.longest_duration(F64.nan()) fails :out_of_range("power")
  expect tracker.longest_duration(1.0, start: 9s) fails :in_the_past
}
