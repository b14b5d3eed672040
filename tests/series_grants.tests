import ../burst { Burst, Grant, Refusal, Series, Step, Tracker, endless, forever }
import ../samples { block, granted, guessed_motor, job, motor, request }

fn motor_running(series: Series) -> Tracker {
  var tracker = Tracker(motor())
  _ = granted(request(edit tracker, series))
  tracker
}

fn is_near(time: Duration?, seconds: F64, tolerance: F64) -> Bool {
  time is some(known) and known.float_seconds().is_near(seconds, tolerance)
}

test "a series is refused whole, or granted as one grant" {
  var tracker = Tracker(motor())
  expect request(edit tracker, job(250.0, 6))
    == :refused(Refusal { part: "winding", fits_at: none })
  expect tracker.grants().is_empty()
  id = granted(request(edit tracker, job(250.0, 5)))
  expect tracker.grants() == [Grant { id, burst: Burst { watts: 250.0, start: 0s, duration: 10m } }]
}

test "a series is listed in order among the bursts, and reads back as it was asked for" {
  var tracker = Tracker(motor(), now: 5s)
  steps = [Step { watts: 0.0, duration: 1s }, Step { watts: 9.0, duration: 2s }]
  repeats = each(1 << 50, endless)
  first = granted(tracker.request(1.0, 1s))
  second = granted(tracker.request_series(steps, 3s, repeats))
  third = granted(tracker.request(1.0, 1s))
  expect tracker.grants().map(grant => grant.id) == [first, second, third]
  expect tracker.granted_series(second) == Series { steps, rest: 3s, repeats, start: 5s }
  expect tracker.granted_burst(second) == Burst { watts: 9.0, start: 5s, duration: forever }
  expect tracker.granted_series(first) is none
}

test "every question counts a series, and a burst can fit into its rests" {
  var tracker = motor_running(job(200.0))
  expect tracker.predict("winding", 20s).is_near(89.97, 0.01)
  expect tracker.predict("winding", 7220s).is_near(119.89, 0.01)
  expect tracker.highest_power(forever).is_near(6.74, 0.01)
  expect tracker.highest_power(5s, start: 7200s).is_near(178.3, 0.1)
  expect tracker.highest_power(5s, start: 7260s).is_near(569.0, 0.1)
  expect (tracker.longest_duration(569.0, start: 7260s) - 5s).abs() < 1ms
  expect tracker.earliest_start(700.0, 5s, from: 7200s) is none
  expect tracker.request(400.0, 5s, start: 7200s) is :refused(refusal)
    and is_near(refusal.fits_at, 7232.55, 0.01)
}

test "a series holds back only what's ahead, and is finished once, partway through a step" {
  var tracker = Tracker(motor())
  id = granted(request(edit tracker, job(200.0)))
  tracker.report_power(200.0, until: 10s)
  expect tracker.predict("winding", 20s).is_near(89.97, 0.01)
  expect tracker.predict("winding", 7220s).is_near(119.89, 0.01)

  expect tracker.finish(id, ended: 11s) fails :power_not_reported
  if each(true, false) { tracker.finish(id, ended: 10s) } else { tracker.cancel(id) }
  expect tracker.predict("winding", 20s).is_near(50.32, 0.01)
  expect tracker.highest_power(forever).is_near(56.25, 0.01)
  expect tracker.finish(id, ended: 10s) fails :not_on_record
  expect tracker.cancel(id) fails :not_on_record
  expect tracker.granted_series(id) is none and tracker.grants().is_empty()
}

test "a series stays on record after its last repeat, and holds nothing back" {
  var tracker = motor_running(job(250.0, 5)), free = Tracker(motor())
  now = each(500s, 1h)
  tracker.report_power(0.0, until: now)
  free.report_power(0.0, until: now)
  expect tracker.highest_power(20s) == free.highest_power(20s)
  expect tracker.granted_series(tracker.grants()[0].id) == job(250.0, 5)
}

test "a series that a warmer room makes unsafe stays on record, and the warning says when" {
  var tracker = motor_running(job(200.0))
  tracker.set_ambient(40.0)
  expect tracker.grants().size == 1
  expect tracker.next_overheat() is some(overheat)
    and overheat.part == "winding"
    and is_near(overheat.time, 1219.9, 0.1)
}

test "a series that a reading makes unsafe stays on record, and raises the alarm" {
  var tracker = motor_running(job(200.0))
  tracker.report_temperature("housing", 65.0)
  expect tracker.next_overheat() is some(overheat) and 0s < overheat.time < 20s
  tracker.cancel(tracker.grants()[0].id)
  expect tracker.next_overheat() is none
}

test "a refused series is granted at the start that the refusal gives" {
  var tracker = Tracker(guessed_motor([100.0, 75.0, 65.0]))
  :refused(Refusal { part: "winding", fits_at: some(start) }) = request(
    edit tracker,
    job(200.0),
  ) else {
    panic("the winding needs a while to cool")
  }

  expect is_near(start, 103.8, 0.1)
  expect request(edit tracker, Series { ..job(200.0), start }) is :granted(_)
}

test "series with the same period can take turns" {
  var tracker = motor_running(job(150.0))
  expect request(edit tracker, job(150.0)) is :refused(refusal)
    and is_near(refusal.fits_at, 37.58, 0.01)
  expect tracker.shortest_rest(job(150.0).steps, endless, start: 60s) == 100s
  expect request(edit tracker, Series { ..job(150.0), start: 60s }) is :granted(_)
  expect tracker.next_overheat() is none
}

test "series that would drift together have to fit together" {
  watts = each(100.0, 150.0)
  var tracker = motor_running(job(watts))
  answer = request(edit tracker, Series { ..job(watts), rest: 100_001ms, start: 60s })
  if watts == 100.0 {
    expect answer is :granted(_)
  } else {
    expect answer is :refused(Refusal { fits_at: none, .. })
  }

  expect tracker.next_overheat() is none
}

test "endless pulses are granted, and predicted months ahead" {
  tracker =
    motor_running(Series { ..job(1.0), steps: [Step { watts: 500.0, duration: 1ms }], rest: 9ms })
  expect tracker.predict("housing", 100 * 24h).is_near(65.00, 0.01)
}

test "a request for a series that makes no sense fails, and changes nothing" {
  var tracker = Tracker(motor(), now: 10s)
  good = Series { ..job(100.0), start: 10s }
  bad = each(
    Series { ..good, steps: [] },
    Series { ..good, steps: [Step { watts: 0.0, duration: 1s }] },
    Series { ..good, steps: good.steps + [Step { watts: 1.0, duration: 0s }] },
    Series { ..good, steps: good.steps + [Step { watts: F64.nan(), duration: 1s }] },
    Series { ..good, steps: good.steps + [Step { watts: -1.0, duration: 1s }] },
    Series { ..good, rest: -1s },
    Series { ..good, repeats: 0 },
    Series { ..good, start: forever },
  )

  expect request(edit tracker, bad) fails :out_of_range(_)
  expect request(edit tracker, Series { ..good, start: 9s }) fails :in_the_past
  expect tracker.grants().is_empty() and granted(request(edit tracker, good)).number == 1
}

test "repeats with no rest come to one long burst" {
  series = motor_running(Series {
    steps: [Step { watts: 100.0, duration: 10s }],
    rest: 0s,
    repeats: 3,
    start: 0s,
  })

  var burst = Tracker(motor())
  _ = granted(burst.request(100.0, 30s))
  time = each(0s, 15s, 30s, 5m)
  for part in motor().parts {
    expect series.predict(part.name, time).is_near(burst.predict(part.name, time), 1e-9)
  }

  expect series.highest_power(10s, time).is_near(burst.highest_power(10s, time), 1e-5)
  expect (series.longest_duration(200.0, time) - burst.longest_duration(200.0, time)).abs() <= 1us
  expect burst.earliest_start(450.0, 10s, time) is some(start)
    and is_near(series.earliest_start(450.0, 10s, time), start.float_seconds(), 1e-4)
}

// A pulse every 10 s on a part that cools in a second or so, which leaves it a few millionths of a
// degree under its limit. An offer leaves 2.55, out of a rise of 80.
fn quick_device_with_pulses(millionths: F64, repeats: Int) -> Tracker {
  var device = block()
  device.parts[0].capacity = 0.05
  var tracker = Tracker(device)
  unit = Series { steps: [Step { watts: 1.0, duration: 50ms }], rest: 9950ms, repeats, start: 0s }
  factor = tracker.highest_factor(unit.steps, unit.rest, repeats)
  _ = granted(
    request(edit tracker, unit.scaled(factor * (1.0 + (2.55 - millionths) * 1e-6 / 80.0)))
  )
  tracker
}

test "a faint series waits no longer than it has to for one that has little room to spare" {
  tracker = quick_device_with_pulses(1.15, 2)
  steps = [
    Step { watts: 0.0, duration: 5s },
    Step { watts: 1e-7 * F64(each(5..20)), duration: 50ms },
  ]
  expect tracker.earliest_series_start(steps, 4950ms, 1, from: 5s) is some(start)
    and 5s < start < 6s
}

test "a burst is offered in the rest of a series that has less room, if its heat will have gone" {
  tracker = quick_device_with_pulses(each(1.051, 1.6), each(100, endless))
  expect tracker.highest_power(50ms, start: 15s) > 100.0
  expect tracker.earliest_start(50.0, 50ms, from: 15s) == 15s
}
