import ../burst { Burst, Grant, GrantId, Refusal, Series, Tracker, endless, forever }
import ../samples { block, granted, job, motor, request }

fn grant_burst(edit tracker: Tracker, start: Duration = 0s) -> GrantId {
  granted(tracker.request(300.0, 20s, start))
}

fn the_burst(start: Duration) -> Burst { Burst { watts: 300.0, start, duration: 20s } }

fn predicts(tracker: Tracker, degrees: F64, time: Duration) -> Bool {
  tracker.predict("winding", time).is_near(degrees, 0.01)
}

test "a burst that's put off keeps its id, and heats at its new time alone" {
  var tracker = Tracker(motor())
  id = grant_burst(edit tracker)
  expect tracker.put_off(id, 60s) == :granted(id)
  expect tracker.grants() == [Grant { id, burst: the_burst(60s) }]
  expect predicts(tracker, 25.00, 20s) and predicts(tracker, 122.45, 80s)
}

test "the old time is freed at once" {
  var tracker = Tracker(motor())
  id = grant_burst(edit tracker)
  expect tracker.highest_power(5s).is_near(133.2, 0.1)
  expect tracker.put_off(id, 600s) == :granted(id)
  expect tracker.highest_power(5s).is_near(947.5, 0.1)
}

test "a grant can be put off into its own old time, and again" {
  var tracker = Tracker(motor())
  id = grant_burst(edit tracker)
  expect tracker.put_off(id, 1s) == :granted(id)
  expect predicts(tracker, 122.45, 21s)
  expect tracker.put_off(id, 30s) == :granted(id)
  expect predicts(tracker, 122.45, 50s)
}

test "a series that's put off changes only its start" {
  var tracker = Tracker(motor())
  id = granted(request(edit tracker, job(250.0, 5)))
  expect tracker.put_off(id, 300s) == :granted(id)
  expect tracker.granted_series(id) == Series { ..job(250.0, 5), start: 300s }
  expect predicts(tracker, 25.00, 300s)
  expect predicts(tracker, 106.21, 320s) and predicts(tracker, 128.79, 800s)
}

test "a series that was partway through begins again, and is closed by its latest start" {
  var tracker = Tracker(motor())
  id = granted(request(edit tracker, job(200.0)))
  tracker.report_power(200.0, until: 10s)
  tracker.report_power(0.0, until: 45s)
  expect tracker.put_off(id, 300s) == :granted(id)
  expect predicts(tracker, 27.16, 300s)
  expect predicts(tracker, 92.05, 320s) and predicts(tracker, 119.89, 7520s)
  expect tracker.finish(id, ended: 45s) fails :not_started
  tracker.cancel(id)
  expect tracker.cancel(id) fails :not_on_record
}

test "a grant whose time has passed can be put off, until it's finished" {
  var tracker = Tracker(motor())
  id = grant_burst(edit tracker)
  tracker.report_power(0.0, until: 100s)
  expect tracker.put_off(id, 99s) fails :in_the_past
  expect tracker.put_off(id, 100s) == :granted(id)
  expect predicts(tracker, 122.45, 120s)
  tracker.report_power(300.0, until: 120s)
  tracker.finish(id, ended: 120s)
  expect tracker.put_off(id, 3600s) fails :not_on_record
  expect tracker.grants().is_empty()
}

test "a grant that's put off keeps its place in the list, and the others are unchanged" {
  var tracker = Tracker(motor())
  series = Series { ..job(100.0, 3), start: 200s }
  first = granted(tracker.request(100.0, 20s))
  second = granted(request(edit tracker, series))
  _ = granted(tracker.request(50.0, 10s, start: 700s))
  var expected = tracker.grants()
  expected[0] = Grant { id: first, burst: Burst { watts: 100.0, start: 900s, duration: 20s } }

  expect tracker.put_off(first, 900s) == :granted(first)
  expect tracker.grants() == expected and tracker.granted_series(second) == series
  expect predicts(tracker, 25.00, 20s)
  expect predicts(tracker, 57.48, 220s) and predicts(tracker, 61.91, 920s)
}

test "a start that isn't later, or that no burst could have, fails and changes nothing" {
  var tracker = Tracker(motor())
  id = grant_burst(edit tracker, start: 60s)
  expect tracker.put_off(id, each(60s, 59s)) fails :out_of_range("new start")
  expect tracker.put_off(id, each(forever, forever / 2 + 1us, -1s)) fails :out_of_range("time")
  expect tracker.grants() == [Grant { id, burst: the_burst(60s) }]
  tracker.cancel(id)
  expect tracker.put_off(id, 120s) fails :not_on_record
  expect tracker.grants().is_empty()
}

test "a grant isn't put off into another's room, and is told when it would fit" {
  var tracker = Tracker(motor())
  id = grant_burst(edit tracker)
  _ = grant_burst(edit tracker, start: 600s)
  before = tracker.grants()
  :refused(Refusal { part: "winding", fits_at: some(start) }) =
    tracker.put_off(id, each(570s, 600s, 630s)) else panic("the two bursts are too close")

  expect tracker.grants() == before and predicts(tracker, 122.45, 20s)
  expect tracker.put_off(id, start - 1ms) is :refused(_)
  expect tracker.put_off(id, start) == :granted(id)
  expect tracker.next_overheat() is none
}

test "the heat of what has already run counts against the new start" {
  var tracker = Tracker(motor())
  id = granted(request(edit tracker, job(250.0, 5)))
  tracker.report_power(250.0, until: 20s)
  expect tracker.put_off(id, 20s) is :refused(Refusal { fits_at: some(_), .. })
  expect tracker.granted_series(id) == job(250.0, 5)
}

test "a series that takes turns is put off only as far as another turn" {
  var tracker = Tracker(motor())
  id = granted(request(edit tracker, job(150.0)))
  _ = granted(request(edit tracker, Series { ..job(150.0), start: 60s }))
  expect tracker.put_off(id, 60s) is :refused(Refusal { fits_at: some(start), .. })
    and start.float_seconds().is_near(97.58, 0.01)
  expect tracker.put_off(id, 120s) == :granted(id)
}

test "no start is offered for a grant that a warmer room has ruled out" {
  var tracker = Tracker(block())
  id = granted(tracker.request(80.0, 69s, start: 1h))
  tracker.set_ambient(30.0)
  expect tracker.put_off(id, 2h) == :refused(Refusal { part: "block", fits_at: none })
}

test "putting off a cycle that's running late ends the false warning" {
  var tracker = Tracker(motor())
  id = granted(request(edit tracker, job(220.0)))
  for repeat in 0..30 {
    tracker.report_power(0.0, until: repeat * 120s + 60s)
    tracker.report_power(220.0, until: repeat * 120s + 80s)
  }

  expect tracker.next_overheat() is not none
  expect tracker.put_off(id, 30 * 120s + 60s) == :granted(id)
  expect tracker.next_overheat() is none
}

test "a grant with no end can be put off as far as the clock goes" {
  var tracker = Tracker(motor())
  id = granted(
    if each(true, false) {
      tracker.request(50.0, forever)
    } else {
      request(edit tracker, job(200.0, endless))
    }
  )

  expect tracker.put_off(id, forever / 2) == :granted(id)
  expect tracker.granted_burst(id)?.duration == forever
  expect predicts(tracker, 25.00, forever / 2)
}

test "a warning about one grant doesn't stop another from being put off past it" {
  var tracker = Tracker(block())
  id = granted(tracker.request(10.0, 10s))
  _ = granted(tracker.request(80.0, 69s, start: 1h))
  tracker.set_ambient(30.0)
  expect tracker.put_off(id, 30m) is :refused(Refusal { fits_at: some(start), .. }) and start > 1h
  expect tracker.put_off(id, 2h) == :granted(id)
  expect tracker.next_overheat() is not none
}
