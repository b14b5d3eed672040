// Finishing or canceling a grant never takes room away, or causes a warning.

import ../burst { Series, Step, Tracker, endless }
import ../samples { block, block_pulses, granted, job, motor, request }

test "finishing a series that has run keeps a predicted start" {
  var tracker = Tracker(motor())
  first = granted(request(edit tracker, job(70.0, 1)))
  _ = granted(request(edit tracker, Series { ..job(20.0), rest: 280s, start: 110s }))
  _ = granted(request(edit tracker, Series { ..job(130.0), start: 200s }))
  expect tracker.earliest_start(240.0, 10s, from: 2100s) == 2100s
  tracker.report_power(70.0, until: 20s)
  tracker.finish(first, ended: 20s)
  expect tracker.request(240.0, 10s, start: 2100s) is :granted(_)
}

test "a series that has long ended counts for nothing, on record or not" {
  var tracker = Tracker(motor())
  steps = [Step { watts: 1.0, duration: 1ms }]
  first = granted(tracker.request_series(steps, 9ms, 100))
  tracker.report_power(0.1, until: 1s)
  if each(true, false) { tracker.finish(first, ended: 1s) }
  tracker.report_power(0.0, until: 1h)
  _ = granted(tracker.request_series(steps, 9ms, endless))
  _ = granted(request(edit tracker, Series { ..job(200.0), start: 1h }))
  expect tracker.highest_power(5s, start: 10_860s).is_near(567.7, 0.05)
}

test "canceling a small series lowers no offer" {
  var tracker = Tracker(motor())
  _ = granted(request(edit tracker, job(200.0)))
  _ = granted(request(edit tracker, Series { ..job(1.0), rest: each(1h, 1h + 1us) }))
  third = granted(request(edit tracker, Series { ..job(1.0), start: 30s }))
  _ = granted(tracker.request(500.0, 5s, start: 7260s))
  before = tracker.highest_power(5s, start: 60s)
  tracker.cancel(third)
  expect tracker.highest_power(5s, start: 60s) >= before >= 808.0
}

test "canceling a series raises no alarm where the others need two periods followed in turn" {
  var tracker = Tracker(block())
  _ = granted(request(edit tracker, block_pulses(10s, period: 1000s, start: 990s)))
  _ = granted(request(edit tracker, block_pulses(10s, period: 1500s, start: 1050s)))
  third = granted(request(edit tracker, block_pulses(400s, period: 1000s, start: 4055s)))
  burst = granted(tracker.request(236.0, 10s, start: 4000s))
  tracker.cancel(third)
  expect tracker.next_overheat() is none
  tracker.cancel(burst)
  expect tracker.request(236.0, 10s, start: 4000s) is :granted(_)
}
