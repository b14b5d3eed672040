// Offers beside grants that have used up nearly all of the room.

import ../burst { Tracker }
import ../samples { granted, motor }

fn would_grant(tracker: Tracker, watts: F64, duration: Duration, start: Duration) -> Bool {
  var trial = copy tracker
  trial.request(watts, duration, start) is :granted(_)
}

fn motor_booked_at(start: Duration) -> Tracker {
  var tracker = Tracker(motor())
  _ = granted(tracker.request(tracker.highest_power(10s, start), 10s, start))
  tracker
}

test "an offer that's taken up for 140 minutes ahead leaves a cold motor its room now" {
  tracker = motor_booked_at(140m)
  expect would_grant(tracker, 529.0, 10s, 0s)
  expect tracker.highest_power(10s) >= 525.0
  expect tracker.earliest_start(500.0, 10s) == 0s
}

test "what's offered before an offer that was taken up is within 1% of what's granted" {
  (start, least) = each((100m, 6.25), (120m, 59.5))
  tracker = motor_booked_at(start)
  watts = tracker.highest_power(10s)
  expect watts > least and would_grant(tracker, watts, 10s, 0s)
  expect not would_grant(tracker, 1.01 * watts, 10s, 0s)
}
