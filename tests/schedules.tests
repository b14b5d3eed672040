// Trackers with series of mixed periods on record, whose grants rely on which period is followed.

import ../burst { GrantId, Series, Tracker }
import ../samples { block, block_pulses, granted, job, motor, request }

// A motor with a large job every two minutes, and a tiny one that has another rest.
pub fn two_periods(other_rest: Duration = 1h) -> Tracker {
  var tracker = Tracker(motor())
  _ = granted(request(edit tracker, job(200.0)))
  _ = granted(request(edit tracker, Series { ..job(1.0), rest: other_rest }))
  tracker
}

// A schedule, with the ids of its last series and of its burst.
pub data Schedule { tracker: Tracker, series: GrantId, burst: GrantId }

// The last series is tiny, and takes turns with the large job. The burst is in their rests, so it
// needs their period to be followed.
pub fn burst_in_the_rests(other_rest: Duration = 1h) -> Schedule {
  var tracker = two_periods(other_rest)
  series = granted(request(edit tracker, Series { ..job(1.0), start: 30s }))
  burst = granted(tracker.request(500.0, 5s, start: 7260s))
  Schedule { tracker, series, burst }
}

// The burst needs the longer period to be followed, and the pulse a minute later needs the shorter.
// The last series starts between the two, and that's where the followed one can change.
pub fn periods_followed_in_turn() -> Schedule {
  var tracker = Tracker(block())
  _ = granted(request(edit tracker, block_pulses(10s, period: 1000s, start: 990s)))
  _ = granted(request(edit tracker, block_pulses(10s, period: 1500s, start: 1050s)))
  series = granted(request(edit tracker, block_pulses(400s, period: 1000s, start: 4055s)))
  burst = granted(tracker.request(236.0, 10s, start: 4000s))
  Schedule { tracker, series, burst }
}
