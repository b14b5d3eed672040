// Offers beside grants that have used up nearly all of the room.

import random
import ../burst { Series, Tracker, endless, forever }
import ../samples {
  granted, motor, random_chain, random_series, request, would_grant, would_grant_series,
}

fn motor_booked_at(start: Duration) -> Tracker {
  var tracker = Tracker(motor())
  _ = granted(tracker.request(tracker.highest_power(10s, start), 10s, start))
  tracker
}

test "an offer that's taken up for 140 minutes ahead leaves a cold motor its room now" {
  tracker = motor_booked_at(140m)
  expect would_grant(tracker, 529.0, 10s, 0s)
  expect tracker.highest_power(10s) >= 525.0
  expect tracker.earliest_start(500.0, 10s) == 0s
}

test "what's offered before an offer that was taken up is within 1% of what's granted" {
  (start, least) = each((100m, 6.25), (120m, 59.5))
  tracker = motor_booked_at(start)
  watts = tracker.highest_power(10s)
  expect watts > least and would_grant(tracker, watts, 10s, 0s)
  expect not would_grant(tracker, 1.01 * watts, 10s, 0s)
}

// Starts from all over a wait, up to a few seconds before its end.
fn earlier_starts(asked: Duration, offered: Duration?) -> List<Duration> {
  wait = (offered else asked + 24h) - asked - 5s
  if wait < 0s { [] } else { List.filled_by(5, quarter => asked + wait * quarter / 4) }
}

fn take_burst(edit tracker: Tracker, duration: Duration, start: Duration) {
  watts = tracker.highest_power(duration, start)
  expect not would_grant(tracker, 1.01 * watts + 0.01, duration, start)

  more = 1.5 * watts + 0.01
  longest = tracker.longest_duration(more, start)
  expect longest == 0s or would_grant(tracker, more, longest, start)
  expect longest == forever or not would_grant(tracker, more, longest + duration / 50, start)

  if watts == 0.0 { return }
  _ = granted(tracker.request(watts, duration, start))
  again = tracker.earliest_start(watts, duration, start)
  if again is some(time) { expect would_grant(tracker, watts, duration, time) }
  for early in earlier_starts(start, again) {
    expect watts < 0.01 or not would_grant(tracker, watts, duration, early)
  }
}

fn take_series(edit tracker: Tracker, unit: Series) {
  factor = tracker.highest_factor(unit.steps, unit.rest, unit.repeats, unit.start)
  expect not would_grant_series(tracker, unit.scaled(1.01 * factor + 0.01))

  more = unit.scaled(1.5 * factor + 0.01)
  repeats = tracker.most_repeats(more.steps, more.rest, more.start)
  expect repeats == 0 or would_grant_series(tracker, Series { ..more, repeats })
  expect repeats == endless
    or not would_grant_series(tracker, Series { ..more, repeats: repeats + 2 })

  offered = tracker.earliest_series_start(more.steps, more.rest, more.repeats, more.start)
  if offered is some(start) { expect would_grant_series(tracker, Series { ..more, start }) }
  for start in earlier_starts(more.start, offered) {
    expect not would_grant_series(tracker, Series { ..more, start })
  }

  if factor > 0.0 { _ = granted(request(edit tracker, unit.scaled(factor))) }
}

// This looks at the harm, and knows nothing of the margins. Each offer comes before the last, so
// its heat has to fit into whatever all of the others have left.
fn take_offers_back_to_front(seed: u64) {
  var rng = random.new(seed), device = random_chain(edit rng, rng.between(1, 3))
  for edit part in device.parts { part.limit = 60.0 + 80.0 * rng.float() }
  var tracker = Tracker(device), start = 24h
  for _ in 0..8 {
    if rng.chance(0.7) {
      take_burst(edit tracker, rng.between(1, 100) * 1s, start)
    } else {
      unit = random_series(edit rng, rng.between(2, 3) * 20s, most_watts: 1.0)
      take_series(edit tracker, Series { ..unit, start })
    }

    expect tracker.next_overheat() is none
    start -= Int(F64(10_000.0).pow(rng.float().sqrt())) * 1s
  }
}

test "however many offers are taken up, the next is about all that's granted" (seed: u64) {
  set_time_limit(120s)
  take_offers_back_to_front(seed)
}

test "offers that use up the room for traces still don't hold back the day before" {
  var tracker = motor_booked_at(48h)
  for _ in 0..150 {
    watts = tracker.highest_power(10s, start: 47h)
    if watts > 0.0 { _ = granted(tracker.request(watts, 10s, start: 47h)) }
  }

  expect tracker.highest_power(10s).is_near(Tracker(motor()).highest_power(10s), 1e-4)
}
