import random
import ../burst { Answer, Device, Tracker, forever }
import ../samples { any_gap, block, granted, motor, random_chain }

fn refused_until(answer: Answer) -> Duration? {
  :refused(refusal) = answer else panic("the burst was granted")
  refusal.fits_at
}

test "one store's wait is the textbook's" {
  var tracker = Tracker(block())
  tracker.report_power(35.0, until: 10h)

  // The rise has to fall from 70 to where 80 W for 30 seconds ends at 80.
  needed = 160.0 - 80.0 * F64(0.3).exp()
  fits_at = refused_until(tracker.request(80.0, 30s)) else panic("it fits when cold")
  expect (fits_at - 10h).float_seconds().is_near(100.0 * (70.0 / needed).ln(), 1e-4)
  expect tracker.earliest_start(80.0, 30s) == fits_at
}

test "a refused burst is granted when its time comes" {
  var tracker = Tracker(Device { ..motor(), idle_watts: 5.0 })
  tracker.report_power(55.0, until: 1h)
  fits_at = refused_until(tracker.request(250.0, 20s)) else panic("it fits when cold")
  while tracker.now < fits_at {
    tracker.report_power(5.0, until: min(tracker.now + 1s, fits_at))
  }

  expect tracker.request(250.0, 20s) is :granted(_)
}

test "a burst that fits needn't wait" {
  expect Tracker(motor(), now: 5s).earliest_start(10.0, 1s) == 5s
  expect Tracker(motor()).earliest_start(10.0, 1s, from: 7s) == 7s
}

test "a burst that's too much even from cold never fits" {
  var tracker = Tracker(motor())
  tracker.report_power(50.0, until: 1h)
  expect refused_until(tracker.request(1000.0, 20s)) is none
  expect refused_until(tracker.request(57.0, forever)) is none
}

test "the most that a cold device is offered fits again once it has cooled right down" {
  var tracker = Tracker(each(block(), motor()))
  duration = each(1s, 10s, 100s)
  watts = tracker.highest_power(duration)
  _ = granted(tracker.request(watts, duration))
  fits_at = refused_until(tracker.request(watts, duration)) else panic("it should fit again")
  expect fits_at < 5h and tracker.request(watts, duration, start: fits_at) is :granted(_)
}

test "a burst that only fitted a cold device doesn't fit once idling has warmed it" {
  tracker = Tracker(Device { ..block(), idle_watts: 30.0 })
  expect tracker.earliest_start(80.0, 30s) == 0s
  expect tracker.earliest_start(80.0, 30s, from: 5m) is none
}

test "a gap between grants is used if it's wide enough, and skipped if it isn't" {
  var tracker = Tracker(block())
  _ = granted(tracker.request(80.0, 60s))
  _ = granted(tracker.request(80.0, 60s, start: 600s))
  expect tracker.earliest_start(80.0, 60s) is some(early) and 60s < early < 300s
  expect tracker.earliest_start(80.0, 60s, from: 400s) is some(late) and 660s < late < 900s
  expect tracker.earliest_start(80.0, 69s) is some(long) and long > 660s
}

test "a grant that's at the limit is stepped over at once" {
  var tracker = Tracker(block())
  _ = granted(tracker.request(tracker.highest_power(10s, start: 1000s), 10s, start: 1000s))
  expect tracker.earliest_start(10.0, 10s) is some(start) and 1009s < start <= 1010s
}

test "a grant that never ends leaves room for some bursts and not others" {
  var tracker = Tracker(block())
  _ = granted(tracker.request(39.0, forever))
  expect tracker.earliest_start(5.0, 10s, from: 1h) == 1h
  expect tracker.earliest_start(50.0, 10s, from: 1h) is none
}

test "a wait is as long near the end of time, and no start is offered past it" {
  var device = block()
  device.parts[0].start_temperature = 90.0
  wait = Tracker(device).earliest_start(80.0, 30s) else panic("it fits when cold")
  last = forever / 2
  expect Tracker(device, now: last - wait).earliest_start(80.0, 30s) == last
  expect Tracker(device, now: last - wait + 1ms).earliest_start(80.0, 30s) is none
}

test "a wait that makes no sense fails" {
  tracker = Tracker(block(), now: 10s)
  expect tracker.earliest_start(F64.nan(), 1s) fails :out_of_range("power")
  expect tracker.earliest_start(1.0, 0s) fails :out_of_range("duration")
  expect tracker.earliest_start(1.0, 1s, from: 9s) fails :in_the_past
}

test "a burst that was booked for when it would just fit tomorrow doesn't hold back today" {
  var tracker = Tracker(block())
  free = copy tracker
  duration = tracker.longest_duration(59.0, start: 24h)
  _ = granted(tracker.request(59.0, duration, start: 24h))
  fits_at = refused_until(tracker.request(59.0, duration, start: 24h)) else panic("it fitted once")
  _ = granted(tracker.request(59.0, duration, start: fits_at))

  expect tracker.highest_power(10s).is_near(free.highest_power(10s), 1e-4)
  expect tracker.longest_duration(80.0) == free.longest_duration(80.0)
  expect tracker.earliest_start(10.0, 10s) == 0s
}

test "whatever offers are taken up for next week, today's stay the same" (seed: u64) {
  var rng = random.new(seed)
  free = Tracker(random_chain(edit rng, rng.between(1, 4)))
  var tracker = copy free, from = 7 * 24h
  for _ in 0..3 {
    var duration = any_gap(edit rng, 30_000s)
    watts = tracker.highest_power(duration, from)
    if rng.chance(0.5) { duration = min(tracker.longest_duration(watts, from), 24h) }
    for _ in 0..rng.between(1, 3) {
      from = tracker.earliest_start(watts, duration, from) else panic("it fitted once")
      _ = granted(tracker.request(watts, duration, start: from))
    }

    from += 48h
  }

  today = rng.between(1, 600) * 1s
  most = free.highest_power(today)
  expect tracker.highest_power(today).is_near(most, 1e-6 * most)
  expect (tracker.longest_duration(most) - free.longest_duration(most)).abs() <= 1us
  expect tracker.earliest_start(0.9 * most, today) == 0s
}
