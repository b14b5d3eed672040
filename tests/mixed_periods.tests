// Series with different periods may be judged too hot, but that mustn't raise false alarms.

import ../burst { Refusal, Series, Step, Tracker, endless }
import ./schedules { burst_in_the_rests, periods_followed_in_turn, two_periods }
import ../samples { granted, job, motor, request }

fn take_most(edit tracker: Tracker, series: Series) -> Series {
  most =
    series.scaled(tracker.highest_factor(series.steps, series.rest, series.repeats, series.start))
  _ = granted(request(edit tracker, most))
  most
}

fn watts_at(series: Series, time: Duration) -> F64 {
  repeat = time / series.period()
  is_running =
    repeat < series.repeats and time - series.period() * repeat < series.steps[0].duration
  if is_running { series.steps[0].watts } else { 0.0 }
}

test "there's no warning while series at the limit run as planned" {
  var tracker = Tracker(motor())
  _ = granted(request(edit tracker, job(100.0)))
  second =
    take_most(edit tracker, Series { ..job(1.0, each(3, 20, endless)), rest: each(50s, 170s) })
  while tracker.now < 1h {
    expect tracker.next_overheat() is none
    watts = watts_at(job(100.0), tracker.now) + watts_at(second, tracker.now)
    tracker.report_power(watts, until: tracker.now + 10s)
  }
}

test "fast pulses leave room for a burst in a slow series' rests" {
  var tracker = Tracker(motor())
  pulses = Series {
    steps: [Step { watts: 1.0, duration: 1ms }],
    rest: 9ms,
    repeats: endless,
    start: 0s,
  }

  for series in each([job(200.0), pulses], [pulses, job(200.0)]) {
    _ = granted(request(edit tracker, series))
  }

  expect 567.0 < tracker.highest_power(5s, start: 7260s) < 569.0
}

test "taking one series off the record raises no alarm about the others" {
  schedule = burst_in_the_rests()
  var tracker = schedule.tracker
  tracker.cancel(schedule.series)
  expect tracker.next_overheat() is none
}

test "two sets of endless turns keep their room" {
  var tracker = Tracker(motor())
  for (rest, start) in [(100s, 0s), (100s, 60s), (101s, 0s), (101s, 60s)] {
    _ = granted(request(edit tracker, Series { ..job(70.0), rest, start }))
  }

  expect tracker.next_overheat() is none
}

test "fewer repeats are granted at the power that's offered for more" {
  var tracker = Tracker(motor())
  _ = granted(request(edit tracker, job(150.0)))
  _ = granted(request(edit tracker, Series { ..job(5.0), rest: each(7s, 1h) }))
  turn = Series { ..job(1.0), start: 60s }
  factor = tracker.highest_factor(turn.steps, turn.rest, endless, turn.start)
  expect factor > 140.0
  expect request(edit tracker, Series { ..turn.scaled(factor), repeats: each(1, 50, 1_000_000) })
    is :granted(_)
}

test "a series with another period can start in the last rest of one that's done" {
  var tracker = Tracker(motor())
  _ = granted(request(edit tracker, Series { ..job(300.0, 1), rest: 24h }))
  expect tracker.highest_factor(job(100.0).steps, 100s, endless, start: 8h).is_near(2.213, 0.001)
}

test "a series that's put off leaves the room that it was judged to" {
  var tracker = Tracker(motor())
  late = granted(request(edit tracker, job(200.0, 5)))
  for (rest, start) in [(100s, 0s), (101s, 0s), (101s, 60s)] {
    _ = granted(request(edit tracker, Series { ..job(1.0), rest, start }))
  }

  // This will be in one of the series' rests, and only fits if that period is followed.
  _ = granted(tracker.request(550.0, 5s, start: 7260s))
  var rebooked = copy tracker
  rebooked.cancel(late)
  _ = granted(request(edit rebooked, Series { ..job(200.0, 5), start: 6960s }))

  expect tracker.put_off(late, 6960s) == :granted(late)
  expect tracker.highest_power(5s) > 900.0
  expect tracker.highest_power(5s, start: 7380s) == rebooked.highest_power(5s, start: 7380s)
}

test "putting a series off raises no false alarm about the others" {
  schedule = periods_followed_in_turn()
  var tracker = schedule.tracker
  late = schedule.series
  expect tracker.next_overheat() is none

  start = each(4058s, 4100s)
  expect tracker.put_off(late, start) == :granted(late)
  expect tracker.next_overheat() is none

  // Here it runs into the first series.
  expect tracker.put_off(late, 4600s) is :refused(Refusal { part: "block", fits_at: some(later) })
    and tracker.put_off(late, later) == :granted(late)
  expect tracker.next_overheat() is none
}

test "a series that's put off among others of its period raises no alarm in a short span" {
  var tracker = Tracker(motor())
  _ = granted(request(edit tracker, Series { ..job(100.0), start: 440s }))
  _ = granted(request(edit tracker, Series { ..job(50.0), rest: 380s, start: 420s }))
  late = granted(request(edit tracker, Series { ..job(50.0), rest: 380s, start: 250s }))
  _ = granted(tracker.request(360.0, 10s, start: 990s))
  expect tracker.put_off(late, 390s) == :granted(late)
  expect tracker.next_overheat() is none
}

test "a small series can join a period that a burst needs not to be followed" {
  var tracker = two_periods()
  _ = granted(tracker.request(450.0, 5s, start: 7258s))
  expect request(edit tracker, Series { ..job(1.0), rest: 1h, start: 1s }) is :granted(_)
}
