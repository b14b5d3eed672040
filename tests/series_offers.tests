import ../burst { Device, Step, Tracker, endless, forever }
import ../samples { block, granted, guessed_motor, job, motor }

const move: List<Step> = [
  Step { watts: 400.0, duration: 2s },
  Step { watts: 60.0, duration: 6s },
  Step { watts: 250.0, duration: 2s },
]

fn pulse(watts: F64) -> List<Step> { [Step { watts, duration: 1ms }] }

test "the job's highest factor falls with its repeats" {
  (repeats, factor) = each((1, 3.232), (2, 2.935), (10, 2.307), (endless, 2.213))
  expect Tracker(motor()).highest_factor(job(100.0).steps, 100s, repeats).is_near(factor, 0.001)
}

test "the job's most repeats run from none to endless" {
  (watts, repeats) = each((400.0, 0), (250.0, 5), (200.0, endless))
  expect Tracker(motor()).most_repeats(job(watts).steps, 100s) == repeats
}

test "a move of several steps is judged as a whole" {
  tracker = Tracker(motor())
  expect tracker.most_repeats(move, 10s) == 29
  expect tracker.highest_factor(move, 10s, endless).is_near(0.678, 0.001)
}

test "pulses at 100 Hz are judged over months" {
  tracker = Tracker(motor())
  expect tracker.highest_factor(pulse(100.0), 9ms, each(endless, 1_000_000_000))
    .is_near(5.625, 0.001)
  expect 151_900 <= tracker.most_repeats(pulse(600.0), 9ms) <= 152_000
}

test "one store's highest factor is the textbook's" {
  repeats = each(1, 2, 7, 1000)
  first = 2.0 * (1.0 - F64(-0.2).exp())
  expected = 80.0 / (first * (1.0 - (-1.2 * F64(repeats)).exp()) / (1.0 - F64(-1.2).exp()))
  factor = Tracker(block()).highest_factor(job(1.0).steps, 100s, repeats)
  expect expected * (1.0 - 1e-7) < factor < expected
}

test "the factor never grows with the repeats, even where it's flat" {
  tracker = Tracker(motor())
  var last = F64.infinity()
  for repeats in [1, 2, 3, 100, 1000, 1001, 1002, 1 << 30, 1 << 40, endless - 1, endless] {
    factor = tracker.highest_factor(move, 10s, repeats)
    expect 0.0 < factor <= last
    last = factor
  }
}

test "the shortest rest is longer with an idle power" {
  (idle_watts, seconds) = each((0.0, 19.53), (10.0, 25.93))
  expect Tracker(Device { ..motor(), idle_watts }).shortest_rest(move, endless) is some(rest)
    and rest.float_seconds().is_near(seconds, 0.01)
}

test "a series that needs no rest is offered none" {
  expect Tracker(motor()).shortest_rest(job(50.0).steps, endless) == 0s
  expect Tracker(motor()).shortest_rest(move, 1) == 0s
}

test "no rest helps a step that's too much from cold" {
  expect Tracker(motor()).shortest_rest(job(400.0).steps, each(1, 2, endless)) is none
}

test "no rest helps a step that only fits before idling has warmed the device" {
  tracker = Tracker(Device { ..block(), idle_watts: 30.0 })
  expect tracker.shortest_rest(job(150.0).steps, 1) == 0s
  expect tracker.shortest_rest(job(150.0).steps, endless) is none
}

test "a rest is found that ends the series before another grant, where a longer one wouldn't" {
  var tracker = Tracker(motor())
  alone = tracker.shortest_rest(job(250.0).steps, 5)
  _ = granted(tracker.request(56.0, forever, start: 10h))
  expect alone is not none and tracker.shortest_rest(job(250.0).steps, 5) == alone
}

test "a warm motor has to wait for the job" {
  tracker = Tracker(guessed_motor([100.0, 75.0, 65.0]))
  expect tracker.earliest_series_start(job(200.0).steps, 100s, endless) is some(start)
    and start.float_seconds().is_near(103.8, 0.1)
}

test "no wait helps a series that's too much from cold" {
  tracker = Tracker(motor())
  expect tracker.earliest_series_start(job(250.0).steps, 100s, 5, from: 7s) == 7s
  expect tracker.earliest_series_start(job(250.0).steps, 100s, each(6, endless)) is none
  expect tracker.earliest_series_start(pulse(600.0), 9ms, endless) is none
}

test "endless pulses wait until after a grant that's years away" {
  var tracker = Tracker(motor())
  later = 100_000h
  _ = granted(tracker.request(250.0, 20s, start: later))
  expect tracker.earliest_series_start(pulse(500.0), 9ms, endless) is some(start)
    and later - 1h < start < later + 1h
}

test "a device that's too hot is offered no series, until it has cooled" {
  var tracker = Tracker(motor())
  tracker.report_temperature("housing", 75.0)
  expect tracker.highest_factor(move, 10s, 1) == 0.0 and tracker.most_repeats(move, 10s) == 0
  expect tracker.most_repeats(move, 10s, start: 10h) == 29
}

test "a question about a series that makes no sense fails" {
  tracker = Tracker(motor(), now: 10s)
  expect tracker.highest_factor(move, 1s, 0) fails :out_of_range("count of repeats")
  expect tracker.highest_factor(move, 1s, 1, start: 9s) fails :in_the_past
  expect tracker.most_repeats([], 1s) fails :out_of_range("series' power")
  expect tracker.shortest_rest(move, -1) fails :out_of_range("count of repeats")
  expect tracker.earliest_series_start(move, 1s, 1, from: 9s) fails :in_the_past
  expect tracker.most_repeats(move, -1s) fails :out_of_range("rest")
}
