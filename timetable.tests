import random
import ./forecast { Forecast }
import ./samples { bursts_of, job, motor, random_series }
import ./series { endless }

test "a timetable's heat is that of its steps as single bursts" (seed: u64) {
  var rng = random.new(seed)
  chain = motor().chain(1.25)
  now = rng.below(60_000) * 1ms
  series = List.filled_by(rng.between(1, 4), _ => {
    random_series(edit rng, period: rng.between(9, 10) * 1s, most_watts: 300.0)
  })

  timetable = Timetable(chain, series, now)
  bursts = Forecast(motor(), chain, [0.0, 0.0, 0.0], now, series.flat_map(each => bursts_of(each)))
  for _ in 0..20 {
    (part, time) = (rng.below(3), now + rng.below(200_000) * 1ms)
    rise = if timetable.is_empty() { 0.0 } else { timetable.wave(part, time).at(time) }
    expect rise.is_near(bursts.rise_at(part, time), 1e-9)
  }
}

test "series with the same period share a ripple" {
  series = [job(10.0), Series { ..job(10.0), start: 60s }, Series { ..job(10.0), rest: 5s }]
  timetable = Timetable(motor().chain(1.25), series, 0s)
  expect timetable.edges() == [0s, 60s]
  expect timetable.wave(0, 60s).periods() == [120s, 25s]
}

test "a huge pulse isn't lost beside the rise that it would reach in the long run" {
  pulse = Series { steps: [Step { watts: 4e9, duration: 1us }], rest: 1us, repeats: 1, start: 0s }
  expect Timetable(motor().chain(1.25), [pulse], 0s)
    .wave(0, 0s)
    .at(1us)
    .is_near(100.0 - 2.5e-6, 1e-10)
}

test "a step may last for ever" {
  steps = [Step { watts: 10.0, duration: forever }, Step { watts: 99.0, duration: 1s }]
  series = Series { steps, rest: 1s, repeats: each(1, endless), start: 5s }
  timetable = Timetable(motor().chain(1.25), [series, Series { ..series, start: 1s }], 0s)
  expect timetable.wave(0, 5s).at(each(24h, forever)).is_near(30.0, 1e-9)
}
