import random
import ./margin { overheated_part }
import ./samples { block, bursts_of, job, motor, random_series }

fn forecast_of(
  device: Device,
  bursts: [Burst],
  now: Duration = 0s,
  series: [Series] = [],
) -> Forecast {
  Forecast(
    device,
    device.chain(device.described_cooling_rate()),
    device.parts.map(_ => 0.0),
    now,
    bursts,
    series,
  )
}

test "the power is the idle power and what's left of each burst" {
  bursts = [
    Burst { watts: 4.0, start: 20s, duration: 10s },
    Burst { watts: 2.0, start: 5s, duration: 20s },
    Burst { watts: 64.0, start: 0s, duration: 10s },
    Burst { watts: 8.0, start: 30s, duration: forever },
  ]

  forecast = forecast_of(Device { ..block(), idle_watts: 1.0 }, bursts, now: 10s)
  expect forecast.stretches.map(stretch => (stretch.start, stretch.end, stretch.watts))
    == [(10s, 20s, 3.0), (20s, 25s, 7.0), (25s, 30s, 5.0), (30s, forever, 9.0)]
}

test "a huge burst doesn't swallow a small one" {
  bursts = [
    Burst { watts: 1e-7, start: 0s, duration: 1h },
    Burst { watts: 1e12, start: 1s, duration: 1us },
  ]
  expect forecast_of(block(), bursts).stretches[2].watts == 1e-7
}

test "a breach by heat that soaks through after the burst is found" {
  var device = motor()
  device.parts[2].limit = 28.0
  forecast = forecast_of(device, [])
  burst = Burst { watts: 1000.0, start: 0s, duration: 3s }
  obstacle = forecast.first_obstacle(Load(forecast.chain, :burst(burst)), 0s, forever, 1.05e-6)
    else panic("the housing gets too hot")
  breach = obstacle.latest_breach()
  expect breach.part == 2 and breach.safe_until == 3s and 1m < breach.time < 3m
  smaller = Load(forecast.chain, :burst(Burst { ..burst, watts: 500.0 }))
  expect forecast.first_obstacle(smaller, 0s, forever, 1.05e-6) is none
}

test "the first overheat is where the limit is crossed" {
  // 80 W heads for a rise of 160, and gets halfway in 100 ln 2 seconds.
  burst = Burst { watts: 80.0, start: 10s, duration: 70s }
  expect forecast_of(block(), [burst]).first_overheat() == (0, 79_314_719us)
  expect forecast_of(block(), [Burst { ..burst, duration: 69s }]).first_overheat() is none
}

test "of two parts that overheat, the first is named, and not the worst" {
  var device = motor()
  device.parts[1].limit = 25.1
  forecast = forecast_of(device, [Burst { watts: 1000.0, start: 0s, duration: 20s }])
  expect forecast.first_overheat() is some((1, time)) and time < 1s
}

test "series with one period are judged as their steps would be" (seed: u64) {
  var rng = random.new(seed)
  period = rng.between(1, 200) * 1s
  series = List.filled_by(3, _ => random_series(edit rng, period, most_watts: 200.0))
  burst = Burst { watts: 100.0, start: period * rng.below(10), duration: 10s }
  whole = forecast_of(motor(), [burst], series: series)
  apart = forecast_of(motor(), series.flat_map(each => bursts_of(each)) + [burst])
  expect whole.first_overheat() == apart.first_overheat()
  expect whole.rise_at(1, period * 7).is_near(apart.rise_at(1, period * 7), 1e-9)
}

test "a series is tried just as it's judged once it's on record" {
  (first, second) =
    (job(150.0), Series { ..job(150.0), start: each(0s, 60s), rest: each(100s, 99s) })
  before = forecast_of(motor(), [], series: [first])
  after = forecast_of(motor(), [], series: [first, second])
  fits = second.start == 60s and second.rest == 100s
  expect (overheated_part(before, Load(before.chain, :series(second))) is none) == fits
  expect (after.first_overheat() is none) == fits
}

test "series that take turns are followed, whatever else runs with them" {
  turns: List<Series> = [job(150.0), Series { ..job(150.0), start: 60s }]
  other = Series { ..job(1.0), rest: each(1s, 1h) }
  series = if each(true, false) { turns + [other] } else { [other] + turns }
  forecast = forecast_of(motor(), [], series: series[..2])
  expect overheated_part(forecast, Load(forecast.chain, :series(series[2]))) is none
}
