import ./samples { block, motor }

fn forecast_of(device: Device, bursts: [Burst], now: Duration = 0s) -> Forecast {
  Forecast(
    device,
    device.chain(device.described_cooling_rate()),
    device.parts.map(_ => 0.0),
    now,
    bursts,
  )
}

test "the power is the idle power and what's left of each burst" {
  bursts = [
    Burst { watts: 4.0, start: 20s, duration: 10s },
    Burst { watts: 2.0, start: 5s, duration: 20s },
    Burst { watts: 64.0, start: 0s, duration: 10s },
    Burst { watts: 8.0, start: 30s, duration: forever },
  ]

  forecast = forecast_of(Device { ..block(), idle_watts: 1.0 }, bursts, now: 10s)
  expect forecast.stretches.map(stretch => (stretch.start, stretch.end, stretch.watts))
    == [(10s, 20s, 3.0), (20s, 25s, 7.0), (25s, 30s, 5.0), (30s, forever, 9.0)]
}

test "a huge burst doesn't swallow a small one" {
  bursts = [
    Burst { watts: 1e-7, start: 0s, duration: 1h },
    Burst { watts: 1e12, start: 1s, duration: 1us },
  ]
  expect forecast_of(block(), bursts).stretches[2].watts == 1e-7
}

test "a breach by heat that soaks through after the burst is found" {
  var device = motor()
  device.parts[2].limit = 28.0
  forecast = forecast_of(device, [])
  burst = Burst { watts: 1000.0, start: 0s, duration: 3s }
  breach = forecast.first_breach(burst, 0s, grant_margin) else panic("the housing gets too hot")
  expect breach.part == 2 and breach.safe_until == 3s and 1m < breach.time < 3m
  expect forecast.first_breach(Burst { ..burst, watts: 500.0 }, 0s, grant_margin) is none
}

test "the first overheat is where the limit is crossed" {
  // 80 W heads for a rise of 160, and gets halfway in 100 ln 2 seconds.
  burst = Burst { watts: 80.0, start: 10s, duration: 70s }
  expect forecast_of(block(), [burst]).first_overheat() == (0, 79_314_719us)
  expect forecast_of(block(), [Burst { ..burst, duration: 69s }]).first_overheat() is none
}

test "of two parts that overheat, the first is named, and not the worst" {
  var device = motor()
  device.parts[1].limit = 25.1
  forecast = forecast_of(device, [Burst { watts: 1000.0, start: 0s, duration: 20s }])
  expect forecast.first_overheat() is some((1, time)) and time < 1s
}
