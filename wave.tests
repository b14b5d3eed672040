import random
import ./curve { Term }
import ./problem { forever }
import ./samples { block, motor }
import ./series { Step }

// Up to four steps of whole seconds, which fill the period.
fn random_ripple(edit rng: random.Rng, store: Size, period: Duration) -> Frozen<Ripple> {
  var steps = List<Step>(), left = period
  while left > 0s {
    duration = if steps.size == 3 { left } else { rng.between(1, left.seconds()) * 1s }
    steps.push(Step { watts: F64(rng.below(2)) * 100.0 * rng.float(), duration })
    left -= duration
  }

  Frozen.of(Ripple(motor().chain(1.25), store, steps, origin: rng.below(10) * 1s))
}

// The drift may turn either way, and is about as large as the ripples.
fn random_wave(edit rng: random.Rng, periods: [Duration]) -> Wave {
  store = rng.below(3)
  size = F64(0.1).powi(store)
  terms = motor().chain(1.25).modes.map(mode => {
    Term { rate: mode.rate, start: 9.0 * size * rng.normal(), settled: size * rng.normal() }
  })

  ripples = periods.map(period => random_ripple(edit rng, store, period))
  Wave { start: 10s, drift: Curve { terms, length: rng.below(300_000) * 1ms }, ripples }
}

test "one store's rise under pulses is the textbook's" {
  steps = [Step { watts: 50.0, duration: 20s }, Step { watts: 0.0, duration: 80s }]
  ripple = Ripple(block().chain(0.5), 0, steps, origin: 0s)
  drift = Curve {
    terms: [Term { rate: 0.01, start: 0.0, settled: ripple.settled[0] }],
    length: forever,
  }

  wave = Wave { start: 0s, drift, ripples: [Frozen.of(ripple)] }

  first = 100.0 * (1.0 - F64(-0.2).exp())
  expect wave.at(20s).is_near(first, 1e-9)
  expect wave.at(120s).is_near(first * (1.0 + F64(-1.0).exp()), 1e-9)
  expect wave.peak_over(0.0) is some((time, rise))
    and time.micros() % 100_000_000 == 20_000_000
    and rise.is_near(first / (1.0 - F64(-1.0).exp()), 1e-9)
  expect wave.first_time_over(first + 0.1) is some(over) and 100s < over < 120s
  expect wave.peak_over(29.0) is none and wave.first_time_over(29.0) is none
}

test "no sample is above the peak, or crosses before the first crossing" (seed: u64) {
  var rng = random.new(seed)
  period = rng.between(1, 40) * 1s
  wave = random_wave(edit rng, [period, period])
  (peak_time, peak) = wave.peak_over(-1000.0) else panic("the floor is far below")
  expect wave.start <= peak_time <= wave.end() and wave.at(peak_time).is_near(peak, 1e-12)

  limit = peak - (peak - wave.at(wave.start) + 0.001) * rng.float()
  crossing = wave.first_time_over(limit) else panic("the peak is over the limit")
  expect wave.at(crossing) > limit - 1e-12
  for step in 0..=wave.drift.length / 500ms {
    time = wave.start + step * 500ms
    expect wave.at(time) <= peak + 1e-12
    if time < crossing { expect wave.at(time) <= limit + 1e-12 }
  }
}

test "following one period never lowers a wave" (seed: u64) {
  var rng = random.new(seed)
  wave = random_wave(edit rng, [7s, 10s, 10s])
  followed = wave.following(each(7s, 10s))
  for step in 0..=wave.drift.length / 1s {
    expect followed.at(wave.start + step * 1s) >= wave.at(wave.start + step * 1s) - 1e-12
  }
}

test "a wave holds up for as long as it's said to, and only stops in a fall" (seed: u64) {
  var rng = random.new(seed)
  wave = random_wave(edit rng, [rng.between(1, 40) * 1s])
  time = wave.start + wave.drift.length * rng.below(101) / 100
  (direction, sign, room) =
    each((Direction.ahead, 1, wave.end() - time), (Direction.back, -1, time - wave.start))
  fall = F64(0.01).pow(rng.float())
  hold = wave.hold(time, direction, fall)
  expect_hold(hold.rise, min(room, wave.period()), fall, step => wave.at(time + step * sign))
  expect_hold(hold.drift, room, fall, step => wave.drift.at(time - wave.start + step * sign))
}

fn expect_hold(hold: Duration, most: Duration, fall: F64, rise_after: fn(Duration) -> F64) {
  expect 0s <= hold <= most
  var highest = rise_after(0s)
  for step in 0..=200 {
    highest = max(highest, rise_after(hold * step / 200))
    expect rise_after(hold * step / 200) >= highest - fall - 1e-12
  }

  if hold < most { expect rise_after(hold + 1us) < rise_after(hold) }
}
