import random

fn decay(size: F64, rate: F64) -> Term { Term { rate, start: size, settled: 0.0 } }

// e^-t - e^-2t, which peaks at a quarter when t is ln 2.
fn hump(length: Duration) -> Curve { Curve { terms: [decay(1.0, 1.0), decay(-1.0, 2.0)], length } }

test "a peak in the middle is found to the microsecond, however long the stretch" {
  expect hump(each(1s, 1h, 1_000_000h)).peak_time() == 693_147us
}

test "a curve that's still rising peaks at its end" {
  expect hump(500ms).peak_time() == 500ms
  expect hump(0s).peak_time() == 0s
}

test "the first crossing is found, and not a later one" {
  // e^-t is 3/4 on the way up, and 1/4 on the way down.
  expect hump(1h).first_time(value => value > 0.1875) == 287_683us
  expect hump(1h).first_time(value => value < 0.1875) == 0s
  expect hump(1h).first_time(value => value > 0.2501) is none
}

test "a spike of microseconds is seen beside a swell of hours" {
  terms = [decay(4.0, 1e-4), decay(-4.0, 2e-4), decay(8.0, 1e4), decay(-8.0, 2e4)]
  expect Curve { terms, length: 1000h }.peak_time() == 69us
}

test "every turn is found" {
  // With x = e^-t, this is x(x - 0.2)(x - 0.5)(x - 0.8).
  decays = [(1.0, -0.08), (2.0, 0.66), (3.0, -1.5), (4.0, 1.0)].map(((rate, size)) => Decay {
    rate,
    sign: size.sign(),
    log_size: size.abs().ln(),
  })

  changes = sign_changes(decays, 50.0)
  expect changes.size == 3
  for index, x in [0.8, 0.5, 0.2] { expect changes[index].is_near(-x.ln(), 1e-8) }
}

test "no sample is above the peak, or crosses before the first crossing" (seed: u64) {
  var rng = random.new(seed)
  terms = List.filled_by(rng.between(1, 7), _ => {
    Term {
      rate: F64(10.0).pow(3.0 * rng.float() - 1.0),
      start: rng.normal(),
      settled: 0.3 * rng.normal(),
    }
  })

  curve = Curve { terms: terms.sorted_by(term => term.rate), length: 40s }
  peak = curve.at(curve.peak_time())
  threshold = curve.at(0s) - 0.2
  crossing = curve.first_time(value => value < threshold)
  if crossing is some(time) { expect curve.at(time) < threshold }
  for step in 0..=200 {
    time = step * step * 1ms
    expect curve.at(time) <= peak + 1e-12
    if curve.at(time) < threshold { expect crossing is some(first) and first <= time }
  }
}

test "no sample is above the peak when the rates are far apart" (seed: u64) {
  var rng = random.new(seed)
  terms = List.filled_by(rng.between(3, 9), _ => {
    decay(rng.normal(), F64(10.0).pow(16.0 * rng.float() - 8.0))
  })

  curve = Curve { terms: terms.sorted_by(term => term.rate), length: 1_000_000h }
  peak = curve.at(curve.peak_time())
  for step in 0..150 {
    expect curve.at(Int(F64(10.0).pow(F64(step) / 10.0)) * 1us) <= peak + 1e-12
  }
}

test "a very fast term doesn't hide the slow ones' turns" {
  slow = [decay(-1.0, 1e-6), decay(3.0, 1e-4), decay(-3.0, 1e-2)]
  curve = Curve { terms: slow + [decay(0.1, each(1e3, 1e4, 1e5, 1e6, 1e7, 1e8))], length: 100h }
  expect curve.at(curve.peak_time()) > 1.8
}
