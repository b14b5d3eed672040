// One store's rise over a stretch of constant power, which is a sum of exponentials.
//
// A store can peak in the middle of a stretch, as heat from an earlier burst soaks through it.
// Sampling could step over that peak, so this finds every point where the curve turns.

import math

// A value that moves from `start` toward `settled`.
pub data Term { rate: F64, start: F64, settled: F64 }

pub fn Term.at(self, seconds: F64) -> F64 {
  // expm1 keeps its precision for a short time, where 1 - exp wouldn't.
  @start * (-@rate * seconds).exp() - @settled * (-@rate * seconds).expm1()
}

// The terms are in order, with the slowest first. Times count from the start of the stretch.
pub data Curve { terms: List<Term>, length: Duration }

pub fn Curve.at(self, time: Duration) -> F64 {
  math.sum_of(@terms, term => term.at(time.float_seconds()))
}

// The part of the curve between two times.
pub fn Curve.between(self, from: Duration, to: Duration) -> Curve {
  terms = @terms.map(term => Term { ..term, start: term.at(from.float_seconds()) })
  Curve { terms, length: to - from }
}

// The sum of two curves of the same chain, for as long as they both last.
pub fn Curve.plus(self, other: Curve) -> Curve {
  terms = List.filled_by(@terms.size, k => Term {
    rate: @terms[k].rate,
    start: @terms[k].start + other.terms[k].start,
    settled: @terms[k].settled + other.terms[k].settled,
  })

  Curve { terms, length: min(@length, other.length) }
}

// A value that the curve can't exceed, since each term only moves one way. It's far quicker to find
// than the peak.
pub fn Curve.bound(self) -> F64 {
  math.sum_of(@terms, term => max(term.start, term.at(@length.float_seconds())))
}

pub fn Curve.peak_time(self) -> Duration {
  @landmarks().max_by(time => @at(time)) else panic("a curve's ends are landmarks")
}

// The first time at which the curve's value passes a test, which has to be a threshold.
pub fn Curve.first_time(self, passes: fn(F64) -> Bool) -> Duration? {
  landmarks = @landmarks()
  index = try landmarks.find_where(time => passes(@at(time)))
  if index == 0 { return 0s }
  first_passing(landmarks[index - 1], landmarks[index], time => passes(@at(time)))
}

// Finds the microsecond at which a test starts to pass, given a time at which it fails and a later
// one at which it passes.
pub fn first_passing(
  failing: Duration,
  passing: Duration,
  passes: fn(Duration) -> Bool,
) -> Duration {
  var low = failing, high = passing
  while high - low > 1us {
    middle = low + (high - low) / 2
    if passes(middle) { high = middle } else { low = middle }
  }

  high
}

// After this many of its longest time constants, less than 1e-43 of a curve's change is left.
const settling_time_constants = 100.0

// The curve's ends, and the microseconds on each side of its turns, in order. It only rises or only
// falls from each of these to the next.
pub fn Curve.landmarks(self) -> List<Duration> {
  slope = @terms.filter(term => term.settled != term.start).map(term => {
    size = (term.settled - term.start) * term.rate
    Decay { rate: term.rate, sign: size.sign(), log_size: size.abs().ln() }
  })

  horizon = min(@length.float_seconds(), settling_time_constants / @terms[0].rate)
  var landmarks: List<Duration> = [0s, @length]
  for turn in sign_changes(slope, horizon) {
    before = Int(turn * 1e6) * 1us
    landmarks.extend([min(before, @length), min(before + 1us, @length)])
  }

  landmarks.sort()
  landmarks
}

// sign * e^(log_size - rate * t). A long chain's sizes would overflow without the logarithm.
data Decay { rate: F64, sign: F64, log_size: F64 }

fn Decay.log_at(self, seconds: F64) -> F64 { @log_size - @rate * seconds }

fn is_positive(decays: [Decay], seconds: F64) -> Bool {
  var largest = F64.min_value()
  for decay in decays { largest = max(largest, decay.log_at(seconds)) }
  math.sum_of(decays, decay => decay.sign * (decay.log_at(seconds) - largest).exp()) > 0.0
}

// The times up to the horizon at which a sum of decays changes sign, in order.
//
// Dividing the sum by its slowest decay keeps its signs and makes that term a constant, so the
// derivative of the quotient has one term fewer. Between two sign changes of that derivative, the
// sum can only change sign once (Rolle's theorem). Dividing by a fast decay would do in theory, but
// the derivative's sign changes would then be too close to the sum's for rounding to keep in order.
fn sign_changes(decays: [Decay], horizon: F64) -> List<F64> {
  claim terminates

  if decays.all(decay => decay.sign == decays[0].sign) { return [] }

  // This is the derivative's negative, which changes sign at the same times.
  derivative = decays[1..].map(decay => {
    rate = decay.rate - decays[0].rate
    Decay { rate, sign: decay.sign, log_size: decay.log_size + rate.ln() }
  })

  var changes = List<F64>(), start = 0.0

  // allow(deep-input): There's one level for each of the device's parts.
  for end in sign_changes(derivative, horizon) + [horizon] {
    if is_positive(decays, start) != is_positive(decays, end) {
      changes.push(sign_change(decays, start, end))
    }

    start = end
  }

  changes
}

// Halving the floats' bits, and not their values, finds a time of any size to the same precision.
// Nine digits are plenty, since a curve is flat where it turns.
fn sign_change(decays: [Decay], start: F64, end: F64) -> F64 {
  starts_positive = is_positive(decays, start)
  var low = start.bits(), high = end.bits()
  while high - low > 1 << 22 {
    middle = low + (high - low) / 2
    if is_positive(decays, F64.from_bits(middle)) == starts_positive {
      low = middle
    } else {
      high = middle
    }
  }

  F64.from_bits(high)
}
