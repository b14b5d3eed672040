// The part of a store's rise that's the same in every period of a repeating power.
//
// What's left is the drift: a plain curve that passes through the rise at the start of each period.
// The ripple is zero at those times, so it's never larger than one period's heat. Splitting off the
// rise that the store would have in the long run is simpler, but a few huge pulses would then be
// lost in its rounding.

import ./chain { Chain }
import ./curve { Curve, Term }
import ./series { Step }

// The ripple during one step, which starts at `offset` into the period.
data Piece { offset: Duration, curve: Curve }

pub type Ripple {
  origin: Duration,  // a time at which a period starts
  pieces: List<Piece>,
  pub readonly period: Duration,
  pub readonly top: F64,            // its highest value
  pub readonly settled: List<F64>,  // where the power takes each term of the drift
}

// The steps fill the whole period.
pub fn Ripple.new(chain: Chain, store: Size, steps: [Step], origin: Duration) -> Ripple {
  require not steps.is_empty()

  cold = chain.modes.map(_ => 0.0)
  heats = steps.map(step => chain.curve(cold, step.watts, step.duration, store))
  settled = List.filled_by(cold.size, k => settled_term(heats, k))

  var pieces = List<Piece>(), period = 0s, values = cold
  for heat in heats {
    terms = List.filled_by(cold.size, k => {
      Term { ..heat.terms[k], start: values[k], settled: heat.terms[k].settled - settled[k] }
    })

    values = terms.map(term => term.at(heat.length.float_seconds()))
    pieces.push(Piece { offset: period, curve: Curve { terms, length: heat.length } })
    period += heat.length
  }

  Ripple { origin, top: highest(pieces), pieces, period, settled }
}

// In the long run, a term loses as much in each period as it gains in one from cold.
fn settled_term(heats: [Curve], k: Size) -> F64 {
  var gain = 0.0, seconds = 0.0
  for heat in heats {
    gain = Term { ..heat.terms[k], start: gain }.at(heat.length.float_seconds())
    seconds += heat.length.float_seconds()
  }

  gain / -(-heats[0].terms[k].rate * seconds).expm1()
}

fn highest(pieces: [Piece]) -> F64 {
  var top = 0.0
  for piece in pieces {
    if piece.curve.bound() > top { top = max(top, piece.curve.at(piece.curve.peak_time())) }
  }

  top
}

// The ripple from a time to the end of the step that's running then.
pub fn Ripple.curve_from(self, time: Duration) -> Curve {
  (step, elapsed) = @step_at(time)
  curve = @pieces[step].curve
  curve.between(elapsed, curve.length)
}

pub fn Ripple.keeps_to_one_step(self, from: Duration, to: Duration) -> Bool {
  (step, elapsed) = @step_at(from)
  to - from <= @pieces[step].curve.length - elapsed
}

// The step that's running at a time, and for how long it has been.
fn Ripple.step_at(self, time: Duration) -> (Size, Duration) {
  require time >= @origin

  phase = (time - @origin).micros() % @period.micros() * 1us
  step = @pieces.partition_point(each => each.offset <= phase) - 1
  (step, phase - @pieces[step].offset)
}
