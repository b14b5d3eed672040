// The physics of a chain of heat stores. Heat enters the first store, flows through a resistance
// from each store to the next, and leaves the last one for the surroundings.
//
// The chain's equations are linear, so they separate into one mode for each store: a pattern of
// temperatures that keeps its shape and fades at its own rate. In those terms, any stretch of
// constant power has a closed form, so there's no time step to choose, and an hour costs no more
// to work out than a millisecond.
//
// A "rise" is a store's temperature above its surroundings, and a "level" is how much of a mode
// there is.

import math
import ./curve { Curve, Term }
import ./rotation { rotate }

pub data Mode {
  rate: F64,         // per second
  shape: List<F64>,  // each store's rise for one unit of level
}

// The level that this mode settles at under a constant power.
pub fn Mode.settled_level(self, watts: F64) -> F64 { watts * @shape[0] / @rate }

fn Mode.level_after(self, level: F64, watts: F64, seconds: F64) -> F64 {
  Term { rate: @rate, start: level, settled: @settled_level(watts) }.at(seconds)
}

// The modes are in order, with the slowest first.
pub type Chain { capacities: List<F64>, resistances: List<F64>, pub readonly modes: List<Mode> }

// Capacities are in J/K and resistances in K/W, and all of them are positive.
pub fn Chain.new(capacities: [F64], resistances: [F64]) -> Chain {
  require capacities.size == resistances.size, capacities.size > 0

  var modes = find_modes(capacities, resistances)
  modes.sort_by(mode => mode.rate)
  Chain { capacities, resistances, modes }
}

pub spec fn Chain.cools_at(self, cooling_rate: F64) -> Bool {
  identical(@resistances.last(), some(1.0 / cooling_rate))
}

pub fn Chain.levels_of(self, rises: [F64]) -> List<F64> {
  heat = List.filled_by(rises.size, store => @capacities[store] * rises[store])
  @modes.map(mode => math.dot(mode.shape, heat))
}

pub fn Chain.rise_of(self, levels: [F64], store: Size) -> F64 {
  math.sum_of_pairs(@modes, levels, (mode, level) => mode.shape[store] * level)
}

pub fn Chain.rises_of(self, levels: [F64]) -> List<F64> {
  List.filled_by(@modes.size, store => @rise_of(levels, store))
}

pub fn Chain.levels_after(self, levels: [F64], watts: F64, seconds: F64) -> List<F64> {
  List.filled_by(@modes.size, k => @modes[k].level_after(levels[k], watts, seconds))
}

pub fn Chain.rises_after(self, rises: [F64], watts: F64, seconds: F64) -> List<F64> {
  @rises_of(@levels_after(@levels_of(rises), watts, seconds))
}

pub fn Chain.curve(self, levels: [F64], watts: F64, length: Duration, store: Size) -> Curve {
  terms = List.filled_by(@modes.size, k => {
    mode = @modes[k]
    weight = mode.shape[store]
    Term { rate: mode.rate, start: weight * levels[k], settled: weight * mode.settled_level(watts) }
  })

  Curve { terms, length }
}

// A rise that a store can't exceed while constant power takes the levels from `start` to `end`,
// since each level only moves one way. It's far quicker to find than the curve's peak.
pub fn Chain.rise_bound(self, start: [F64], end: [F64], store: Size) -> F64 {
  var bound = 0.0
  for k, mode in @modes {
    bound += max(mode.shape[store] * start[k], mode.shape[store] * end[k])
  }

  bound
}

// Whether the modes give two answers that are known without them: the rises under a steady watt,
// and a rise of one degree everywhere. They don't if the sizes are too far apart for an F64.
pub fn Chain.is_accurate(self) -> Bool {
  tolerance = 1e-11
  steady = @rises_of(@modes.map(mode => mode.settled_level(1.0)))
  uniform = @rises_of(@levels_of(List.filled(@modes.size, 1.0)))
  for store, rise in steady {
    error = (rise - math.sum(@resistances[store..])) / math.sum(@resistances)
    if not (error.abs() <= tolerance and (uniform[store] - 1.0).abs() <= tolerance) { return false }
  }

  true
}

// A pattern of rises, and the drop that it causes across each resistance. The drops are scaled so
// that their squares add up to the pattern's rate once it's a mode.
data Pattern { shape: List<F64>, drops: List<F64> }

// Jacobi's method converges in about ten sweeps. This only stops it on numbers that overflow, and
// is_accurate rejects what it leaves.
const max_sweeps = 60

// The one-sided Jacobi method: start with one pattern for each store, and rotate pairs of them
// until their drops are orthogonal. Unlike most methods, it finds a slow rate to full precision
// even beside one that's a billion times as fast.
fn find_modes(capacities: [F64], resistances: [F64]) -> List<Mode> {
  var patterns = List.filled_by(capacities.size, i => lone_store(i, capacities, resistances))
  for _ in 0..max_sweeps {
    var is_settled = true
    for i in 0..patterns.size {
      for j in 0..i {
        if patterns.edit_two(i, j, (edit a, edit b) => separate(edit a, edit b)) {
          is_settled = false
        }
      }
    }

    if is_settled { break }
  }

  patterns.map(each => Mode { rate: math.dot(each.drops, each.drops), shape: each.shape })
}

fn lone_store(store: Size, capacities: [F64], resistances: [F64]) -> Pattern {
  var shape = List.filled(capacities.size, 0.0), drops = List.filled(capacities.size, 0.0)
  shape[store] = 1.0 / capacities[store].sqrt()
  drops[store] = shape[store] / resistances[store].sqrt()
  if store > 0 {
    drops[store - 1] = -shape[store] / resistances[store - 1].sqrt()
  }

  Pattern { shape, drops }
}

// Makes two patterns' drops orthogonal. Returns false if they already were.
fn separate(edit a: Pattern, edit b: Pattern) -> Bool {
  a_square = math.dot(a.drops, a.drops)
  b_square = math.dot(b.drops, b.drops)
  overlap = math.dot(a.drops, b.drops)
  if overlap.abs() <= 4.0 * F64.epsilon() * a_square.sqrt() * b_square.sqrt() { return false }

  cotangent = (b_square - a_square) / (2.0 * overlap)  // of twice the angle
  tangent = F64(1.0).copysign(cotangent) / (cotangent.abs() + cotangent.hypot(1.0))
  cosine = 1.0 / tangent.hypot(1.0)
  rotate(edit a.shape, edit b.shape, cosine, cosine * tangent)
  rotate(edit a.drops, edit b.drops, cosine, cosine * tangent)
  true
}
