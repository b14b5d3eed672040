// The heat that the reported power and the surroundings account for, leaving out every reading.
//
// The cooling rate is learned from this heat alone. The estimate also holds heat that came from a
// guess, a glitch or a sensor's noise. That comes and goes whatever the cooling is, so how fast it
// goes says nothing about the cooling.

import ./chain { Chain }

// A small change of log_cooling, for measuring its effect.
pub const nudge = 1e-4

pub type Baseline {
  pub readonly rises: List<F64>,
  slopes: List<F64>,  // what one more unit of log_cooling, from the start, would add to each rise
}

// A warm start is only a guess, so it's left out too.
pub fn Baseline.new(start_rises: [F64]) -> Baseline {
  Baseline { rises: start_rises.map(rise => min(rise, 0.0)), slopes: start_rises.map(_ => 0.0) }
}

// Returns what one more unit of log_cooling, over just these seconds, would add to each rise.
pub fn Baseline.advance(
  edit self,
  chain: Chain,
  nudged_chain: Chain,
  watts: F64,
  seconds: F64,
) -> List<F64> {
  nudged = nudged_chain.rises_after(@rises, watts, seconds)
  @rises = chain.rises_after(@rises, watts, seconds)
  effects = List.filled_by(@rises.size, part => (nudged[part] - @rises[part]) / nudge)
  @slopes = chain.rises_after(@slopes, 0.0, seconds)
  for part, edit slope in @slopes { slope += effects[part] }
  effects
}

// The most that a reading shows log_cooling to be too low by. Heat from anywhere else only makes a
// part hotter, so only a part that's under the baseline is evidence of better cooling.
pub fn Baseline.improvement_shown(self, part: Size, rise: F64) -> F64 {
  shortfall = @rises[part] - rise
  if shortfall > 0.0 and @slopes[part] < 0.0 { (shortfall / -@slopes[part]).log1p() } else { 0.0 }
}

// Moves to where it would be if log_cooling had been this much higher all along.
//
// This and improvement_shown follow a straight line in the cooling rate, and not in its logarithm.
// A rise is convex in the rate, so the line stays under it, and a large step can only fall short.
pub fn Baseline.change_cooling(edit self, change: F64) {
  for part, edit slope in @slopes {
    @rises[part] += slope * change.expm1()
    slope *= change.exp()
  }
}

pub fn Baseline.shift_ambient(edit self, degrees: F64) {
  for edit rise in @rises { rise -= degrees }
}
