// The heat that the reported power and the surroundings account for, leaving out every reading.
//
// The cooling rate is learned from this heat alone. The estimate also holds heat that came from a
// guess, a glitch or a sensor's noise. That comes and goes whatever the cooling is, so how fast it
// goes says nothing about the cooling.

import ./chain { Chain }

// A small change of log_cooling, for measuring its effect.
pub const nudge = 1e-4

pub type Baseline { pub readonly rises: List<F64> }

// A warm start is only a guess, so it's left out too.
pub fn Baseline.new(start_rises: [F64]) -> Baseline {
  Baseline { rises: start_rises.map(rise => min(rise, 0.0)) }
}

// Returns what one more unit of log_cooling, over just these seconds, would add to each rise.
pub fn Baseline.advance(
  edit self,
  chain: Chain,
  nudged_chain: Chain,
  watts: F64,
  seconds: F64,
) -> List<F64> {
  nudged = nudged_chain.rises_after(@rises, watts, seconds)
  @rises = chain.rises_after(@rises, watts, seconds)
  List.filled_by(@rises.size, part => (nudged[part] - @rises[part]) / nudge)
}

pub fn Baseline.shift_ambient(edit self, degrees: F64) {
  for edit rise in @rises { rise -= degrees }
}
