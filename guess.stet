// Keeps readings from bringing the guesses at the start down too far.
//
// The filter takes every guess to be off by the same amount. But a device that has been running is
// hotter nearer the power, so one part's guess may be far too high while another's is about right.
// No sensor has seen the heat that's kept for that, so the part's own can take it back.

import ./chain { Chain }
import ./device { Device }

// Once less than this many degrees are left of the guesses, they can't mislead the filter.
const least_rise = 0.01

pub type Guess {
  chain: Chain,         // as described, since the filter may blame a high guess on the cooling
  reported: List<F64>,  // the rises that the reported power and the surroundings account for
  guessed: List<F64>,   // what's left of each part's guess, on top of that
  steady: List<F64>,    // what would be left of one watt of steady running before the start
  kept: List<F64>,      // what the filter would have taken from each part
}

pub fn Guess.new(device: Device, start_rises: [F64]) -> Guess {
  Guess {
    chain: device.chain(device.described_cooling_rate()),
    reported: start_rises.map(rise => min(rise, 0.0)),
    guessed: start_rises.map(rise => max(rise, 0.0)),
    steady: device.steady_rises(),
    kept: start_rises.map(_ => 0.0),
  }
}

fn Guess.has_faded(self) -> Bool { @guessed.all(rise => rise < least_rise) }

// How much of a part's rise is only kept in case the device had been running.
pub fn Guess.rise_of(self, part: Size) -> F64 {
  if @has_faded() { 0.0 } else { @kept[part] }
}

pub fn Guess.advance(edit self, watts: F64, seconds: F64) {
  if @has_faded() { return }
  @reported = @chain.rises_after(@reported, watts, seconds)
  @guessed = @chain.rises_after(@guessed, 0.0, seconds)
  @steady = @chain.rises_after(@steady, 0.0, seconds)
  @kept = @chain.rises_after(@kept, 0.0, seconds)
}

pub fn Guess.shift_ambient(edit self, degrees: F64) {
  for edit rise in @reported { rise -= degrees }
}

// Takes a reading that has moved the parts from the rises `before` it. Each other part gets back as
// much as steady running would have left it with, or its own guess if that's less.
pub fn Guess.hold_up(edit self, edit rises: [F64], before: [F64], read_part: Size, reading: F64) {
  if @has_faded() { return }

  watts = (reading - @reported[read_part]) / @steady[read_part]
  for part, edit rise in rises {
    least = min(@reported[part] + min(watts * @steady[part], @guessed[part]), before[part])
    if part != read_part and rise < least {
      @kept[part] += least - rise
      rise = least
    }
  }

  @kept[read_part] = 0.0
}
