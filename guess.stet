// Keeps readings from bringing the guesses at the start down too far.
//
// The filter takes every guess to be off by the same amount. But a device that has been running is
// hotter nearer the power, so one part's guess may be far too high while another's is about right.
// No sensor has seen the heat that's kept for that, so it's unsure (unsure.stet).

import ./chain { Chain }
import ./device { Device }

// Once less than this many degrees are left of the guesses, they can't mislead the filter.
const least_rise = 0.01

pub type Guess {
  reported: List<F64>,  // the rises that the reported power and the surroundings account for
  guessed: List<F64>,   // what's left of each part's guess, on top of that
  steady: List<F64>,    // what would be left of one watt of steady running before the start
}

pub fn Guess.new(device: Device, start_rises: [F64]) -> Guess {
  Guess {
    reported: start_rises.map(rise => min(rise, 0.0)),
    guessed: start_rises.map(rise => max(rise, 0.0)),
    steady: device.steady_rises(),
  }
}

pub fn Guess.has_faded(self) -> Bool { @guessed.all(rise => rise < least_rise) }

// It goes by the chain as it was described, since the filter may blame a high guess on the cooling.
pub fn Guess.advance(edit self, described: Chain, watts: F64, seconds: F64) {
  @reported = described.rises_after(@reported, watts, seconds)
  @guessed = described.rises_after(@guessed, 0.0, seconds)
  @steady = described.rises_after(@steady, 0.0, seconds)
}

pub fn Guess.shift_ambient(edit self, degrees: F64) {
  for edit rise in @reported { rise -= degrees }
}

// Takes a reading that has moved the parts from the rises `before` it. Each other part gets back as
// much as steady running would have left it with, or its own guess if that's less. Returns what
// each got back, or none once the guesses have faded.
pub fn Guess.hold_up(
  self,
  edit rises: [F64],
  before: [F64],
  read_part: Size,
  reading: F64,
) -> List<F64>? {
  if @has_faded() { return none }

  watts = (reading - @reported[read_part]) / @steady[read_part]
  var kept = rises.map(_ => 0.0)
  for part, edit rise in rises {
    least = min(@reported[part] + min(watts * @steady[part], @guessed[part]), before[part])
    if part != read_part and rise < least {
      kept[part] = least - rise
      rise = least
    }
  }

  kept
}
