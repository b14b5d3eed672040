// Heat that rests on one surprisingly hot reading, which may yet turn out to be a glitch.
//
// Only the sensor that read hot can show that it was wrong. Another part's sensor can only show
// that the heat hasn't spread that far. So the doubt about this heat is kept out of the filter,
// where any reading could act on it, and each reading is handed just the share that it can judge.

import math
import ./chain { Chain }
import ./device { Device }

// The part that read hot, and how much of each part's rise is still owed to that.
data Jump { part: Size, rises: List<F64> }

pub type Jumps { all: List<Jump> }

pub fn Jumps.new() -> Jumps { Jumps { all: [] } }

pub fn Jumps.add(edit self, part: Size, take rises: List<F64>) { @all.push(Jump { part, rises }) }

// How much of a part's rise may be a glitch.
pub fn Jumps.rise_of(self, part: Size) -> F64 { math.sum_of(@all, jump => jump.rises[part]) }

pub fn Jumps.fade(edit self, chain: Chain, seconds: F64) {
  for edit jump in @all { jump.rises = chain.rises_after(jump.rises, 0.0, seconds) }
}

// Removes the share of each jump that a reading of one part can judge, and returns their sum.
pub fn Jumps.hand_over(edit self, device: Device, read_part: Size) -> List<F64> {
  var total = device.parts.map(_ => 0.0)
  for edit jump in @all {
    for part, edit rise in jump.rises {
      share = rise * reach(device, jump.part, read_part, part)
      rise -= share
      total[part] += share
    }
  }

  @all.retain(jump => jump.part != read_part)
  total
}

// How far a reading of one part speaks for another, against an earlier hot reading. Between the two
// sensors, it goes from 0 to 1 in step with the resistance, as a steady temperature would.
fn reach(device: Device, hot_part: Size, read_part: Size, part: Size) -> F64 {
  if read_part == hot_part { return 1.0 }
  nearest = part.clamp(min(hot_part, read_part), max(hot_part, read_part))
  device.resistance_between(hot_part, nearest) / device.resistance_between(hot_part, read_part)
}
