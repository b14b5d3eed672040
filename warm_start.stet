// Heat that's taken to be hidden behind a warm first reading.
//
// A device that's warm at the start has most likely been running, and then each part is hotter than
// the next. No sensor has seen that heat, so the doubt about it is kept out of the filter, as a
// jump's is, until a reading that can judge it comes.

import ./chain { Chain }
import ./device { Device }

// Once less than this many degrees are left, the heat isn't worth following.
const least_rise = 1e-9

data HiddenHeat {
  first_read: Size,
  judges: Size,      // how many parts, counting from the power, may still take it back
  rises: List<F64>,  // how much of each part's rise is in doubt for it
}

pub type WarmStart {
  seconds_unread: F64?,  // none once a reading has counted, or if the start was described
  hidden: HiddenHeat?,
}

pub fn WarmStart.new(device: Device) -> WarmStart {
  is_described = device.parts.any(part => part.start_temperature is not none)
  WarmStart { seconds_unread: if is_described { none } else { 0.0 }, hidden: none }
}

// How much of a part's rise is only assumed.
pub fn WarmStart.rise_of(self, part: Size) -> F64 {
  if @hidden is some(heat) { heat.rises[part] } else { 0.0 }
}

pub fn WarmStart.fade(edit self, chain: Chain, seconds: F64) {
  if edit @seconds_unread is some(unread) { unread += seconds }
  edit heat = @hidden else return
  heat.rises = chain.rises_after(heat.rises, 0.0, seconds)
  if heat.rises.all(rise => rise < least_rise) { @hidden = none }
}

// Takes a reading that has counted, and what it `added` to each part. If it was the first, and
// found heat in a part with others behind it, this assumes their heat too, which rise_of then
// gives. Returns the share of what was added that it put down to running before the start.
pub fn WarmStart.assume(edit self, device: Device, part: Size, rise: F64, added: [F64]) -> F64? {
  seconds = try @seconds_unread.take()
  if part == 0 or added[part] <= 0.0 { return none }

  // What one watt of steady running left in each part at the start, and what remains of that. Until
  // this reading, the cooling was as described.
  steady = device.steady_rises()
  remains = device.chain(device.described_cooling_rate()).rises_after(steady, 0.0, seconds)
  if remains[part] <= 0.0 { return none }

  // However late a reading is, some start is hot enough to explain it. So the part is taken to have
  // started no hotter than its limit, unless the reading itself shows more.
  hottest = max(device.parts[part].limit - device.ambient, max(rise, added[part]))
  watts = min(added[part] / remains[part], hottest / steady[part])
  share = watts * remains[part] / added[part]
  rises = List.filled_by(added.size, each => {
    if each < part { max(watts * remains[each] - share * added[each], 0.0) } else { 0.0 }
  })

  @hidden = HiddenHeat { first_read: part, judges: part + 1, rises }
  share
}

// The rise that a reading of this part has to fall short by to take back all of the hidden heat, or
// none if it can't judge that. For the part that was read first, that includes its own `jump`.
pub fn WarmStart.at_stake(self, part: Size, jump: F64) -> F64? {
  heat = try @hidden
  if part >= heat.judges { return none }
  heat.rises[part] + if part == heat.first_read { jump } else { 0.0 }
}

// Takes back the share of the hidden heat that a reading of one part found missing, and returns
// that. What's left is in doubt only for the parts that are nearer the power.
pub fn WarmStart.take_back(edit self, read_part: Size, share: F64) -> List<F64> {
  edit heat = @hidden else panic("nothing was at stake")
  taken = heat.rises.map(rise => share * rise)
  for part, edit rise in heat.rises {
    rise = if part < read_part { rise - taken[part] } else { 0.0 }
  }

  heat.judges = read_part
  taken
}
