// Heat that's taken to be hidden behind a warm first reading.
//
// A device that's warm at the start has most likely been running, and then each part is hotter than
// the next. No sensor has seen that heat, so it's unsure (unsure.stet).

import ./chain { Chain }
import ./device { Device }
import ./reading { Reading }

// The seconds are none once a reading has counted, or if the start was described.
pub type WarmStart { seconds_unread: F64? }

pub fn WarmStart.new(device: Device) -> WarmStart {
  is_described = device.parts.any(part => part.start_temperature is not none)
  WarmStart { seconds_unread: if is_described { none } else { 0.0 } }
}

pub fn WarmStart.advance(edit self, seconds: F64) {
  if edit @seconds_unread is some(unread) { unread += seconds }
}

pub fn WarmStart.awaits_reading(self) -> Bool { @seconds_unread is not none }

pub data Assumption {
  hidden: List<F64>,  // what to add to each part's rise
  share: F64,         // how much of what the reading added is put down to running before the start
}

// Takes a reading that has counted, and what it `added` to each part. If it was the first, and
// found heat in a part with others behind it, this assumes their heat too.
pub fn WarmStart.assume(
  edit self,
  device: Device,
  described: Chain,
  reading: Reading,
  added: [F64],
) -> Assumption? {
  Reading { part, rise, .. } = reading
  seconds = try @seconds_unread.take()
  if part == 0 or added[part] <= 0.0 { return none }

  // What one watt of steady running left in each part at the start, and what remains of that. Until
  // this reading, the cooling was as described.
  steady = device.steady_rises()
  remains = described.rises_after(steady, 0.0, seconds)
  if remains[part] <= 0.0 { return none }

  // However late a reading is, some start is hot enough to explain it. So the part is taken to have
  // started no hotter than its limit, unless the reading itself shows more.
  hottest = max(device.parts[part].limit - device.ambient, max(rise, added[part]))
  watts = min(added[part] / remains[part], hottest / steady[part])
  share = watts * remains[part] / added[part]
  hidden = List.filled_by(added.size, each => {
    if each < part { max(watts * remains[each] - share * added[each], 0.0) } else { 0.0 }
  })

  Assumption { hidden, share }
}
