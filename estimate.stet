// What's believed about the heat in a device.

import ./chain { Chain }
import ./device { Device }

pub type Estimate { pub readonly chain: Chain, pub readonly rises: List<F64> }

pub fn Estimate.new(device: Device) -> Estimate {
  rises = device.parts.map(part => (part.start_temperature else device.ambient) - device.ambient)
  Estimate { chain: device.chain(), rises }
}

pub fn Estimate.advance(edit self, watts: F64, elapsed: Duration) {
  @rises = @chain.rises_after(@rises, watts, elapsed.float_seconds())
}

// The parts keep their temperatures when the surroundings warm up, so their rises shrink.
pub fn Estimate.shift_ambient(edit self, degrees: F64) {
  for edit rise in @rises { rise -= degrees }
}
