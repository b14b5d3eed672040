// The user's description of a device. Temperatures are in degrees Celsius.

import ./chain { Chain }
import ./problem { Problem, check_positive, check_power, check_temperature }

// One heat store, such as a winding, a die or a heat sink.
pub data Part {
  name: Text,
  capacity: F64,    // J/K
  resistance: F64,  // K/W, to the next part, or from the last one to the surroundings
  limit: F64,
  start_temperature: F64? = none,  // the ambient temperature, if it's left out
}

pub data Device {
  parts: List<Part>,  // Power heats the first, and the last one is cooled.
  ambient: F64,
  idle_watts: F64 = 0.0,  // what it gives off all the time, which bursts add to
}

internal fn Device.check(self) {
  if @parts.is_empty() { fail Problem.no_parts }
  check_temperature(@ambient, "ambient temperature")
  check_power(@idle_watts)
  for index, part in @parts {
    if @find(part.name) != index { fail Problem.duplicate_part(part.name) }
    check_positive(part.capacity, "capacity of {part.name}")
    check_positive(part.resistance, "resistance of {part.name}")
    check_temperature(part.limit, "limit of {part.name}")
    check_temperature(part.start_temperature else @ambient, "start temperature of {part.name}")
  }

  if not @chain().is_accurate() { fail Problem.sizes_too_far_apart }
}

internal fn Device.find(self, name: Str) -> Size {
  @parts.find_where(part => part.name == name) else fail Problem.unknown_part(name)
}

internal fn Device.chain(self) -> Chain {
  Chain(@parts.map(part => part.capacity), @parts.map(part => part.resistance))
}
