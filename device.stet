// The user's description of a device. Temperatures are in degrees Celsius.

import ./chain { Chain }
import ./problem {
  Problem, check_size, check_power, check_range, check_temperature, max_temperature,
}

// The filter works on the logarithm of the cooling rate, so this is already a factor of 20,000.
const max_cooling_doubt = 10.0

// One heat store, such as a winding, a die or a heat sink.
pub data Part {
  name: Text,
  capacity: F64,    // J/K
  resistance: F64,  // K/W, to the next part, or from the last one to the surroundings
  limit: F64,
  start_temperature: F64? = none,  // the ambient temperature, if it's left out
}

// How wrong the description may be, which decides how far a reading moves the model. The first
// three are standard deviations. The defaults suit a description that's taken from a data sheet.
pub data Doubts {
  start_temperature: F64 = 10.0,  // degrees
  model: F64 = 1.0,  // degrees that the first part may stray by, for causes other than cooling
  cooling: F64 = 0.5,  // as a fraction of the cooling rate, where 0 keeps it fixed
  // The cooling rate stays within this factor of the described one.
  max_cooling_factor: F64 = 20.0,
  // Nor is it ever more than this many times the described one. A sensor that reads low looks just
  // like better cooling, so this is how far one can get the device overrated.
  max_cooling_improvement: F64 = 1.1,
}

pub data Device {
  parts: List<Part>,  // Power heats the first, and the last one is cooled.
  ambient: F64,
  idle_watts: F64 = 0.0,  // what it gives off all the time, which bursts add to
  doubts: Doubts = Doubts {},
}

internal fn Device.check(self) {
  if @parts.is_empty() { fail Problem.no_parts }
  check_temperature(@ambient, "ambient temperature")
  check_power(@idle_watts)
  for index, part in @parts {
    if @find(part.name) != index { fail Problem.duplicate_part(part.name) }
    check_size(part.capacity, "capacity of {part.name}")
    check_size(part.resistance, "resistance of {part.name}")
    check_temperature(part.limit, "limit of {part.name}")
    check_temperature(part.start_temperature else @ambient, "start temperature of {part.name}")
  }

  @doubts.check()
  furthest = @doubts.max_cooling_factor.ln()
  for log_cooling in [-furthest, 0.0, furthest] {
    cooling_rate = @described_cooling_rate() * log_cooling.exp()
    if not @chain(cooling_rate).is_accurate() { fail Problem.sizes_too_far_apart }
  }
}

fn Doubts.check(self) {
  check_range(@start_temperature, 0.0, max_temperature, "doubt about the start temperature")
  check_range(@model, 0.0, max_temperature, "doubt about the model")
  check_range(@cooling, 0.0, max_cooling_doubt, "doubt about the cooling")
  check_range(@max_cooling_factor, 1.0, 1e30, "max_cooling_factor")
  check_range(@max_cooling_improvement, 1.0, F64.max_value(), "max_cooling_improvement")
}

internal fn Device.find(self, name: Str) -> Size {
  @parts.find_where(part => part.name == name) else fail Problem.unknown_part(name)
}

// From the last part to the surroundings, in W/K.
internal fn Device.described_cooling_rate(self) -> F64 { 1.0 / @parts[@parts.size - 1].resistance }

// The cooling rate that's e^log_cooling times the described one. Rounding can't take it over the
// ceiling.
internal fn Device.cooling_rate(self, log_cooling: F64) -> F64 {
  described = @described_cooling_rate()
  min(described * log_cooling.exp(), described * @doubts.max_cooling_improvement)
}

internal spec fn Device.allows_cooling(self, cooling_rate: F64) -> Bool {
  @parts.last() is some(last)
    and not (cooling_rate > 1.0 / last.resistance * @doubts.max_cooling_improvement)
}

internal fn Device.resistance_between(self, one: Size, other: Size) -> F64 {
  @parts[min(one, other)..max(one, other)].sum(part => part.resistance)
}

// Each part's rise under a steady watt, with the described cooling.
internal fn Device.steady_rises(self) -> List<F64> {
  List.filled_by(@parts.size, part => @resistance_between(part, @parts.size))
}

internal fn Device.chain(self, cooling_rate: F64) -> Chain {
  var resistances = @parts.map(part => part.resistance)
  resistances[@parts.size - 1] = 1.0 / cooling_rate
  Chain(@parts.map(part => part.capacity), resistances)
}
