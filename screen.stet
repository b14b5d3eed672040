// Keeps one wild cold reading from reaching the filter.
//
// The filter's confidence in the cooling rate fades between readings, so that it can follow a fan
// that stops. After a quiet hour it would follow a loose wire just as readily. So a cold reading is
// judged here, by a confidence that doesn't fade, and a wild one waits for another to back it up.
// One that no cooling could explain is impossible, and nothing backs it up.

import ./device { Device }
import ./reading { Reading }

// A reading that's more standard deviations than this from the model isn't put down to noise.
pub const usual_deviations = 3.0

// One that leaves its part more than this many above it has been ignored. By default, that's just
// under 9 degrees.
const ignored_deviations = 8.0

// A wild cold reading, and how far the model was still above it afterward.
data Outlier { rise: F64, shortfall: F64 }

pub type Screen {
  least_cooling_doubt: F64,  // the lowest that the filter's has ever been
  unconfirmed_degrees: F64,  // what rests on the guess at the start
  outliers: List<Outlier?>,  // for each part
}

pub fn Screen.new(device: Device) -> Screen {
  Screen {
    least_cooling_doubt: device.doubts.cooling,
    unconfirmed_degrees: usual_deviations * device.doubts.start_temperature,
    outliers: device.parts.map(_ => none),
  }
}

// How far under the model a reading may be without being wild. It's free to take back the part's
// `unsure` degrees.
pub fn Screen.tolerance(self, device: Device, rises: [F64], reading: Reading, unsure: F64) -> F64 {
  Reading { part, error, .. } = reading

  // Every part rides on the last one's rise, which is what the cooling sets.
  from_cooling = usual_deviations * @least_cooling_doubt * rises[rises.size - 1].abs()
  room_to_cool = max(rises[part] - unsure - coldest(rises), 0.0)
  noise(device, error).hypot(min(from_cooling, room_to_cool)) + @unconfirmed_degrees + unsure
}

// Whether a wild reading is too cold for any cooling to explain.
pub fn is_impossible(device: Device, rises: [F64], reading: Reading) -> Bool {
  reading.rise < coldest(rises) - noise(device, reading.error)
}

// No cooling takes a part below both the surroundings and all of the other parts.
fn coldest(rises: [F64]) -> F64 { min(rises.min() else 0.0, 0.0) }

fn noise(device: Device, error: F64) -> F64 { usual_deviations * error.hypot(device.doubts.model) }

// The furthest above a reading that its part may be left, if it's to be reported as counted.
pub fn most_left_above(device: Device, error: F64) -> F64 {
  ignored_deviations * error.hypot(device.doubts.model)
}

// How much of a wild reading's shortfall an earlier one backs up, if one does.
pub fn Screen.backed_shortfall(self, part: Size, shortfall: F64, tolerance: F64) -> F64? {
  backed = min(shortfall, (try @outliers[part]).shortfall)
  if backed > tolerance { backed } else { none }
}

pub spec fn Screen.has_outlier(self, part: Size) -> Bool { @outliers.get(part) is some(some(_)) }

pub fn Screen.note_wild_reading(edit self, part: Size, rise: F64, shortfall: F64) {
  @outliers[part] = Outlier { rise, shortfall }
}

// A usual reading shows that the outlier before it was a glitch, unless the part has since cooled
// down to its surroundings, where better cooling wouldn't show.
pub fn Screen.note_usual_reading(edit self, part: Size, rise: F64, tolerance: F64) {
  outlier = @outliers[part] else return
  if rise > min(tolerance, outlier.rise) { @outliers[part] = none }
}

// Takes the filter's standard deviations, after a reading, for the part and for the cooling.
pub fn Screen.note_doubts(edit self, part_doubt: F64, cooling_doubt: F64) {
  @unconfirmed_degrees = min(@unconfirmed_degrees, usual_deviations * part_doubt)
  @least_cooling_doubt = min(@least_cooling_doubt, cooling_doubt)
}

// Heat that may never have been there fades as any heat does.
pub fn Screen.fade(edit self, time_constants: F64) {
  @unconfirmed_degrees *= (-time_constants).exp()
}
