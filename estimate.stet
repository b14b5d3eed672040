// What's believed about the heat in a device, and how firmly. It's an extended Kalman filter whose
// quantities are each part's rise and, last, the logarithm of how much better the device is cooled
// than its description says.
//
// This file follows the passing of time. correction.stet takes in the readings.

part correction

import math
import ./baseline { Baseline, nudge }
import ./chain { Chain }
import ./device { Device }
import ./guess { Guess }
import ./reading { Reading, Verdict }
import ./screen { Screen, is_impossible, most_left_above, usual_deviations }
import ./spread { Spread }
import ./unsure { Unsure }
import ./warm_start { Assumption, WarmStart }

// With no readings, what was learned about the cooling fades over this many time constants.
const cooling_memory = 50.0

const no_floor = -F64.infinity()

pub type Estimate {
  pub readonly rises: List<F64>,
  pub readonly cooling_rate: F64,  // W/K
  log_cooling: F64,
  spread: Spread,
  baseline: Baseline,
  floors: List<F64>,  // the least rise that each part's sensors allow, if it was read just now
  unsure: Unsure,
  warm_start: WarmStart,
  guess: Guess,
  screen: Screen,
  pub readonly chain: Chain,  // with the estimated cooling
  nudged_chain: Chain,
  described_chain: Chain,
}
  claim @chain.cools_at(@cooling_rate)

pub fn Estimate.new(device: Device) -> Estimate {
  rises = device.parts.map(part => (part.start_temperature else device.ambient) - device.ambient)
  cooling_rate = device.cooling_rate(0.0)
  var estimate = Estimate {
    rises,
    cooling_rate,
    log_cooling: 0.0,
    spread: Spread { ways: [] },
    baseline: Baseline(rises),
    floors: rises.map(_ => no_floor),
    unsure: Unsure(),
    warm_start: WarmStart(device),
    guess: Guess(device, rises),
    screen: Screen(device),
    chain: device.chain(cooling_rate),
    nudged_chain: device.chain(cooling_rate * nudge.exp()),
    described_chain: device.chain(device.described_cooling_rate()),
  }

  estimate.doubt_all_parts(device.doubts.start_temperature)
  estimate.doubt_model(device, F64.infinity())
  estimate.doubt_cooling(device, 1.0)
  estimate.spread.compact()
  estimate
}

pub fn Estimate.uncertainty(self, part: Size) -> F64 {
  @spread.variance(part).sqrt().hypot(@unsure.rise_of(part) / usual_deviations)
}

pub fn Estimate.advance(edit self, device: Device, watts: F64, elapsed: Duration) {
  // Even no time at all would round the rises.
  if elapsed == 0s { return }

  seconds = elapsed.float_seconds()
  @doubt_cooling(device, -(-seconds * @chain.modes[0].rate / cooling_memory).expm1())
  @screen.fade(seconds * @chain.modes[0].rate)
  @warm_start.advance(seconds)
  if not @guess.has_faded() {
    @guess.advance(@described_chain, watts, seconds)
    if @guess.has_faded() { @unsure.drop_guess() }
  }

  @unsure.fade(@chain, @described_chain, seconds)
  for edit floor in @floors { floor = no_floor }

  @rises = @chain.rises_after(@rises, watts, seconds)
  var effects = @baseline.advance(@chain, @nudged_chain, watts, seconds)
  if not @shows_cooling(device) { effects = effects.map(_ => 0.0) }

  // An error in the rises fades as any heat does, and one in the cooling adds to it.
  cooling = @rises.size
  for edit way in @spread.ways {
    for part, faded in @chain.rises_after(copy way[..cooling], 0.0, seconds) {
      way[part] = faded + way[cooling] * effects[part]
    }
  }

  @doubt_model(device, seconds)
  @spread.compact()
}

// Whether the last part is warm enough for its cooling to be measured. Within the model's own doubt
// of the surroundings, a sensor that was a degree off would pass for twice the cooling, or half.
fn Estimate.shows_cooling(self, device: Device) -> Bool {
  last = @rises.size - 1
  @baseline.rises[last] > 0.0
    and max(@baseline.rises[last], @rises[last]) > usual_deviations * device.doubts.model
}

// The parts keep their temperatures when the surroundings warm up, so their rises shrink.
pub fn Estimate.shift_ambient(edit self, degrees: F64) {
  for edit rise in @rises { rise -= degrees }
  for edit floor in @floors { floor -= degrees }
  @baseline.shift_ambient(degrees)
  @guess.shift_ambient(degrees)
}

// Allows that all of the parts may be off by the same amount.
fn Estimate.doubt_all_parts(edit self, degrees: F64) {
  @spread.ways.push(List.filled(@rises.size, degrees) + [0.0])
}

// Allows for heat that the model has missed over some seconds. In the long run, that makes the drop
// across each resistance uncertain by its share of `doubts.model`.
fn Estimate.doubt_model(edit self, device: Device, seconds: F64) {
  resistance = math.sum_of(@chain.modes, mode => mode.settled_level(1.0) * mode.shape[0])
  for mode in @chain.modes {
    level =
      device.doubts.model * (-(-2.0 * mode.rate * seconds).expm1() / mode.rate / resistance).sqrt()
    @spread.ways.push(mode.shape.map(rise => rise * level) + [0.0])
  }
}

// Forgets a share of what has been learned about how certain the cooling is.
fn Estimate.doubt_cooling(edit self, device: Device, share: F64) {
  learned = max(device.doubts.cooling.powi(2) - @spread.variance(@rises.size), 0.0)
  @spread.ways.push(List.filled(@rises.size, 0.0) + [(learned * share).sqrt()])
}
