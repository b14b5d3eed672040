// What's believed about the heat in a device, and how firmly. It's an extended Kalman filter whose
// quantities are each part's rise and, last, the logarithm of how much better the device is cooled
// than its description says.

import math
import ./baseline { Baseline, nudge }
import ./chain { Chain }
import ./device { Device }
import ./guess { Guess }
import ./jump { Jumps }
import ./screen { Screen, Verdict, is_impossible, most_left_above, usual_deviations }
import ./spread { Spread }
import ./warm_start { WarmStart }

// With no readings, what was learned about the cooling fades over this many time constants.
const cooling_memory = 50.0

const no_floor = -F64.infinity()

pub type Estimate {
  pub readonly rises: List<F64>,
  pub readonly cooling_rate: F64,  // W/K
  log_cooling: F64,
  spread: Spread,
  baseline: Baseline,
  floors: List<F64>,  // the least rise that each part's sensors allow, if it was read just now
  jumps: Jumps,
  warm_start: WarmStart,
  guess: Guess,
  screen: Screen,
  pub readonly chain: Chain,  // with the estimated cooling
  nudged_chain: Chain,
}
  claim @chain.cools_at(@cooling_rate)

pub fn Estimate.new(device: Device) -> Estimate {
  rises = device.parts.map(part => (part.start_temperature else device.ambient) - device.ambient)
  cooling_rate = device.cooling_rate(0.0)
  var estimate = Estimate {
    rises,
    cooling_rate,
    log_cooling: 0.0,
    spread: Spread { ways: [] },
    baseline: Baseline(rises),
    floors: rises.map(_ => no_floor),
    jumps: Jumps(),
    warm_start: WarmStart(device),
    guess: Guess(device, rises),
    screen: Screen(device),
    chain: device.chain(cooling_rate),
    nudged_chain: device.chain(cooling_rate * nudge.exp()),
  }

  estimate.doubt_all_parts(device.doubts.start_temperature)
  estimate.doubt_model(device, F64.infinity())
  estimate.doubt_cooling(device, 1.0)
  estimate.spread.compact()
  estimate
}

pub fn Estimate.uncertainty(self, part: Size) -> F64 {
  @spread.variance(part).sqrt().hypot(@unsure_rise(part) / usual_deviations)
}

// How much of a part's rise rests on a guess or a single reading, and may be taken back.
fn Estimate.unsure_rise(self, part: Size) -> F64 {
  @jumps.rise_of(part) + @warm_start.rise_of(part) + @guess.rise_of(part)
}

pub fn Estimate.advance(edit self, device: Device, watts: F64, elapsed: Duration) {
  // Even no time at all would round the rises.
  if elapsed == 0s { return }

  seconds = elapsed.float_seconds()
  @doubt_cooling(device, -(-seconds * @chain.modes[0].rate / cooling_memory).expm1())
  @screen.fade(seconds * @chain.modes[0].rate)
  @jumps.fade(@chain, seconds)
  @warm_start.fade(@chain, seconds)
  @guess.advance(watts, seconds)
  for edit floor in @floors { floor = no_floor }

  @rises = @chain.rises_after(@rises, watts, seconds)
  var effects = @baseline.advance(@chain, @nudged_chain, watts, seconds)
  if not @shows_cooling(device) { effects = effects.map(_ => 0.0) }

  // An error in the rises fades as any heat does, and one in the cooling adds to it.
  cooling = @rises.size
  for edit way in @spread.ways {
    for part, faded in @chain.rises_after(copy way[..cooling], 0.0, seconds) {
      way[part] = faded + way[cooling] * effects[part]
    }
  }

  @doubt_model(device, seconds)
  @spread.compact()
}

// Whether the last part is warm enough for its cooling to be measured. Within the model's own doubt
// of the surroundings, a sensor that was a degree off would pass for twice the cooling, or half.
fn Estimate.shows_cooling(self, device: Device) -> Bool {
  last = @rises.size - 1
  @baseline.rises[last] > 0.0
    and max(@baseline.rises[last], @rises[last]) > usual_deviations * device.doubts.model
}

// Takes in a reading of one part's rise, from a sensor whose standard deviation is `error`.
pub fn Estimate.correct(edit self, device: Device, part: Size, rise: F64, error: F64) -> Verdict {
  spec is_wild = old @rises[part] - rise > (old self).tolerance(device, part, rise, error)

  claim (result is :counted) == not is_wild
  claim if device.allows_cooling(old @cooling_rate) { device.allows_cooling(@cooling_rate) }

  // A wild cold reading that nothing backs up is only noted.
  claim if is_wild and not (old @screen).has_outlier(part) { result is :set_aside }
  claim if result is :set_aside {
    identical(self, Estimate { ..old self, screen: @screen, floors: @floors })
  }

  // An impossible one isn't even noted, so it can't change what's made of any other.
  claim if is_wild and is_impossible(device, old @rises, rise, error) {
    result is :set_aside and identical(self, old self)
  }

  tolerance = @tolerance(device, part, rise, error)
  shortfall = @rises[part] - rise
  if shortfall > tolerance and is_impossible(device, @rises, rise, error) { return :set_aside }

  // Even a reading that's too cold to believe says that its part is no colder.
  @raise_floor(part, rise, error)
  if shortfall > tolerance {
    backed = @screen.backed_shortfall(part, shortfall, tolerance) else {
      @screen.note_wild_reading(part, rise, shortfall)
      return :set_aside
    }

    @weigh_reading(device, part, @rises[part] - backed, error)
    @screen.note_wild_reading(part, rise, @rises[part] - rise)
    return :backed_up
  }

  @weigh_reading(device, part, rise, error)
  @screen.note_usual_reading(part, rise, tolerance)
  :counted
}

fn Estimate.raise_floor(edit self, part: Size, rise: F64, error: F64) {
  @floors[part] = max(@floors[part], rise - usual_deviations * error)
}

// How far under the model a reading may be without being wild.
//
// The screen can pass a reading that the filter would all but ignore, as after a glitch that a
// second reading confirmed. That one is wild too, so that the caller hears of it.
fn Estimate.tolerance(self, device: Device, part: Size, rise: F64, error: F64) -> F64 {
  screened = @screen.tolerance(device, @rises, part, @unsure_rise(part), error)
  most_left = most_left_above(device, error)
  if not most_left < @rises[part] - rise <= screened { return screened }

  var trial = copy self
  trial.raise_floor(part, rise, error)
  trial.weigh_reading(device, part, rise, error)
  if trial.rises[part] - rise > most_left { most_left } else { screened }
}

// A reading that's too far off to be noise means that either the model or the sensor is wrong. We
// blame whichever gives the hotter answer: the model for a hot reading, and the sensor for a cold
// one.
fn Estimate.weigh_reading(edit self, device: Device, part: Size, rise: F64, error: F64) {
  before = copy @rises
  coldest = min(@rises.min() else rise, min(rise, 0.0))
  sure_rises = List.filled_by(before.size, each => before[each] - @unsure_rise(each))
  coldest_sure = min(sure_rises.min() else rise, coldest)

  // A reading that a hotter one contradicts at the same instant takes nothing back, from any part.
  if rise >= @floors[part] {
    @settle_warm_start(part, rise, error)
    @settle_jumps(device, part, rise, error)
    @settle_guess(part, rise, error)
  }

  surprise = rise - @rises[part]
  unexplained = @unexplained_variance(part, surprise, error)
  if surprise > 0.0 and unexplained > 0.0 {
    @believe_hot_reading(device, part, surprise, error)
  } else {
    @measure(device, part, surprise, error * error + unexplained)
  }

  // The filter extrapolates in a straight line, so a large correction can overshoot. Nothing
  // suggests that a part is colder than the surroundings, the reading and every part before it,
  // or colder than its own sensors just read. Nor may it end up so once its unsure heat is taken
  // back.
  for index in 0..@rises.size {
    floor = max(@floors[index], coldest_sure + @unsure_rise(index))
    @rises[index] = max(@rises[index], max(coldest, min(before[index], floor)))
  }

  @guess.hold_up(edit @rises, before, part, max(rise, @floors[part]))
  @assume_warm_start(device, part, rise, before)
}

// Adds the hidden heat that a first reading implies, given the rises `before` it.
fn Estimate.assume_warm_start(edit self, device: Device, part: Size, rise: F64, before: [F64]) {
  added = List.filled_by(before.size, each => @rises[each] - before[each])
  share = @warm_start.assume(device, part, rise, added) else return
  for index, edit each in @rises { each += @warm_start.rise_of(index) }

  // The heat that it found can be taken back too, even if it was no surprise.
  if @jumps.rise_of(part) == 0.0 { @jumps.add(part, added.map(each => share * each)) }
}

// Weighs a reading against the heat that was only assumed, which it can take back but not add to.
fn Estimate.settle_warm_start(edit self, part: Size, rise: F64, error: F64) {
  at_stake = @warm_start.at_stake(part, @jumps.rise_of(part)) else return
  missing = (-@share_shown(at_stake, part, rise, error)).clamp(0.0, 1.0)
  for index, taken in @warm_start.take_back(part, missing) { @rises[index] -= taken }
}

// Weighs a reading against what was kept of its part's guess, which it can take back.
fn Estimate.settle_guess(edit self, part: Size, rise: F64, error: F64) {
  kept = @guess.rise_of(part)
  @rises[part] += kept * @share_shown(kept, part, rise, error).clamp(-1.0, 0.0)
}

// Weighs a reading against the heat that earlier hot ones added. It may double that heat or take it
// back. With more, a loose wire that read too hot and then too cold would be believed both times.
fn Estimate.settle_jumps(edit self, device: Device, part: Size, rise: F64, error: F64) {
  jump = @jumps.hand_over(device, part)
  share = @share_shown(jump[part], part, rise, error).clamp(-1.0, 1.0)
  for index, edit each in @rises { each += share * jump[index] }
}

// How many times more of some `unsure` degrees a reading shows its part to have. At -1 it has none.
fn Estimate.share_shown(self, unsure: F64, part: Size, rise: F64, error: F64) -> F64 {
  deviation = unsure / usual_deviations
  total_variance = deviation * deviation + @spread.variance(part) + error * error
  deviations = deviation * (rise - @rises[part]) / total_variance
  deviations / usual_deviations
}

fn Estimate.believe_hot_reading(edit self, device: Device, part: Size, surprise: F64, error: F64) {
  usual_variance = @spread.variance(part) + error * error
  unexplained = @unexplained_variance(part, surprise, error)
  before = copy @rises
  @doubt_all_parts(unexplained.sqrt())
  @measure(device, part, surprise, error * error)
  @jumps.add(part, List.filled_by(before.size, each => @rises[each] - before[each]))

  // A mild surprise may mean that a fan has stopped, so let the next readings move the cooling. A
  // wild one is likelier to be a glitch, and taking it back mustn't look like better cooling.
  @doubt_cooling(device, usual_variance / (usual_variance + unexplained))
  @spread.compact()
}

// How much more variance it would take for a reading to count as usual.
fn Estimate.unexplained_variance(self, part: Size, surprise: F64, error: F64) -> F64 {
  max((surprise / usual_deviations).powi(2) - @spread.variance(part) - error * error, 0.0)
}

fn Estimate.measure(edit self, device: Device, part: Size, surprise: F64, sensor_variance: F64) {
  var corrections = @spread.measure(part, surprise, sensor_variance)
  if surprise > 0.0 { drop_good_news(edit corrections) }
  @screen.note_doubts(@spread.variance(part).sqrt(), @spread.variance(@rises.size).sqrt())
  shown = @baseline.improvement_shown(part, @rises[part] + surprise)
  for index, edit rise in @rises { rise += corrections[index] }
  @set_cooling(device, @log_cooling + min(corrections[@rises.size], shown))
}

fn Estimate.set_cooling(edit self, device: Device, wanted: F64) {
  furthest = device.doubts.max_cooling_factor.ln()
  log_cooling = wanted.clamp(-furthest, min(furthest, device.doubts.max_cooling_improvement.ln()))
  @baseline.change_cooling(log_cooling - @log_cooling)
  @log_cooling = log_cooling
  @cooling_rate = device.cooling_rate(@log_cooling)
  @chain = device.chain(@cooling_rate)
  @nudged_chain = device.chain(@cooling_rate * nudge.exp())
}

// The filter can reason that if one part is hotter than expected and another isn't, then heat must
// be leaving faster. A slightly wrong description looks just the same, so a hot reading is never
// allowed to cool a part or to improve the cooling.
fn drop_good_news(edit corrections: [F64]) {
  cooling = corrections.size - 1
  for edit rise in corrections[..cooling] { rise = max(rise, 0.0) }
  corrections[cooling] = min(corrections[cooling], 0.0)
}

// The parts keep their temperatures when the surroundings warm up, so their rises shrink.
pub fn Estimate.shift_ambient(edit self, degrees: F64) {
  for edit rise in @rises { rise -= degrees }
  for edit floor in @floors { floor -= degrees }
  @baseline.shift_ambient(degrees)
  @guess.shift_ambient(degrees)
}

// Allows that all of the parts may be off by the same amount.
fn Estimate.doubt_all_parts(edit self, degrees: F64) {
  @spread.ways.push(List.filled(@rises.size, degrees) + [0.0])
}

// Allows for heat that the model has missed over some seconds. In the long run, that makes the drop
// across each resistance uncertain by its share of `doubts.model`.
fn Estimate.doubt_model(edit self, device: Device, seconds: F64) {
  resistance = math.sum_of(@chain.modes, mode => mode.settled_level(1.0) * mode.shape[0])
  for mode in @chain.modes {
    level =
      device.doubts.model * (-(-2.0 * mode.rate * seconds).expm1() / mode.rate / resistance).sqrt()
    @spread.ways.push(mode.shape.map(rise => rise * level) + [0.0])
  }
}

// Forgets a share of what has been learned about how certain the cooling is.
fn Estimate.doubt_cooling(edit self, device: Device, share: F64) {
  learned = max(device.doubts.cooling.powi(2) - @spread.variance(@rises.size), 0.0)
  @spread.ways.push(List.filled(@rises.size, 0.0) + [(learned * share).sqrt()])
}
