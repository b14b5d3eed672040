// Follows one reading from its arrival to its verdict. `correct` decides whether it counts, and
// `weigh` lets it move the model.

part of estimate

pub fn Estimate.correct(edit self, device: Device, reading: Reading) -> Verdict {
  spec is_wild =
    old @rises[reading.part] - reading.rise > (old self).wild_threshold(device, reading)

  claim (result is :counted) == not is_wild
  claim if device.allows_cooling(old @cooling_rate) { device.allows_cooling(@cooling_rate) }

  // A wild cold reading that nothing backs up is only noted.
  claim if is_wild and not (old @screen).has_outlier(reading.part) { result is :set_aside }
  claim if result is :set_aside {
    identical(self, Estimate { ..old self, screen: @screen, floors: @floors })
  }

  // An impossible one isn't even noted, so it can't change what's made of any other.
  claim if is_wild and is_impossible(device, old @rises, reading) {
    result is :set_aside and identical(self, old self)
  }

  Reading { part, rise, .. } = reading
  shortfall = @rises[part] - rise
  threshold = @wild_threshold(device, reading)
  if shortfall > threshold and is_impossible(device, @rises, reading) { return :set_aside }

  // Even a reading that's too cold to believe says that its part is no colder.
  @raise_floor(reading)
  if shortfall > threshold {
    backed = @screen.backed_shortfall(part, shortfall, threshold) else {
      @screen.note_wild_reading(part, rise, shortfall)
      return :set_aside
    }

    // Of the two wild readings, the milder counts.
    @weigh(device, Reading { ..reading, rise: @rises[part] - backed })
    @screen.note_wild_reading(part, rise, @rises[part] - rise)
    return :backed_up
  }

  @weigh(device, reading)
  @screen.note_usual_reading(part, rise, threshold)
  :counted
}

// A reading is wild if it's further under the model than this.
//
// That's usually the screen's tolerance. But the screen can pass a reading that the filter would
// all but ignore, as after a glitch that a second reading confirmed. That one is wild too, so that
// the caller hears of it, and it takes a trial to find out.
fn Estimate.wild_threshold(self, device: Device, reading: Reading) -> F64 {
  tolerance = @screen.tolerance(device, @rises, reading, @unsure.rise_of(reading.part))
  most_left = most_left_above(device, reading.error)
  is_ignored = most_left < @rises[reading.part] - reading.rise <= tolerance
    and @shortfall_after_trial(device, reading) > most_left

  if is_ignored { most_left } else { tolerance }
}

// Counts a reading on a copy of the whole estimate, and returns how far above it that leaves its
// part.
fn Estimate.shortfall_after_trial(self, device: Device, reading: Reading) -> F64 {
  var trial = copy self
  trial.raise_floor(reading)
  trial.weigh(device, reading)
  trial.rises[reading.part] - reading.rise
}

fn Estimate.raise_floor(edit self, reading: Reading) {
  Reading { part, rise, error } = reading
  @floors[part] = max(@floors[part], rise - usual_deviations * error)
}

// Lets a reading that counts move the model. Each step works on what the one before it left.
fn Estimate.weigh(edit self, device: Device, reading: Reading) {
  before = copy @rises
  coldest = @coldest(reading)

  // 1. Unsure heat is the likeliest cause of a difference, so it's settled first. But a reading
  //    that a hotter one contradicts at the same instant takes nothing back.
  if reading.rise >= @floors[reading.part] {
    @unsure.settle(device, reading, @spread.variance(reading.part), edit @rises)
  }

  // 2. The filter gets only the difference that's left, or the same degrees would count twice.
  @filter(device, reading)

  // 3. Both of those can cool a part too far, so that's put right after them.
  @undo_overshoot(before, coldest)

  // 4. What's assumed about the time before the start comes last, since it goes by all that the
  //    reading has done. It only adds heat, so step 3 still holds. A device has guesses or a warm
  //    start, and never both.
  @hold_up_guesses(reading, before)
  @assume_warm_start(device, reading, before)
}

// A reading that's too far off to be noise means that either the model or the sensor is wrong. We
// blame whichever gives the hotter answer: the model for a hot reading, and the sensor for a cold
// one.
fn Estimate.filter(edit self, device: Device, reading: Reading) {
  Reading { part, rise, error } = reading
  surprise = rise - @rises[part]
  unexplained = @unexplained_variance(part, surprise, error)
  if surprise > 0.0 and unexplained > 0.0 {
    @believe_hot_reading(device, part, surprise, error)
  } else {
    @measure(device, part, surprise, error * error + unexplained)
  }
}

fn Estimate.believe_hot_reading(edit self, device: Device, part: Size, surprise: F64, error: F64) {
  usual_variance = @spread.variance(part) + error * error
  unexplained = @unexplained_variance(part, surprise, error)
  before = copy @rises
  @doubt_all_parts(unexplained.sqrt())
  @measure(device, part, surprise, error * error)
  @unsure.add(:hot_reading, part, @added_since(before))

  // A mild surprise may mean that a fan has stopped, so let the next readings move the cooling. A
  // wild one is likelier to be a glitch, and taking it back mustn't look like better cooling.
  @doubt_cooling(device, usual_variance / (usual_variance + unexplained))
  @spread.compact()
}

// How much more variance it would take for a reading to count as usual.
fn Estimate.unexplained_variance(self, part: Size, surprise: F64, error: F64) -> F64 {
  max((surprise / usual_deviations).powi(2) - @spread.variance(part) - error * error, 0.0)
}

fn Estimate.measure(edit self, device: Device, part: Size, surprise: F64, sensor_variance: F64) {
  var corrections = @spread.measure(part, surprise, sensor_variance)
  if surprise > 0.0 { drop_good_news(edit corrections) }
  @screen.note_doubts(@spread.variance(part).sqrt(), @spread.variance(@rises.size).sqrt())
  shown = @baseline.improvement_shown(part, @rises[part] + surprise)
  for index, edit rise in @rises { rise += corrections[index] }
  @set_cooling(device, @log_cooling + min(corrections[@rises.size], shown))
}

fn Estimate.set_cooling(edit self, device: Device, wanted: F64) {
  furthest = device.doubts.max_cooling_factor.ln()
  log_cooling = wanted.clamp(-furthest, min(furthest, device.doubts.max_cooling_improvement.ln()))
  @baseline.change_cooling(log_cooling - @log_cooling)
  @log_cooling = log_cooling
  @cooling_rate = device.cooling_rate(@log_cooling)
  @chain = device.chain(@cooling_rate)
  @nudged_chain = device.chain(@cooling_rate * nudge.exp())
}

// The filter can reason that if one part is hotter than expected and another isn't, then heat must
// be leaving faster. A slightly wrong description looks just the same, so a hot reading is never
// allowed to cool a part or to improve the cooling.
fn drop_good_news(edit corrections: [F64]) {
  cooling = corrections.size - 1
  for edit rise in corrections[..cooling] { rise = max(rise, 0.0) }
  corrections[cooling] = min(corrections[cooling], 0.0)
}

// The lowest rise among the surroundings, a reading and every part before it.
data Coldest {
  rise: F64,
  sure_rise: F64,  // if each part's unsure heat were taken back
}

fn Estimate.coldest(self, reading: Reading) -> Coldest {
  rise = min(@rises.min() else reading.rise, min(reading.rise, 0.0))
  sure_rises = List.filled_by(@rises.size, part => @rises[part] - @unsure.rise_of(part))
  Coldest { rise, sure_rise: min(sure_rises.min() else reading.rise, rise) }
}

// The filter extrapolates in a straight line, so a large correction can overshoot. Nothing suggests
// that a part is colder than the `coldest`, or than its own sensors just read. Nor may it end up so
// once its unsure heat is taken back.
fn Estimate.undo_overshoot(edit self, before: [F64], coldest: Coldest) {
  for part in 0..@rises.size {
    floor = max(@floors[part], coldest.sure_rise + @unsure.rise_of(part))
    @rises[part] = max(@rises[part], max(coldest.rise, min(before[part], floor)))
  }
}

// Gives the other parts back what the guess says they should keep of their rises `before` a
// reading.
fn Estimate.hold_up_guesses(edit self, reading: Reading, before: [F64]) {
  hottest = max(reading.rise, @floors[reading.part])
  kept = @guess.hold_up(edit @rises, before, reading.part, hottest) else return
  @unsure.add_to_guess(reading.part, kept)
}

// Adds the hidden heat that a first reading implies, given the rises `before` it.
fn Estimate.assume_warm_start(edit self, device: Device, reading: Reading, before: [F64]) {
  if not @warm_start.awaits_reading() { return }
  added = @added_since(before)
  Assumption { hidden, share } =
    @warm_start.assume(device, @described_chain, reading, added) else return

  for part, edit rise in @rises { rise += hidden[part] }
  @unsure.add(:warm_start, reading.part, hidden)

  // The heat that it found can be taken back too, even if it was no surprise.
  if @unsure.rise_from(:hot_reading, reading.part) == 0.0 {
    @unsure.add(:hot_reading, reading.part, added.map(rise => share * rise))
  }
}

fn Estimate.added_since(self, before: [F64]) -> List<F64> {
  List.filled_by(before.size, part => @rises[part] - before[part])
}
