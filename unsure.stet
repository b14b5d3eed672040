// Heat that the model counts, but that a later reading may take back.
//
// Only some sensors can show that such heat was never there. So the doubt about it is kept out of
// the filter, where any reading could act on it. It's kept here, fades as any heat does, and each
// reading settles just the part of it that it can judge.

import math
import ./chain { Chain }
import ./device { Device }
import ./reading { Reading }
import ./screen { usual_deviations }

// Where the heat came from, and how many times more of it a reading may find. A reading settles
// them in this order, since a warm start is weighed together with the hot reading that it came
// from.
pub table Source | most_added: F64 {
  // It was assumed to be hidden behind a warm first reading (warm_start.stet).
  warm_start     | 0.0

  // A surprisingly hot reading added it. If the next could more than double it, a loose wire that
  // read too hot and then too cold would be believed both times.
  hot_reading    | 1.0

  // It was kept of the guesses at the start, where the filter would have taken it (guess.stet).
  guess          | 0.0
}

// Once less than this many degrees are left of a warm start, it isn't worth following.
const least_warm_start = 1e-9

data Heat {
  source: Source,
  found_at: Size,    // the part whose reading brought it
  judges: Size,      // how many parts, counting from the power, may still take it back
  rises: List<F64>,  // how much of each part's rise it is
}

pub type Unsure { heats: List<Heat> }

pub fn Unsure.new() -> Unsure { Unsure { heats: [] } }

// How much of a part's rise may be taken back. The hot readings are added up apart, so that the
// rounding doesn't depend on when the other heat came.
pub fn Unsure.rise_of(self, part: Size) -> F64 {
  var hot = 0.0, assumed = 0.0
  for heat in @heats {
    if heat.source is :hot_reading { hot += heat.rises[part] } else { assumed += heat.rises[part] }
  }

  hot + assumed
}

pub fn Unsure.rise_from(self, source: Source, part: Size) -> F64 {
  math.sum_of(@heats, heat => if heat.source == source { heat.rises[part] } else { 0.0 })
}

// Takes what a reading of one part has added to each part's rise.
pub fn Unsure.add(edit self, source: Source, found_at: Size, take rises: List<F64>) {
  // A warm start is hidden behind the part that was read, so those beyond it can't judge it.
  judges = if source is :warm_start { found_at + 1 } else { rises.size }
  @heats.push(Heat { source, found_at, judges, rises })
}

// Takes what a reading of one part has kept of each other's guess. Its own is no longer in doubt.
pub fn Unsure.add_to_guess(edit self, read_part: Size, take kept: List<F64>) {
  edit heat =
    @heats.first_where(heat => heat.source is :guess) else return @add(:guess, read_part, kept)

  for part, edit rise in heat.rises { rise += kept[part] }
  heat.rises[read_part] = 0.0
}

pub fn Unsure.drop_guess(edit self) { @heats.retain(heat => heat.source is not :guess) }

// A guess fades in the chain as it was `described`, as it does in guess.stet.
pub fn Unsure.fade(edit self, estimated: Chain, described: Chain, seconds: F64) {
  for edit heat in @heats {
    chain = if heat.source is :guess { described } else { estimated }
    heat.rises = chain.rises_after(heat.rises, 0.0, seconds)
  }

  @heats.retain(heat => {
    not (heat.source is :warm_start and heat.rises.all(rise => rise < least_warm_start))
  })
}

// Weighs a reading against the heat from each source, and corrects the model's `rises` by as much
// of that heat as it finds missing, or finds more of. `variance` is the filter's, for the part that
// was read.
pub fn Unsure.settle(
  edit self,
  device: Device,
  reading: Reading,
  variance: F64,
  edit rises: [F64],
) {
  part = reading.part
  for source in Source.all {
    if not @heats.any(heat => heat.source == source and part < heat.judges) { continue }
    judged = @judged_by(device, source, part)
    at_stake = judged[part] + @also_at_stake(source, part)
    share = share_shown(at_stake, reading, rises[part], variance).clamp(-1.0, source.most_added)
    for index, edit rise in rises { rise += share * judged[index] }
    for edit heat in @heats {
      if heat.source == source { heat.keep_what_is_unsettled(device, part, share) }
    }
  }

  @heats.retain(heat => not (heat.source is :hot_reading and heat.found_at == part))
}

// How much of each part's heat from one source a reading can judge.
fn Unsure.judged_by(self, device: Device, source: Source, read_part: Size) -> List<F64> {
  var total = device.parts.map(_ => 0.0)
  for heat in @heats {
    if heat.source != source { continue }
    for part, rise in heat.rises { total[part] += rise * heat.reach(device, read_part, part) }
  }

  total
}

// A warm start adds nothing to the part that was read first. So that part takes it back in step
// with the heat that its own hot reading added.
fn Unsure.also_at_stake(self, source: Source, part: Size) -> F64 {
  was_read_first = @heats.any(heat => heat.source is :warm_start and heat.found_at == part)
  if source is :warm_start and was_read_first { @rise_from(:hot_reading, part) } else { 0.0 }
}

// How far a reading of one part speaks for this heat in another, from 0 to 1.
fn Heat.reach(self, device: Device, read_part: Size, part: Size) -> F64 {
  match @source {
    :warm_start => 1.0

    // Only the sensor that read hot can show that it was wrong. Another can only show that the heat
    // hasn't spread that far. Between the two, it goes in step with the resistance, as a steady
    // temperature would.
    :hot_reading => {
      if read_part == @found_at { return 1.0 }
      nearest = part.clamp(min(@found_at, read_part), max(@found_at, read_part))
      device.resistance_between(@found_at, nearest)
        / device.resistance_between(@found_at, read_part)
    }
    :guess => if part == read_part { 1.0 } else { 0.0 }
  }
}

// Leaves what's still in doubt once a reading has found `share` times more of this heat.
fn Heat.keep_what_is_unsettled(edit self, device: Device, read_part: Size, share: F64) {
  match @source {
    // No sensor has yet seen what's left in the parts that are nearer the power.
    :warm_start => {
      for part, edit rise in @rises {
        rise = if part < read_part { rise + share * rise } else { 0.0 }
      }

      @judges = read_part
    }
    :hot_reading => for part in 0..@rises.size {
      @rises[part] -= @rises[part] * @reach(device, read_part, part)
    }

    // It still limits how far the filter may cool the part. `add_to_guess` settles it after that.
    :guess => {}
  }
}

// How many times more of some degrees `at_stake` a reading shows its part to have, when the model
// has the part at `rise`. At -1 it has none.
fn share_shown(at_stake: F64, reading: Reading, rise: F64, variance: F64) -> F64 {
  deviation = at_stake / usual_deviations
  total_variance = deviation * deviation + variance + reading.error * reading.error
  deviations = deviation * (reading.rise - rise) / total_variance
  deviations / usual_deviations
}
