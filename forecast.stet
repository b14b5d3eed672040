// The model's future, if the device gives off its idle power and what's been granted.
//
// The idle power and the single bursts make stretches of constant power. The model is linear, so
// the series' heat is worked out apart, in a timetable, and added to each stretch. span.stet
// says how stretches relate to eras, spans and views.
//
// This file builds the forecast and reads it. walk.stet goes through it with one more load,
// search.stet finds where that doesn't fit, and warning.stet finds where a part overheats anyway.

part walk, search, warning, forecast_spec, search_spec

import ./booking { Burst }
import ./chain { Chain }
import ./curve { Curve }
import ./cuts { Cuts }
import ./device { Device }
import ./load { Load, levels_added }
import ./obstacle { Breach, Obstacle }
import ./power { Power, exact, is_rounded }
import ./problem { forever }
import ./series { Series }
import ./span { Span, View }
import ./timetable { Timetable }
import ./wave { Wave }

// A stretch of time with constant power, and the modes' levels at its start.
data Stretch { start: Duration, end: Duration, watts: F64, levels: List<F64> }

pub type Forecast {
  pub readonly chain: Chain,
  pub readonly allowed_rises: List<F64>,
  stretches: List<Stretch>,
  timetable: Timetable,
  cuts: Cuts,
}
  // The stretches run from now to forever, with no gaps.
  claim not @stretches.is_empty() and leads_to(@stretches, forever)

pub fn Forecast.new(
  device: Device,
  chain: Chain,
  rises: [F64],
  now: Duration,
  bursts: [Burst],
  take series: List<Series> = [],
  cuts: Cuts = Cuts(),
) -> Forecast {
  proved require now < forever, bursts.all(burst => burst.is_valid())

  claim result.counts(device.idle_watts, bursts, now)
  claim result.counts_series(series)
  claim result.has_limits_of(device)

  timetable = Timetable(chain, series, now)
  var power = Power()
  power.add(device.idle_watts)

  var stretches = List<Stretch>(), start = now, levels = chain.levels_of(rises)
  changes = power_changes(bursts, timetable.edges(), now)
  for at, (time, change) in changes {
    invariant now <= start and changes[..at].all(((done, _)) => done <= start)
    invariant power.total() == exact(device.idle_watts) + net_change(changes[..at])
    invariant leads_to(stretches, start)
    invariant if stretches.is_empty() { start == now } else { stretches[0].start == now }

    // The changes are in order, so those made so far are the ones in force over each stretch.
    invariant stretches.all(stretch => stretch.counts(device.idle_watts, bursts))

    if time > start {
      prove every moment: Duration {
        if start <= moment < time { net_change(changes[..at]) == granted_power(bursts, moment) }
      } by {
        net_change_so_far(changes, at, moment)
      }

      watts = power.watts()
      end_levels = chain.levels_after(levels, watts, (time - start).float_seconds())
      stretches.push(Stretch { start, end: time, watts, levels: replace(edit levels, end_levels) })
      start = time
    }

    power.add(change)
  }

  allowed_rises = device.parts.map(part => part.limit - device.ambient)
  Forecast { chain, allowed_rises, stretches, timetable, cuts }
}

// The steps up and down in power, in order. The last is at forever. There's a step of 0 W at each
// of the edges, so that no stretch runs past one.
fn power_changes(bursts: [Burst], edges: [Duration], now: Duration) -> List<(Duration, F64)> {
  proved require bursts.all(burst => burst.is_valid())

  claim result.sorted((a, b) => a.0 < b.0) and result.any(((time, _)) => time == forever)
  claim every time: Duration {
    if now <= time < forever { net_change_by(result, time) == granted_power(bursts, time) }
  }

  var changes: List<(Duration, F64)> = [(forever, 0.0)]
  changes.extend(edges.map(edge => (edge, 0.0)))
  for at, burst in bursts {
    // A burst's two steps cancel out, except while it runs.
    invariant every time: Duration {
      if now <= time < forever {
        net_change_by(changes, time) == granted_power(bursts[..at], time)
      }
    }

    proof power.exact_negates(burst.watts)

    // What a burst gave off before now is in the power reports.
    if burst.end() > now {
      changes.extend([(burst.start, burst.watts), (burst.end(), -burst.watts)])
    }
  }

  changes.sort_by_int(((time, _)) => time.micros())
  changes
}

fn Forecast.stretch_index(self, time: Duration) -> Size {
  @stretches.partition_point(stretch => stretch.start <= time) - 1
}

fn Forecast.levels_at(self, time: Duration) -> List<F64> {
  stretch = @stretches[@stretch_index(time)]
  @chain.levels_after(stretch.levels, stretch.watts, (time - stretch.start).float_seconds())
}

pub fn Forecast.rise_at(self, part: Size, time: Duration) -> F64 {
  rise = @chain.rise_of(@levels_at(time), part)
  if @timetable.is_empty() { rise } else { rise + @timetable.wave(part, time).at(time) }
}

// The periods of the series on record that have time ahead.
pub fn Forecast.periods(self) -> List<Duration> { @timetable.periods.keys() }

// Whether any series on record has time ahead.
pub fn Forecast.has_series(self) -> Bool { not @timetable.is_empty() }
