// The heat that some series will add from now on, worked out without visiting each repeat.

import ./chain { Chain }
import ./curve { Curve, Term }
import ./problem { forever }
import ./ripple { Ripple }
import ./series { Series, Step }
import ./wave { Wave }

// A time in which no series starts or ends. It has a wave for each part, with a ripple for each
// period that's running.
data Era { start: Duration, waves: List<Wave> }

// It has no eras if none of its series has any time ahead.
pub type Timetable {
  pub readonly series: List<Series>,  // in the order in which they were last granted or put off
  eras: List<Era>,
  pub readonly periods: Set<Duration>,
  joiners: List<Joiner>,
}

// A series that has the same period as an earlier one, so that it may be taking turns with it.
data Joiner { start: Duration, period: Duration }

pub fn Timetable.new(chain: Chain, take series: List<Series>, now: Duration) -> Timetable {
  claim identical(result.series, series)

  var periods = Set<Duration>(), joiners = List<Joiner>()
  for each in series {
    period = each.period()
    if periods.has(period) { joiners.push(Joiner { start: each.start, period }) }
    periods.add(period)
  }

  eras = eras_of(chain, series.filter(each => each.end() > now), now)
  Timetable { series, eras, periods, joiners }
}

pub fn Timetable.is_empty(self) -> Bool { @eras.is_empty() }

// The times at which its waves take over from each other.
pub fn Timetable.edges(self) -> List<Duration> { @eras.map(era => era.start) }

// The wave that's in force from a time onward.
pub fn Timetable.wave(self, part: Size, time: Duration) -> read Wave { @era_at(time).waves[part] }

// Of the periods that are running at a time, the one that's judged exactly. Series that may be
// taking turns come first, and then the longest period, whose ripple tends to be the largest.
//
// `extra` is one more series, which has started by then. The choice is the same once that's on
// record, so a grant is later judged just as its request was. And since it's the newest, more of
// its repeats can't take the choice from one set of turns to another, which could lower a wave.
pub fn Timetable.followed_period(self, time: Duration, extra: Timetable?) -> Duration? {
  var running = @periods_at(time)
  if extra is some(added) {
    running += added.periods_at(time)
    period = added.series[0].period()
    if @periods.has(period) and running.has(period) { return period }
  }

  newest = @joiners.last_where(joiner => joiner.start <= time and running.has(joiner.period))
  newest?.period else running.max()
}

fn Timetable.periods_at(self, time: Duration) -> List<Duration> {
  if @is_empty() { [] } else { @wave(0, time).periods() }
}

fn Timetable.era_at(self, time: Duration) -> read Era {
  @eras[@eras.partition_point(era => era.start <= time) - 1]
}

fn eras_of(chain: Chain, series: [Series], now: Duration) -> List<Era> {
  if series.is_empty() { return [] }
  spans = series.map(each => (max(each.start, now), each.end()))
  var edges = (spans.flat_map(((from, to)) => [from, to]) + [now, forever]).sorted()
  edges.dedup()

  cold = chain.modes.map(_ => 0.0)
  var eras = List<Era>()
  var rises = List.filled_by(cold.size, part => chain.curve(cold, 0.0, 0s, part))
  for index in 1..edges.size {
    (start, end) = (edges[index - 1], edges[index])
    var running = List<Series>()
    for at, (from, to) in spans {
      if from <= start < to { running.push(series[at]) }
    }

    cycles = running.group_by(each => each.period()).map((_, group) => merge(group))
    waves = List.filled_by(rises.size, part => {
      ripples = cycles.map(cycle => Frozen.of(Ripple(chain, part, cycle.steps, cycle.origin)))
      wave_from(rises[part], ripples, start, end)
    })

    rises = waves.map(wave => wave.curve_from(end))
    eras.push(Era { start, waves })
  }

  eras
}

// The wave that starts where `rise` does, and carries on with some ripples.
fn wave_from(
  rise: Curve,
  take ripples: List<Frozen<Ripple>>,
  start: Duration,
  end: Duration,
) -> Wave {
  var terms = rise.terms.map(term => Term { ..term, settled: 0.0 })
  for ripple in ripples {
    for k, term in ripple.curve_from(start).terms {
      terms[k].start -= term.start
      terms[k].settled += ripple.settled[k]
    }
  }

  Wave { start, drift: Curve { terms, length: end - start }, ripples }
}

// Steps that fill a period, and a time at which the first one starts.
data Cycle { steps: List<Step>, origin: Duration }

// The total power of some series that have the same period.
fn merge(group: [Series]) -> Cycle {
  origin = group[0].start
  period = group[0].period()
  var cuts = group
    .flat_map(series => {
      offsets(series).map(offset => phase_of(series.start - origin, offset, period))
    })
    .sorted()
  cuts.dedup()
  cuts.push(period)

  var steps =
    List.filled_by(cuts.size - 1, at => Step { watts: 0.0, duration: cuts[at + 1] - cuts[at] })
  for series in group {
    starts = offsets(series)
    for at, edit step in steps {
      phase = phase_of(origin - series.start, cuts[at], period)
      index = starts.partition_point(start => start <= phase) - 1
      if index < series.steps.size { step.watts += series.steps[index].watts }
    }
  }

  Cycle { steps, origin }
}

// How far into a repeat each step starts, and then the rest.
fn offsets(series: Series) -> List<Duration> {
  var starts: List<Duration> = [0s]
  for at, step in series.steps { starts.push(starts[at] + step.duration) }
  starts
}

// This adds in microseconds, since a sum of Durations would stop at `forever`.
fn phase_of(shift: Duration, offset: Duration, period: Duration) -> Duration {
  (shift.micros() + offset.micros()).floor_mod(period.micros()) * 1us
}
