// The heat that some series will add from now on, worked out without visiting each repeat.

import ./chain { Chain }
import ./curve { Curve, Term }
import ./problem { forever }
import ./ripple { Ripple }
import ./series { Series, Step }
import ./wave { Wave }

// A time in which no series starts or ends. It has a wave for each part, with a ripple for each
// period that's running.
data Era { start: Duration, waves: List<Wave> }

// It has no eras if none of its series has any time ahead.
pub type Timetable {
  pub readonly series: List<Series>,
  eras: List<Era>,
  pub readonly periods: Set<Duration>,  // of the series that have time ahead
}

pub fn Timetable.new(chain: Chain, take series: List<Series>, now: Duration) -> Timetable {
  claim identical(result.series, series)

  ahead = series.filter(each => each.end() > now)
  periods = Set.of(ahead.map(each => each.period()))
  Timetable { eras: eras_of(chain, ahead, now), series, periods }
}

pub fn Timetable.empty() -> Timetable { Timetable { series: [], eras: [], periods: Set() } }

pub fn Timetable.is_empty(self) -> Bool { @eras.is_empty() }

// The times at which its waves take over from each other.
pub fn Timetable.edges(self) -> List<Duration> { @eras.map(era => era.start) }

// The wave that's in force from a time onward.
pub fn Timetable.wave(self, part: Size, time: Duration) -> read Wave { @era_at(time).waves[part] }

pub fn Timetable.periods_at(self, time: Duration) -> List<Duration> {
  if @is_empty() { [] } else { @wave(0, time).periods() }
}

// When a series next starts or ends.
pub fn Timetable.edge_after(self, time: Duration) -> Duration {
  if @is_empty() { forever } else { @wave(0, time).end() }
}

fn Timetable.era_at(self, time: Duration) -> read Era {
  @eras[@eras.partition_point(era => era.start <= time) - 1]
}

fn eras_of(chain: Chain, series: [Series], now: Duration) -> List<Era> {
  if series.is_empty() { return [] }
  runs = series.map(each => (max(each.start, now), each.end()))
  var edges = (runs.flat_map(((from, to)) => [from, to]) + [now, forever]).sorted()
  edges.dedup()

  cold = chain.modes.map(_ => 0.0)
  var eras = List<Era>()
  var rises = List.filled_by(cold.size, part => chain.curve(cold, 0.0, 0s, part))
  for index in 1..edges.size {
    (start, end) = (edges[index - 1], edges[index])
    var running = List<Series>()
    for at, (from, to) in runs {
      if from <= start < to { running.push(series[at]) }
    }

    cycles = running.group_by(each => each.period()).map((_, group) => merge(group))
    waves = List.filled_by(rises.size, part => {
      ripples = cycles.map(cycle => Frozen.of(Ripple(chain, part, cycle.steps, cycle.origin)))
      wave_from(rises[part], ripples, start, end)
    })

    rises = waves.map(wave => wave.curve_from(end))
    eras.push(Era { start, waves })
  }

  eras
}

// The wave that starts where `rise` does, and carries on with some ripples.
fn wave_from(
  rise: Curve,
  take ripples: List<Frozen<Ripple>>,
  start: Duration,
  end: Duration,
) -> Wave {
  var terms = rise.terms.map(term => Term { ..term, settled: 0.0 })
  for ripple in ripples {
    for k, term in ripple.curve_from(start).terms {
      terms[k].start -= term.start
      terms[k].settled += ripple.settled[k]
    }
  }

  Wave { start, drift: Curve { terms, length: end - start }, ripples }
}

// Steps that fill a period, and a time at which the first one starts.
data Cycle { steps: List<Step>, origin: Duration }

// The total power of some series that have the same period.
fn merge(group: [Series]) -> Cycle {
  origin = group[0].start
  period = group[0].period()

  // Each time into the period at which the total may change.
  var phases = group
    .flat_map(series => {
      series.offsets().map(offset => phase_of(series.start - origin, offset, period))
    })
    .sorted()
  phases.dedup()
  phases.push(period)

  var steps = List.filled_by(phases.size - 1, at => Step {
    watts: 0.0,
    duration: phases[at + 1] - phases[at],
  })

  for series in group {
    starts = series.offsets()
    for at, edit step in steps {
      phase = phase_of(origin - series.start, phases[at], period)
      index = starts.partition_point(start => start <= phase) - 1
      if index < series.steps.size { step.watts += series.steps[index].watts }
    }
  }

  Cycle { steps, origin }
}

// This adds in microseconds, since a sum of Durations would stop at `forever`.
fn phase_of(shift: Duration, offset: Duration, period: Duration) -> Duration {
  (shift.micros() + offset.micros()).floor_mod(period.micros()) * 1us
}
