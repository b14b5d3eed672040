// Times at which a span ends, though no grant on record starts or ends then. span.stet says what a
// span is.
//
// With mixed periods, the shorter a span is, the more closely it's judged. Cuts see to it that no
// change to the record gets the other grants judged hotter than they were. The ledger reports each
// booking that it adds or removes.

import ./booking { Booking }
import ./problem { forever }
import ./series { Series }

pub type Cuts { times: List<Duration> }  // in order

pub fn Cuts.new() -> Cuts { Cuts { times: [] } }

// The last cut up to a time, and the first one after it. The clock's ends stand in for either.
pub fn Cuts.around(self, time: Duration) -> (Duration, Duration) {
  passed = @times.partition_point(cut => cut <= time)
  (@times[..passed].last() else 0s, @times.get(passed) else forever)
}

// Takes a booking that's now in the `record`. In a span that's no longer than a series' period, its
// request may have found the others of that period keeping to one step, and judged them exactly.
// Its own steps mustn't undo that.
pub fn Cuts.note_added(edit self, added: Booking, record: Map<Int, Booking>) {
  :series(series) = added else return
  period = series.period()
  all = series_in(record)
  turns = all.filter(other => other.period() == period)
  if turns.size == 1 or turns.size == all.size { return }

  (start, end) = (series.start, series.end())
  edges = (record.values().flat_map(booking => booking.edges()) + @times)
    .filter(edge => start <= edge <= end)
    .sorted()

  var needed = List<Duration>()
  for index in 1..edges.size {
    (from, until) = (edges[index - 1], edges[index])
    if until - from <= period { needed += steps_between(turns, from, until) }
  }

  @add(needed)
}

// Takes a booking that has left the `record` of a device with some number of `parts`. The others
// may rely on a change of view at its start or its end. This also drops the cuts that have passed.
pub fn Cuts.note_removed(
  edit self,
  gone: Booking,
  record: Map<Int, Booking>,
  now: Duration,
  parts: Size,
) {
  @times.retain(cut => cut > now)
  if gone.outline().end() <= now { return }

  others = series_in(record)
  var left = gone.edges()

  // The series that it took turns with shared a top with it, and theirs would now come on top of
  // its heat. So they're judged exactly until that has spread, which takes a period for each part.
  if gone is :series(series) {
    from = max(series.start, now)
    until = min(from + series.period() * parts, series.end())
    turns = others.filter(other => other.period() == series.period())
    if not turns.is_empty() { left += steps_between(turns, from, until) + [until] }
  }

  // Periods can only be mixed where a series on record is running.
  runs = others.map(other => (max(other.start, now), other.end()))
  @add(left.filter(cut => runs.any(((start, end)) => start < cut < end)))
}

fn Cuts.add(edit self, take more: List<Duration>) {
  @times += more
  @times.sort()
  @times.dedup()
}

fn series_in(record: Map<Int, Booking>) -> List<Series> {
  record.filter_map((_, booking) => booking.as_series())
}

// Between these cuts, each of the series keeps to one step.
fn steps_between(series: [Series], from: Duration, until: Duration) -> List<Duration> {
  series.flat_map(each => each.changes_between(from, until))
}
