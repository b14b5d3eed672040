// Times at which a span ends, though no grant on record starts or ends then.
//
// With mixed periods, the shorter a span is, the more closely it's judged. Cuts see to it that no
// change to the record gets the other grants judged hotter than they were.

import ./booking { Booking }
import ./series { Series }

// The cuts that a grant leaves when it's given back, since others may rely on a change of view at
// its start or its end. `others` are the series that stay, and `parts` is how many the device has.
pub fn left_by(gone: Booking, others: [Series], now: Duration, parts: Size) -> List<Duration> {
  var cuts = gone.edges()

  // The series that it took turns with shared a top with it, and theirs would now come on top of
  // its heat. So they're judged exactly until that has spread, which takes a period for each part.
  if gone is :series(series) {
    from = max(series.start, now)
    until = min(from + series.period() * parts, series.end())
    turns = others.filter(other => other.period() == series.period())
    if not turns.is_empty() { cuts += steps_between(turns, from, until) + [until] }
  }

  // Periods can only be mixed where a series on record is running.
  runs = others.map(other => (max(other.start, now), other.end()))
  cuts.filter(cut => runs.any(((start, end)) => start < cut < end))
}

// The cuts that a series needs once it's among the `bookings`. In a span that's no longer than its
// period, its request may have found the others of that period keeping to one step, and judged them
// exactly. Its own steps mustn't undo that.
pub fn needed_by(series: Series, bookings: [Booking], cuts: [Duration]) -> List<Duration> {
  period = series.period()
  all = bookings.filter_map(booking => booking.as_series())
  turns = all.filter(other => other.period() == period)
  if turns.size == 1 or turns.size == all.size { return [] }

  (start, end) = (series.start, series.end())
  edges = (bookings.flat_map(booking => booking.edges()) + cuts)
    .filter(edge => start <= edge <= end)
    .sorted()

  var needed = List<Duration>()
  for index in 1..edges.size {
    (from, until) = (edges[index - 1], edges[index])
    if until - from <= period { needed += steps_between(turns, from, until) }
  }

  needed
}

// Between these cuts, each of the series keeps to one step.
fn steps_between(series: [Series], from: Duration, until: Duration) -> List<Duration> {
  series.flat_map(each => each.changes_between(from, until))
}
