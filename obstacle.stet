// What a search of the forecast finds when a load doesn't fit.

import ./span { Span, View }

// A part that gets too hot in one view. It's at its worst at `time`, when it's `excess` degrees
// over its limit. That's in the stretch that the search entered at `safe_until`.
pub data Breach { part: Size, time: Duration, excess: F64, safe_until: Duration, view: View }

// A span that a load doesn't fit. It has a breach for each view of the span, and the load only has
// to avoid one of them.
pub type Obstacle { pub readonly breaches: List<Breach> } where not breaches.is_empty()

// It's none if there's a view with no breach.
pub fn Obstacle.find(span: Span, breach_in: fn(View) -> Breach?) -> Obstacle? {
  var breaches = List<Breach>()
  for period in span.periods { breaches.push(try breach_in(span.view(period))) }
  Obstacle { breaches }
}

// How far the search got before it found any of the breaches.
pub fn Obstacle.safe_until(self) -> Duration {
  @breaches.map(breach => breach.safe_until).min() else panic("an obstacle has breaches")
}

// A span is only as bad as its best view.
pub fn Obstacle.excess(self) -> F64 {
  @breaches.map(breach => breach.excess).min() else panic("an obstacle has breaches")
}

// The breach in the view that finds the load safe for longest.
pub fn Obstacle.latest_breach(self) -> Breach {
  @breaches.max_by(breach => breach.time) else panic("an obstacle has breaches")
}
