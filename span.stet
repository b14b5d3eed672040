// How series with different periods are judged.
//
// One period is followed exactly, and the others are taken to be at their tops. That errs on the
// hot side whichever is followed, so a load fits a span if it does in any one view of it. The views
// don't depend on which grants came first, and taking a grant away only makes each one cooler.

import ./wave { Wave }

// A time in which the followed period can't change, and those that it may be. There's at least one,
// which is none if no series is running.
pub data Span { start: Duration, end: Duration, periods: List<Duration?> }
  where not periods.is_empty()

// A span, with one period followed.
pub data View { start: Duration, end: Duration, period: Duration? }

// What `find` finds in each view, or nothing at all if there's a view in which it finds nothing.
pub fn Span.in_every_view<R: Owned>(self, find: fn(View) -> R?) -> List<R> {
  var found = List<R>()
  for period in @periods {
    found.push(find(View { start: @start, end: @end, period }) else return [])
  }

  found
}

// The wave has to last for the whole span.
pub fn View.of(self, wave: Wave) -> Wave { wave.between(@start, @end).following(@period) }
