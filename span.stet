// How the forecast divides up time, and how series with different periods are judged.
//
// - An *era* runs from one start or end of a series on record to the next, so the same series run
//   all through it (timetable.stet).
// - A *stretch* is a piece of an era in which no burst starts or ends either, so the power is
//   constant, apart from the series' (forecast.stet).
// - A *span* is a time that's judged as a whole. Where periods are mixed, it's a stretch, or a
//   piece of one between cuts (cuts.stet). Elsewhere it runs on to the end of the era, since
//   there's nothing to choose.
// - A *view* is a span with one of its periods chosen to be followed.
//
//                 series A starts            B starts, with another period
//                 v                          v
//     eras        |--------------------------|-------------------------------|
//     stretches   |--------|-burst-|---------|-------|-burst-|---------------|
//     spans       |--------------------------|-------|-------|-------|-------|
//     views                    A              A or B  A or B  A or B ^ A or B
//                                                                    a cut
//
// One period is followed exactly, and the others are taken to be at their tops. That errs on the
// hot side whichever is followed, so a load fits a span if it does in any one view of it. The views
// don't depend on which grants came first, and taking a grant away only makes each one cooler.

import ./wave { Wave }

// A time in which the followed period can't change, and those that it may be. There's at least one,
// which is none if no series is running.
pub data Span { start: Duration, end: Duration, periods: List<Duration?> }
  where not periods.is_empty()

// A span, with one period followed.
pub data View { start: Duration, end: Duration, period: Duration? }

pub fn Span.view(self, period: Duration?) -> View { View { start: @start, end: @end, period } }

// The wave has to last for the whole span.
pub fn View.of(self, wave: Wave) -> Wave { wave.between(@start, @end).following(@period) }
