// One store's rise while the same series keep running, which is a drift plus their ripples.
//
// With one period, the rise differs from one period to the next only by the drift. So while the
// drift climbs, the last period is the hottest, and while it falls, the first is. The drift has few
// turns, so only a few periods need a look, however many there are.

import ./curve { Curve, first_passing }
import ./ripple { Ripple }

// Times are on the device's clock, and the drift's count from `start`.
pub data Wave {
  start: Duration,
  drift: Curve,
  ripples: List<Frozen<Ripple>> = [],
  lift: F64 = 0.0,  // stands in for ripples that are taken to be always at their top
}

pub fn Wave.end(self) -> Duration { @start + @drift.length }

pub fn Wave.periods(self) -> List<Duration> { @ripples.map(ripple => ripple.period) }

pub fn Wave.at(self, time: Duration) -> F64 { @curve_from(time).at(0s) + @lift }

// The rise from a time until the power next changes, without the lift.
pub fn Wave.curve_from(self, time: Duration) -> Curve {
  var curve = @drift.between(time - @start, @drift.length)
  for ripple in @ripples { curve = curve.plus(ripple.curve_from(time)) }
  curve
}

pub fn Wave.between(self, from: Duration, to: Duration) -> Wave {
  Wave {
    start: from,
    drift: @drift.between(from - @start, to - @start),
    ripples: @ripples,
    lift: @lift,
  }
}

// Adds a wave that lasts at least as long.
pub fn Wave.plus(take self, other: Wave) -> Wave {
  require other.start <= @start and @end() <= other.end()

  drift = @drift.plus(other.drift.between(@start - other.start, other.drift.length))
  Wave { start: @start, drift, ripples: @ripples + other.ripples, lift: @lift + other.lift }
}

// A wave that's never lower than this one, and has at most one period, as the searches need. It
// takes each ripple of any other period to be always at its top, unless it keeps to one step.
pub fn Wave.following(self, period: Duration?) -> Wave {
  var wave = Wave { start: @start, drift: @drift, lift: @lift }
  for ripple in @ripples {
    if ripple.period == period {
      wave.ripples.push(ripple)
    } else if ripple.keeps_to_one_step(@start, @end()) {
      wave.drift = wave.drift.plus(ripple.curve_from(@start))
    } else {
      wave.lift += ripple.top
    }
  }

  wave
}

// A wave with no ripple counts as one long period.
pub fn Wave.period(self) -> Duration {
  require @ripples.all(ripple => ripple.period == @ripples[0].period)

  @ripples.first()?.period else @drift.length
}

// When the wave is at its highest, and its rise then, if that's over `floor`.
pub fn Wave.peak_over(self, floor: F64) -> (Duration, F64)? {
  most_added = @lift + @ripples.sum(ripple => ripple.top)
  if @drift.bound() + most_added <= floor { return none }

  var peak: (Duration, F64)? = none, highest = floor
  for window in @hottest_windows() {
    if window.drift_top + most_added <= highest { break }
    for (start, curve) in @pieces(window.from, window.to) {
      if curve.bound() + @lift <= highest { continue }
      time = curve.peak_time()
      rise = curve.at(time) + @lift
      if rise <= highest { continue }
      highest = rise
      peak = (start + time, rise)
    }
  }

  peak
}

// The first time at which the rise is over a limit.
pub fn Wave.first_time_over(self, limit: F64) -> Duration? {
  (peak_time, _) = try @peak_over(limit)
  first_passing(
    @start - 1us,
    peak_time,
    time => @between(@start, time).peak_over(limit) is not none,
  )
}

pub type Direction = ahead | back

// How far a wave goes on from a time without falling by more than some degrees from any point on
// the way.
pub data Hold {
  rise: Duration,   // for the whole rise, up to one period
  drift: Duration,  // for the drift alone
}

pub fn Wave.hold(self, time: Duration, direction: Direction, fall: F64) -> Hold {
  (drift, period) = match direction {
    :ahead => (@between(time, @end()).drift, @pieces(time, min(time + @period(), @end())))
    :back => (@between(@start, time).drift, @pieces(max(time - @period(), @start), time).reversed())
  }

  Hold {
    rise: hold_along(period.map(((_, curve)) => curve), direction, fall),
    drift: hold_along([drift], direction, fall),
  }
}

// The curves are in the order in which they're met.
fn hold_along(curves: [Curve], direction: Direction, fall: F64) -> Duration {
  var passed = 0s, highest = F64.min_value()
  for curve in curves {
    var last = -1us
    for distance in curve.landmarks().map(time => turned(curve, direction, time)).sorted() {
      rise = curve.at(turned(curve, direction, distance))
      if rise < highest - fall {
        fallen = first_passing(last, distance, each => {
          curve.at(turned(curve, direction, each)) < highest - fall
        })

        return passed + fallen - 1us
      }

      highest = max(highest, rise)
      last = distance
    }

    passed += curve.length
  }

  passed
}

// Turns a time in a curve into a distance from where the curve is entered, or the reverse.
fn turned(curve: Curve, direction: Direction, time: Duration) -> Duration {
  match direction {
    :ahead => time
    :back => curve.length - time
  }
}

// At most one period, and the drift's highest value in it.
data Window { from: Duration, to: Duration, drift_top: F64 }

// The hottest period between each two turns of the drift, with the likeliest first.
fn Wave.hottest_windows(self) -> List<Window> {
  turns = @drift.landmarks()
  windows = List.filled_by(turns.size - 1, index => {
    (from, to) = (@start + turns[index], @start + turns[index + 1])
    (first, last) = (@drift.at(turns[index]), @drift.at(turns[index + 1]))
    length = min(to - from, @period())
    if last > first {
      Window { from: to - length, to, drift_top: last }
    } else {
      Window { from, to: from + length, drift_top: first }
    }
  })

  windows.sorted_by(window => -window.drift_top)
}

// Each stretch of constant power between two times, and when it starts. There's at least one.
fn Wave.pieces(self, from: Duration, to: Duration) -> List<(Duration, Curve)> {
  var pieces = List<(Duration, Curve)>(), start = from
  loop {
    var curve = @curve_from(start)
    curve.length = min(curve.length, to - start)
    end = start + curve.length
    pieces.push((start, curve))
    if end == to { return pieces }
    start = end
  }
}
