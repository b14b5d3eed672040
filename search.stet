// Searches the forecast for where one more load would leave a part too little room.
//
// Each search is built from those that reach less far:
//
//     a stretch       worst_breach_in_stretch
//     a view          first_breach_in_view, worst_breach_in_view
//     every span      first_obstacle, worst_obstacle
//
// The first obstacle decides whether a load fits. The worst only helps to skip the starts that
// can't. The caller chooses the margin, from margin.stet.

part of forecast

// The first span between two times in which a load would leave a part less than `margin` under its
// limit, in every view. It's none if the load fits.
pub fn Forecast.first_obstacle(
  self,
  load: Load,
  from: Duration,
  until: Duration,
  margin: F64,
) -> Obstacle? {
  claim if result is none and until == forever { @stays_under_limits(load, from, margin) }

  var time = from
  while time < until {
    invariant every moment: Duration {
      if from <= moment < time { @is_checked_at(load, moment, margin) }
    }

    span = @span_at(load, time)
    end = min(span.end, until)
    obstacle = Obstacle.find(span, view => @first_breach_in_view(load, view, time, end, margin))
    if obstacle is not none { return obstacle }
    time = end
  }

  none
}

// The worst breach in the first stretch that has any.
fn Forecast.first_breach_in_view(
  self,
  load: Load,
  view: View,
  from: Duration,
  until: Duration,
  margin: F64,
) -> Breach? {
  claim if result is none { @walks_under_limits(load, Leg { view, from, until }, margin) }

  @walk(load, from, until, (stretch, end_levels) => {
    @worst_breach_in_stretch(load, view, stretch, end_levels, margin)
  })
}

// The worst obstacle from a first one onward, up to where the load has faded to `faded_rise`. A
// breach by which it has faded only counts if it leaves less than `faded_margin`.
pub fn Forecast.worst_obstacle(
  self,
  load: Load,
  take first: Obstacle,
  faded_rise: F64,
  faded_margin: F64,
) -> Obstacle {
  var time = first.safe_until(), worst = first
  while time < forever and not load.has_faded(@chain, time, faded_rise) {
    span = @span_at(load, time)
    excess = worst.excess()
    worse = Obstacle.find(span, view => {
      @worst_breach_in_view(load, view, time, excess, faded_rise, faded_margin)
    })

    if worse is some(obstacle) { worst = obstacle }
    time = span.end
  }

  worst
}

// The worst breach in the rest of a view, if that's worse than some excess.
fn Forecast.worst_breach_in_view(
  self,
  load: Load,
  view: View,
  from: Duration,
  excess: F64,
  faded_rise: F64,
  faded_margin: F64,
) -> Breach? {
  var worst: Breach? = none
  _ = @walk(load, from, view.end, (stretch, end_levels) => {
    margin = -(worst?.excess else excess)
    if @worst_breach_in_stretch(load, view, stretch, end_levels, margin) is some(worse)
        and (worse.excess > -faded_margin or not load.has_faded(@chain, worse.time, faded_rise)) {
      worst = worse
    }

    if load.has_faded(@chain, stretch.start, faded_rise) { some(stretch.start) } else { none }
  })

  worst
}

// The part that comes nearest to its limit, or goes furthest over, if it leaves less than `margin`.
fn Forecast.worst_breach_in_stretch(
  self,
  load: Load,
  view: View,
  stretch: Stretch,
  end_levels: [F64],
  margin: F64,
) -> Breach? {
  claim if result is none {
    every part in 0..@allowed_rises.size {
      @is_under_limit(load, view, stretch, end_levels, part, margin)
    }
  }

  var breach: Breach? = none, worst = -margin
  for part, allowed in @allowed_rises {
    invariant if breach is none {
      identical(worst, -margin) and every done in 0..part {
        @is_under_limit(load, view, stretch, end_levels, done, margin)
      }
    }

    (time, peak) = if @needs_waves(load) {
      @judged_wave(load, view, stretch, part).peak_over(allowed + worst) else continue
    } else {
      if @chain.rise_bound(stretch.levels, end_levels, part) - allowed <= worst { continue }
      @peak(stretch, part)
    }

    excess = peak - allowed
    if excess <= worst { continue }
    worst = excess
    breach = Breach { part, time, excess, safe_until: stretch.start, view }
  }

  breach
}

// Without a series, the plain curves are all there is to judge, which is several times as quick.
fn Forecast.needs_waves(self, load: Load) -> Bool { @has_series() or load.booking is :series(_) }

// When a part is at its hottest in a stretch, and its rise then, if there are no series.
fn Forecast.peak(self, stretch: Stretch, part: Size) -> (Duration, F64) {
  curve = @curve(stretch, part)
  time = curve.peak_time()
  (stretch.start + time, curve.at(time))
}

// The first time from `from` onward at which a part's rise is at most `target`, with no more
// bursts, if there are no series.
pub fn Forecast.first_time_under(self, part: Size, target: F64, from: Duration) -> Duration? {
  @walk(Load.nothing(@chain, from), from, forever, (stretch, _) => {
    stretch.start + try @curve(stretch, part).first_time(rise => rise <= target)
  })
}
