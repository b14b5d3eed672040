// Finds when a part will go over its limit, as things stand.

part of forecast

// The part that's first to go over its limit with no more load, and when. Every view errs on the
// hot side, so this goes by whichever errs least.
pub fn Forecast.first_overheat(self) -> (Size, Duration)? {
  now = @stretches[0].start
  obstacle = try @first_obstacle(Load.nothing(@chain, now), now, forever, 0.0)
  try obstacle.breaches.filter_map(breach => @first_crossing(breach)).max_by(((_, time)) => time)
}

fn Forecast.first_crossing(self, breach: Breach) -> (Size, Duration)? {
  Breach { safe_until: from, view, .. } = breach
  @walk(Load.nothing(@chain, from), from, view.end, (stretch, _) => {
    var crossings = List<(Size, Duration)>()
    for part in 0..@allowed_rises.size {
      if @first_time_over_limit(view, stretch, part) is some(time) { crossings.push((part, time)) }
    }

    try crossings.min_by(((_, time)) => time)
  })
}

fn Forecast.first_time_over_limit(self, view: View, stretch: Stretch, part: Size) -> Duration? {
  allowed = @allowed_rises[part]
  wave = @wave(view, stretch, part)
  if wave.ripples.is_empty() {
    stretch.start + try wave.drift.first_time(rise => rise > allowed)
  } else {
    wave.first_time_over(allowed)
  }
}
