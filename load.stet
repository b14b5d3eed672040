// A burst or a series that's tried on top of a forecast.

import ./chain { Chain }
import ./ledger { Booking, Burst }
import ./problem { forever, max_temperature, max_watts }
import ./series { Series, endless }
import ./timetable { Timetable }

// A series has a timetable of its own, and its burst is 0 W for as long as it runs. That makes a
// search cut its stretches where the series ends.
pub data Load { burst: Burst, timetable: Timetable? = none }

pub fn Load.of_series(chain: Chain, series: Series) -> Load {
  claim result.burst.start == series.start and result.burst.watts == 0.0
  claim result.timetable is some(timetable)
    and timetable.series.size == 1
    and identical(timetable.series[0], series)

  Load {
    burst: Burst { watts: 0.0, start: series.start, duration: series.end() - series.start },
    timetable: Timetable(chain, [series], series.start),
  }
}

// A booking, moved to some start.
pub fn Load.at(chain: Chain, booking: Booking, start: Duration) -> Load {
  match booking {
    :burst(burst) => Load { burst: Burst { ..burst, start } }
    :series(series) => Load.of_series(chain, Series { ..series, start })
  }
}

// A series' period, unless it has ended by some time.
pub fn Load.period_after(self, time: Duration) -> Duration? {
  if @burst.end() > time { (try @timetable).series[0].period() } else { none }
}

// What's left of a load once its scale and its duration are open. A burst's scale is its power, and
// a series' is the factor on its steps' powers. A series' own count is ignored.
pub type Shape = burst(Duration) | series(Series)  // A burst holds its start.

// A series gets as many repeats as begin within the duration.
pub fn Shape.load(self, chain: Chain, scale: F64, duration: Duration) -> Load {
  match self {
    :burst(start) => Load { burst: Burst { watts: scale, start, duration } }
    :series(series) => {
      repeats = repeats_in(duration, series.period())
      Load.of_series(chain, Series { ..series.scaled(scale), repeats })
    }
  }
}

pub fn repeats_in(duration: Duration, period: Duration) -> Int {
  if duration == forever { endless } else { duration.micros().ceil_div(period.micros()) }
}

// No higher scale could be granted.
pub fn Shape.highest_scale(self, chain: Chain) -> F64 {
  :series(series) = self else return max_watts

  // This is a little low, so that rounding can't take a step over the most that may be asked for.
  var highest = max_watts / series.peak_watts() * (1.0 - 4.0 * F64.epsilon())

  // A ripple's rounding grows with its largest step. So stop where one step would overheat any
  // device, and the rounding stays far below the margins.
  cold = chain.modes.map(_ => 0.0)
  for step in series.steps {
    rise = chain.rises_after(cold, step.watts, step.duration.float_seconds())[0]
    if rise > 0.0 { highest = min(highest, 2.0 * max_temperature / rise) }
  }

  highest
}
