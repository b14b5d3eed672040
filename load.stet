// A burst or a series that's tried on top of a forecast.

import ./booking { Booking, Burst }
import ./chain { Chain }
import ./series { Series }
import ./timetable { Timetable }

// A series has a timetable of its own, and its burst is 0 W for as long as it runs. That makes a
// search cut its stretches where the series ends.
pub data Load { burst: Burst, timetable: Timetable? = none }

pub fn Load.of_series(chain: Chain, series: Series) -> Load {
  claim result.burst.start == series.start and result.burst.watts == 0.0
  claim result.timetable is some(timetable)
    and timetable.series.size == 1
    and identical(timetable.series[0], series)

  Load {
    burst: Burst { watts: 0.0, start: series.start, duration: series.end() - series.start },
    timetable: Timetable(chain, [series], series.start),
  }
}

pub fn Load.of(chain: Chain, booking: Booking) -> Load {
  match booking {
    :burst(burst) => Load { burst }
    :series(series) => Load.of_series(chain, series)
  }
}

// A series' period, unless it has ended by some time.
pub fn Load.period_after(self, time: Duration) -> Duration? {
  if @burst.end() > time { (try @timetable).series[0].period() } else { none }
}
