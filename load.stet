// A burst or a series that's tried on top of a forecast.

import ./chain { Chain }
import ./ledger { Burst }
import ./series { Series }
import ./timetable { Timetable }

// A series has a timetable of its own, and its burst is 0 W for as long as it runs. That makes a
// search cut its stretches where the series ends.
pub data Load { burst: Burst, timetable: Timetable? = none }

pub fn Load.of_series(chain: Chain, series: Series) -> Load {
  Load {
    burst: Burst { watts: 0.0, start: series.start, duration: series.end() - series.start },
    timetable: Timetable(chain, [series], series.start),
  }
}
