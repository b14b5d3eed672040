// A booking that's tried on top of a forecast, and the heat that it would add.

import ./booking { Booking, Burst }
import ./chain { Chain }
import ./problem { forever }
import ./timetable { Timetable }
import ./wave { Wave }

// Beside the booking, it keeps what a search would otherwise work out again and again.
pub type Load {
  pub readonly booking: Booking,
  pub readonly end: Duration,
  pub readonly timetable: Timetable,  // a series' heat, which is empty for a burst
}
  claim if @booking is :burst(burst) { @end == burst.end() }

pub fn Load.new(chain: Chain, take booking: Booking) -> Load {
  claim identical(result.booking, booking)
  claim if booking is :series(series) {
    result.timetable.series.size == 1 and identical(result.timetable.series[0], series)
  }

  timetable = if booking is :series(series) {
    Timetable(chain, [series], series.start)
  } else {
    Timetable.empty()
  }

  Load { end: booking.end(), timetable, booking }
}

// For searching a forecast as it stands, from some time on.
pub fn Load.nothing(chain: Chain, start: Duration) -> Load {
  Load(chain, :burst(Burst { watts: 0.0, start, duration: 0s }))
}

pub fn Load.start(self) -> Duration { @booking.start() }

// A series' period, unless it has ended by some time.
pub fn Load.period_after(self, time: Duration) -> Duration? {
  if @booking is :series(series) and @end > time { series.period() } else { none }
}

// What it adds to a part's rise from a time onward, while it runs or after it has ended.
pub fn Load.wave(self, chain: Chain, part: Size, time: Duration) -> Wave {
  :burst(burst) = @booking else return @timetable.wave(part, time)
  (start, end, watts) = if time < @end {
    (burst.start, @end, burst.watts)
  } else {
    (@end, forever, 0.0)
  }

  Wave { start, drift: chain.curve(levels_added(chain, burst, start), watts, end - start, part) }
}

// The most that it still adds to any part at some time, if it has ended. That only falls.
pub fn Load.rise_left(self, chain: Chain, time: Duration) -> F64? {
  if time < @end { return none }
  rises = match @booking {
    :burst(burst) => chain.rises_of(levels_added(chain, burst, time))
    :series(_) => List.filled_by(chain.modes.size, part => @timetable.wave(part, time).at(time))
  }

  try rises.max()
}

pub fn Load.has_faded(self, chain: Chain, time: Duration, rise: F64) -> Bool {
  @rise_left(chain, time) is some(left) and left < rise
}

// What a burst adds to the modes' levels by some time.
pub fn levels_added(chain: Chain, burst: Burst, time: Duration) -> List<F64> {
  heating = (time - burst.start).clamp(0s, burst.duration)
  cooling = max(time - burst.end(), 0s)
  cold = List.filled(chain.modes.size, 0.0)
  heated = chain.levels_after(cold, burst.watts, heating.float_seconds())
  chain.levels_after(heated, 0.0, cooling.float_seconds())
}

pub fn rise_added(chain: Chain, burst: Burst, part: Size, time: Duration) -> F64 {
  chain.rise_of(levels_added(chain, burst, time), part)
}
