// A burst or a series. It has this one shape whether it's asked for, tried or on record.

import ./problem { check_duration, check_power, check_time }
import ./series { Series }

// Extra power, on top of the device's idle power and any other bursts.
pub data Burst { watts: F64, start: Duration, duration: Duration }

pub fn Burst.end(self) -> Duration { @start + @duration }

internal fn Burst.check(self, now: Duration) {
  check_power(@watts)
  check_duration(@duration)
  check_time(@start, now)
}

pub spec fn Burst.is_valid(self) -> Bool { 0.0 <= @watts <= 1e12 and @duration > 0s }

pub spec fn Burst.is_running(self, time: Duration) -> Bool { @start <= time < @start + @duration }

pub type Booking = burst(Burst) | series(Series)

pub fn Booking.start(self) -> Duration {
  match self {
    :burst(burst) => burst.start
    :series(series) => series.start
  }
}

// When its power ends, which is before a series' last rest.
pub fn Booking.end(self) -> Duration {
  match self {
    :burst(burst) => burst.end()
    :series(series) => series.end()
  }
}

pub fn Booking.edges(self) -> List<Duration> { [@start(), @end()] }

pub fn Booking.starting_at(self, start: Duration) -> Booking {
  match self {
    :burst(burst) => :burst(Burst { ..burst, start })
    :series(series) => :series(Series { ..series, start })
  }
}

// The same booking, with its power multiplied by a factor.
pub fn Booking.scaled(self, factor: F64) -> Booking {
  match self {
    :burst(burst) => :burst(Burst { ..burst, watts: burst.watts * factor })
    :series(series) => :series(series.scaled(factor))
  }
}

// A series gets as many repeats as begin within the duration.
pub fn Booking.lasting(take self, duration: Duration) -> Booking {
  var booking = self
  match edit booking {
    :burst(burst) => burst.duration = duration
    :series(series) => series.repeats = series.repeats_in(duration)
  }

  booking
}

// A series' outline starts when it does, lasts through its last rest, and has its highest power.
pub fn Booking.outline(self) -> Burst {
  match self {
    :burst(burst) => burst
    :series(series) => Burst {
      watts: series.peak_watts(),
      start: series.start,
      duration: series.duration(),
    }
  }
}

pub fn Booking.as_burst(self) -> Burst? {
  // A booking that isn't counted as a series is counted as the burst that callers see.
  claim identical(result, if @as_series() is none { some(@outline()) } else { none })

  if self is :burst(burst) { burst } else { none }
}

pub fn Booking.as_series(self) -> Series? {
  if self is :series(series) { series } else { none }
}

pub spec fn Booking.is_valid(self) -> Bool { self is not :burst(burst) or burst.is_valid() }
