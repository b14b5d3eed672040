// What it means for a forecast to count the grants and keep the limits. This file is only for
// claims.

part of forecast

// The exact total of the bursts that are running at a time.
spec fn granted_power(bursts: [Burst], time: Duration) -> Int {
  bursts.sum(burst => if burst.is_running(time) { exact(burst.watts) } else { 0 })
}

// Whether, at every moment from now on, the power is the idle power plus each burst that's running.
pub spec fn Forecast.counts(self, idle_watts: F64, bursts: [Burst], now: Duration) -> Bool {
  @stretches.size > 0
    and @stretches[0].start == now
    and @stretches.all(stretch => stretch.counts(idle_watts, bursts))
}

pub spec fn Forecast.counts_series(self, series: [Series]) -> Bool {
  identical(@timetable.series, series)
}

spec fn Stretch.counts(self, idle_watts: F64, bursts: [Burst]) -> Bool {
  every time: Duration {
    if @start <= time < @end {
      is_rounded(@watts, exact(idle_watts) + granted_power(bursts, time))
    }
  }
}

pub spec fn Forecast.has_limits_of(self, device: Device) -> Bool {
  @allowed_rises.size == device.parts.size and every index, part in device.parts {
    identical(@allowed_rises[index], part.limit - device.ambient)
  }
}

spec fn leads_to(stretches: [Stretch], end: Duration) -> Bool {
  every index, stretch in stretches {
    stretch.start < stretch.end
      and stretch.end == if index + 1 < stretches.size { stretches[index + 1].start } else { end }
  }
}

spec fn net_change(changes: [(Duration, F64)]) -> Int { changes.sum(change => exact(change.1)) }

spec fn net_change_by(changes: [(Duration, F64)], time: Duration) -> Int {
  changes.sum(change => if change.0 <= time { exact(change.1) } else { 0 })
}

proof fn net_change_so_far(changes: [(Duration, F64)], done: Int, time: Duration) {
  require 0 <= done <= changes.size
  require changes[..done].all(change => change.0 <= time),
    changes[done..].all(change => change.0 > time)

  claim net_change_by(changes, time) == net_change(changes[..done])
}
