// A duty cycle that repeats, as the user describes it.

import ./problem { Problem, check_duration, check_power, check_time, forever }

// As a count of repeats, it means that the series goes on until it's finished or canceled.
pub const endless: Int = Int.max_value()

pub data Step { watts: F64, duration: Duration }

// The steps run back to back, and then comes the rest. Their power is on top of the device's idle
// power and any other grants.
pub data Series { steps: List<Step>, rest: Duration, repeats: Int, start: Duration }

internal fn Series.check(self, now: Duration) {
  claim succeeds == (@makes_sense() and @start >= now and 0s <= @start <= forever / 2)

  for step in @steps {
    check_power(step.watts)
    check_duration(step.duration)
  }

  if not @steps.any(step => step.watts > 0.0) { fail Problem.out_of_range("series' power") }
  if @rest < 0s { fail Problem.out_of_range("rest") }
  if @repeats < 1 { fail Problem.out_of_range("count of repeats") }
  check_time(@start, now)
}

internal spec fn Series.makes_sense(self) -> Bool {
  @steps.all(step => 0.0 <= step.watts <= 1e12 and step.duration > 0s)
    and @steps.any(step => step.watts > 0.0)
    and @rest >= 0s
    and @repeats >= 1
}

// The time from the start of one repeat to the start of the next.
pub fn Series.period(self) -> Duration {
  claim if @makes_sense() { result > 0s }

  var period = @rest
  for at, step in @steps {
    invariant if @makes_sense() { period >= 0s and (at == 0 or period > 0s) }

    period += step.duration
  }

  period
}

// The same series, with every step's power multiplied by a factor.
pub fn Series.scaled(self, factor: F64) -> Series {
  Series { ..self, steps: @steps.map(step => Step { ..step, watts: step.watts * factor }) }
}

// The time that all of the repeats take, with their rests.
internal fn Series.duration(self) -> Duration {
  duration = @period() * @repeats
  if @start + duration == forever { forever } else { duration }
}

// How many repeats would begin within a duration, whatever the count is now.
internal fn Series.repeats_in(self, duration: Duration) -> Int {
  if duration == forever { endless } else { duration.micros().ceil_div(@period().micros()) }
}

// When the last repeat's last step ends.
internal fn Series.end(self) -> Duration {
  if @duration() == forever { forever } else { @start + @duration() - @rest }
}

// How far into a repeat each step starts, and then the rest.
internal fn Series.offsets(self) -> List<Duration> {
  var starts: List<Duration> = [0s]
  for at, step in @steps { starts.push(starts[at] + step.duration) }
  starts
}

// Each time between two others at which a step or a rest starts.
internal fn Series.changes_between(self, from: Duration, until: Duration) -> List<Duration> {
  (period, offsets) = (@period(), @offsets())
  var changes = List<Duration>(), start = @start + period * (max(from - @start, 0s) / period)
  while start < min(until, @end()) {
    changes += offsets.map(offset => start + offset)
    start += period
  }

  changes.filter(time => from < time < until)
}

internal fn Series.peak_watts(self) -> F64 {
  var peak = 0.0
  for step in @steps {
    if step.watts > peak { peak = step.watts }
  }

  peak
}
