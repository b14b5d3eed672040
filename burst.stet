// Tracks the hidden heat in a motor, a processor or an amplifier, and says how hard it may run now
// and for how long.
//
// Temperatures are in degrees Celsius, and power is the heat given off, in watts. A time is a
// Duration on the caller's own clock. The package reads no clock: "now" is the time of the latest
// power report.

pub module

part laws

import ./allowance
import ./booking as bookings { Booking }
import ./device
import ./estimate { Estimate }
import ./forecast { Forecast }
import ./ledger { Ledger }
import ./load { Load }
import ./margin { overheated_part }
import ./problem { check_duration, check_power, check_sensor_error, check_temperature, check_time }
import ./reading { Reading }
import ./series as cycles

pub type Part = device.Part
pub type Device = device.Device
pub type Doubts = device.Doubts
pub type Problem = problem.Problem
pub type Burst = bookings.Burst
pub type Step = cycles.Step
pub type Series = cycles.Series
pub type Grant = ledger.Grant
pub type GrantId = ledger.GrantId
pub type Verdict = reading.Verdict

// As a burst's duration, it means that the burst goes on until it's finished or canceled.
pub const forever: Duration = problem.forever

// As a series' count, it means that the series repeats until it's finished or canceled.
pub const endless: Int = cycles.endless

pub type Answer = granted(GrantId) | refused(Refusal)

pub data Refusal {
  part: Text,          // a part that would get too hot
  fits_at: Duration?,  // the earliest start at which it would be granted, or none if no wait helps
}

pub data Overheat { part: Text, time: Duration }

pub type Tracker { device: Device, estimate: Estimate, ledger: Ledger, pub readonly now: Duration }
  claim @now <= problem.last_time

  // Whatever the sensors say, the cooling rate is never above what the description allows.
  claim @device.allows_cooling(@estimate.cooling_rate)

  // Nothing else adds, changes or drops a grant, even once its time has passed.
  claim every pub method except [request, request_series, put_off, finish, cancel] {
    identical(@ledger, old @ledger)
  }

  // The parts, their limits and the doubts stay as they were described, whatever the room does.
  claim every pub method { identical(@device.parts, old @device.parts) }
  claim every pub method { identical(@device.doubts, old @device.doubts) }

  // Each setting has one call that changes it, and so does the clock.
  claim every pub method except [set_ambient] { identical(@device.ambient, old @device.ambient) }
  claim every pub method except [set_idle_power] {
    identical(@device.idle_watts, old @device.idle_watts)
  }

  claim every pub method except [report_power] { @now == old @now }

pub fn Tracker.new(take device: Device, now: Duration = 0s) -> Tracker fails Problem {
  claim if succeeds { identical(result.device, device) and result.now == now }
  claim if succeeds {
    every id: GrantId { result.granted_burst(id) is none }
  }

  device.check()
  check_time(now, 0s)
  Tracker { estimate: Estimate(device), ledger: Ledger(device.parts.size), device, now }
}

// Reports the power that the device has given off since the last report, including its idle power
// and any bursts, and moves the clock on. The power is taken to have been steady, so report each
// large change separately.
pub fn Tracker.report_power(edit self, watts: F64, until: Duration) fails Problem {
  claim succeeds == (0.0 <= watts <= 1e12 and (old self).is_valid_time(until))
  claim if succeeds { @now == until } else { identical(self, old self) }

  check_power(watts)
  check_time(until, @now)
  @estimate.advance(@device, watts, until - @now)
  @now = until
}

// Reports a sensor's reading of a part, taken now, so report the power up to it first. It corrects
// every part's temperature and the cooling rate. `error` is the sensor's standard deviation.
// A reading that's far colder than expected changes nothing until another one backs it up. The
// result says which happened, so that you can raise an alarm for a bad wire.
pub fn Tracker.report_temperature(
  edit self,
  part: Str,
  degrees: F64,
  error: F64 = 0.5,
) -> ignorable Verdict fails Problem {
  claim if fails { identical(self, old self) }

  // Every offer, grant and prediction is worked out from the forecast.
  claim if succeeds and result is :set_aside {
    identical(@estimate.rises, old @estimate.rises)
      and identical(@cooling_rate(), (old self).cooling_rate())
      and identical(@forecast(), (old self).forecast())
  }

  index = @device.find(part)
  check_temperature(degrees, "reading")
  check_sensor_error(error)
  @estimate.correct(@device, Reading { part: index, rise: degrees - @device.ambient, error })
}

// Sets the temperature of the surroundings from now on.
pub fn Tracker.set_ambient(edit self, degrees: F64) fails Problem {
  claim succeeds == (-273.15 <= degrees <= 10_000.0)
  claim if succeeds { identical(@device.ambient, degrees) } else { identical(self, old self) }

  check_temperature(degrees, "ambient temperature")
  @estimate.shift_ambient(degrees - @device.ambient)
  @device.ambient = degrees
}

// Sets the power that the device is expected to give off from now on, apart from its bursts.
pub fn Tracker.set_idle_power(edit self, watts: F64) fails Problem {
  claim succeeds == (0.0 <= watts <= 1e12)
  claim if succeeds { identical(@device.idle_watts, watts) } else { identical(self, old self) }

  check_power(watts)
  @device.idle_watts = watts
}

// The model's temperature for a part, now.
pub fn Tracker.temperature(self, part: Str) -> F64 fails Problem {
  @device.ambient + @estimate.rises[@device.find(part)]
}

// The standard deviation of that temperature, in degrees.
pub fn Tracker.uncertainty(self, part: Str) -> F64 fails Problem {
  @estimate.uncertainty(@device.find(part))
}

// The model's rate of cooling from the last part to the surroundings, in W/K.
pub fn Tracker.cooling_rate(self) -> F64 { @estimate.cooling_rate }

// A part's temperature at a later time, given the idle power and the grants.
pub fn Tracker.predict(self, part: Str, time: Duration) -> F64 fails Problem {
  index = @device.find(part)
  check_time(time, @now)
  @device.ambient + @forecast().rise_at(index, time)
}

// The first time that a part will be over its limit, which may be now. A grant never causes that by
// itself, but a later report can show that one is no longer safe, and then you should cancel it.
pub fn Tracker.next_overheat(self) -> Overheat? {
  (index, time) = try @forecast().first_overheat()
  Overheat { part: @device.parts[index].name, time }
}

// The highest power that `request` would grant for a duration, starting now or at `start`. It's 0
// if there's no room. For `forever`, it's the continuous rating.
pub fn Tracker.highest_power(self, duration: Duration, start: Duration? = none) -> F64
    fails Problem {
  claim if succeeds { 0.0 <= result <= 1e12 }

  check_duration(duration)
  check_time(start else @now, @now)
  allowance.highest_factor(@forecast(), open_ended_burst(1.0, start else @now), duration)
}

// The longest duration for which `request` would grant a power, starting now or at `start`. It's 0s
// if there's no room, and `forever` if the device can keep it up.
pub fn Tracker.longest_duration(self, watts: F64, start: Duration? = none) -> Duration
    fails Problem {
  check_power(watts)
  check_time(start else @now, @now)
  allowance.longest_duration(@forecast(), open_ended_burst(watts, start else @now))
}

// The earliest start, from now or from `from`, at which `request` would grant a burst. It's none if
// no wait would help. It holds for as long as the device does what's forecast and nothing more is
// granted.
pub fn Tracker.earliest_start(
  self,
  watts: F64,
  duration: Duration,
  from: Duration? = none,
) -> Duration? fails Problem {
  burst = Burst { watts, duration, start: from else @now }
  burst.check(@now)
  allowance.earliest_start(@forecast(), :burst(burst))
}

// The highest factor by which all of a series' powers could be multiplied for `request_series` to
// grant it, starting now or at `start`. It's 0 if there's no room.
pub fn Tracker.highest_factor(
  self,
  steps: [Step],
  rest: Duration,
  repeats: Int,
  start: Duration? = none,
) -> F64 fails Problem {
  series = Series { steps, rest, repeats, start: start else @now }
  series.check(@now)
  open_ended = Series { ..series, repeats: endless }
  allowance.highest_factor(@forecast(), :series(open_ended), open_ended.period() * repeats)
}

// The most repeats that `request_series` would grant, starting now or at `start`. It's 0 if there's
// no room, and `endless` if the device can keep it up.
pub fn Tracker.most_repeats(self, steps: [Step], rest: Duration, start: Duration? = none) -> Int
    fails Problem {
  series = Series { steps, rest, repeats: endless, start: start else @now }
  series.check(@now)
  series.repeats_in(allowance.longest_duration(@forecast(), :series(series)))
}

// The earliest start, from now or from `from`, at which `request_series` would grant a series. It's
// none if no wait would help, and it holds for as long as `earliest_start` does.
pub fn Tracker.earliest_series_start(
  self,
  steps: [Step],
  rest: Duration,
  repeats: Int,
  from: Duration? = none,
) -> Duration? fails Problem {
  series = Series { steps, rest, repeats, start: from else @now }
  series.check(@now)
  allowance.earliest_start(@forecast(), :series(series))
}

// The shortest rest with which `request_series` would grant a series, starting now or at `start`.
// It's none if no rest helps. Where a longer rest can be worse, as when it runs into another grant,
// this may miss a shorter one that fits, or the only ones that do.
pub fn Tracker.shortest_rest(
  self,
  steps: [Step],
  repeats: Int,
  start: Duration? = none,
) -> Duration? fails Problem {
  series = Series { steps, rest: 0s, repeats, start: start else @now }
  series.check(@now)
  allowance.shortest_rest(@forecast(), series)
}

// Asks to give off `watts` on top of the idle power and any other grants, starting now or at
// `start`. It's granted if that keeps every part within its limit from its start onward.
pub fn Tracker.request(edit self, watts: F64, duration: Duration, start: Duration? = none) -> Answer
    fails Problem {
  spec asked = Burst { watts, duration, start: start else old @now }

  claim fails
    == not (0.0 <= watts <= 1e12 and duration > 0s and (old self).is_valid_time(asked.start))
  claim if succeeds {
    (result is :granted(_))
      == (overheated_part((old self).forecast(), (old self).load_of(:burst(asked))) is none)
  }

  // No moment from the burst's start onward, and no part, is left out of that check.
  claim if succeeds and result is :granted(_) {
    (old self).forecast().stays_under_limits((old self).load_of(:burst(asked)), asked.start, 1e-6)
  }

  claim if succeeds and result is :granted(id) {
    @has_opened_only(old self, id)
      and identical(@granted_burst(id), some(asked))
      and @granted_series(id) is none
  } else {
    identical(self, old self)
  }

  burst = Burst { watts, duration, start: start else @now }
  burst.check(@now)
  @book(:burst(burst))
}

// Asks for steps that run back to back and are followed by a rest, repeated some number of times or
// `endless`ly, starting now or at `start`. It's granted or refused as a whole, as a burst is.
pub fn Tracker.request_series(
  edit self,
  steps: [Step],
  rest: Duration,
  repeats: Int,
  start: Duration? = none,
) -> Answer fails Problem {
  spec asked = Series { steps, rest, repeats, start: start else old @now }

  claim fails == not (asked.makes_sense() and (old self).is_valid_time(asked.start))
  claim if succeeds {
    (result is :granted(_))
      == (overheated_part((old self).forecast(), (old self).load_of(:series(asked))) is none)
  }

  // No moment from the series' start onward, and no part, is left out of that check.
  claim if succeeds and result is :granted(_) {
    (old self).forecast().stays_under_limits((old self).load_of(:series(asked)), asked.start, 1e-6)
  }

  claim if succeeds and result is :granted(id) {
    @has_opened_only(old self, id) and identical(@granted_series(id), some(asked))
  } else {
    identical(self, old self)
  }

  series = Series { steps, rest, repeats, start: start else @now }
  series.check(@now)
  @book(:series(series))
}

// Moves a burst or a series to a later start, from which it runs whole, even if some of it has run
// already. It's judged as a request would be if the grant had been canceled first, and it keeps its
// id. If it's refused, it stays where it was.
pub fn Tracker.put_off(edit self, id: GrantId, start: Duration) -> Answer fails Problem {
  claim succeeds
    == ((old self).granted_burst(id) is some(burst)
      and start > burst.start
      and (old self).is_valid_time(start))
  claim if succeeds {
    (old self).moved_load(id, start) is some(load)
      and (result is :granted(_))
        == (overheated_part((old self).without(id).forecast(), load) is none
          and (old self).new_warning(id, start) is none)
  }

  // No moment from the new start onward, and no part, is left out of that check.
  claim if succeeds and result is :granted(_) {
    (old self).moved_load(id, start) is some(load)
      and (old self).without(id).forecast().stays_under_limits(load, start, 1e-6)
  }

  claim if succeeds and result is :granted(same) {
    same == id and @has_moved_only(old self, id, start)
  } else {
    identical(self, old self)
  }

  // It never causes a warning.
  claim if succeeds and (old self).forecast().first_overheat() is none {
    @forecast().first_overheat() is none
  }

  booking = @ledger.get(id) else fail :not_on_record
  check_time(start, @now)
  if start <= booking.start() { fail :out_of_range("new start") }

  (others, moved) = (@without(id), booking.starting_at(start))
  var refusal = others.refusal(moved) else {
    part = @new_warning(id, start) else {
      @ledger.move(id, start, @now)
      return :granted(id)
    }

    others.refusal_naming(part, others.forecast(), moved)
  }

  // What's offered has to pass both checks too.
  if refusal.fits_at is some(time) and @new_warning(id, time) is not none { refusal.fits_at = none }
  :refused(refusal)
}

// Takes a burst or a series that has run off the record. It may have ended early or late. Its heat
// is forgotten unless it's in the power reports, so they have to have reached the time at which it
// `ended`.
pub fn Tracker.finish(edit self, id: GrantId, ended: Duration) fails Problem {
  claim succeeds
    == ((old self).granted_burst(id) is some(burst) and burst.start <= ended <= old @now)
  claim if succeeds { @has_closed_only(old self, id) } else { identical(self, old self) }

  burst = @granted_burst(id) else fail :not_on_record
  if ended < burst.start { fail :not_started }
  if ended > @now { fail :power_not_reported }
  @cancel(id)
}

// Takes a burst or a series off the record, and frees whatever it hasn't used by now.
pub fn Tracker.cancel(edit self, id: GrantId) fails Problem {
  claim succeeds == ((old self).granted_burst(id) is not none)
  claim if succeeds { @has_closed_only(old self, id) } else { identical(self, old self) }

  @ledger.close(id, @now)
}

// The burst that was granted, or none once it has been finished or canceled. For a series, it's an
// outline, which starts when the series does, lasts through its last rest and has its highest
// power.
pub fn Tracker.granted_burst(self, id: GrantId) -> Burst? { (try @ledger.get(id)).outline() }

// The series that was granted. It's none for a single burst, and once it's finished or canceled.
pub fn Tracker.granted_series(self, id: GrantId) -> Series? { (try @ledger.get(id)).as_series() }

// The grants on record, in the order in which they were made. Each has its `granted_burst`.
pub fn Tracker.grants(self) -> List<Grant> {
  claim result.all(grant => identical(@granted_burst(grant.id), some(grant.burst)))
  claim every id: GrantId {
    @ledger.get(id) is none or result.any(grant => grant.id == id)
  }

  claim every i in 1..result.size { result[i - 1].id.number < result[i].id.number }

  @ledger.entries().map(entry => Grant { id: entry.id, burst: entry.booking.outline() })
}

fn open_ended_burst(watts: F64, start: Duration) -> Booking {
  :burst(Burst { watts, start, duration: forever })
}

fn Tracker.book(edit self, booking: Booking) -> Answer {
  proved require booking.is_valid()

  if @refusal(booking) is some(refusal) {
    :refused(refusal)
  } else {
    :granted(@ledger.open(booking))
  }
}

// The check that every grant has to pass. It's none if the booking fits on top of those on record.
fn Tracker.refusal(self, booking: Booking) -> Refusal? {
  future = @forecast()
  @refusal_naming(try overheated_part(future, @load_of(booking)), future, booking)
}

fn Tracker.refusal_naming(self, part: Size, future: Forecast, booking: Booking) -> Refusal {
  Refusal { part: @device.parts[part].name, fits_at: allowance.earliest_start(future, booking) }
}

fn Tracker.load_of(self, take booking: Booking) -> Load {
  claim identical(result.booking, booking)

  Load(@estimate.chain, booking)
}

fn Tracker.without(self, id: GrantId) -> Tracker {
  claim succeeds == (@granted_burst(id) is not none)
  claim if succeeds { result.has_closed_only(self, id) }

  var others = self
  others.cancel(id)
  others
}

// The part that there'd be a warning about if a grant were moved, unless there's one already.
//
// No move that fits is known to cause one. But that's only tested, so `put_off` checks it.
fn Tracker.new_warning(self, id: GrantId, start: Duration) -> Size? {
  var moved = self
  moved.ledger.move(id, start, @now)
  (part, _) = try moved.forecast().first_overheat()
  if @forecast().first_overheat() is none { part } else { none }
}

fn Tracker.forecast(self) -> Forecast {
  // At every moment, it counts the idle power and each burst on record that's running then.
  claim result.counts(
    @device.idle_watts,
    @ledger.entries().filter_map(entry => entry.booking.as_burst()),
    @now,
  )
  claim result.counts_series(@ledger.entries().filter_map(entry => entry.booking.as_series()))
  claim result.has_limits_of(@device)

  entries = @ledger.entries()
  bursts = entries.filter_map(entry => entry.booking.as_burst())
  series = entries.filter_map(entry => entry.booking.as_series())
  Forecast(@device, @estimate.chain, @estimate.rises, @now, bursts, series, @ledger.cuts)
}

spec fn Tracker.is_valid_time(self, time: Duration) -> Bool {
  time >= @now and 0s <= time <= forever / 2
}

spec fn Tracker.has_opened_only(self, before: Tracker, id: GrantId) -> Bool {
  not before.ledger.has_issued(id)
    and @ledger.differs_only_at(before.ledger, id)
    and identical(self, Tracker { ..before, ledger: @ledger })
}

// What a request for the same burst or series at another start would be judged by.
spec fn Tracker.moved_load(self, id: GrantId, start: Duration) -> Load? {
  if @granted_series(id) is some(series) { return @load_of(:series(Series { ..series, start })) }
  @load_of(:burst(Burst { ..try @granted_burst(id), start }))
}

spec fn Tracker.has_moved_only(self, before: Tracker, id: GrantId, start: Duration) -> Bool {
  @has_same_but_start(before, id, start)
    and @ledger.differs_only_at(before.ledger, id)
    and identical(self, Tracker { ..before, ledger: @ledger })
}

spec fn Tracker.has_same_but_start(self, before: Tracker, id: GrantId, start: Duration) -> Bool {
  if before.granted_series(id) is some(series) {
    identical(@granted_series(id), some(Series { ..series, start }))
  } else {
    before.granted_burst(id) is some(burst)
      and identical(@granted_burst(id), some(Burst { ..burst, start }))
      and @granted_series(id) is none
  }
}

spec fn Tracker.has_closed_only(self, before: Tracker, id: GrantId) -> Bool {
  @ledger.has_closed(id)
    and @ledger.differs_only_at(before.ledger, id)
    and identical(self, Tracker { ..before, ledger: @ledger })
}
