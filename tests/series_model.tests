// Books random series on random devices, and checks every answer against a forecast that has each
// step of each repeat as a single burst. model.tests checks those forecasts by plain simulation.

import random
import ../allowance
import ../burst { Answer, Burst, Device, Grant, Series, Tracker, forever }
import ../forecast { Forecast }
import ../load { Load }
import ../samples { bursts_of, granted, random_chain, random_series, request, would_grant }

// With one period, the answers have to be exact. With several, they only have to be safe.
type Shift { tracker: Tracker, device: Device, periods: List<Duration>, bursts: List<Burst> }

// The device may start warm. Each part's limit is near what 20 W would hold it at.
fn Shift.new(edit rng: random.Rng, period_count: Int) -> Shift {
  var device = random_chain(edit rng, rng.between(1, 3)), to_ambient = 0.0
  warmth = F64(rng.below(2)) * rng.float()
  for edit part in reverse device.parts {
    to_ambient += part.resistance
    part.limit = 25.0 + 20.0 * to_ambient * (1.0 + 0.5 * rng.float())
    part.start_temperature = 25.0 + warmth * (part.limit - 25.0) * (0.7 + 0.4 * rng.float())
  }

  device.idle_watts = 5.0 * F64(rng.below(2))
  periods = List.filled_by(period_count, _ => Int(F64(100.0).pow(rng.float()) * 5000.0) * 1ms)
  Shift { tracker: Tracker(device), device, periods, bursts: [] }
}

fn Shift.is_exact(self) -> Bool { @periods.size == 1 }

fn Shift.forecast(self, extra: [Burst]) -> Forecast { @forecast_of(@bursts + extra, []) }

fn Shift.forecast_of(self, bursts: [Burst], series: [Series]) -> Forecast {
  rises = @device.parts.map(part => @tracker.temperature(part.name) - @device.ambient)
  Forecast(@device, @device.chain(@tracker.cooling_rate()), rises, @tracker.now, bursts, series)
}

// Whether every part stays some degrees under its limit from the first extra burst's start onward.
fn Shift.fits(self, extra: [Burst], margin: F64) -> Bool {
  forecast = @forecast(extra)
  nothing = Load(forecast.chain, :burst(Burst { ..extra[0], watts: 0.0 }))
  forecast.first_obstacle(nothing, extra[0].start, forever, margin) is none
}

// It also checks that the answer is right.
fn Shift.would_grant(self, series: Series) -> Bool {
  var trial = copy @tracker
  is_granted = request(edit trial, series) is :granted(_)
  if is_granted {
    expect @fits(bursts_of(series), 0.9e-6)
    expect trial.next_overheat() is none or @tracker.next_overheat() is not none
  } else if @is_exact() {
    expect not @fits(bursts_of(series), 1.1e-6)
  }

  is_granted
}

// It's false for what only just fits, since an offer may leave that out. With mixed periods, it
// goes by the check that a request gets.
fn Shift.has_room_for(self, series: Series) -> Bool {
  if @is_exact() { return @fits(bursts_of(series), 1e-5) }
  singles = @tracker.grants().filter(grant => @tracker.granted_series(grant.id) is none)
  booked = @tracker.grants().filter_map(grant => @tracker.granted_series(grant.id))
  forecast = @forecast_of(singles.map(grant => grant.burst), booked)
  load = Load(forecast.chain, :series(series))
  forecast.first_obstacle(load, series.start, forever, 1e-5) is none
}

fn Shift.any_series(self, edit rng: random.Rng) -> Series {
  series = random_series(edit rng, @periods[rng.below(@periods.size)], most_watts: 100.0)
  Series {
    ..series,
    repeats: series.repeats * rng.between(1, 4),
    start: @tracker.now + series.start,
  }
}

fn Shift.check_factor(self, series: Series) -> F64 {
  factor = @tracker.highest_factor(series.steps, series.rest, series.repeats, series.start)
  if factor > 0.0 { expect @would_grant(series.scaled(factor)) }
  expect not @has_room_for(series.scaled(factor * 1.00001 + 1e-9))
  factor
}

fn Shift.check_repeats(self, series: Series) {
  repeats = @tracker.most_repeats(series.steps, series.rest, series.start)
  if repeats > 0 {
    expect @would_grant(Series { ..series, repeats: min(repeats, 60) })
  }

  if repeats < 60 {
    expect not @has_room_for(Series { ..series, repeats: repeats + 1 })
  }
}

fn Shift.check_rest(self, series: Series) {
  rest = @tracker.shortest_rest(series.steps, series.repeats, series.start) else return
  expect @would_grant(Series { ..series, rest })
}

// Tries starts from all over the wait, and from just before its end.
fn Shift.check_start(self, edit rng: random.Rng, series: Series) -> Duration? {
  found = @tracker.earliest_series_start(series.steps, series.rest, series.repeats, series.start)
  if found is some(start) { expect @would_grant(Series { ..series, start }) }
  end = found else series.start + 6h
  if end == series.start { return found }
  for _ in 0..12 {
    early = Int(F64((end - series.start).micros()) * rng.float().powi(rng.between(1, 3))) * 1us
    expect not @has_room_for(Series { ..series, start: end - early - 1us })
  }

  found
}

fn Shift.book_series(edit self, edit rng: random.Rng) {
  unit = @any_series(edit rng)
  factor = @check_factor(unit)
  var series = unit.scaled(if factor > 0.0 { factor * (0.4 + rng.float()) } else { 0.2 })
  _ = @would_grant(series)
  @check_repeats(series)
  @check_rest(series)
  series.start = @check_start(edit rng, series) else return
  _ = granted(request(edit @tracker, series))
  @bursts += bursts_of(series)
}

fn Shift.book_burst(edit self, edit rng: random.Rng) {
  start = @tracker.now + @periods[0] * rng.below(2000) / 100
  duration = @periods[0] * rng.between(1, 150) / 100
  most = @tracker.highest_power(duration, start)
  if most > 0.0 { expect @fits([Burst { watts: most, start, duration }], 1e-6) }
  if @is_exact() {
    expect not @fits([Burst { watts: most * 1.0001 + 1e-4, start, duration }], 1e-5)
  }

  watts = (most + 1.0) * (0.4 + rng.float())
  found = @tracker.earliest_start(watts, duration, start)
  if @is_exact() {
    expected = allowance.earliest_start(@forecast([]), :burst(Burst { watts, start, duration }))
    expect ((found else forever) - (expected else forever)).abs() < 1s
  }

  burst = Burst { watts, duration, start: found else return }
  expect @fits([burst], 1e-6)
  _ = granted(@tracker.request(watts, duration, burst.start))
  @bursts.push(burst)
}

// Puts off a grant, and compares that with canceling it and booking it again.
fn Shift.put_off_any(edit self, edit rng: random.Rng) {
  Grant { id, burst } = rng.choice(@tracker.grants()) else return
  series = @tracker.granted_series(id)
  var start = max(burst.start + 1us, @tracker.now) + @periods[0] * rng.below(500) / 100
  var rebooked = copy @tracker
  rebooked.cancel(id)
  was_safe = @tracker.next_overheat() is none

  if @tracker.put_off(id, start) is :refused(refusal) {
    expect book(edit rebooked, burst, series, start) == :refused(refusal)
    start = refusal.fits_at else return
    expect @tracker.put_off(id, start) is :granted(_)
  }

  _ = granted(book(edit rebooked, burst, series, start))
  expect @tracker.highest_power(@periods[0]).is_near(rebooked.highest_power(@periods[0]), 1e-6)
  expect @tracker.next_overheat() is none or not was_safe

  old_steps = if series is some(whole) { bursts_of(whole) } else { [burst] }
  for step in old_steps {
    @bursts.remove(@bursts.find(step) else panic("it was booked"))
  }

  new_steps = old_steps.map(step => Burst { ..step, start: step.start + (start - burst.start) })
  expect @fits(new_steps, 0.9e-6)
  @bursts += new_steps
}

fn book(edit tracker: Tracker, burst: Burst, series: Series?, start: Duration) -> Answer {
  if series is some(whole) { return request(edit tracker, Series { ..whole, start }) }
  tracker.request(burst.watts, burst.duration, start)
}

fn Shift.check_forecast(self, edit rng: random.Rng) {
  forecast = @forecast([])
  (part, time) = (rng.below(@device.parts.size), @tracker.now + @periods[0] * rng.below(4000) / 100)
  predicted = @tracker.predict(@device.parts[part].name, time)
  expect predicted.is_near(@device.ambient + forecast.rise_at(part, time), 1e-9)

  warned = @tracker.next_overheat()?.time else forever
  due = forecast.first_overheat()?.1 else forever
  expect warned <= due + 1us
  if @is_exact() { expect warned >= due - 1us }
}

fn run_shift(seed: u64, period_count: Int) {
  var rng = random.new(seed), shift = Shift(edit rng, period_count)
  for _ in 0..6 {
    match rng.below(8) {
      0 => shift.tracker.report_power(
        15.0,
        until: shift.tracker.now + shift.periods[0] * rng.below(300) / 100,
      )
      1 => {
        shift.device.ambient += 2.0 * rng.normal()
        shift.tracker.set_ambient(shift.device.ambient)
      }
      2 | 3 => shift.book_burst(edit rng)
      else => shift.book_series(edit rng)
    }

    shift.check_forecast(edit rng)
  }

  for _ in 0..2 {
    shift.put_off_any(edit rng)
    shift.check_forecast(edit rng)
  }
}

test "series with one period count just as their steps would" (seed: u64) {
  set_time_limit(120s)
  run_shift(seed, period_count: 1)
}

test "with mixed periods, what's granted is safe, and what's offered is granted" (seed: u64) {
  set_time_limit(120s)
  run_shift(seed, period_count: 3)
}

test "a series is offered the very microsecond at which one with another period ends" {
  run_shift(17_179_869_184, period_count: 3)
}
