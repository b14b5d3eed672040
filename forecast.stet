// The model's future, if the device gives off its idle power and what's been granted.
//
// The idle power and the single bursts make stretches of constant power. The model is linear, so
// the series' heat is worked out apart, in a timetable, and added to each stretch.

part walk

import ./chain { Chain }
import ./curve { Curve }
import ./device { Device }
import ./ledger { Burst }
import ./load { Load }
import ./power { Power, exact, is_rounded }
import ./problem { forever }
import ./series { Series }
import ./timetable { Timetable }
import ./wave { Wave }

// A burst is granted if every part stays this many degrees under its limit, which is far more than
// the rounding of a forecast.
pub const grant_margin = 1e-6

// A stretch of time with constant power, and the modes' levels at its start.
data Stretch { start: Duration, end: Duration, watts: F64, levels: List<F64> }

pub type Forecast {
  pub readonly chain: Chain,
  pub readonly allowed_rises: List<F64>,
  stretches: List<Stretch>,
  timetable: Timetable,
}
  // The stretches run from now to forever, with no gaps.
  claim not @stretches.is_empty() and leads_to(@stretches, forever)

// A part that gets too hot. It's at its worst at `time`, when it's `excess` degrees over its limit.
// That's in the stretch that the search entered at `safe_until`.
pub data Breach { part: Size, time: Duration, excess: F64, safe_until: Duration }

pub fn Forecast.new(
  device: Device,
  chain: Chain,
  rises: [F64],
  now: Duration,
  bursts: [Burst],
  take series: List<Series> = [],
) -> Forecast {
  proved require now < forever, bursts.all(burst => burst.is_valid())

  claim result.counts(device.idle_watts, bursts, now)
  claim result.counts_series(series)
  claim result.has_limits_of(device)

  timetable = Timetable(chain, series, now)
  var power = Power()
  power.add(device.idle_watts)

  var stretches = List<Stretch>(), start = now, levels = chain.levels_of(rises)
  changes = power_changes(bursts, timetable.edges(), now)
  for at, (time, change) in changes {
    invariant now <= start and changes[..at].all(((done, _)) => done <= start)
    invariant power.total() == exact(device.idle_watts) + net_change(changes[..at])
    invariant leads_to(stretches, start)
    invariant if stretches.is_empty() { start == now } else { stretches[0].start == now }

    // The changes are in order, so those made so far are the ones in force over each stretch.
    invariant stretches.all(stretch => stretch.counts(device.idle_watts, bursts))

    if time > start {
      prove every moment: Duration {
        if start <= moment < time { net_change(changes[..at]) == granted_power(bursts, moment) }
      } by {
        net_change_so_far(changes, at, moment)
      }

      watts = power.watts()
      end_levels = chain.levels_after(levels, watts, (time - start).float_seconds())
      stretches.push(Stretch { start, end: time, watts, levels: replace(edit levels, end_levels) })
      start = time
    }

    power.add(change)
  }

  allowed_rises = device.parts.map(part => part.limit - device.ambient)
  Forecast { chain, allowed_rises, stretches, timetable }
}

// The steps up and down in power, in order. The last is at forever. There's a step of 0 W at each
// of the cuts, so that no stretch runs past one.
fn power_changes(bursts: [Burst], cuts: [Duration], now: Duration) -> List<(Duration, F64)> {
  proved require bursts.all(burst => burst.is_valid())

  claim result.sorted((a, b) => a.0 < b.0) and result.any(((time, _)) => time == forever)
  claim every time: Duration {
    if now <= time < forever { net_change_by(result, time) == granted_power(bursts, time) }
  }

  var changes: List<(Duration, F64)> = [(forever, 0.0)]
  changes.extend(cuts.map(cut => (cut, 0.0)))
  for at, burst in bursts {
    // A burst's two steps cancel out, except while it runs.
    invariant every time: Duration {
      if now <= time < forever {
        net_change_by(changes, time) == granted_power(bursts[..at], time)
      }
    }

    proof power.exact_negates(burst.watts)

    // What a burst gave off before now is in the power reports.
    if burst.end() > now {
      changes.extend([(burst.start, burst.watts), (burst.end(), -burst.watts)])
    }
  }

  changes.sort_by_int(((time, _)) => time.micros())
  changes
}

fn Forecast.stretch_index(self, time: Duration) -> Size {
  @stretches.partition_point(stretch => stretch.start <= time) - 1
}

fn Forecast.levels_at(self, time: Duration) -> List<F64> {
  stretch = @stretches[@stretch_index(time)]
  @chain.levels_after(stretch.levels, stretch.watts, (time - stretch.start).float_seconds())
}

pub fn Forecast.rise_at(self, part: Size, time: Duration) -> F64 {
  rise = @chain.rise_of(@levels_at(time), part)
  if @timetable.is_empty() { rise } else { rise + @timetable.wave(part, time).at(time) }
}

// What one more burst would add to the levels by some time.
fn Forecast.levels_added(self, burst: Burst, time: Duration) -> List<F64> {
  heating = (time - burst.start).clamp(0s, burst.duration)
  cooling = max(time - burst.end(), 0s)
  cold = List.filled(@chain.modes.size, 0.0)
  heated = @chain.levels_after(cold, burst.watts, heating.float_seconds())
  @chain.levels_after(heated, 0.0, cooling.float_seconds())
}

pub fn Forecast.rise_added(self, burst: Burst, part: Size, time: Duration) -> F64 {
  @chain.rise_of(@levels_added(burst, time), part)
}

fn Forecast.levels_with(self, burst: Burst, time: Duration) -> List<F64> {
  var levels = @levels_at(time)
  for k, added in @levels_added(burst, time) { levels[k] += added }
  levels
}

fn Forecast.end_levels(self, stretch: Stretch) -> List<F64> {
  @chain.levels_after(stretch.levels, stretch.watts, (stretch.end - stretch.start).float_seconds())
}

// Shows `look` each stretch from a time onward, with the levels at its end, until it returns an
// answer. The stretches include one more burst, which has started by that time.
fn Forecast.search<R: Owned>(
  self,
  burst: Burst,
  from: Duration,
  look: fn(Stretch, [F64]) -> R?,
) -> R? {
  require burst.start <= from

  claim if result is none {
    any walk: Walk {
      @is_walk(walk, burst, from, forever) and walk.finds_nothing(look)
    }
  }

  var levels = @levels_with(burst, from), index = @stretch_index(from), start = from
  spec var walk = Walk { steps: [] }
  while start < forever {
    invariant burst.start <= start
    invariant start == forever
      or index < @stretches.size and @stretches[index].start <= start < @stretches[index].end
    invariant @is_walk(walk, burst, from, start)
    invariant if walk.steps.last() is some(last) {
      identical(levels, last.end_levels)
    } else {
      identical(levels, @levels_with(burst, from))
    }

    invariant walk.finds_nothing(look)

    planned = @stretches[index]
    stretch = if start < burst.end() {
      Stretch {
        start,
        end: min(planned.end, burst.end()),
        watts: planned.watts + burst.watts,
        levels,
      }
    } else {
      Stretch { start, end: planned.end, watts: planned.watts, levels }
    }

    levels = @end_levels(stretch)
    if look(stretch, levels) is some(answer) { return answer }
    prove @adds_burst(stretch, burst)
    spec walk = Walk { steps: walk.steps + [Step { stretch, end_levels: levels }] }
    start = stretch.end
    if start == planned.end { index += 1 }
  }

  none
}

fn Forecast.curve(self, stretch: Stretch, part: Size) -> Curve {
  @chain.curve(stretch.levels, stretch.watts, stretch.end - stretch.start, part)
}

// The periods of the series on record.
pub fn Forecast.periods(self) -> List<Duration> { @timetable.periods.keys() }

// Without a series, the plain curves are all there is to judge, which is several times as quick.
pub fn Forecast.has_series(self, load: Load) -> Bool {
  not @timetable.is_empty() or load.timetable is not none
}

// A part's rise over a stretch, with the series that are on record.
fn Forecast.wave(self, stretch: Stretch, part: Size) -> Wave {
  wave = Wave { start: stretch.start, drift: @curve(stretch, part) }
  if @timetable.is_empty() { wave } else { wave.plus(@timetable.wave(part, stretch.start)) }
}

// The rise that one more load is judged by. It's exact, unless periods are mixed.
fn Forecast.judged_wave(self, load: Load, stretch: Stretch, part: Size) -> Wave {
  var wave = @wave(stretch, part)
  if load.timetable is some(extra) { wave = wave.plus(extra.wave(part, stretch.start)) }
  wave.following(@timetable.followed_period(stretch.start, load.timetable))
}

// The two sides of the rise that a breach was judged by. Each lasts for as long as its own power
// keeps to one pattern.
pub data Sides { planned: Wave, added: Wave }

pub fn Forecast.sides(self, load: Load, breach: Breach) -> Sides {
  time = breach.safe_until
  period = @timetable.followed_period(time, load.timetable)
  Sides {
    planned: @wave(@stretches[@stretch_index(time)], breach.part).following(period),
    added: @wave_added(load, breach.part, time).following(period),
  }
}

// What one more load adds to a part's rise, while it runs or after it has ended.
fn Forecast.wave_added(self, load: Load, part: Size, time: Duration) -> Wave {
  if load.timetable is some(extra) { return extra.wave(part, time) }
  burst = load.burst
  (start, end, watts) = if time < burst.end() {
    (burst.start, burst.end(), burst.watts)
  } else {
    (burst.end(), forever, 0.0)
  }

  stretch = Stretch { start, end, watts, levels: @levels_added(burst, start) }
  Wave { start, drift: @curve(stretch, part) }
}

// Whether a load has ended by some time, and adds less than `rise` to every part then.
pub fn Forecast.has_faded(self, load: Load, time: Duration, rise: F64) -> Bool {
  if time < load.burst.end() { return false }
  for part in 0..@allowed_rises.size {
    added = if load.timetable is some(extra) {
      extra.wave(part, time).at(time)
    } else {
      @rise_added(load.burst, part, time)
    }

    if added >= rise { return false }
  }

  true
}

// Looks from a time onward for a part that one more load would leave less than `margin` under its
// limit. It returns the worst in the first stretch that has any.
pub fn Forecast.first_breach(self, load: Load, from: Duration, margin: F64) -> Breach? {
  claim if result is none { @stays_under_limits(load, from, margin) }

  @search(
    load.burst,
    from,
    (stretch, end_levels) => @worst_breach(load, stretch, end_levels, margin),
  )
}

// The worst breach from a first one onward, up to where the load has faded to `faded_rise`.
pub fn Forecast.worst_breach_from(self, load: Load, first: Breach, faded_rise: F64) -> Breach {
  var worst = first
  _ = @search(load.burst, first.safe_until, (stretch, end_levels) => {
    if @has_faded(load, stretch.start, faded_rise) { return some(stretch.start) }
    if @worst_breach(load, stretch, end_levels, -worst.excess) is some(worse)
        and not @has_faded(load, worse.time, faded_rise) {
      worst = worse
    }

    none
  })

  worst
}

fn Forecast.worst_breach(
  self,
  load: Load,
  stretch: Stretch,
  end_levels: [F64],
  margin: F64,
) -> Breach? {
  claim if result is none {
    every part in 0..@allowed_rises.size {
      @is_under_limit(load, stretch, end_levels, part, margin)
    }
  }

  var breach: Breach? = none, worst = -margin
  for part, allowed in @allowed_rises {
    invariant if breach is none {
      identical(worst, -margin)
        and every done in 0..part { @is_under_limit(load, stretch, end_levels, done, margin) }
    }

    (time, peak) = if @has_series(load) {
      @judged_wave(load, stretch, part).peak_over(allowed + worst) else continue
    } else {
      if @chain.rise_bound(stretch.levels, end_levels, part) - allowed <= worst { continue }
      @peak(stretch, part)
    }

    excess = peak - allowed
    if excess <= worst { continue }
    worst = excess
    breach = Breach { part, time, excess, safe_until: stretch.start }
  }

  breach
}

// When a part is at its hottest in a stretch, and its rise then, if there are no series.
fn Forecast.peak(self, stretch: Stretch, part: Size) -> (Duration, F64) {
  curve = @curve(stretch, part)
  time = curve.peak_time()
  (stretch.start + time, curve.at(time))
}

// The part that rules out one more load, if any does.
pub fn Forecast.overheated_part(self, load: Load) -> Size? {
  (try @first_breach(load, load.burst.start, grant_margin)).part
}

// The part that's first to go over its limit with no more load, and when.
pub fn Forecast.first_overheat(self) -> (Size, Duration)? {
  now = @stretches[0].start
  breach = try @first_breach(Load { burst: no_burst(now) }, now, 0.0)
  @search(no_burst(now), breach.safe_until, (stretch, _) => {
    var crossings = List<(Size, Duration)>()
    for part in 0..@allowed_rises.size {
      if @first_time_over_limit(stretch, part) is some(time) { crossings.push((part, time)) }
    }

    try crossings.min_by(((_, time)) => time)
  })
}

// Following any one of several periods errs on the hot side, so this goes by whichever errs least.
// Then there's no false alarm when a series comes off the record and changes which is followed.
fn Forecast.first_time_over_limit(self, stretch: Stretch, part: Size) -> Duration? {
  allowed = @allowed_rises[part]
  wave = @wave(stretch, part)
  if wave.ripples.is_empty() {
    return stretch.start + try wave.drift.first_time(rise => rise > allowed)
  }

  var latest = stretch.start
  for period in wave.periods() {
    latest = max(latest, try wave.following(period).first_time_over(allowed))
  }

  latest
}

// The first time from `from` onward at which a part's rise is at most `target`, with no more
// bursts, if there are no series.
pub fn Forecast.first_time_under(self, part: Size, target: F64, from: Duration) -> Duration? {
  @search(no_burst(from), from, (stretch, _) => {
    stretch.start + try @curve(stretch, part).first_time(rise => rise <= target)
  })
}

fn no_burst(start: Duration) -> Burst { Burst { watts: 0.0, start, duration: 0s } }

// The exact total of the bursts that are running at a time.
spec fn granted_power(bursts: [Burst], time: Duration) -> Int {
  bursts.sum(burst => if burst.is_running(time) { exact(burst.watts) } else { 0 })
}

// Whether, at every moment from now on, the power is the idle power plus each burst that's running.
pub spec fn Forecast.counts(self, idle_watts: F64, bursts: [Burst], now: Duration) -> Bool {
  @stretches.size > 0
    and @stretches[0].start == now
    and @stretches.all(stretch => stretch.counts(idle_watts, bursts))
}

pub spec fn Forecast.counts_series(self, series: [Series]) -> Bool {
  identical(@timetable.series, series)
}

spec fn Stretch.counts(self, idle_watts: F64, bursts: [Burst]) -> Bool {
  every time: Duration {
    if @start <= time < @end {
      is_rounded(@watts, exact(idle_watts) + granted_power(bursts, time))
    }
  }
}

pub spec fn Forecast.has_limits_of(self, device: Device) -> Bool {
  @allowed_rises.size == device.parts.size and every index, part in device.parts {
    identical(@allowed_rises[index], part.limit - device.ambient)
  }
}

spec fn leads_to(stretches: [Stretch], end: Duration) -> Bool {
  every index, stretch in stretches {
    stretch.start < stretch.end
      and stretch.end == if index + 1 < stretches.size { stretches[index + 1].start } else { end }
  }
}

spec fn net_change(changes: [(Duration, F64)]) -> Int { changes.sum(change => exact(change.1)) }

spec fn net_change_by(changes: [(Duration, F64)], time: Duration) -> Int {
  changes.sum(change => if change.0 <= time { exact(change.1) } else { 0 })
}

proof fn net_change_so_far(changes: [(Duration, F64)], done: Int, time: Duration) {
  require 0 <= done <= changes.size
  require changes[..done].all(change => change.0 <= time),
    changes[done..].all(change => change.0 > time)

  claim net_change_by(changes, time) == net_change(changes[..done])
}
