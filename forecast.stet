// The model's future, if the device gives off its idle power and what's been granted.
//
// The idle power and the single bursts make stretches of constant power. The model is linear, so
// the series' heat is worked out apart, in a timetable, and added to each stretch.

part walk

import ./booking { Burst }
import ./chain { Chain }
import ./curve { Curve }
import ./cuts { Cuts }
import ./device { Device }
import ./load { Load, levels_added }
import ./obstacle { Breach, Obstacle }
import ./power { Power, exact, is_rounded }
import ./problem { forever }
import ./series { Series }
import ./span { Span, View }
import ./timetable { Timetable }
import ./wave { Wave }

// A stretch of time with constant power, and the modes' levels at its start.
data Stretch { start: Duration, end: Duration, watts: F64, levels: List<F64> }

pub type Forecast {
  pub readonly chain: Chain,
  pub readonly allowed_rises: List<F64>,
  stretches: List<Stretch>,
  timetable: Timetable,
  cuts: Cuts,
}
  // The stretches run from now to forever, with no gaps.
  claim not @stretches.is_empty() and leads_to(@stretches, forever)

pub fn Forecast.new(
  device: Device,
  chain: Chain,
  rises: [F64],
  now: Duration,
  bursts: [Burst],
  take series: List<Series> = [],
  cuts: Cuts = Cuts(),
) -> Forecast {
  proved require now < forever, bursts.all(burst => burst.is_valid())

  claim result.counts(device.idle_watts, bursts, now)
  claim result.counts_series(series)
  claim result.has_limits_of(device)

  timetable = Timetable(chain, series, now)
  var power = Power()
  power.add(device.idle_watts)

  var stretches = List<Stretch>(), start = now, levels = chain.levels_of(rises)
  changes = power_changes(bursts, timetable.edges(), now)
  for at, (time, change) in changes {
    invariant now <= start and changes[..at].all(((done, _)) => done <= start)
    invariant power.total() == exact(device.idle_watts) + net_change(changes[..at])
    invariant leads_to(stretches, start)
    invariant if stretches.is_empty() { start == now } else { stretches[0].start == now }

    // The changes are in order, so those made so far are the ones in force over each stretch.
    invariant stretches.all(stretch => stretch.counts(device.idle_watts, bursts))

    if time > start {
      prove every moment: Duration {
        if start <= moment < time { net_change(changes[..at]) == granted_power(bursts, moment) }
      } by {
        net_change_so_far(changes, at, moment)
      }

      watts = power.watts()
      end_levels = chain.levels_after(levels, watts, (time - start).float_seconds())
      stretches.push(Stretch { start, end: time, watts, levels: replace(edit levels, end_levels) })
      start = time
    }

    power.add(change)
  }

  allowed_rises = device.parts.map(part => part.limit - device.ambient)
  Forecast { chain, allowed_rises, stretches, timetable, cuts }
}

// The steps up and down in power, in order. The last is at forever. There's a step of 0 W at each
// of the edges, so that no stretch runs past one.
fn power_changes(bursts: [Burst], edges: [Duration], now: Duration) -> List<(Duration, F64)> {
  proved require bursts.all(burst => burst.is_valid())

  claim result.sorted((a, b) => a.0 < b.0) and result.any(((time, _)) => time == forever)
  claim every time: Duration {
    if now <= time < forever { net_change_by(result, time) == granted_power(bursts, time) }
  }

  var changes: List<(Duration, F64)> = [(forever, 0.0)]
  changes.extend(edges.map(edge => (edge, 0.0)))
  for at, burst in bursts {
    // A burst's two steps cancel out, except while it runs.
    invariant every time: Duration {
      if now <= time < forever {
        net_change_by(changes, time) == granted_power(bursts[..at], time)
      }
    }

    proof power.exact_negates(burst.watts)

    // What a burst gave off before now is in the power reports.
    if burst.end() > now {
      changes.extend([(burst.start, burst.watts), (burst.end(), -burst.watts)])
    }
  }

  changes.sort_by_int(((time, _)) => time.micros())
  changes
}

fn Forecast.stretch_index(self, time: Duration) -> Size {
  @stretches.partition_point(stretch => stretch.start <= time) - 1
}

fn Forecast.levels_at(self, time: Duration) -> List<F64> {
  stretch = @stretches[@stretch_index(time)]
  @chain.levels_after(stretch.levels, stretch.watts, (time - stretch.start).float_seconds())
}

pub fn Forecast.rise_at(self, part: Size, time: Duration) -> F64 {
  rise = @chain.rise_of(@levels_at(time), part)
  if @timetable.is_empty() { rise } else { rise + @timetable.wave(part, time).at(time) }
}

// A series' heat is in its timetable, and never in the levels.
fn Forecast.levels_with(self, load: Load, time: Duration) -> List<F64> {
  var levels = @levels_at(time)
  if load.booking is :burst(burst) {
    for k, added in levels_added(@chain, burst, time) { levels[k] += added }
  }

  levels
}

fn Forecast.end_levels(self, stretch: Stretch) -> List<F64> {
  @chain.levels_after(stretch.levels, stretch.watts, (stretch.end - stretch.start).float_seconds())
}

// Shows `look` each stretch between two times, with the levels at its end, until it returns an
// answer. The load has started by the first time. A stretch stops at its end, and includes its
// power if it's a burst.
fn Forecast.search<R: Owned>(
  self,
  load: Load,
  from: Duration,
  until: Duration,
  look: fn(Stretch, [F64]) -> R?,
) -> R? {
  require load.start() <= from <= until

  claim if result is none {
    any walk: Walk {
      @is_walk(walk, load, from, until) and walk.finds_nothing(look)
    }
  }

  var levels = @levels_with(load, from), index = @stretch_index(from), start = from
  spec var walk = Walk { steps: [] }
  while start < until {
    invariant load.start() <= start <= until
    invariant start == until
      or index < @stretches.size and @stretches[index].start <= start < @stretches[index].end
    invariant @is_walk(walk, load, from, start)
    invariant if walk.steps.last() is some(last) {
      identical(levels, last.end_levels)
    } else {
      identical(levels, @levels_with(load, from))
    }

    invariant walk.finds_nothing(look)

    planned = @stretches[index]
    var stretch = Stretch { start, end: min(planned.end, until), watts: planned.watts, levels }
    if start < load.end {
      stretch.end = min(stretch.end, load.end)
      if load.booking is :burst(burst) { stretch.watts += burst.watts }
    }

    levels = @end_levels(stretch)
    if look(stretch, levels) is some(answer) { return answer }
    prove @adds_load(stretch, load)
    spec walk = Walk { steps: walk.steps + [Step { stretch, end_levels: levels }] }
    start = stretch.end
    if start == planned.end { index += 1 }
  }

  none
}

fn Forecast.curve(self, stretch: Stretch, part: Size) -> Curve {
  @chain.curve(stretch.levels, stretch.watts, stretch.end - stretch.start, part)
}

// The periods of the series on record.
pub fn Forecast.periods(self) -> List<Duration> { @timetable.periods.keys() }

// Whether any of them has time ahead.
pub fn Forecast.has_series(self) -> Bool { not @timetable.is_empty() }

// Without a series, the plain curves are all there is to judge, which is several times as quick.
fn Forecast.needs_waves(self, load: Load) -> Bool { @has_series() or load.booking is :series(_) }

// The span that a load is judged in at some time.
//
// Where periods are mixed, that runs from one cut, or start or end of a grant, to the next. The
// load's own end isn't one of those, or a longer load could fit where a shorter one doesn't.
fn Forecast.span_at(self, load: Load, time: Duration) -> Span {
  stretch = @stretches[@stretch_index(time)]
  (last_cut, next_cut) = @cuts.around(time)
  start = max(stretch.start, last_cut)
  var periods = @timetable.periods_at(time).map(period => some(period))
  added = load.period_after(start)
  if added is not none or periods.is_empty() { periods.push_unique(added) }
  if periods.size == 1 {
    return Span { start, end: @timetable.edge_after(time), periods }
  }

  Span { start, end: min(stretch.end, next_cut), periods }
}

// A part's rise over a stretch, with the series that are on record.
fn Forecast.wave(self, view: View, stretch: Stretch, part: Size) -> Wave {
  wave = Wave { start: stretch.start, drift: @curve(stretch, part) }
  if @timetable.is_empty() {
    wave
  } else {
    wave.plus(view.of(@timetable.wave(part, stretch.start)))
  }
}

// The rise that one more load is judged by. It's exact, unless periods are mixed.
fn Forecast.judged_wave(self, load: Load, view: View, stretch: Stretch, part: Size) -> Wave {
  wave = @wave(view, stretch, part)
  if load.booking is :burst(_) { return wave }
  wave.plus(load.timetable.wave(part, stretch.start).following(view.period))
}

// The two sides of the rise that a breach was judged by. Each lasts for as long as its own power
// keeps to one pattern.
pub data Sides { planned: Wave, added: Wave }

pub fn Forecast.sides(self, load: Load, breach: Breach) -> Sides {
  Breach { part, safe_until: start, view, .. } = breach
  whole = @stretches[@stretch_index(start)]
  end = min(whole.end, view.end)
  stretch = Stretch { start, end, watts: whole.watts, levels: @levels_at(start) }
  Sides {
    planned: @wave(view, stretch, part),
    added: load.wave(@chain, part, start).following(view.period),
  }
}

// The first span between two times in which a load would leave a part less than `margin` under its
// limit, in every view. It's none if the load fits.
pub fn Forecast.first_obstacle(
  self,
  load: Load,
  from: Duration,
  until: Duration,
  margin: F64,
) -> Obstacle? {
  claim if result is none and until == forever { @stays_under_limits(load, from, margin) }

  var time = from
  while time < until {
    invariant every moment: Duration {
      if from <= moment < time { @is_checked_at(load, moment, margin) }
    }

    span = @span_at(load, time)
    end = min(span.end, until)
    obstacle = Obstacle.find(span, view => @first_breach_in_view(load, view, time, end, margin))
    if obstacle is not none { return obstacle }
    time = end
  }

  none
}

// The worst breach in the first stretch that has any.
fn Forecast.first_breach_in_view(
  self,
  load: Load,
  view: View,
  from: Duration,
  until: Duration,
  margin: F64,
) -> Breach? {
  claim if result is none { @walks_under_limits(load, Leg { view, from, until }, margin) }

  @search(load, from, until, (stretch, end_levels) => {
    @worst_breach_in_stretch(load, view, stretch, end_levels, margin)
  })
}

// The worst obstacle from a first one onward, up to where the load has faded to `faded_rise`. A
// breach by which it has faded only counts if it leaves less than `faded_margin`.
pub fn Forecast.worst_obstacle(
  self,
  load: Load,
  take first: Obstacle,
  faded_rise: F64,
  faded_margin: F64,
) -> Obstacle {
  var time = first.safe_until(), worst = first
  while time < forever and not load.has_faded(@chain, time, faded_rise) {
    span = @span_at(load, time)
    excess = worst.excess()
    worse = Obstacle.find(span, view => {
      @worst_breach_in_view(load, view, time, excess, faded_rise, faded_margin)
    })

    if worse is some(obstacle) { worst = obstacle }
    time = span.end
  }

  worst
}

// The worst breach in the rest of a view, if that's worse than some excess.
fn Forecast.worst_breach_in_view(
  self,
  load: Load,
  view: View,
  from: Duration,
  excess: F64,
  faded_rise: F64,
  faded_margin: F64,
) -> Breach? {
  var worst: Breach? = none
  _ = @search(load, from, view.end, (stretch, end_levels) => {
    margin = -(worst?.excess else excess)
    if @worst_breach_in_stretch(load, view, stretch, end_levels, margin) is some(worse)
        and (worse.excess > -faded_margin or not load.has_faded(@chain, worse.time, faded_rise)) {
      worst = worse
    }

    if load.has_faded(@chain, stretch.start, faded_rise) { some(stretch.start) } else { none }
  })

  worst
}

// The part that comes nearest to its limit, or goes furthest over, if it leaves less than `margin`.
fn Forecast.worst_breach_in_stretch(
  self,
  load: Load,
  view: View,
  stretch: Stretch,
  end_levels: [F64],
  margin: F64,
) -> Breach? {
  claim if result is none {
    every part in 0..@allowed_rises.size {
      @is_under_limit(load, view, stretch, end_levels, part, margin)
    }
  }

  var breach: Breach? = none, worst = -margin
  for part, allowed in @allowed_rises {
    invariant if breach is none {
      identical(worst, -margin) and every done in 0..part {
        @is_under_limit(load, view, stretch, end_levels, done, margin)
      }
    }

    (time, peak) = if @needs_waves(load) {
      @judged_wave(load, view, stretch, part).peak_over(allowed + worst) else continue
    } else {
      if @chain.rise_bound(stretch.levels, end_levels, part) - allowed <= worst { continue }
      @peak(stretch, part)
    }

    excess = peak - allowed
    if excess <= worst { continue }
    worst = excess
    breach = Breach { part, time, excess, safe_until: stretch.start, view }
  }

  breach
}

// When a part is at its hottest in a stretch, and its rise then, if there are no series.
fn Forecast.peak(self, stretch: Stretch, part: Size) -> (Duration, F64) {
  curve = @curve(stretch, part)
  time = curve.peak_time()
  (stretch.start + time, curve.at(time))
}

// The part that's first to go over its limit with no more load, and when. Every view errs on the
// hot side, so this goes by whichever errs least.
pub fn Forecast.first_overheat(self) -> (Size, Duration)? {
  now = @stretches[0].start
  obstacle = try @first_obstacle(Load.nothing(@chain, now), now, forever, 0.0)
  try obstacle.breaches.filter_map(breach => @first_crossing(breach)).max_by(((_, time)) => time)
}

fn Forecast.first_crossing(self, breach: Breach) -> (Size, Duration)? {
  Breach { safe_until: from, view, .. } = breach
  @search(Load.nothing(@chain, from), from, view.end, (stretch, _) => {
    var crossings = List<(Size, Duration)>()
    for part in 0..@allowed_rises.size {
      if @first_time_over_limit(view, stretch, part) is some(time) { crossings.push((part, time)) }
    }

    try crossings.min_by(((_, time)) => time)
  })
}

fn Forecast.first_time_over_limit(self, view: View, stretch: Stretch, part: Size) -> Duration? {
  allowed = @allowed_rises[part]
  wave = @wave(view, stretch, part)
  if wave.ripples.is_empty() {
    stretch.start + try wave.drift.first_time(rise => rise > allowed)
  } else {
    wave.first_time_over(allowed)
  }
}

// The first time from `from` onward at which a part's rise is at most `target`, with no more
// bursts, if there are no series.
pub fn Forecast.first_time_under(self, part: Size, target: F64, from: Duration) -> Duration? {
  @search(Load.nothing(@chain, from), from, forever, (stretch, _) => {
    stretch.start + try @curve(stretch, part).first_time(rise => rise <= target)
  })
}

// The exact total of the bursts that are running at a time.
spec fn granted_power(bursts: [Burst], time: Duration) -> Int {
  bursts.sum(burst => if burst.is_running(time) { exact(burst.watts) } else { 0 })
}

// Whether, at every moment from now on, the power is the idle power plus each burst that's running.
pub spec fn Forecast.counts(self, idle_watts: F64, bursts: [Burst], now: Duration) -> Bool {
  @stretches.size > 0
    and @stretches[0].start == now
    and @stretches.all(stretch => stretch.counts(idle_watts, bursts))
}

pub spec fn Forecast.counts_series(self, series: [Series]) -> Bool {
  identical(@timetable.series, series)
}

spec fn Stretch.counts(self, idle_watts: F64, bursts: [Burst]) -> Bool {
  every time: Duration {
    if @start <= time < @end {
      is_rounded(@watts, exact(idle_watts) + granted_power(bursts, time))
    }
  }
}

pub spec fn Forecast.has_limits_of(self, device: Device) -> Bool {
  @allowed_rises.size == device.parts.size and every index, part in device.parts {
    identical(@allowed_rises[index], part.limit - device.ambient)
  }
}

spec fn leads_to(stretches: [Stretch], end: Duration) -> Bool {
  every index, stretch in stretches {
    stretch.start < stretch.end
      and stretch.end == if index + 1 < stretches.size { stretches[index + 1].start } else { end }
  }
}

spec fn net_change(changes: [(Duration, F64)]) -> Int { changes.sum(change => exact(change.1)) }

spec fn net_change_by(changes: [(Duration, F64)], time: Duration) -> Int {
  changes.sum(change => if change.0 <= time { exact(change.1) } else { 0 })
}

proof fn net_change_so_far(changes: [(Duration, F64)], done: Int, time: Duration) {
  require 0 <= done <= changes.size
  require changes[..done].all(change => change.0 <= time),
    changes[done..].all(change => change.0 > time)

  claim net_change_by(changes, time) == net_change(changes[..done])
}
