// Goes through the forecast with one more load on top, and gives each part's rise on the way.

part of forecast

// A series' heat is in its timetable, and never in the levels.
fn Forecast.levels_with(self, load: Load, time: Duration) -> List<F64> {
  var levels = @levels_at(time)
  if load.booking is :burst(burst) {
    for k, added in levels_added(@chain, burst, time) { levels[k] += added }
  }

  levels
}

fn Forecast.end_levels(self, stretch: Stretch) -> List<F64> {
  @chain.levels_after(stretch.levels, stretch.watts, (stretch.end - stretch.start).float_seconds())
}

// Shows `look` each stretch between two times, with the levels at its end, until it returns an
// answer. The load has started by the first time. No stretch runs past the load's end, and a
// burst's power is added to each while it runs.
fn Forecast.walk<R: Owned>(
  self,
  load: Load,
  from: Duration,
  until: Duration,
  look: fn(Stretch, [F64]) -> R?,
) -> R? {
  require load.start() <= from <= until

  claim if result is none {
    any walk: Walk {
      @is_walk(walk, load, from, until) and walk.finds_nothing(look)
    }
  }

  var levels = @levels_with(load, from), index = @stretch_index(from), start = from
  spec var walk = Walk { steps: [] }
  while start < until {
    invariant load.start() <= start <= until
    invariant start == until
      or index < @stretches.size and @stretches[index].start <= start < @stretches[index].end
    invariant @is_walk(walk, load, from, start)
    invariant if walk.steps.last() is some(last) {
      identical(levels, last.end_levels)
    } else {
      identical(levels, @levels_with(load, from))
    }

    invariant walk.finds_nothing(look)

    planned = @stretches[index]
    var stretch = Stretch { start, end: min(planned.end, until), watts: planned.watts, levels }
    if start < load.end {
      stretch.end = min(stretch.end, load.end)
      if load.booking is :burst(burst) { stretch.watts += burst.watts }
    }

    levels = @end_levels(stretch)
    if look(stretch, levels) is some(answer) { return answer }
    prove @adds_load(stretch, load)
    spec walk = Walk { steps: walk.steps + [Step { stretch, end_levels: levels }] }
    start = stretch.end
    if start == planned.end { index += 1 }
  }

  none
}

fn Forecast.curve(self, stretch: Stretch, part: Size) -> Curve {
  @chain.curve(stretch.levels, stretch.watts, stretch.end - stretch.start, part)
}

// The span that a load is judged in at some time.
//
// Where periods are mixed, that runs from one cut, or start or end of a grant, to the next. The
// load's own end isn't one of those, or a longer load could fit where a shorter one doesn't.
fn Forecast.span_at(self, load: Load, time: Duration) -> Span {
  stretch = @stretches[@stretch_index(time)]
  (last_cut, next_cut) = @cuts.around(time)
  start = max(stretch.start, last_cut)
  var periods = @timetable.periods_at(time).map(period => some(period))
  added = load.period_after(start)
  if added is not none or periods.is_empty() { periods.push_unique(added) }
  if periods.size == 1 {
    return Span { start, end: @timetable.edge_after(time), periods }
  }

  Span { start, end: min(stretch.end, next_cut), periods }
}

// A part's rise over a stretch, with the series that are on record.
fn Forecast.wave(self, view: View, stretch: Stretch, part: Size) -> Wave {
  wave = Wave { start: stretch.start, drift: @curve(stretch, part) }
  if @timetable.is_empty() {
    wave
  } else {
    wave.plus(view.of(@timetable.wave(part, stretch.start)))
  }
}

// The rise that one more load is judged by. It's exact, unless periods are mixed.
fn Forecast.judged_wave(self, load: Load, view: View, stretch: Stretch, part: Size) -> Wave {
  wave = @wave(view, stretch, part)
  if load.booking is :burst(_) { return wave }
  wave.plus(load.timetable.wave(part, stretch.start).following(view.period))
}

// The two sides of the rise that a breach was judged by. Each lasts for as long as its own power
// keeps to one pattern.
pub data Sides { planned: Wave, added: Wave }

pub fn Forecast.sides(self, load: Load, breach: Breach) -> Sides {
  Breach { part, safe_until: start, view, .. } = breach
  whole = @stretches[@stretch_index(start)]
  end = min(whole.end, view.end)
  stretch = Stretch { start, end, watts: whole.watts, levels: @levels_at(start) }
  Sides {
    planned: @wave(view, stretch, part),
    added: load.wave(@chain, part, start).following(view.period),
  }
}
