// What it means for a search to have looked at all of a forecast. This file is only for claims.

part of forecast

// The stretches that a search has looked at.
spec data Walk { steps: List<Step> }

spec data Step { stretch: Stretch, end_levels: List<F64> }

// A time that one walk covers, and the view that it takes.
spec data Leg { view: View, from: Duration, until: Duration }

// Whether, with one more load, every part stays `margin` under its limit from a time to forever.
pub spec fn Forecast.stays_under_limits(self, load: Load, from: Duration, margin: F64) -> Bool {
  every moment: Duration {
    if from <= moment < forever { @is_checked_at(load, moment, margin) }
  }
}

spec fn Forecast.is_checked_at(self, load: Load, moment: Duration, margin: F64) -> Bool {
  any leg: Leg {
    leg.from <= moment < leg.until and @walks_under_limits(load, leg, margin)
  }
}

spec fn Forecast.walks_under_limits(self, load: Load, leg: Leg, margin: F64) -> Bool {
  opaque
  any walk: Walk {
    @is_walk(walk, load, leg.from, leg.until) and walk.steps.all(step => {
      every part in 0..@allowed_rises.size {
        @is_under_limit(load, leg.view, step.stretch, step.end_levels, part, margin)
      }
    })
  }
}

// A walk leaves no gap in time, and each of its steps starts with the heat that the last one left.
spec fn Forecast.is_walk(self, walk: Walk, load: Load, from: Duration, until: Duration) -> Bool {
  (if walk.steps.last() is some(last) { last.stretch.end == until } else { from == until })
    and every index, step in walk.steps {
      @is_step(step, load)
        and if index == 0 {
          @levels_with(load, from) returns _ and step.starts_at(from, @levels_with(load, from))
        } else {
          step.starts_at(walk.steps[index - 1].stretch.end, walk.steps[index - 1].end_levels)
        }
    }
}

spec fn Step.starts_at(self, time: Duration, levels: [F64]) -> Bool {
  @stretch.start == time and identical(@stretch.levels, levels)
}

spec fn Forecast.is_step(self, step: Step, load: Load) -> Bool {
  @adds_load(step.stretch, load)
    and @end_levels(step.stretch) returns _
    and identical(step.end_levels, @end_levels(step.stretch))
}

// Whether a stretch's power is the planned power, plus a burst's at just the moments that it
// runs.
spec fn Forecast.adds_load(self, stretch: Stretch, load: Load) -> Bool {
  opaque
  any planned in @stretches {
    planned.start <= stretch.start < stretch.end <= planned.end and every time: Duration {
      if stretch.start <= time < stretch.end {
        identical(
          stretch.watts,
          if load.booking is :burst(burst) and burst.is_running(time) {
            planned.watts + burst.watts
          } else {
            planned.watts
          },
        )
      }
    }
  }
}

// That the bound is a bound, and that the peak is the highest point, is only tested.
spec fn Forecast.is_under_limit(
  self,
  load: Load,
  view: View,
  stretch: Stretch,
  end_levels: [F64],
  part: Size,
  margin: F64,
) -> Bool {
  allowed = @allowed_rises.get(part) else return false
  if @needs_waves(load) {
    return @judged_wave(load, view, stretch, part) returns _
      and @judged_wave(load, view, stretch, part).peak_over(allowed + -margin) returns _
      and (@judged_wave(load, view, stretch, part).peak_over(allowed + -margin)
          is not some((_, peak))
        or peak - allowed <= -margin)
  }

  @chain.rise_bound(stretch.levels, end_levels, part) returns _
      and @chain.rise_bound(stretch.levels, end_levels, part) - allowed <= -margin
    or @peak(stretch, part) returns _ and @peak(stretch, part).1 - allowed <= -margin
}

spec fn Walk.finds_nothing<R: Owned>(self, look: fn(Stretch, [F64]) -> R?) -> Bool {
  @steps.all(step => {
    has_no_answer(look, step.stretch, step.end_levels) returns _
      and has_no_answer(look, step.stretch, step.end_levels)
  })
}

// To a proof, an optional result is also none if its call panics. A Bool keeps the two apart.
fn has_no_answer<R: Owned>(
  look: fn(Stretch, [F64]) -> R?,
  stretch: Stretch,
  levels: [F64],
) -> Bool {
  look(stretch, levels) is none
}
