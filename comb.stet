// The starts that a search has ruled out. Beside a series, those repeat with its period.

import ./problem { forever }

// Rules out each time from `from` to `until` that's at most `width` into a period.
pub data Comb { from: Duration, until: Duration, period: Duration, width: Duration }
  where period > 0s and width >= 0s

pub fn Comb.solid(from: Duration, until: Duration) -> Comb {
  Comb { from, until, period: forever, width: forever }
}

fn Comb.phase(self, time: Duration) -> Duration { (time - @from).micros() % @period.micros() * 1us }

fn Comb.covers(self, time: Duration) -> Bool { @from <= time <= @until and @phase(time) <= @width }

// The time just after the tooth that covers a time.
fn Comb.past_tooth(self, time: Duration) -> Duration {
  min(time + (@width - @phase(time)), @until) + 1us
}

// Combs of two periods can each keep covering the other's gaps for years. So that every call is
// prompt, a search stops looking for a gap that they share after this many changes of period.
const max_switches = 200_000

pub type Combs { combs: List<Comb>, switches_left: Int }

pub fn Combs.new(switches: Int = max_switches) -> Combs {
  Combs { combs: [], switches_left: switches }
}

pub fn Combs.add(edit self, comb: Comb) { @combs.push(comb) }

pub fn Combs.covers(self, time: Duration) -> Bool { @combs.any(comb => comb.covers(time)) }

// The first time from `from` onward that no comb covers, or forever. The combs that have ended by
// then are dropped, so `from` mustn't go back from one call to the next.
//
// It hops from tooth to tooth. Once combs of one period have covered a whole period, they cover
// every later one too, until the first of them ends, so it leaps to there.
pub fn Combs.first_gap(edit self, from: Duration) -> Duration {
  var time = from, period = forever, lap_start = from, lap_holds_until = from
  while time < forever {
    comb = @best_at(time, period) else break
    if comb.period != period {
      if @switches_left == 0 and lap_holds_until > time {
        time = min(lap_holds_until, comb.until) + 1us
        lap_holds_until = time
        continue
      }

      if @switches_left > 0 { @switches_left -= 1 }
      period = comb.period
      lap_start = time
    }

    lap_holds_until = if time == lap_start { comb.until } else { min(lap_holds_until, comb.until) }
    time = comb.past_tooth(time)
    if time - lap_start >= period {
      time = max(time, lap_holds_until + 1us)
      lap_start = time
    }
  }

  @combs.retain(comb => comb.until >= time)
  time
}

// Of the combs that cover a time, it's best to keep to one period, and then to last the longest.
fn Combs.best_at(self, time: Duration, period: Duration) -> Comb? {
  try @combs.filter(comb => comb.covers(time)).max_by(comb => (comb.period == period, comb.until))
}
