// The starts that a search has ruled out. Where periods are mixed, a span only rules out those that
// every view of it does.

import ./comb { Comb, Combs }
import ./span { View }

// Two spans can each keep ruling out the starts that the other's views leave open. So that every
// call is prompt, a search keeps to one view of each once this many tries have shown nothing new.
const max_idle_tries = 1000

pub type RuledOut { combs: Combs, by_view: Map<View, Combs>, idle_tries_left: Int }

pub fn RuledOut.new(idle_tries: Int = max_idle_tries) -> RuledOut {
  RuledOut { combs: Combs(), by_view: Map(), idle_tries_left: idle_tries }
}

// Takes what one try rules out in each view of a span.
pub fn RuledOut.add(edit self, found: [(View, Comb)]) {
  if found is [(_, comb)] { return @combs.add(comb) }

  start = found[0].1.from
  var gaps = List<(Duration, Comb)>(), is_idle = true
  for (view, comb) in found {
    edit known = @by_view.get_or_insert_by(view, () => Combs())
    if not known.covers(start) {
      is_idle = false
      known.add(comb)
    }

    gap = known.first_gap(start)
    known.add(Comb.solid(start, gap - 1us))
    gaps.push((gap, comb))
  }

  if is_idle and @idle_tries_left > 0 { @idle_tries_left -= 1 }

  // Until a second view has a gap, the first one decides alone.
  gaps.sort_by(((gap, _)) => gap)
  (gap, comb) = gaps[0]
  until = if @idle_tries_left > 0 { min(comb.until, gaps[1].0 - 1us) } else { comb.until }
  @combs.add(Comb.solid(start, gap - 1us))
  @combs.add(Comb { ..comb, until })
}

// The first start from `from` onward that isn't known to be ruled out, or forever.
pub fn RuledOut.first_gap(edit self, from: Duration) -> Duration { @combs.first_gap(from) }
