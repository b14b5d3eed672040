import random

fn combs_of(list: [Comb], switches: Int = max_switches) -> Combs {
  var combs = Combs(switches)
  for comb in list { combs.add(comb) }
  combs
}

fn random_comb(edit rng: random.Rng) -> Comb {
  from = rng.below(10) * 1us
  until = from + rng.below(300) * 1us
  if rng.chance(0.1) { return Comb.solid(from, until) }
  Comb { from, until, period: rng.between(10, 12) * 1us, width: rng.below(11) * 1us }
}

test "the first gap is the one that trying each microsecond finds" (seed: u64) {
  var rng = random.new(seed)
  list = List.filled_by(rng.below(8), _ => random_comb(edit rng))
  var gap = 10us
  while list.any(comb => comb.covers(gap)) { gap += 1us }

  var combs = combs_of(list)
  expect combs.first_gap(10us) == gap

  // A search that has run out of switches may pass a gap, but it still stops at one.
  var hurried = combs_of(list, switches: rng.below(3))
  later = hurried.first_gap(10us)
  expect later >= gap and not list.any(comb => comb.covers(later))
}

test "combs that cover a period between them are passed in one leap" {
  early = Comb { from: 0s, until: forever, period: 10us, width: 4us }
  until = each(1_000_000h + 9us, forever)
  var combs = combs_of([early, Comb { ..early, from: 5us, until }])
  expect combs.first_gap(0s) == min(until + 6us, forever)
}

test "two periods that never share a gap don't hold up the search" {
  fast = Comb { from: 0s, until: forever, period: 10us, width: 4us }
  var combs = combs_of([
    fast,
    Comb { ..fast, from: 5us, period: 20us },
    Comb { ..fast, from: 15us, period: 20us },
  ])
  expect combs.first_gap(0s) == forever
}
