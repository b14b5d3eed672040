// Rules out the first `width` of each period, from a start on.
fn found(period: Duration, width: Duration, from: Duration = 0s) -> (View, Comb) {
  (View { start: 0s, end: 1h, period }, Comb { from, until: 1h - 1us, period, width: width - 1us })
}

test "a span only rules out the starts that every view of it does" {
  var ruled_out = RuledOut()
  ruled_out.add([found(10s, width: 6s), found(7s, width: 4s)])
  expect ruled_out.first_gap(0s) == 4s
  expect ruled_out.first_gap(7s) == 7s
}

test "once every view has ruled out a whole period, the search leaps to the span's end" {
  var ruled_out = RuledOut(), start = 0s
  for _ in 0..3 {
    ruled_out.add([found(10s, width: 6s, from: start), found(7s, width: 4s, from: start)])
    start = ruled_out.first_gap(start)
  }

  expect start == 1h
}

test "a search that's out of tries keeps to one view" {
  var ruled_out = RuledOut(idle_tries: 0)
  ruled_out.add([found(10s, width: 6s), found(7s, width: 4s)])
  expect ruled_out.first_gap(7s) == 11s
}
