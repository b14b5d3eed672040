fn move() -> Series {
  steps = [Step { watts: 60.0, duration: 6s }, Step { watts: 250.0, duration: 2s }]
  Series { steps, rest: 12s, repeats: 3, start: 5s }
}

test "a series ends with its last step, before its last rest" {
  expect move().period() == 20s and move().duration() == 60s and move().end() == 53s
}

test "a series that's too long for the clock has no end" {
  expect Series { ..move(), repeats: each(endless, 1 << 40) }.end() == forever
  expect Series { ..move(), rest: forever }.end() == forever
  expect Series { ..move(), rest: forever / 4, start: forever / 4 }.end() == forever
}

test "scaling changes only the powers" {
  expect move().scaled(2.0).peak_watts() == 500.0
  expect move().scaled(2.0).scaled(0.5) == move()
}

test "a step may be 0 W, and the rest 0 s" {
  Series { ..move(), steps: move().steps + [Step { watts: 0.0, duration: 1s }], rest: 0s }.check(5s)
}

test "a series that makes no sense fails" {
  expect Series { ..move(), steps: [] }.check(0s) fails :out_of_range("series' power")
  expect move().scaled(0.0).check(0s) fails :out_of_range("series' power")
  expect move().scaled(each(-1.0, F64.nan(), 1e10)).check(0s) fails :out_of_range("power")
  expect Series { ..move(), rest: -1us }.check(0s) fails :out_of_range("rest")
  expect Series { ..move(), repeats: each(0, -1) }.check(0s) fails :out_of_range("count of repeats")
  expect move().check(6s) fails :in_the_past
}
