import ./booking { Burst }
import ./ledger { Ledger }
import ./samples { job }

test "a grant that's closed or moved leaves cuts at its old start and end, until they pass" {
  var ledger = Ledger(parts: 1)
  _ = ledger.open(:series(job(1.0)))
  ids = [50s, 500s].map(start => ledger.open(:burst(Burst { watts: 1.0, start, duration: 10s })))
  expect ledger.cuts.times.is_empty()

  if each(true, false) { ledger.close(ids[0], now: 0s) } else { ledger.move(ids[0], 1h, now: 0s) }
  expect ledger.cuts.around(55s) == (50s, 60s)

  ledger.close(ids[1], now: 55s)
  expect ledger.cuts.times == [60s, 500s, 510s]
}

test "a grant leaves no cuts where no series runs" {
  var ledger = Ledger(parts: 1)
  id = ledger.open(:burst(Burst { watts: 1.0, start: 50s, duration: 10s }))
  ledger.close(id, now: 0s)
  expect ledger.cuts.around(55s) == (0s, forever)
}
