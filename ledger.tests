type Step = open(u8) | move(u8, u8) | close(u8)

test "a ledger agrees with a plain list" (steps: List<Step>) {
  var ledger = Ledger(parts: 1), model = List<Entry>(), ids = List<GrantId>()
  for step in steps {
    match step {
      :open(watts) => {
        booking = Booking.burst(Burst { watts: F64(watts), start: 0s, duration: 1s })
        id = ledger.open(booking)
        expect not ids.has(id)
        ids.push(id)
        model.push(Entry { id, booking })
      }
      :move(pick, seconds) => {
        if model.is_empty() { continue }
        edit entry = model[Int(pick) % model.size]
        start = Int(seconds) * 1s
        ledger.move(entry.id, start, now: 0s)
        entry.booking = :burst(Burst { ..entry.booking.outline(), start })
      }
      :close(pick) => {
        if ids.is_empty() { continue }
        id = ids[Int(pick) % ids.size]
        if model.any(entry => entry.id == id) {
          ledger.close(id, now: 0s)
          model.retain(entry => entry.id != id)
        } else {
          expect ledger.close(id, now: 0s) fails :not_on_record
        }
      }
    }

    expect ledger.entries() == model
  }
}
