type Step = open(u8) | close(u8)

test "a ledger agrees with a plain list" (steps: List<Step>) {
  var ledger = Ledger(), model = List<Grant>(), ids = List<GrantId>()
  for step in steps {
    match step {
      :open(watts) => {
        burst = Burst { watts: F64(watts), start: 0s, duration: 1s }
        id = ledger.open(burst)
        expect not ids.has(id)
        ids.push(id)
        model.push(Grant { id, burst })
      }
      :close(pick) => {
        if ids.is_empty() { continue }
        id = ids[Int(pick) % ids.size]
        if model.any(grant => grant.id == id) {
          ledger.close(id)
          model.retain(grant => grant.id != id)
        } else {
          expect ledger.close(id) fails :not_on_record
        }
      }
    }

    expect ledger.grants() == model
  }
}
