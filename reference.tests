// A plain simulation of a chain of heat stores, for the tests to compare with. It takes small
// Runge-Kutta steps of the heat balance, and shares no code with the package.

pub data Plant { capacities: List<F64>, resistances: List<F64>, rises: List<F64> }

fn Plant.slopes(self, rises: [F64], watts: F64) -> List<F64> {
  var slopes = List<F64>(), inflow = watts
  for store, rise in rises {
    next = if store + 1 < rises.size { rises[store + 1] } else { 0.0 }
    outflow = (rise - next) / @resistances[store]
    slopes.push((inflow - outflow) / @capacities[store])
    inflow = outflow
  }

  slopes
}

fn moved(rises: [F64], slopes: [F64], seconds: F64) -> List<F64> {
  List.filled_by(rises.size, store => rises[store] + slopes[store] * seconds)
}

pub fn Plant.step(edit self, watts: F64, seconds: F64) {
  a = @slopes(@rises, watts)
  b = @slopes(moved(@rises, a, seconds / 2.0), watts)
  c = @slopes(moved(@rises, b, seconds / 2.0), watts)
  d = @slopes(moved(@rises, c, seconds), watts)
  for i, edit rise in @rises {
    rise += (a[i] + 2.0 * b[i] + 2.0 * c[i] + d[i]) * seconds / 6.0
  }
}

pub fn Plant.run(edit self, watts: F64, seconds: F64, steps: Int) {
  for _ in 0..steps { @step(watts, seconds / F64(steps)) }
}

// Once every store is cooling, or every one is warming, a constant power keeps them all going that
// way, so none has a peak ahead of it.
pub fn Plant.is_past_its_peaks(self, watts: F64) -> Bool {
  slopes = @slopes(@rises, watts)
  slopes.all(slope => slope <= 1e-9) or slopes.all(slope => slope >= -1e-9)
}
