// The uncertainty of several quantities, as a list of independent ways in which they may be wrong.
// Each way says how far every quantity moves for one standard deviation of it.
//
// This is the square root of a Kalman filter's covariance matrix. Kept like this, a variance is a
// sum of squares, so rounding can never make it negative.

import math
import ./rotation { rotate }

pub data Spread { ways: List<List<F64>> }

pub fn Spread.variance(self, quantity: Size) -> F64 {
  math.sum_of(@ways, way => way[quantity] * way[quantity])
}

// Rewrites the same uncertainty with no more ways than there are quantities.
pub fn Spread.compact(edit self) {
  quantities = @ways[0].size
  for quantity in 0..min(quantities, @ways.size) { gather(edit @ways[quantity..], quantity) }
  @ways.truncate(quantities)
}

// Takes in a measurement of one quantity that was `surprise` above its estimate, and returns what
// to add to each estimate.
pub fn Spread.measure(edit self, quantity: Size, surprise: F64, sensor_variance: F64) -> List<F64> {
  gather(edit @ways, quantity)
  edit way = @ways[0]
  deviation = way[quantity]
  total_variance = deviation * deviation + sensor_variance
  corrections = way.map(move => move * deviation / total_variance * surprise)
  for edit move in way { move *= (sensor_variance / total_variance).sqrt() }
  corrections
}

// Rotates the ways until only the first one moves the quantity. That leaves every variance and
// covariance as it was.
fn gather(edit ways: [List<F64>], quantity: Size) {
  for other in 1..ways.size {
    if ways[other][quantity] == 0.0 { continue }
    ways.edit_two(0, other, (edit a, edit b) => {
      length = a[quantity].hypot(b[quantity])
      rotate(edit a, edit b, a[quantity] / length, -b[quantity] / length)
    })
  }
}
