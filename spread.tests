import random

fn random_spread(seed: u64) -> Spread {
  var rng = random.new(seed)
  Spread { ways: List.filled_by(rng.between(1, 7), _ => List.filled_by(3, _ => rng.normal())) }
}

fn Spread.covariance(self, i: Size, j: Size) -> F64 { math.sum_of(@ways, way => way[i] * way[j]) }

test "compacting keeps every covariance" (seed: u64) {
  before = random_spread(seed)
  var after = copy before
  after.compact()
  expect after.ways.size <= 3
  for i in 0..3 {
    for j in 0..3 {
      expect after.covariance(i, j).is_near(before.covariance(i, j), 1e-12)
    }
  }
}

test "a measurement follows the textbook's Kalman update" (seed: u64) {
  before = random_spread(seed)
  var after = copy before
  corrections = after.measure(1, 2.5, 0.3)
  for i in 0..3 {
    gain = before.covariance(i, 1) / (before.variance(1) + 0.3)
    expect corrections[i].is_near(gain * 2.5, 1e-12)
    for j in 0..3 {
      expected = before.covariance(i, j) - gain * before.covariance(1, j)
      expect after.covariance(i, j).is_near(expected, 1e-12)
    }
  }
}
