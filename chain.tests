import random
import ./reference { Plant }

test "one store follows the textbook's exponential" {
  chain = Chain([50.0], [2.0])
  expect chain.modes[0].rate.is_near(0.01, 1e-15)
  expect chain.rises_after([0.0], 10.0, 100.0)[0].is_near(20.0 * (1.0 - F64(-1.0).exp()), 1e-12)
  expect chain.rises_after([8.0], 0.0, 200.0)[0].is_near(8.0 * F64(-2.0).exp(), 1e-12)
}

test "a chain agrees with a plain simulation" (seed: u64) {
  var rng = random.new(seed)
  size = rng.between(1, 6)
  var plant = Plant {
    capacities: List.filled_by(size, _ => 1.0 + 20.0 * rng.float()),
    resistances: List.filled_by(size, _ => 0.5 + 2.0 * rng.float()),
    rises: List.filled_by(size, _ => 80.0 * rng.float() - 20.0),
  }

  watts = 100.0 * rng.float()
  rises = Chain(plant.capacities, plant.resistances).rises_after(plant.rises, watts, 5.0)
  plant.run(watts, 5.0, 250)
  for store, rise in rises { expect rise.is_near(plant.rises[store], 1e-6) }
}

test "sizes that are far apart don't spoil the modes" (seed: u64) {
  var rng = random.new(seed)
  size = rng.between(1, 12)
  capacities = List.filled_by(size, _ => F64(10.0).pow(9.0 * rng.float() - 4.0))
  resistances = List.filled_by(size, _ => F64(10.0).pow(5.0 * rng.float() - 3.0))
  expect Chain(capacities, resistances).is_accurate()
}

test "a microsecond of great power puts its heat in the first store" {
  rises = Chain([2.0, 5000.0], [1.0, 1.0]).rises_after([0.0, 0.0], 1e8, 1e-6)
  expect rises[0].is_near(50.0 * (1.0 - 0.25e-6), 1e-9) and rises[1].is_near(0.0, 1e-8)
}

test "sizes that overflow are noticed" {
  expect not Chain([1e-300, 1.0], [1e-300, 1.0]).is_accurate()
  expect not Chain([1e300], [1e300]).is_accurate()
}
