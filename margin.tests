import ./booking { Burst }
import ./device { Device }
import ./samples { motor }

fn cold_forecast(device: Device) -> Forecast {
  Forecast(device, device.chain(1.25), [0.0, 0.0, 0.0], 0s, [])
}

// A burst warms the winding at once, and the housing some minutes later.
test "a refusal names a part that goes over, before one that only comes too near" {
  burst = Burst { watts: 300.0, start: 0s, duration: 20s }
  var device = motor()
  chain = cold_forecast(device).chain
  device.parts[0].limit = 25.0 + rise_added(chain, burst, 0, 20s) + 1.02e-6
  expect overheated_part(cold_forecast(device), Load(chain, :burst(burst))) == 0

  device.parts[2].limit = 30.0
  expect overheated_part(cold_forecast(device), Load(chain, :burst(burst))) == 2
}
