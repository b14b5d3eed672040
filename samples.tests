// Devices and helpers that several test files use.

import ./burst { Answer, Device, GrantId, Part }

// A single store, whose answers can be worked out by hand. Its time constant is 100 s, and it can
// give off 40 W for ever.
pub fn block() -> Device {
  Device {
    parts: [Part { name: "block", capacity: 50.0, resistance: 2.0, limit: 100.0 }],
    ambient: 20.0,
  }
}

pub fn motor() -> Device {
  Device {
    parts: [
      Part { name: "winding", capacity: 40.0, resistance: 0.5, limit: 130.0 },
      Part { name: "stator", capacity: 200.0, resistance: 0.2, limit: 110.0 },
      Part { name: "housing", capacity: 400.0, resistance: 0.8, limit: 70.0 },
    ],
    ambient: 25.0,
  }
}

pub fn granted(answer: Answer) -> GrantId {
  :granted(id) = answer else panic("the burst was refused")
  id
}
