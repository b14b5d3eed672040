// A hoist's motor, whose winding has no sensor and whose vents are half blocked. The tracker learns
// that from the housing's temperature, and then schedules some lifts.

import burst { Device, Part, Tracker, forever }

fn hoist_motor(housing_resistance: F64) -> Device {
  Device {
    parts: [
      Part { name: "winding", capacity: 40.0, resistance: 0.5, limit: 130.0 },
      Part { name: "stator", capacity: 200.0, resistance: 0.2, limit: 110.0 },
      Part { name: "housing", capacity: 400.0, resistance: housing_resistance, limit: 70.0 },
    ],
    ambient: 25.0,
  }
}

fn print_state(tracker: Tracker) {
  winding = tracker.temperature("winding").to_fixed(0)
  Console.print("  winding {winding} C, cooling {tracker.cooling_rate().to_fixed(2)} W/K")
  for (duration, label) in [(5s, "5 s"), (1m, "1 min"), (10m, "10 min"), (forever, "ever")] {
    Console.print("  up to {tracker.highest_power(duration).floor()} W for {label}")
  }
}

// Stands in for the hardware: `motor` is a second model that knows the true cooling, and the sensor
// reads its housing to the nearest degree.
fn run(edit tracker: Tracker, edit motor: Tracker, watts: F64, until: Duration) {
  motor.report_power(watts, until)
  tracker.report_power(watts, until)
  tracker.report_temperature("housing", motor.temperature("housing").round())
}

fn lift(edit tracker: Tracker, edit motor: Tracker, watts: F64, duration: Duration) {
  loop {
    match tracker.request(watts, duration) {
      :granted(id) => {
        run(edit tracker, edit motor, watts, tracker.now + duration)
        tracker.finish(id, ended: tracker.now)
        Console.print(
          "  granted, and the winding reached {motor.temperature("winding").to_fixed(0)} C"
        )
        return
      }
      :refused(refusal) => {
        fits_at = refusal.fits_at else {
          Console.print("  refused for the {refusal.part}'s sake, and no wait would help")
          return
        }

        // Whole seconds are easier to read, and with nothing else planned, a later start fits too.
        wait = (fits_at - tracker.now).round_up(1s)
        Console.print("  refused for the {refusal.part}'s sake, and would fit in {wait}")
        run(edit tracker, edit motor, 0.0, tracker.now + wait)
      }
    }
  }
}

fn main() {
  var tracker = Tracker(hoist_motor(0.8)), motor = Tracker(hoist_motor(1.2))
  Console.print("Cold, going by the data sheet:")
  print_state(tracker)

  for minute in 1..=30 { run(edit tracker, edit motor, 35.0, minute * 1m) }
  Console.print("After half an hour at 35 W:")
  print_state(tracker)

  for watts in [150.0, 150.0, 400.0] {
    Console.print("A lift of {watts} W for 20 s:")
    lift(edit tracker, edit motor, watts, 20s)
  }
}
