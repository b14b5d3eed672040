import ./problem { forever }
import ./samples { job }
import ./series { endless }

test "a burst is scaled and stretched from the same start" {
  booking = Booking.burst(Burst { watts: 2.0, start: 5s, duration: forever })
  expect booking.scaled(3.0).lasting(10s) == :burst(Burst { watts: 6.0, start: 5s, duration: 10s })
}

test "a series lasts for each repeat that begins within a duration" {
  (duration, repeats) = each((1us, 1), (120s, 1), (120s + 1us, 2), (forever, endless))
  expect Booking.series(job(2.0, 7)).scaled(3.0).lasting(duration) == :series(job(6.0, repeats))
}
