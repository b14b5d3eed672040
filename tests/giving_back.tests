// Finishing or canceling a grant never takes room away, or causes a warning.

import random
import ../burst { Burst, Series, Step, Tracker, endless, forever }
import ./schedules { burst_in_the_rests, periods_followed_in_turn }
import ../samples { block, block_pulses, granted, job, motor, random_chain, random_series, request }

test "finishing a series that has run keeps a predicted start" {
  var tracker = Tracker(motor())
  first = granted(request(edit tracker, job(70.0, 1)))
  _ = granted(request(edit tracker, Series { ..job(20.0), rest: 280s, start: 110s }))
  _ = granted(request(edit tracker, Series { ..job(130.0), start: 200s }))
  expect tracker.earliest_start(240.0, 10s, from: 2100s) == 2100s
  tracker.report_power(70.0, until: 20s)
  tracker.finish(first, ended: 20s)
  expect tracker.request(240.0, 10s, start: 2100s) is :granted(_)
}

test "a series that has long ended counts for nothing, on record or not" {
  var tracker = Tracker(motor())
  steps = [Step { watts: 1.0, duration: 1ms }]
  first = granted(tracker.request_series(steps, 9ms, 100))
  tracker.report_power(0.1, until: 1s)
  if each(true, false) { tracker.finish(first, ended: 1s) }
  tracker.report_power(0.0, until: 1h)
  _ = granted(tracker.request_series(steps, 9ms, endless))
  _ = granted(request(edit tracker, Series { ..job(200.0), start: 1h }))
  expect tracker.highest_power(5s, start: 10_860s).is_near(567.7, 0.05)
}

test "canceling a small series lowers no offer" {
  schedule = burst_in_the_rests(other_rest: each(1h, 1h + 1us))
  var tracker = schedule.tracker
  before = tracker.highest_power(5s, start: 60s)
  tracker.cancel(schedule.series)
  expect tracker.highest_power(5s, start: 60s) >= before >= 808.0
}

test "canceling a series raises no alarm where the others need two periods followed in turn" {
  schedule = periods_followed_in_turn()
  var tracker = schedule.tracker
  tracker.cancel(schedule.series)
  expect tracker.next_overheat() is none
  tracker.cancel(schedule.burst)
  expect tracker.request(236.0, 10s, start: 4000s) is :granted(_)
}

// The burst needs the longest period to be followed, so the two that take turns share a top.
test "finishing a series just after its turn doesn't put its heat on top of the other's" {
  var tracker = Tracker(block())
  _ = granted(request(edit tracker, block_pulses(900s, period: 1000s, start: 0s)))
  _ = granted(request(edit tracker, block_pulses(210s, period: 400s, start: 0s)))
  turn = granted(request(edit tracker, block_pulses(10s, period: 400s, start: 0s)))
  tracker.report_power(0.0, until: 10s)
  tracker.report_power(158.0, until: 20s)
  before = tracker.highest_power(10s)
  tracker.finish(turn, ended: 20s)
  expect tracker.highest_power(10s) >= before > 200.0
}

// A device with series of up to three periods, some of which take turns, and bursts among them.
type Shop { tracker: Tracker, periods: List<Duration>, rng: random.Rng }

fn Shop.new(seed: u64) -> Shop {
  var rng = random.new(seed), device = random_chain(edit rng, rng.between(1, 3)), to_ambient = 0.0
  for edit part in reverse device.parts {
    to_ambient += part.resistance
    part.limit = 25.0 + 20.0 * to_ambient * (1.0 + rng.float())
  }

  periods = List.filled_by(rng.between(2, 3), _ => Int(F64(100.0).pow(rng.float()) * 20.0) * 1s)
  Shop { tracker: Tracker(device), periods, rng }
}

fn Shop.any_period(edit self) -> Duration { @periods[@rng.below(@periods.size)] }

fn Shop.any_start(edit self) -> Duration {
  @tracker.now + @any_period() * @rng.below(3) * @rng.below(200) / 100
}

// The most that's offered, unless that's nothing.
fn Shop.offered_burst(edit self) -> Burst? {
  (start, duration) = (@any_start(), @any_period() * @rng.between(1, 50) / 100)
  watts = @tracker.highest_power(duration, start)
  if watts > 0.0 { Burst { watts, start, duration } } else { none }
}

fn Shop.offered_series(edit self) -> Series? {
  period = @any_period()
  var unit = random_series(edit @rng, period, most_watts: 100.0)
  unit.start = @any_start()
  if @rng.chance(0.5) { unit.repeats = endless }
  factor = @tracker.highest_factor(unit.steps, unit.rest, unit.repeats, unit.start)
  if factor > 0.0 { unit.scaled(factor) } else { none }
}

// Takes up a share of an offer.
fn Shop.book(edit self, share: F64) {
  was_safe = @tracker.next_overheat() is none
  if @rng.chance(0.3) {
    burst = @offered_burst() else return
    _ = granted(@tracker.request(share * burst.watts, burst.duration, burst.start))
  } else {
    series = @offered_series() else return
    _ = granted(request(edit @tracker, series.scaled(share)))
  }

  expect @tracker.next_overheat() is none or not was_safe
}

// Gives each grant back on a copy, and asks there for all that was offered before.
fn Shop.expect_room_to_be_kept(edit self) {
  (burst, series) = (@offered_burst(), @offered_series())
  warning = @tracker.next_overheat()?.time else forever
  for grant in @tracker.grants() {
    var after = copy @tracker
    if grant.burst.start <= after.now {
      after.finish(grant.id, ended: after.now)
    } else {
      after.cancel(grant.id)
    }

    expect (after.next_overheat()?.time else forever) >= warning - 1us
    if series is some(offer) {
      var trial = copy after
      expect request(edit trial, offer) is :granted(_)
    }

    if burst is some(offer) {
      if grant.burst.end() <= after.now {
        expect after.highest_power(offer.duration, offer.start) == offer.watts
      }

      expect after.request(offer.watts, offer.duration, offer.start) is :granted(_)
    }
  }
}

// This looks at the harm, and knows nothing of which period is followed.
fn run_shop(seed: u64) {
  var shop = Shop(seed)
  for _ in 0..5 { shop.book(share: 0.1 + 0.6 * shop.rng.float()) }
  for _ in 0..2 {
    elapsed = shop.any_period() * shop.rng.below(400) / 100
    shop.tracker.report_power(15.0 * shop.rng.float(), until: shop.tracker.now + elapsed)
    shop.expect_room_to_be_kept()
    shop.book(share: 1.0)
    shop.expect_room_to_be_kept()
    grant = shop.rng.choice(shop.tracker.grants()) else panic("some offers were taken up")
    shop.tracker.cancel(grant.id)
  }
}

test "whatever would be granted still is once any grant is given back" (seed: u64) {
  set_time_limit(120s)
  run_shop(seed)
}

test "a series that joins others of its period raises no alarm in a short span" { run_shop(127) }
