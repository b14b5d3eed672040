// Searches a forecast for the most that could be granted. margin.stet says what an offer leaves.

import ./booking { Booking, Burst }
import ./chain { Chain }
import ./comb { Comb }
import ./curve { first_passing }
import ./forecast { Forecast, Sides }
import ./load { Load, rise_added }
import ./margin {
  Room, Slack, factor_to_avoid, obstacle_to_offer, unnoticed_delay, worst_obstacle_to_offer,
}
import ./obstacle { Breach }
import ./problem { forever, last_time, max_temperature, max_watts }
import ./ruled_out { RuledOut }
import ./series { Series }

// The most that a booking's power could be multiplied by for it to fit, if it lasted for a duration
// in place of its own. It's 0 if there's no room.
//
// The true answer never grows with the duration, but where it's flat, solve_factor's last digits
// could. So we reach every duration by the same bisection, and keep each answer on the way between
// those that were found for a longer duration and a shorter one. That's safe, because a power that
// fits for longer also fits here, and so does one that's lower than what was solved for.
pub fn highest_factor(forecast: Forecast, booking: Booking, duration: Duration) -> F64 {
  require duration > 0s

  claim 0.0 <= result
  claim if booking is :burst(burst) and burst.watts == 1.0 { result <= 1e12 }

  descend(forecast, booking, duration, widest_bracket(forecast, booking))
}

// Two durations, and the answers for them.
data Bracket { shorter: Duration, most: F64, longer: Duration, least: F64 }

fn widest_bracket(forecast: Forecast, booking: Booking) -> Bracket {
  most = within(factor_ceiling(forecast.chain, booking), 0.0, F64.max_value())
  least = within(solve_factor(forecast, booking, forever, most), 0.0, most)
  Bracket { shorter: 0s, most, longer: forever, least }
}

// No higher factor could be granted.
fn factor_ceiling(chain: Chain, booking: Booking) -> F64 {
  claim if booking is :burst(burst) and burst.watts == 1.0 { result <= 1e12 }

  series = match booking {
    :burst(burst) => return max_watts / burst.watts
    :series(series) => series
  }

  // This is a little low, so that rounding can't take a step over the most that may be asked for.
  var highest = max_watts / series.peak_watts() * (1.0 - 4.0 * F64.epsilon())

  // A ripple's rounding grows with its largest step. So stop where one step would overheat any
  // device, and the rounding stays far below the margins.
  cold = chain.modes.map(_ => 0.0)
  for step in series.steps {
    rise = chain.rises_after(cold, step.watts, step.duration.float_seconds())[0]
    if rise > 0.0 { highest = min(highest, 2.0 * max_temperature / rise) }
  }

  highest
}

fn descend(forecast: Forecast, booking: Booking, duration: Duration, bracket: Bracket) -> F64 {
  require 0s <= bracket.shorter < duration <= bracket.longer, bracket.least <= bracket.most
  decreases (bracket.longer - bracket.shorter).micros()

  claim bracket.least <= result <= bracket.most

  if duration == bracket.longer { return bracket.least }
  middle = bracket.shorter + (bracket.longer - bracket.shorter) / 2
  factor =
    within(solve_factor(forecast, booking, middle, bracket.most), bracket.least, bracket.most)
  if duration <= middle {
    descend(forecast, booking, duration, Bracket { ..bracket, longer: middle, least: factor })
  } else {
    descend(forecast, booking, duration, Bracket { ..bracket, shorter: middle, most: factor })
  }
}

// Unlike clamp, this never returns a NaN.
fn within(factor: F64, least: F64, most: F64) -> F64 {
  if factor > most { most } else if factor > least { factor } else { least }
}

// Starts at the `most` factor, and at each breach lowers it to what would just avoid that. This is
// Newton's method on the peak temperature, so it takes few steps.
fn solve_factor(forecast: Forecast, booking: Booking, duration: Duration, most: F64) -> F64 {
  var factor = most, from: Duration? = none
  loop {
    load = Load(forecast.chain, booking.scaled(factor).lasting(duration))
    obstacle = obstacle_to_offer(forecast, load, from else load.start(), :ample) else return factor
    lower = obstacle.breaches
        .filter_map(breach => factor_to_avoid(forecast, load, factor, breach))
        .max()
      else return 0.0
    if not 0.0 <= lower < factor { panic("rounding is smaller than the margins") }
    factor = lower
    from = obstacle.safe_until()
  }
}

// The longest that a booking could last and fit, which may be 0s or forever. For a series, it's a
// whole number of periods.
pub fn longest_duration(forecast: Forecast, booking: Booking) -> Duration {
  if can_offer(forecast, booking.lasting(forever)) { return forever }
  first_passing(0s, forever, duration => not can_offer(forecast, booking.lasting(duration))) - 1us
}

// The shortest rest with which a series fits, whatever rest it has now.
//
// A longer rest can be worse, as when it runs into another grant, so this works up from 0s by
// doubling, and only bisects the last gap. It also tries each rest that would match the period of
// a series on record, since the two may take turns with just that one.
pub fn shortest_rest(forecast: Forecast, series: Series) -> Duration? {
  busy = Series { ..series, rest: 0s }.period()

  // Any longer, and the second repeat would fit only by never coming.
  longest = max(last_time - series.start - busy, 0s)
  doubling = List.filled_by(60, power => min((1 << power) * 1us, longest))
  matching = forecast.periods().map(period => period - busy).filter(rest => 0s <= rest <= longest)
  rests = (doubling + matching + [0s]).sorted()

  index = try rests.find_where(rest => fits_with_rest(forecast, series, rest))
  if index == 0 { return 0s }
  first_passing(rests[index - 1], rests[index], rest => fits_with_rest(forecast, series, rest))
}

fn fits_with_rest(forecast: Forecast, series: Series, rest: Duration) -> Bool {
  can_offer(forecast, :series(Series { ..series, rest }))
}

// The earliest start, from the booking's own onward, at which it fits.
pub fn earliest_start(forecast: Forecast, booking: Booking) -> Duration? {
  first = try fit_within(forecast, booking, last_time, :thin)
  if first == booking.start() { return first }

  // Each power report until then rounds the temperatures, so more slack is better.
  latest = min(first + unnoticed_delay(first - booking.start()), last_time)
  fit_within(forecast, booking.starting_at(first), latest, :ample) else first
}

fn fit_within(forecast: Forecast, booking: Booking, latest: Duration, slack: Slack) -> Duration? {
  if booking is :burst(burst) and not forecast.has_series() {
    first_fit(forecast, burst, latest, slack)
  } else {
    first_fit_with_series(forecast, booking, latest, slack)
  }
}

// A burst may fit in a gap between grants and not just after it, so this can't be a bisection.
// Instead, each breach rules out a run of starts, and the search skips to the end of that run.
fn first_fit(forecast: Forecast, asked: Burst, latest: Duration, slack: Slack) -> Duration? {
  var burst = asked
  while burst.start <= latest {
    load = Load(forecast.chain, :burst(burst))
    obstacle = obstacle_to_offer(forecast, load, burst.start, slack) else return burst.start
    breach = obstacle.breaches[0]  // With no series, there's only one view.
    room = Room(forecast, load, breach, slack)
    cool_enough = try start_when_cooler(forecast, burst, breach, room)
    burst.start = max(cool_enough, start_clear_of(forecast, burst, breach, room))
  }

  none
}

// Wherever the burst starts, it adds the same rise the same while after its start. So it can't fit
// until the part will be cool enough to take that rise.
fn start_when_cooler(forecast: Forecast, burst: Burst, breach: Breach, room: Room) -> Duration? {
  target = forecast.allowed_rises[breach.part] - room.start_margin() - room.added
  cool_time = try forecast.first_time_under(breach.part, target, breach.time)
  burst.start + (cool_time - breach.time)
}

// The breach may belong to another grant, and stay where it is as the burst moves. What the burst
// adds at that time has a single peak, so the starts that add too much are all in one run.
fn start_clear_of(forecast: Forecast, burst: Burst, breach: Breach, room: Room) -> Duration {
  most = room.under_limit - room.start_margin()
  first_passing(burst.start, breach.time + 1us, start => {
    rise_added(forecast.chain, Burst { ..burst, start }, breach.part, breach.time) <= most
  })
}

// With a series, skipping one run of starts at a time would visit every period. So each breach also
// rules out the same run in later periods. The worst one is used, since it holds for the longest.
fn first_fit_with_series(
  forecast: Forecast,
  booking: Booking,
  latest: Duration,
  slack: Slack,
) -> Duration? {
  var ruled_out = RuledOut(), start = booking.start()
  while start <= latest {
    load = Load(forecast.chain, booking.starting_at(start))
    first = obstacle_to_offer(forecast, load, start, slack) else return start
    ruled_out.add(worst_obstacle_to_offer(forecast, load, first).breaches.map(worst => {
      excess = worst.excess + Room(forecast, load, worst, slack).start_margin()
      (worst.view, starts_ruled_out(forecast.sides(load, worst), start, worst.time, excess))
    }))

    start = ruled_out.first_gap(start)
  }

  none
}

// As the start moves later, a breach can be followed in two ways. It can move with the load, and
// then only the planned rise changes, going ahead. Or it can stay where it is, and then only the
// added rise changes, going back. A move by whole periods changes only that side's drift.
//
// Any move is some whole periods and a part of one, and each of those may go either way. So the
// breach remains for as long as each gives up at most half of its excess.
fn starts_ruled_out(sides: Sides, start: Duration, time: Duration, excess: F64) -> Comb {
  period = (sides.planned.periods() + sides.added.periods()).first()
  fall = if period is none { excess } else { excess / 2.0 }
  moving = sides.planned.hold(time, :ahead, fall)
  staying = sides.added.hold(time, :back, fall)

  width = max(moving.rise, staying.rise)

  // A load that starts just as the stretch ends is judged by the next one, which may mix no
  // periods.
  until = min(start + max(width, max(moving.drift, staying.drift)), sides.planned.end() - 1us)
  if period is some(length) and width < length {
    Comb { from: start, until, period: length, width }
  } else {
    Comb.solid(start, until)
  }
}

fn can_offer(forecast: Forecast, take booking: Booking) -> Bool {
  load = Load(forecast.chain, booking)
  obstacle_to_offer(forecast, load, load.start(), :ample) is none
}

pub proof fn longer_is_never_higher(
  forecast: Forecast,
  booking: Booking,
  short: Duration,
  long: Duration,
) {
  require 0s < short <= long
  require highest_factor(forecast, booking, short) returns _,
    highest_factor(forecast, booking, long) returns _

  claim highest_factor(forecast, booking, long) <= highest_factor(forecast, booking, short)

  descents_are_ordered(forecast, booking, short, long, widest_bracket(forecast, booking))
}

// Two durations take the same path until some middle parts them, and then its answer is between
// theirs.
proof fn descents_are_ordered(
  forecast: Forecast,
  booking: Booking,
  short: Duration,
  long: Duration,
  bracket: Bracket,
) {
  require 0s <= bracket.shorter < short <= long <= bracket.longer, bracket.least <= bracket.most
  require descend(forecast, booking, short, bracket) returns _,
    descend(forecast, booking, long, bracket) returns _
  decreases (bracket.longer - bracket.shorter).micros()

  claim descend(forecast, booking, long, bracket) <= descend(forecast, booking, short, bracket)

  if long != bracket.longer {
    middle = bracket.shorter + (bracket.longer - bracket.shorter) / 2
    factor =
      within(solve_factor(forecast, booking, middle, bracket.most), bracket.least, bracket.most)
    if long <= middle {
      descents_are_ordered(forecast, booking, short, long, Bracket {
        ..bracket,
        longer: middle,
        least: factor,
      })
    } else if short > middle {
      descents_are_ordered(forecast, booking, short, long, Bracket {
        ..bracket,
        shorter: middle,
        most: factor,
      })
    }
  }
}
