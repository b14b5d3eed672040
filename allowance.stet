// Searches a forecast for the most that could be granted.

import ./comb { Comb }
import ./curve { first_passing }
import ./forecast { Breach, Forecast, Sides, grant_margin, safe_until }
import ./ledger { Booking, Burst }
import ./load { Load, Shape }
import ./problem { forever, last_time }
import ./ruled_out { RuledOut }
import ./series { Series }

// An offer leaves more room than a grant needs, so that rounding can't get it refused.
const offer_margin = 2.0 * grant_margin

// The least room that any offer leaves, which is for a burst that only fits a cold device.
const thin_margin = 1.5 * grant_margin

// Once a burst adds fewer degrees than this, the room that's left is down to the other grants. They
// may have been offered at the thin margin, so from then on it only has to leave a thinner one.
const faded_rise = 0.001 * grant_margin
const faded_margin = 1.25 * grant_margin

// Each step of a search aims for this much more than its margin, so that it always makes headway.
const headway = 0.25 * grant_margin

// The highest power, or factor on a series' powers, that fits for a duration. It's 0 if there's no
// room.
//
// The true answer never grows with the duration, but where it's flat, solve_power's last digits
// could. So we reach every duration by the same bisection, and keep each answer on the way between
// those that were found for a longer duration and a shorter one. That's safe, because a power that
// fits for longer also fits here, and so does one that's lower than what was solved for.
pub fn highest_power(forecast: Forecast, shape: Shape, duration: Duration) -> F64 {
  require duration > 0s

  claim 0.0 <= result
  claim if shape is :burst(_) { result <= 1e12 }

  descend(forecast, shape, duration, widest_bracket(forecast, shape))
}

// Two durations, and the answers for them.
data Bracket { shorter: Duration, most: F64, longer: Duration, least: F64 }

fn widest_bracket(forecast: Forecast, shape: Shape) -> Bracket {
  most = within(shape.highest_scale(forecast.chain), 0.0, F64.max_value())
  least = within(solve_power(forecast, shape, forever, most), 0.0, most)
  Bracket { shorter: 0s, most, longer: forever, least }
}

fn descend(forecast: Forecast, shape: Shape, duration: Duration, bracket: Bracket) -> F64 {
  require 0s <= bracket.shorter < duration <= bracket.longer, bracket.least <= bracket.most
  decreases (bracket.longer - bracket.shorter).micros()

  claim bracket.least <= result <= bracket.most

  if duration == bracket.longer { return bracket.least }
  middle = bracket.shorter + (bracket.longer - bracket.shorter) / 2
  watts = within(solve_power(forecast, shape, middle, bracket.most), bracket.least, bracket.most)
  if duration <= middle {
    descend(forecast, shape, duration, Bracket { ..bracket, longer: middle, least: watts })
  } else {
    descend(forecast, shape, duration, Bracket { ..bracket, shorter: middle, most: watts })
  }
}

// Unlike clamp, this never returns a NaN.
fn within(watts: F64, least: F64, most: F64) -> F64 {
  if watts > most { most } else if watts > least { watts } else { least }
}

// Starts at the `most` scale, and at each breach lowers it to what would just avoid that. This is
// Newton's method on the peak temperature, so it takes few steps.
fn solve_power(forecast: Forecast, shape: Shape, duration: Duration, most: F64) -> F64 {
  var scale = most, from: Duration? = none
  loop {
    load = shape.load(forecast.chain, scale, duration)
    breaches = offer_breaches(forecast, load, from else load.burst.start, offer_margin)
    if breaches.is_empty() { return scale }
    lower = breaches.filter_map(breach => scale_to_avoid(forecast, load, scale, breach)).max()
      else return 0.0
    if not 0.0 <= lower < scale { panic("rounding is smaller than the margins") }
    scale = lower
    from = safe_until(breaches)
  }
}

// It's none if there's no room at all. It aims lower than the search for a start does, so that one
// can be found for the same load again.
fn scale_to_avoid(forecast: Forecast, load: Load, scale: F64, breach: Breach) -> F64? {
  if forecast.has_series(load) {
    Sides { planned, added } = forecast.sides(load, breach)
    room =
      forecast.allowed_rises[breach.part] - offer_margin - 2.0 * headway - planned.at(breach.time)
    if room <= 0.0 { return none }
    scale * (room / added.at(breach.time))
  } else {
    room = room_at(forecast, breach, offer_margin + headway)
    if room <= 0.0 { return none }
    room / forecast.rise_added(Burst { ..load.burst, watts: 1.0 }, breach.part, breach.time)
  }
}

// How many degrees a new burst may add where the breach is.
fn room_at(forecast: Forecast, breach: Breach, margin: F64) -> F64 {
  forecast.allowed_rises[breach.part]
    - margin
    - headway
    - forecast.rise_at(breach.part, breach.time)
}

// The longest duration for which a power or a factor fits, which may be 0s or forever. For a
// series, it's a whole number of periods.
pub fn longest_duration(forecast: Forecast, shape: Shape, scale: F64) -> Duration {
  if can_offer(forecast, shape.load(forecast.chain, scale, forever)) { return forever }
  first_passing(
    0s,
    forever,
    duration => not can_offer(forecast, shape.load(forecast.chain, scale, duration)),
  ) - 1us
}

// The shortest rest with which a series fits, whatever rest it has now.
//
// A longer rest can be worse, as when it runs into another grant, so this works up from 0s by
// doubling, and only bisects the last gap. It also tries each rest that would match the period of
// a series on record, since the two may take turns with just that one.
pub fn shortest_rest(forecast: Forecast, series: Series) -> Duration? {
  busy = Series { ..series, rest: 0s }.period()

  // Any longer, and the second repeat would fit only by never coming.
  longest = max(last_time - series.start - busy, 0s)
  doubling = List.filled_by(60, power => min((1 << power) * 1us, longest))
  matching = forecast.periods().map(period => period - busy).filter(rest => 0s <= rest <= longest)
  rests = (doubling + matching + [0s]).sorted()

  index = try rests.find_where(rest => fits_with_rest(forecast, series, rest))
  if index == 0 { return 0s }
  first_passing(rests[index - 1], rests[index], rest => fits_with_rest(forecast, series, rest))
}

fn fits_with_rest(forecast: Forecast, series: Series, rest: Duration) -> Bool {
  can_offer(forecast, Load.of_series(forecast.chain, Series { ..series, rest }))
}

// The earliest start, from the booking's own onward, at which it fits.
pub fn earliest_start(forecast: Forecast, booking: Booking) -> Duration? {
  // The most that a cold device is offered uses up the offer margin, and earlier heat never quite
  // fades. It would be granted again in the end, so try a thinner margin before saying never.
  fit_within(forecast, booking, offer_margin) else fit_within(forecast, booking, thin_margin)
}

fn fit_within(forecast: Forecast, booking: Booking, margin: F64) -> Duration? {
  if booking is :burst(burst) and not forecast.has_series(Load { burst }) {
    first_fit(forecast, burst, margin)
  } else {
    first_fit_with_series(forecast, booking, margin)
  }
}

// A burst may fit in a gap between grants and not just after it, so this can't be a bisection.
// Instead, each breach rules out a run of starts, and the search skips to the end of that run.
fn first_fit(forecast: Forecast, asked: Burst, margin: F64) -> Duration? {
  var burst = asked
  while burst.start <= last_time {
    breach =
      offer_breaches(forecast, Load { burst }, burst.start, margin).first() else return burst.start
    cool_enough = try start_when_cooler(forecast, burst, breach, margin)
    burst.start = max(cool_enough, start_clear_of(forecast, burst, breach, margin))
  }

  none
}

// Wherever the burst starts, it adds the same rise the same while after its start. So it can't fit
// until the part will be cool enough to take that rise.
fn start_when_cooler(forecast: Forecast, burst: Burst, breach: Breach, margin: F64) -> Duration? {
  added = forecast.rise_added(burst, breach.part, breach.time)
  target = forecast.allowed_rises[breach.part] - margin - headway - added
  cool_time = try forecast.first_time_under(breach.part, target, breach.time)
  burst.start + (cool_time - breach.time)
}

// The breach may belong to another grant, and stay where it is as the burst moves. What the burst
// adds at that time has a single peak, so the starts that add too much are all in one run.
fn start_clear_of(forecast: Forecast, burst: Burst, breach: Breach, margin: F64) -> Duration {
  room = room_at(forecast, breach, margin)
  first_passing(burst.start, breach.time + 1us, start => {
    forecast.rise_added(Burst { ..burst, start }, breach.part, breach.time) <= room
  })
}

// With a series, skipping one run of starts at a time would visit every period. So each breach also
// rules out the same run in later periods. The worst one is used, since it holds for the longest.
fn first_fit_with_series(forecast: Forecast, booking: Booking, margin: F64) -> Duration? {
  var ruled_out = RuledOut(), start = booking.start()
  while start <= last_time {
    load = Load.at(forecast.chain, booking, start)
    first = offer_breaches(forecast, load, start, margin)
    if first.is_empty() { return start }
    ruled_out.add(forecast.worst_breaches_from(load, first, faded_rise).map(worst => {
      (worst.view, starts_ruled_out(forecast.sides(load, worst), start, worst, margin))
    }))

    start = ruled_out.first_gap(start)
  }

  none
}

// As the start moves later, a breach can be followed in two ways. It can move with the load, and
// then only the planned rise changes, going ahead. Or it can stay where it is, and then only the
// added rise changes, going back. A move by whole periods changes only that side's drift.
//
// Any move is some whole periods and a part of one, and each of those may go either way. So the
// breach remains for as long as each gives up at most half of its excess.
fn starts_ruled_out(sides: Sides, start: Duration, breach: Breach, margin: F64) -> Comb {
  // The headway mustn't use up the room that the other grants leave, or no start would be enough.
  room = sides.added.at(breach.time) - breach.excess - margin
  extra = if room > 0.0 { (room / 2.0).clamp(faded_rise, headway) } else { headway }
  excess = breach.excess + margin + extra
  period = (sides.planned.periods() + sides.added.periods()).first()
  fall = if period is none { excess } else { excess / 2.0 }
  moving = sides.planned.hold(breach.time, :ahead, fall)
  staying = sides.added.hold(breach.time, :back, fall)

  width = max(moving.rise, staying.rise)

  // A load that starts just as the stretch ends is judged by the next one, which may mix no
  // periods.
  until = min(start + max(width, max(moving.drift, staying.drift)), sides.planned.end() - 1us)
  if period is some(length) and width < length {
    Comb { from: start, until, period: length, width }
  } else {
    Comb.solid(start, until)
  }
}

fn can_offer(forecast: Forecast, load: Load) -> Bool {
  offer_breaches(forecast, load, load.burst.start, offer_margin).is_empty()
}

// The first breaches from a time onward that keep a load from being offered.
fn offer_breaches(forecast: Forecast, load: Load, from: Duration, margin: F64) -> List<Breach> {
  breaches = forecast.first_breaches(load, from, margin)

  // One stretch can hold every repeat of a series, so there it's the breach's own time that counts.
  times =
    breaches.map(breach => if forecast.has_series(load) { breach.time } else { breach.safe_until })
  if not times.any(time => forecast.has_faded(load, time, faded_rise)) { return breaches }
  forecast.first_breaches(load, safe_until(breaches), faded_margin)
}

pub proof fn longer_is_never_higher(
  forecast: Forecast,
  shape: Shape,
  short: Duration,
  long: Duration,
) {
  require 0s < short <= long
  require highest_power(forecast, shape, short) returns _,
    highest_power(forecast, shape, long) returns _

  claim highest_power(forecast, shape, long) <= highest_power(forecast, shape, short)

  descents_are_ordered(forecast, shape, short, long, widest_bracket(forecast, shape))
}

// Two durations take the same path until some middle parts them, and then its answer is between
// theirs.
proof fn descents_are_ordered(
  forecast: Forecast,
  shape: Shape,
  short: Duration,
  long: Duration,
  bracket: Bracket,
) {
  require 0s <= bracket.shorter < short <= long <= bracket.longer, bracket.least <= bracket.most
  require descend(forecast, shape, short, bracket) returns _,
    descend(forecast, shape, long, bracket) returns _
  decreases (bracket.longer - bracket.shorter).micros()

  claim descend(forecast, shape, long, bracket) <= descend(forecast, shape, short, bracket)

  if long != bracket.longer {
    middle = bracket.shorter + (bracket.longer - bracket.shorter) / 2
    watts = within(solve_power(forecast, shape, middle, bracket.most), bracket.least, bracket.most)
    if long <= middle {
      descents_are_ordered(forecast, shape, short, long, Bracket {
        ..bracket,
        longer: middle,
        least: watts,
      })
    } else if short > middle {
      descents_are_ordered(forecast, shape, short, long, Bracket {
        ..bracket,
        shorter: middle,
        most: watts,
      })
    }
  }
}
