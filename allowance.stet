// Searches a forecast for the most that could be granted.

import ./curve { first_passing }
import ./forecast { Breach, Forecast, grant_margin }
import ./ledger { Burst }
import ./load { Load }
import ./problem { forever, last_time, max_watts }

// An offer leaves more room than a grant needs, so that rounding can't get it refused.
const offer_margin = 2.0 * grant_margin

// The least room that any offer leaves, which is for a burst that only fits a cold device.
const thin_margin = 1.5 * grant_margin

// Once a burst adds fewer degrees than this, the room that's left is down to the other grants. They
// may have been offered at the thin margin, so from then on it only has to leave a thinner one.
const faded_rise = 0.001 * grant_margin
const faded_margin = 1.25 * grant_margin

// Each step of a search aims for this much more than its margin, so that it always makes headway.
const headway = 0.25 * grant_margin

// The highest power that fits for a duration, or 0 if there's no room.
//
// The true answer never grows with the duration, but where it's flat, solve_power's last digits
// could. So we reach every duration by the same bisection, and keep each answer on the way between
// those that were found for a longer duration and a shorter one. That's safe, because a power that
// fits for longer also fits here, and so does one that's lower than what was solved for.
pub fn highest_power(forecast: Forecast, start: Duration, duration: Duration) -> F64 {
  require duration > 0s

  claim 0.0 <= result <= max_watts

  descend(forecast, start, duration, widest_bracket(forecast, start))
}

// Two durations, and the answers for them.
data Bracket { shorter: Duration, most: F64, longer: Duration, least: F64 }

fn widest_bracket(forecast: Forecast, start: Duration) -> Bracket {
  least = within(solve_power(forecast, start, forever, max_watts), 0.0, max_watts)
  Bracket { shorter: 0s, most: max_watts, longer: forever, least }
}

fn descend(forecast: Forecast, start: Duration, duration: Duration, bracket: Bracket) -> F64 {
  require 0s <= bracket.shorter < duration <= bracket.longer, bracket.least <= bracket.most
  decreases (bracket.longer - bracket.shorter).micros()

  claim bracket.least <= result <= bracket.most

  if duration == bracket.longer { return bracket.least }
  middle = bracket.shorter + (bracket.longer - bracket.shorter) / 2
  watts = within(solve_power(forecast, start, middle, bracket.most), bracket.least, bracket.most)
  if duration <= middle {
    descend(forecast, start, duration, Bracket { ..bracket, longer: middle, least: watts })
  } else {
    descend(forecast, start, duration, Bracket { ..bracket, shorter: middle, most: watts })
  }
}

// Unlike clamp, this never returns a NaN.
fn within(watts: F64, least: F64, most: F64) -> F64 {
  if watts > most { most } else if watts > least { watts } else { least }
}

// Starts at `most` watts, and at each breach lowers the power to what would just avoid it. That's
// Newton's method on the peak temperature, so it takes few steps.
fn solve_power(forecast: Forecast, start: Duration, duration: Duration, most: F64) -> F64 {
  var watts = most, from = start
  loop {
    burst = Burst { watts, start, duration }
    breach = offer_breach(forecast, burst, from, offer_margin) else return watts

    // This aims lower than first_fit does, so that it can find a start for the same burst again.
    room = room_at(forecast, breach, offer_margin + headway)
    if room <= 0.0 { return 0.0 }
    lower =
      room / forecast.rise_added(Burst { watts: 1.0, start, duration }, breach.part, breach.time)
    if not 0.0 <= lower < watts { panic("rounding is smaller than the margins") }
    watts = lower
    from = breach.safe_until
  }
}

// How many degrees a new burst may add where the breach is.
fn room_at(forecast: Forecast, breach: Breach, margin: F64) -> F64 {
  forecast.allowed_rises[breach.part]
    - margin
    - headway
    - forecast.rise_at(breach.part, breach.time)
}

// The longest duration for which a power fits, which may be 0s or forever.
pub fn longest_duration(forecast: Forecast, start: Duration, watts: F64) -> Duration {
  if can_offer(forecast, Burst { watts, start, duration: forever }) { return forever }
  first_passing(0s, forever, duration => not can_offer(forecast, Burst { watts, start, duration }))
    - 1us
}

// The earliest start, from the burst's own onward, at which it fits.
pub fn earliest_start(forecast: Forecast, burst: Burst) -> Duration? {
  // The most that a cold device is offered uses up the offer margin, and earlier heat never quite
  // fades. It would be granted again in the end, so try a thinner margin before saying never.
  first_fit(forecast, burst, offer_margin) else first_fit(forecast, burst, thin_margin)
}

// A burst may fit in a gap between grants and not just after it, so this can't be a bisection.
// Instead, each breach rules out a run of starts, and the search skips to the end of that run.
fn first_fit(forecast: Forecast, asked: Burst, margin: F64) -> Duration? {
  var burst = asked
  while burst.start <= last_time {
    breach = offer_breach(forecast, burst, burst.start, margin) else return burst.start
    cool_enough = try start_when_cooler(forecast, burst, breach, margin)
    burst.start = max(cool_enough, start_clear_of(forecast, burst, breach, margin))
  }

  none
}

// Wherever the burst starts, it adds the same rise the same while after its start. So it can't fit
// until the part will be cool enough to take that rise.
fn start_when_cooler(forecast: Forecast, burst: Burst, breach: Breach, margin: F64) -> Duration? {
  added = forecast.rise_added(burst, breach.part, breach.time)
  target = forecast.allowed_rises[breach.part] - margin - headway - added
  cool_time = try forecast.first_time_under(breach.part, target, breach.time)
  burst.start + (cool_time - breach.time)
}

// The breach may belong to another grant, and stay where it is as the burst moves. What the burst
// adds at that time has a single peak, so the starts that add too much are all in one run.
fn start_clear_of(forecast: Forecast, burst: Burst, breach: Breach, margin: F64) -> Duration {
  room = room_at(forecast, breach, margin)
  first_passing(burst.start, breach.time + 1us, start => {
    forecast.rise_added(Burst { ..burst, start }, breach.part, breach.time) <= room
  })
}

fn can_offer(forecast: Forecast, burst: Burst) -> Bool {
  offer_breach(forecast, burst, burst.start, offer_margin) is none
}

// The first breach from a time onward that keeps a burst from being offered.
fn offer_breach(forecast: Forecast, burst: Burst, from: Duration, margin: F64) -> Breach? {
  breach = try forecast.first_breach(Load { burst }, from, margin)
  if not has_faded(forecast, burst, breach.safe_until) { return breach }
  forecast.first_breach(Load { burst }, breach.safe_until, faded_margin)
}

fn has_faded(forecast: Forecast, burst: Burst, time: Duration) -> Bool {
  for part in 0..forecast.allowed_rises.size {
    if forecast.rise_added(burst, part, time) >= faded_rise { return false }
  }

  time >= burst.end()
}

pub proof fn longer_is_never_higher(
  forecast: Forecast,
  start: Duration,
  short: Duration,
  long: Duration,
) {
  require 0s < short <= long
  require highest_power(forecast, start, short) returns _,
    highest_power(forecast, start, long) returns _

  claim highest_power(forecast, start, long) <= highest_power(forecast, start, short)

  descents_are_ordered(forecast, start, short, long, widest_bracket(forecast, start))
}

// Two durations take the same path until some middle parts them, and then its answer is between
// theirs.
proof fn descents_are_ordered(
  forecast: Forecast,
  start: Duration,
  short: Duration,
  long: Duration,
  bracket: Bracket,
) {
  require 0s <= bracket.shorter < short <= long <= bracket.longer, bracket.least <= bracket.most
  require descend(forecast, start, short, bracket) returns _,
    descend(forecast, start, long, bracket) returns _
  decreases (bracket.longer - bracket.shorter).micros()

  claim descend(forecast, start, long, bracket) <= descend(forecast, start, short, bracket)

  if long != bracket.longer {
    middle = bracket.shorter + (bracket.longer - bracket.shorter) / 2
    watts = within(solve_power(forecast, start, middle, bracket.most), bracket.least, bracket.most)
    if long <= middle {
      descents_are_ordered(forecast, start, short, long, Bracket {
        ..bracket,
        longer: middle,
        least: watts,
      })
    } else if short > middle {
      descents_are_ordered(forecast, start, short, long, Bracket {
        ..bracket,
        shorter: middle,
        most: watts,
      })
    }
  }
}
