// How far under each limit a grant, an offer and a start have to stay.
//
// A *grant* leaves a millionth of a degree, which is far more than the rounding of a forecast.
// Until it has ended and its heat has faded, it leaves a little more. Heat never quite fades, so a
// grant that used up all of the room would rule out everything before it, or leave that to
// rounding.
//
// An *offer* of a power, a factor, a duration, a count or a rest leaves a grant's margin, and some
// *slack* on top. That's ample where it can be, and a small share of the room where there's little.
//
// A *start* is an offer that makes do with thin slack, unless ample slack would hardly delay it.
//
//                until its heat has faded    once it has faded         faded means under
//     a grant    1.05e-6 degrees             1e-6                      5e-10
//     an offer   1.05e-6 + up to 1e-6        1e-6 + the least slack    0.2% less than that
//     a start    1.05e-6 + up to 1e-9        as for an offer           as for an offer
//
// So an offer is always granted. It's judged by the same search of the same forecast as its
// request, it has to leave more in both columns, and it counts as faded later. Even the least slack
// is far more than the rounding by which two searches can differ. That's tested, and not proved.

import ./curve { first_passing }
import ./forecast { Forecast }
import ./load { Load, rise_added }
import ./obstacle { Breach, Obstacle }
import ./problem { forever }

// A row of that table, in degrees.
data Margins { unfaded: F64, faded: F64, faded_rise: F64 }

// The difference between the two margins keeps room for the traces of a hundred faded grants.
const grant = Margins { unfaded: 1.05e-6, faded: 1e-6, faded_rise: 5e-10 }

// The slack is `most` degrees, or `slack_share` of the room if that's less.
pub table Slack | most: F64 {
  ample         | 1e-6
  thin          | 1e-9
}

const slack_share = 0.002
const offer_faded_rise = (1.0 - slack_share) * grant.faded_rise

// The slack is never less than a few hundred times the rounding of the highest rise that's allowed.
fn least_slack(forecast: Forecast) -> F64 {
  1e-13 * max(forecast.allowed_rises.max() else panic("a device has parts"), 1.0)
}

// How much a start may be delayed to get ample slack, if it has to wait this long for thin slack.
pub fn unnoticed_delay(wait: Duration) -> Duration { min(wait / 1000, 100ms) }

// Each step of a search aims for this many times its slack, so that it always makes headway. The
// search for a power aims for more than the one for a start, so that one can be found for its
// answer.
const power_aim = 1.5
const start_aim = 1.25

// The part that rules out granting a load, if any does.
//
// The second search would refuse all that the first does, but the first has two jobs. It names a
// part that really goes over, even if another comes a little too near its limit before that. And it
// keeps one margin for all time, so the claim needn't rely on when the load has faded.
pub fn overheated_part(forecast: Forecast, load: Load) -> Size? {
  claim if result is none { forecast.stays_under_limits(load, load.start(), 1e-6) }

  if forecast.first_obstacle(load, load.start(), forever, grant.faded) is some(obstacle) {
    return obstacle.latest_breach().part
  }

  (try grant.obstacle_to(forecast, load, load.start())).breaches[0].part
}

// What keeps a load from being offered, from a time onward. Where the other grants leave too little
// room for the most slack, it goes on with less.
pub fn obstacle_to_offer(
  forecast: Forecast,
  load: Load,
  from: Duration,
  slack: Slack,
) -> Obstacle? {
  least = least_slack(forecast)
  var margins = Margins {
    unfaded: grant.unfaded + max(slack.most, least),
    faded: grant.faded + least,
    faded_rise: offer_faded_rise,
  }

  var obstacle = try margins.obstacle_to(forecast, load, from)
  while obstacle.breaches.filter_map(breach => lesser_margin(forecast, load, breach, slack)).max()
      is some(lesser) {
    margins.unfaded = lesser
    obstacle = try margins.obstacle_to(forecast, load, obstacle.safe_until())
  }

  obstacle
}

// The worst of what keeps a load from being offered, given the first.
pub fn worst_obstacle_to_offer(forecast: Forecast, load: Load, take first: Obstacle) -> Obstacle {
  forecast.worst_obstacle(load, first, offer_faded_rise, grant.faded)
}

// The first obstacle, from a time onward, to a load's keeping these margins.
fn Margins.obstacle_to(self, forecast: Forecast, load: Load, from: Duration) -> Obstacle? {
  first = try forecast.first_obstacle(load, from, forever, @unfaded)
  faded =
    first.breaches.first_where(breach => @has_faded(forecast, load, breach.time)) else return first

  // A breach of the thinner margin is the worse one, so it's returned unless it comes later.
  entered = first.safe_until()
  late = forecast.first_obstacle(load, entered, forever, @faded)
  if late?.safe_until() == entered { return late }

  fades_at = first_passing(from, faded.time, time => @has_faded(forecast, load, time))
  forecast.first_obstacle(load, entered, fades_at - 1us, @unfaded) else late
}

fn Margins.has_faded(self, forecast: Forecast, load: Load, time: Duration) -> Bool {
  load.has_faded(forecast.chain, time, @faded_rise)
}

// The margin that an offer needs at a breach, given the room there, if it keeps to that after all.
fn lesser_margin(forecast: Forecast, load: Load, breach: Breach, slack: Slack) -> F64? {
  if breach.excess > -grant.unfaded { return none }
  needed = grant.unfaded + Room(forecast, load, breach, slack).slack
  if breach.excess <= -needed { needed } else { none }
}

// How things stand where a breach is, in degrees.
pub type Room {
  pub readonly under_limit: F64,  // without the load
  pub readonly added: F64,        // by the load
  margin: F64,                    // what a grant has to leave
  slack: F64,                     // what an offer leaves on top of that
}

pub fn Room.new(forecast: Forecast, load: Load, breach: Breach, slack: Slack) -> Room {
  Breach { part, time, excess, .. } = breach
  (planned, added) = if load.booking is :burst(burst) and not forecast.has_series() {
    (forecast.rise_at(part, time), rise_added(forecast.chain, burst, part, time))
  } else {
    sides = forecast.sides(load, breach)
    (sides.planned.at(time), sides.added.at(time))
  }

  // These only differ by rounding, which is less for the smaller side.
  under_limit = if added < planned {
    added - excess
  } else {
    forecast.allowed_rises[part] - planned
  }

  least = least_slack(forecast)
  if load.has_faded(forecast.chain, time, offer_faded_rise) {
    return Room { under_limit, added, margin: grant.faded, slack: least }
  }

  share = slack_share * min(added, under_limit - grant.unfaded)
  Room { under_limit, added, margin: grant.unfaded, slack: max(min(share, slack.most), least) }
}

// What the search for a start aims to leave here.
pub fn Room.start_margin(self) -> F64 { @margin + start_aim * @slack }

// What the search for a power aims for, when a load that's been scaled by `factor` has a breach.
// That's the factor at which it would leave its slack there, or would have faded by then. It's none
// if there's no room at all.
pub fn factor_to_avoid(forecast: Forecast, load: Load, factor: F64, breach: Breach) -> F64? {
  Room { added, under_limit, slack, .. } = Room(forecast, load, breach, :ample)
  room = under_limit - grant.unfaded - power_aim * slack
  faded_room = under_limit - grant.faded - power_aim * least_slack(forecast)

  var shares = List<F64>()
  if room > 0.0 { shares.push(room / added) }
  if faded_room > 0.0 and load.rise_left(forecast.chain, breach.time) is some(left) {
    fading = (1.0 - power_aim * slack_share) * grant.faded_rise / left
    shares.push(if added > faded_room { min(fading, faded_room / added) } else { fading })
  }

  factor * try shares.max()
}
