// The record of the bursts that have been granted, and not yet finished or canceled.

import ./problem { Problem }
import ./series { Series }

// Extra power, on top of the device's idle power and any other bursts.
pub data Burst { watts: F64, start: Duration, duration: Duration }

pub fn Burst.end(self) -> Duration { @start + @duration }

pub spec fn Burst.is_valid(self) -> Bool { 0.0 <= @watts <= 1e12 and @duration > 0s }

pub spec fn Burst.is_running(self, time: Duration) -> Bool { @start <= time < @start + @duration }

// What a grant is for.
pub type Booking = burst(Burst) | series(Series)

pub fn Booking.start(self) -> Duration {
  match self {
    :burst(burst) => burst.start
    :series(series) => series.start
  }
}

// Names a grant. Nothing ties it to one tracker, so use it only with the one that it came from.
pub type GrantId { pub readonly number: Int }

GrantId is Equal

pub data Grant { id: GrantId, burst: Burst }

pub type Ledger { bursts: Map<Int, Burst>, issued: Int }
  claim every number, _ in @bursts { number <= @issued }
  claim every _, burst in @bursts { burst.is_valid() }

pub fn Ledger.new() -> Ledger {
  claim every id: GrantId { result.get(id) is none }

  Ledger { bursts: Map(), issued: 0 }
}

pub fn Ledger.get(self, id: GrantId) -> Burst? { try @bursts.get(id.number) }

// In the order in which they were granted.
pub fn Ledger.grants(self) -> List<Grant> {
  claim @is_listed_by(result)
  claim result.all(grant => grant.burst.is_valid())

  var grants = @bursts.map((number, burst) => Grant { id: GrantId { number }, burst })
  grants.sort_by_int(grant => grant.id.number)
  grants
}

pub fn Ledger.open(edit self, burst: Burst) -> GrantId {
  proved require burst.is_valid()

  claim not (old self).has_issued(result) and (old self).get(result) is none
  claim identical(@get(result), some(burst))
  claim @differs_only_at(old self, result)

  @issued += 1
  @bursts[@issued] = burst
  GrantId { number: @issued }
}

pub fn Ledger.close(edit self, id: GrantId) {
  claim fails == ((old self).get(id) is none)
  claim if succeeds { @has_closed(id) } else { identical(self, old self) }
  claim @differs_only_at(old self, id)

  if not @bursts.has(id.number) { fail Problem.not_on_record }
  @bursts.swap_remove(id.number)
}

pub spec fn Ledger.has_issued(self, id: GrantId) -> Bool { id.number <= @issued }

// A closed grant can't come back, since its id is never issued again.
pub spec fn Ledger.has_closed(self, id: GrantId) -> Bool { @has_issued(id) and @get(id) is none }

pub spec fn Ledger.differs_only_at(self, before: Ledger, id: GrantId) -> Bool {
  @issued >= before.issued
    and every other: GrantId { other == id or identical(@get(other), before.get(other)) }
}

// Whether a list has every grant on record once, in order, and nothing else.
pub spec fn Ledger.is_listed_by(self, grants: [Grant]) -> Bool {
  grants.all(grant => identical(@get(grant.id), some(grant.burst)))
    and (every id: GrantId { @get(id) is none or grants.any(grant => grant.id == id) })
    and every i in 1..grants.size { grants[i - 1].id.number < grants[i].id.number }
}
