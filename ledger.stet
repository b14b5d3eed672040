// The record of the bursts and series that have been granted, and not yet finished or canceled.

import ./booking { Booking, Burst }
import ./cuts { left_by, needed_by }
import ./problem { Problem }

// Names a grant. Nothing ties it to one tracker, so use it only with the one that it came from.
pub type GrantId { pub readonly number: Int }

GrantId is Equal

// For a series, `burst` is only its outline.
pub data Grant { id: GrantId, burst: Burst }

pub data Entry { id: GrantId, booking: Booking }

pub type Ledger {
  bookings: Map<Int, Booking>,
  issued: Int,
  pub readonly cuts: List<Duration>,  // in order
}
  claim every number, _ in @bookings { number <= @issued }
  claim every _, booking in @bookings { booking.is_valid() }

pub fn Ledger.new() -> Ledger {
  claim every id: GrantId { result.get(id) is none }

  Ledger { bookings: Map(), issued: 0, cuts: [] }
}

pub fn Ledger.get(self, id: GrantId) -> Booking? { try @bookings.get(id.number) }

// In the order in which they were granted.
pub fn Ledger.entries(self) -> List<Entry> {
  claim @is_listed_by(result)
  claim result.all(entry => entry.booking.is_valid())

  var entries = @bookings.map((number, booking) => Entry { id: GrantId { number }, booking })
  entries.sort_by_int(entry => entry.id.number)
  entries
}

pub fn Ledger.open(edit self, take booking: Booking) -> GrantId {
  proved require booking.is_valid()

  claim not (old self).has_issued(result) and (old self).get(result) is none
  claim identical(@get(result), some(booking))
  claim @differs_only_at(old self, result)

  @issued += 1
  @bookings[@issued] = booking
  @cut_for(booking)
  GrantId { number: @issued }
}

pub fn Ledger.move(edit self, id: GrantId, start: Duration) {
  require @get(id) is not none

  claim (old self).get(id) is some(booking)
    and identical(@get(id), some(booking.starting_at(start)))
  claim @differs_only_at(old self, id)

  booking = @get(id) else panic("the grant is on record")
  @bookings[id.number] = booking.starting_at(start)
  @cut_for(booking.starting_at(start))
}

pub fn Ledger.close(edit self, id: GrantId) {
  claim fails == ((old self).get(id) is none)
  claim if succeeds { @has_closed(id) } else { identical(self, old self) }
  claim @differs_only_at(old self, id)

  if not @bookings.has(id.number) { fail Problem.not_on_record }
  @bookings.swap_remove(id.number)
}

// Call this before a grant is closed or moved. It also drops the cuts that have passed.
pub fn Ledger.keep_cuts_of(edit self, id: GrantId, now: Duration, parts: Size) {
  claim identical(self, Ledger { ..old self, cuts: @cuts })
  claim if @get(id) is none { identical(self, old self) }

  booking = @get(id) else return
  @cuts.retain(cut => cut > now)
  if booking.outline().end() <= now { return }

  others = @bookings.filter_map((number, other) => {
    if number == id.number { none } else { other.as_series() }
  })

  @add_cuts(left_by(booking, others, now, parts))
}

fn Ledger.cut_for(edit self, booking: Booking) {
  claim identical(self, Ledger { ..old self, cuts: @cuts })

  if booking is :series(series) { @add_cuts(needed_by(series, @bookings.values(), @cuts)) }
}

fn Ledger.add_cuts(edit self, take more: List<Duration>) {
  @cuts += more
  @cuts.sort()
  @cuts.dedup()
}

pub spec fn Ledger.has_issued(self, id: GrantId) -> Bool { id.number <= @issued }

// A closed grant can't come back, since its id is never issued again.
pub spec fn Ledger.has_closed(self, id: GrantId) -> Bool { @has_issued(id) and @get(id) is none }

pub spec fn Ledger.differs_only_at(self, before: Ledger, id: GrantId) -> Bool {
  @issued >= before.issued
    and every other: GrantId { other == id or identical(@get(other), before.get(other)) }
}

// Whether a list has every grant on record once, in order, and nothing else.
pub spec fn Ledger.is_listed_by(self, entries: [Entry]) -> Bool {
  entries.all(entry => identical(@get(entry.id), some(entry.booking)))
    and (every id: GrantId { @get(id) is none or entries.any(entry => entry.id == id) })
    and every i in 1..entries.size { entries[i - 1].id.number < entries[i].id.number }
}
