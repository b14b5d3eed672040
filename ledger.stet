// The record of the bursts and series that have been granted, and not yet finished or canceled.

import ./booking { Booking, Burst }
import ./cuts { Cuts }
import ./problem { Problem }

// Names a grant. Nothing ties it to one tracker, so use it only with the one that it came from.
pub type GrantId { pub readonly number: Int }

GrantId is Equal

// For a series, `burst` is only its outline.
pub data Grant { id: GrantId, burst: Burst }

pub data Entry { id: GrantId, booking: Booking }

pub type Ledger {
  bookings: Map<Int, Booking>,
  issued: Int,
  parts: Size,  // how many the device has, which the cuts depend on
  pub readonly cuts: Cuts,
}
  claim every number, _ in @bookings { number <= @issued }
  claim every _, booking in @bookings { booking.is_valid() }

pub fn Ledger.new(parts: Size) -> Ledger {
  claim every id: GrantId { result.get(id) is none }

  Ledger { bookings: Map(), issued: 0, parts, cuts: Cuts() }
}

pub fn Ledger.get(self, id: GrantId) -> Booking? { try @bookings.get(id.number) }

// In the order in which they were granted.
pub fn Ledger.entries(self) -> List<Entry> {
  claim @is_listed_by(result)
  claim result.all(entry => entry.booking.is_valid())

  var entries = @bookings.map((number, booking) => Entry { id: GrantId { number }, booking })
  entries.sort_by_int(entry => entry.id.number)
  entries
}

pub fn Ledger.open(edit self, booking: Booking) -> GrantId {
  proved require booking.is_valid()

  claim not (old self).has_issued(result) and (old self).get(result) is none
  claim identical(@get(result), some(booking))
  claim @differs_only_at(old self, result)

  @issued += 1
  @add(@issued, booking)
  GrantId { number: @issued }
}

pub fn Ledger.move(edit self, id: GrantId, start: Duration, now: Duration) {
  require @get(id) is not none

  claim (old self).get(id) is some(booking)
    and identical(@get(id), some(booking.starting_at(start)))
  claim @differs_only_at(old self, id)

  booking = @remove(id.number, now) else panic("the grant is on record")
  @add(id.number, booking.starting_at(start))
}

pub fn Ledger.close(edit self, id: GrantId, now: Duration) {
  claim fails == ((old self).get(id) is none)
  claim if succeeds { @has_closed(id) } else { identical(self, old self) }
  claim @differs_only_at(old self, id)

  if @remove(id.number, now) is none { fail Problem.not_on_record }
}

// Only this and `remove` change the bookings, so that the cuts always follow.
fn Ledger.add(edit self, number: Int, booking: Booking) {
  proved require number <= @issued, booking.is_valid()

  @bookings[number] = booking
  @cuts.note_added(booking, @bookings)
}

fn Ledger.remove(edit self, number: Int, now: Duration) -> Booking? {
  booking = try @bookings.swap_remove(number)
  @cuts.note_removed(booking, @bookings, now, @parts)
  booking
}

pub spec fn Ledger.has_issued(self, id: GrantId) -> Bool { id.number <= @issued }

// A closed grant can't come back, since its id is never issued again.
pub spec fn Ledger.has_closed(self, id: GrantId) -> Bool { @has_issued(id) and @get(id) is none }

pub spec fn Ledger.differs_only_at(self, before: Ledger, id: GrantId) -> Bool {
  @issued >= before.issued
    and every other: GrantId { other == id or identical(@get(other), before.get(other)) }
}

// Whether a list has every grant on record once, in order, and nothing else.
pub spec fn Ledger.is_listed_by(self, entries: [Entry]) -> Bool {
  entries.all(entry => identical(@get(entry.id), some(entry.booking)))
    and (every id: GrantId { @get(id) is none or entries.any(entry => entry.id == id) })
    and every i in 1..entries.size { entries[i - 1].id.number < entries[i].id.number }
}
