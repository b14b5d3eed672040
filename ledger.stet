// The record of the bursts and series that have been granted, and not yet finished or canceled.

import ./problem { Problem }
import ./series { Series }

// Extra power, on top of the device's idle power and any other bursts.
pub data Burst { watts: F64, start: Duration, duration: Duration }

pub fn Burst.end(self) -> Duration { @start + @duration }

pub spec fn Burst.is_valid(self) -> Bool { 0.0 <= @watts <= 1e12 and @duration > 0s }

pub spec fn Burst.is_running(self, time: Duration) -> Bool { @start <= time < @start + @duration }

// What a grant is for.
pub type Booking = burst(Burst) | series(Series)

pub fn Booking.start(self) -> Duration {
  match self {
    :burst(burst) => burst.start
    :series(series) => series.start
  }
}

pub fn Booking.starting_at(self, start: Duration) -> Booking {
  match self {
    :burst(burst) => :burst(Burst { ..burst, start })
    :series(series) => :series(Series { ..series, start })
  }
}

// A series' outline starts when it does, lasts through its last rest, and has its highest power.
pub fn Booking.outline(self) -> Burst {
  match self {
    :burst(burst) => burst
    :series(series) => Burst {
      watts: series.peak_watts(),
      start: series.start,
      duration: series.duration(),
    }
  }
}

pub fn Booking.as_burst(self) -> Burst? {
  // A booking that isn't counted as a series is counted as the burst that callers see.
  claim identical(result, if @as_series() is none { some(@outline()) } else { none })

  if self is :burst(burst) { burst } else { none }
}

pub fn Booking.as_series(self) -> Series? {
  if self is :series(series) { series } else { none }
}

pub spec fn Booking.is_valid(self) -> Bool { self is not :burst(burst) or burst.is_valid() }

// Names a grant. Nothing ties it to one tracker, so use it only with the one that it came from.
pub type GrantId { pub readonly number: Int }

GrantId is Equal

// For a series, `burst` is only its outline.
pub data Grant { id: GrantId, burst: Burst }

// A grant's `rank` is higher the more recently it was granted or put off.
pub data Entry { id: GrantId, booking: Booking, rank: Int }

data Ranked { booking: Booking, rank: Int }

pub type Ledger { bookings: Map<Int, Ranked>, issued: Int, top_rank: Int }
  claim every number, _ in @bookings { number <= @issued }
  claim every _, ranked in @bookings { ranked.booking.is_valid() }

pub fn Ledger.new() -> Ledger {
  claim every id: GrantId { result.get(id) is none }

  Ledger { bookings: Map(), issued: 0, top_rank: 0 }
}

pub fn Ledger.get(self, id: GrantId) -> Booking? { (try @bookings.get(id.number)).booking }

// In the order in which they were granted.
pub fn Ledger.entries(self) -> List<Entry> {
  claim @is_listed_by(result)
  claim result.all(entry => entry.booking.is_valid())

  var entries = @bookings.map((number, ranked) => Entry {
    id: GrantId { number },
    booking: ranked.booking,
    rank: ranked.rank,
  })

  entries.sort_by_int(entry => entry.id.number)
  entries
}

// The series among some entries, with the one that was granted or put off most recently last.
pub fn series_by_rank(entries: [Entry]) -> List<Series> {
  claim result.size == entries.count(entry => entry.booking is :series(_))
  claim every entry in entries {
    if entry.booking is :series(series) { result.any(each => identical(each, series)) }
  }

  var ranked = entries.filter(entry => entry.booking is :series(_))
  ranked.sort_by_int(entry => entry.rank)
  ranked.filter_map(entry => entry.booking.as_series())
}

pub fn Ledger.open(edit self, take booking: Booking) -> GrantId {
  proved require booking.is_valid()

  claim not (old self).has_issued(result) and (old self).get(result) is none
  claim identical(@get(result), some(booking))
  claim @differs_only_at(old self, result)

  @issued += 1
  @top_rank += 1
  @bookings[@issued] = Ranked { booking, rank: @top_rank }
  GrantId { number: @issued }
}

pub fn Ledger.move(edit self, id: GrantId, start: Duration) {
  require @get(id) is not none

  claim (old self).get(id) is some(booking)
    and identical(@get(id), some(booking.starting_at(start)))
  claim @differs_only_at(old self, id)

  booking = @get(id) else panic("the grant is on record")
  @top_rank += 1
  @bookings[id.number] = Ranked { booking: booking.starting_at(start), rank: @top_rank }
}

pub fn Ledger.close(edit self, id: GrantId) {
  claim fails == ((old self).get(id) is none)
  claim if succeeds { @has_closed(id) } else { identical(self, old self) }
  claim @differs_only_at(old self, id)

  if not @bookings.has(id.number) { fail Problem.not_on_record }
  @bookings.swap_remove(id.number)
}

pub spec fn Ledger.has_issued(self, id: GrantId) -> Bool { id.number <= @issued }

// A closed grant can't come back, since its id is never issued again.
pub spec fn Ledger.has_closed(self, id: GrantId) -> Bool { @has_issued(id) and @get(id) is none }

pub spec fn Ledger.differs_only_at(self, before: Ledger, id: GrantId) -> Bool {
  @issued >= before.issued
    and every other: GrantId { other == id or identical(@get(other), before.get(other)) }
}

// Whether a list has every grant on record once, in order, and nothing else.
pub spec fn Ledger.is_listed_by(self, entries: [Entry]) -> Bool {
  entries.all(entry => identical(@get(entry.id), some(entry.booking)))
    and (every id: GrantId { @get(id) is none or entries.any(entry => entry.id == id) })
    and every i in 1..entries.size { entries[i - 1].id.number < entries[i].id.number }
}
