// The rules that take more than one call to state. This file is only here for its proofs.

part of burst

// Asking for a longer duration never yields more power, to the last bit.
pub proof fn longer_never_yields_more(
  tracker: Tracker,
  short: Duration,
  long: Duration,
  start: Duration?,
) {
  require short <= long
  require tracker.highest_power(short, start) returns _,
    tracker.highest_power(long, start) returns _

  claim tracker.highest_power(long, start) <= tracker.highest_power(short, start)

  one_watt = open_ended_burst(1.0, start else tracker.now)
  allowance.longer_is_never_higher(tracker.forecast(), one_watt, short, long)
}

// Nor does asking for more repeats.
pub proof fn more_repeats_never_yield_more(
  tracker: Tracker,
  steps: [Step],
  rest: Duration,
  few: Int,
  many: Int,
  start: Duration?,
) {
  require few <= many
  require tracker.highest_factor(steps, rest, few, start) returns _,
    tracker.highest_factor(steps, rest, many, start) returns _

  claim tracker.highest_factor(steps, rest, many, start)
    <= tracker.highest_factor(steps, rest, few, start)

  series = Series { steps, rest, repeats: endless, start: start else tracker.now }
  allowance.longer_is_never_higher(
    tracker.forecast(),
    :series(series),
    series.period() * few,
    series.period() * many,
  )
}

// Every call that can change a tracker.
type Call =
  | report_power(F64, Duration)
  | report_temperature(Text, F64, F64)
  | set_ambient(F64)
  | set_idle_power(F64)
  | request(Burst)
  | request_series(Series)
  | put_off(GrantId, Duration)
  | finish(GrantId, Duration)
  | cancel(GrantId)

// Makes a call, and returns the grant that it finished or canceled, if it did.
fn make_call(edit tracker: Tracker, call: Call) -> GrantId? {
  {
    match call {
      :report_power(watts, until) => tracker.report_power(watts, until)
      :report_temperature(part, degrees, error) => tracker.report_temperature(part, degrees, error)
      :set_ambient(degrees) => tracker.set_ambient(degrees)
      :set_idle_power(watts) => tracker.set_idle_power(watts)
      :request(burst) => _ = tracker.request(burst.watts, burst.duration, burst.start)
      :request_series(series) => {
        _ = tracker.request_series(series.steps, series.rest, series.repeats, series.start)
      }
      :put_off(id, start) => _ = tracker.put_off(id, start)
      :finish(id, ended) => {
        tracker.finish(id, ended)
        return id
      }
      :cancel(id) => {
        tracker.cancel(id)
        return id
      }
    }
  } catch _ {}

  none
}

spec fn Call.puts_off(self, id: GrantId) -> Bool { self is :put_off(moved, _) and moved == id }

// Whatever calls are made, a grant is either still on record, or it's gone and exactly one of them
// finished or canceled it. On record, it's as it was granted, unless it was put off to a later
// start.
fn count_closings(edit tracker: Tracker, id: GrantId, calls: [Call]) -> Int {
  require tracker.granted_burst(id) is not none

  claim result == 0
      and identical(tracker.granted_burst(id), (old tracker).granted_burst(id))
      and identical(tracker.granted_series(id), (old tracker).granted_series(id))
    or result == 0 and tracker.has_later(old tracker, id) and calls.any(call => call.puts_off(id))
    or result == 1 and tracker.granted_burst(id) is none and tracker.granted_series(id) is none

  var closings = 0
  for at, call in calls {
    invariant closings == 0 and identical(tracker.ledger.get(id), (old tracker).ledger.get(id))
      or closings == 0
        and tracker.has_later(old tracker, id)
        and calls[..at].any(done => done.puts_off(id))
      or closings == 1 and tracker.ledger.has_closed(id)

    if make_call(edit tracker, call) == id { closings += 1 }
  }

  closings
}

spec fn Tracker.has_later(self, before: Tracker, id: GrantId) -> Bool {
  before.granted_burst(id) is some(first)
    and @granted_burst(id) is some(latest)
    and latest.start > first.start
    and @has_same_but_start(before, id, latest.start)
}
