// The rules that a schedule has to keep to be flown. A schedule is given as a shift for each
// flight.
import ./clock { ClockTime, minutes_per_day }
import ./network { Flight, Network, RunwayLimit, Shift }
import ./turns { Turn, are_long_enough, find_turns, keeps_turnarounds }

pub spec fn is_flyable(network: Network, shifts: [Shift]) -> Bool {
  shifts.size == network.flights.size
    and every i, flight in network.flights { -flight.earlier <= shifts[i] <= flight.later }
    and keeps_turnarounds(network, shifts)
    and every limit in network.runway_limits { keeps_runway_limit(limit, network.flights, shifts) }
}

spec fn keeps_runway_limit(limit: RunwayLimit, flights: [Flight], shifts: [Shift]) -> Bool {
  require shifts.size == flights.size

  every start in 0..minutes_per_day {
    range_list(0, flights.size).count(i => is_in_span(limit, flights[i], shifts[i], start))
      <= limit.limit
  }
}

// Whether the flight counts toward the limit in the span that begins at the minute `start`.
spec fn is_in_span(limit: RunwayLimit, flight: Flight, shift: Int, start: Int) -> Bool {
  lands = flight.to == limit.airport and limit.movements != :departures
  takes_off = flight.from == limit.airport and limit.movements != :arrivals
  planned = if lands { flight.arrives } else { flight.departs }
  minute = (planned.since_midnight + shift).floor_mod(minutes_per_day)
  from = limit.from.since_midnight
  until = limit.until.since_midnight
  is_in_force = if from < until { from <= minute < until } else { minute >= from or minute < until }
  (lands or takes_off)
    and is_in_force
    and (minute - start).floor_mod(minutes_per_day) < limit.minutes
}

pub type Breach =
  | moved_too_far(Flight)
  | short_turn(Turn)
  | crowded_runway(limit: RunwayLimit, start: ClockTime)

pub fn find_breaches(network: Network, shifts: [Shift]) -> List<Breach> {
  require shifts.size == network.flights.size
  claim result.is_empty() == is_flyable(network, shifts)

  var breaches = List<Breach>()
  for i, flight in network.flights {
    if not flight.may_shift(shifts[i]) { breaches.push(:moved_too_far(flight)) }
  }

  turns = find_turns(network)
  spec within_leeway = breaches.is_empty()
  prove within_leeway
    == every i, flight in network.flights { -flight.earlier <= shifts[i] <= flight.later }
  for i, turn in turns {
    invariant breaches.is_empty() == (within_leeway and are_long_enough(turns[..i], shifts))

    if turn.spare_minutes(shifts) < 0 { breaches.push(:short_turn(turn)) }
  }

  spec within_turns = breaches.is_empty()
  for i, limit in network.runway_limits {
    invariant breaches.is_empty()
      == (within_turns and every j in 0..i {
        keeps_runway_limit(network.runway_limits[j], network.flights, shifts)
      })

    if find_crowded_span(limit, network.flights, shifts) is some(start) {
      breaches.push(:crowded_runway(limit, start))
    }
  }

  breaches
}

// Returns the start of the day's last span that has too many movements. Unless it runs past
// midnight, that's the time of one of those movements, which helps a planner to find them.
fn find_crowded_span(limit: RunwayLimit, flights: [Flight], shifts: [Shift]) -> ClockTime? {
  require shifts.size == flights.size
  claim (result is none) == keeps_runway_limit(limit, flights, shifts)

  var times = List<ClockTime>()
  for i, flight in flights {
    invariant every start in 0..minutes_per_day {
      times.count(time => ClockTime { since_midnight: start }.until(time) < limit.minutes)
        == range_list(0, i).count(j => is_in_span(limit, flights[j], shifts[j], start))
    }

    planned = limit.movement_of(flight) else continue
    time = planned.plus(shifts[i])
    if limit.is_in_force(time) { times.push(time) }
  }

  for since_midnight in reverse 0..minutes_per_day {
    start = ClockTime { since_midnight }
    if times.count(time => start.until(time) < limit.minutes) > limit.limit {
      prove range_list(0, flights.size)
          .count(i => is_in_span(limit, flights[i], shifts[i], since_midnight))
        > limit.limit
      return start
    }
  }

  none
}
