// Decides on the revised schedule. Nothing that the search proposes is trusted until it's checked.
import ./alignment { align_counts }
import ./ceiling { passenger_ceiling }
import ./connections { is_connection }
import ./ledger { Booking }
import ./network { Network, Shift }
import ./rules { Breach, find_breaches, is_flyable }
import ./search
import ./seating { can_carry, count_from, count_passengers, is_fair_count, still_connecting }
import ./stopping_points { Stop, is_counted }
import ./terms { Terms }
import ./timetable { Step }
import ./plan_within_terms { meet_terms }

// A shift for each flight, and the connections before and after those shifts. If meeting the terms
// meant finding the stops on the way to it, they're kept for its stages.
pub data Plan {
  shifts: List<Shift>,
  before: List<Booking>,
  after: List<Booking>,
  stops: List<Stop> = [],
}

// The supplied schedule already breaks the rules.
pub data Unflyable { breaches: List<Breach> }

pub fn total_passengers(bookings: [Booking]) -> Int { bookings.sum(booking => booking.passengers) }

pub fn make_plan(network: Network, step: Step, terms: Terms = Terms {}) -> Plan {
  claim fails == not is_flyable(network, network.no_shifts())
  claim if succeeds { is_flyable(network, result.shifts) }
  claim if succeeds {
    is_fair_count(network, network.no_shifts(), result.before)
      and is_fair_count(network, result.shifts, result.after)
  }

  // A fixed flight never moves.
  claim if succeeds {
    every i, flight in network.flights {
      if flight.earlier == 0 and flight.later == 0 { result.shifts[i] == 0 }
    }
  }

  // Flights move by whole steps.
  claim if succeeds {
    every shift in result.shifts { shift.floor_mod(step) == 0 }
  }

  // The airline never loses passengers overall, and never changes its schedule for nothing.
  claim if succeeds {
    result.after.sum(booking => booking.passengers)
        > result.before.sum(booking => booking.passengers)
      or (result.shifts.all(shift => shift == 0) and result.after == result.before)
  }

  // Flights only move to carry more than any sharing of the supplied schedule's seats could.
  claim if succeeds and result.shifts.any(shift => shift != 0) {
    every bookings: List<Booking> {
      if can_carry(network, network.no_shifts(), bookings) {
        bookings.sum(booking => booking.passengers)
          < result.after.sum(booking => booking.passengers)
      }
    }
  }

  // No more flights move than the cap allows.
  claim if succeeds and terms.max_moved is some(cap) {
    result.shifts.count(shift => shift != 0) <= cap
  }

  // The gain is at least `min_gain` for each flight moved, however the supplied seats were shared.
  claim if succeeds and result.shifts.any(shift => shift != 0) {
    every bookings: List<Booking> {
      if can_carry(network, network.no_shifts(), bookings) {
        bookings.sum(booking => booking.passengers)
            + terms.min_gain * result.shifts.count(shift => shift != 0)
          <= result.after.sum(booking => booking.passengers)
      }
    }
  }

  claim if succeeds {
    every stop in result.stops { is_counted(network, stop) }
  }

  // Nobody is called a gain who could make the same connection in the supplied schedule.
  claim if succeeds {
    result.before.sum(booking => booking.passengers)
      >= still_connecting(network, network.no_shifts(), result.after)
  }

  // So flights only move if somebody travels on a connection that didn't exist before.
  claim if succeeds and result.shifts.any(shift => shift != 0) {
    any booking in result.after {
      booking.passengers > 0 and not is_connection(network, network.no_shifts(), booking.route)
    }
  }

  unchanged = network.no_shifts()
  breaches = find_breaches(network, unchanged)
  if not breaches.is_empty() { fail Unflyable { breaches } }

  proposed = search.propose_shifts(network, step)
  stops = meet_terms(network, step, terms, proposed)
  shifts = if stops.last() is some(last) { last.shifts } else { proposed }
  moved = shifts.count(shift => shift != 0)
  if not terms.is_within_cap(moved) { panic("the search keeps to the cap") }
  if not find_breaches(network, shifts).is_empty() { panic("the search keeps the rules") }

  // The plan was chosen by its last stop's count, so it mustn't be shown with a lower one.
  var after = count_passengers(network, shifts)
  if stops.last() is some(last) and last.passengers() > total_passengers(after) {
    after = count_from(network, shifts, last.bookings)
  }

  // Counting is a heuristic, so the revised schedule's count may have found a better way to share
  // seats that the supplied one had too. That mustn't pass as a gain.
  fresh = count_passengers(network, unchanged)
  carried = count_from(network, unchanged, after)
  var before = if total_passengers(carried) > total_passengers(fresh) { carried } else { fresh }

  // Both of those counts could still be low, so the gain has to beat any count that there could be.
  if not terms.is_worthwhile(
    total_passengers(after) - passenger_ceiling(network, unchanged),
    moved,
  ) {
    return Plan { shifts: unchanged, before, after: before }
  }

  // Aligning shares the revised schedule's seats anew, so it too may find what the supplied one
  // had.
  loop {
    (before, after) = align_counts(network, shifts, before, after)
    recounted = count_from(network, unchanged, after)
    if total_passengers(recounted) <= total_passengers(before) {
      return Plan { shifts, before, after, stops }
    }

    before = recounted
  }
}
