// Decides on the revised schedule. Nothing that the search proposes is trusted until it's checked.
import ./ledger { Booking }
import ./network { Network, Shift }
import ./rules { Breach, find_breaches, is_flyable }
import ./search
import ./seating { count_passengers, is_fair_count }
import ./timetable { Step }

// A shift for each flight, and the connections before and after those shifts.
pub data Plan { shifts: List<Shift>, before: List<Booking>, after: List<Booking> }

// The supplied schedule already breaks the rules.
pub data Unflyable { breaches: List<Breach> }

pub fn total_passengers(bookings: [Booking]) -> Int { bookings.sum(booking => booking.passengers) }

pub fn make_plan(network: Network, step: Step) -> Plan {
  claim fails == not is_flyable(network, network.no_shifts())
  claim if succeeds { is_flyable(network, result.shifts) }
  claim if succeeds {
    is_fair_count(network, network.no_shifts(), result.before)
      and is_fair_count(network, result.shifts, result.after)
  }

  // A fixed flight never moves.
  claim if succeeds {
    every i, flight in network.flights {
      if flight.earlier == 0 and flight.later == 0 { result.shifts[i] == 0 }
    }
  }

  // Flights move by whole steps.
  claim if succeeds {
    every shift in result.shifts { shift.floor_mod(step) == 0 }
  }

  // The airline never loses passengers overall, and never changes its schedule for nothing.
  claim if succeeds {
    result.after.sum(booking => booking.passengers)
        > result.before.sum(booking => booking.passengers)
      or (result.shifts.all(shift => shift == 0) and result.after == result.before)
  }

  unchanged = network.no_shifts()
  breaches = find_breaches(network, unchanged)
  if not breaches.is_empty() { fail Unflyable { breaches } }

  shifts = search.propose_shifts(network, step)
  if not find_breaches(network, shifts).is_empty() { panic("the search keeps the rules") }

  before = count_passengers(network, unchanged)
  after = count_passengers(network, shifts)
  if total_passengers(after) > total_passengers(before) {
    Plan { shifts, before, after }
  } else {
    Plan { shifts: unchanged, before, after: before }
  }
}
