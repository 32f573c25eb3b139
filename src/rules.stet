// The rules that a schedule has to keep to be flown. A schedule is given as a shift for each
// flight.
import ./network { Flight, Network, Shift, Turn }

pub spec fn is_flyable(network: Network, shifts: [Shift]) -> Bool {
  shifts.size == network.flights.size
    and every i, flight in network.flights { -flight.earlier <= shifts[i] <= flight.later }
    and every turn in network.turns {
      turn.ground + shifts[turn.outbound] - shifts[turn.inbound] >= turn.turnaround
    }
}

pub type Breach = moved_too_far(Flight) | short_turn(Turn)

pub fn find_breaches(network: Network, shifts: [Shift]) -> List<Breach> {
  require shifts.size == network.flights.size
  claim result.is_empty() == is_flyable(network, shifts)

  var breaches = List<Breach>()
  for i, flight in network.flights {
    if not flight.may_shift(shifts[i]) { breaches.push(:moved_too_far(flight)) }
  }

  for turn in network.turns {
    if turn.spare_minutes(shifts) < 0 { breaches.push(:short_turn(turn)) }
  }

  breaches
}
