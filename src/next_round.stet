// Turns the revised schedule into a flights.csv that the next round of planning can start from.
import ./clock { minutes_per_day }
import ./input { Files, read_flights }
import ./markets { read_cities }
import ./network { Flight, Network, Shift }
import ./sheet { Cell, with_cells }
import ./turns { Turn, are_long_enough, find_turns, keeps_turnarounds }

// The next round would take these turns to be longer or shorter than they are, for these causes.
pub data Misread { turns: List<Turn>, causes: List<Cause> }

// The saved times have no dates, so they don't show that a sequence now begins on another day, or
// that its last flight is 24 hours or more after its first.
pub type Cause = crosses_midnight(first: Size) | stretches(first: Size, last: Size)

// `network` has to be the one that was read from `files`.
pub fn revise_flights(files: Files, network: Network, shifts: [Shift]) -> Text {
  require shifts.size == network.flights.size

  // The next round reads the same flights in the same order, each moved by its shift.
  claim if succeeds {
    any read_flights(text, _, _) returned flights {
      text == result
        and flights.size == network.flights.size
        and every i, flight in network.flights { flights[i] == flight.moved(shifts[i]) }
    }
  }

  // However the next round moves them, it keeps its turnarounds exactly when the aircraft really
  // have the time that this round had to leave them.
  claim if succeeds {
    any read_flights(text, _, _) returned flights {
      text == result and has_same_turnarounds(network, shifts, flights)
    }
  }

  moved = retimed_flights(network, shifts)
  turns = find_misread_turns(network, shifts, moved)
  if not turns.is_empty() {
    fail Misread { turns, causes: find_causes(network, shifts, turns) }
  }

  revised = with_cells(
    :flights,
    files.flights,
    List.filled_by(moved.size, i => new_cells(moved[i], shifts[i])),
  )
  hub = network.hub.code
  read_back = read_flights(revised, read_cities(files.cities, hub), hub) catch _ {
    panic("the revised flights can be read")
  }

  if read_back != moved { panic("the revised flights read back as they were planned") }
  revised
}

spec fn has_same_turnarounds(network: Network, shifts: [Shift], saved: List<Flight>) -> Bool {
  shifts.size == network.flights.size == saved.size and every further: List<Shift> {
    every both: List<Shift> {
      if add_up_to(shifts, further, both) {
        keeps_turnarounds(Network { ..network, flights: saved }, further)
          == keeps_turnarounds(network, both)
      }
    }
  }
}

spec fn add_up_to(shifts: [Shift], further: [Shift], both: [Shift]) -> Bool {
  shifts.size == further.size == both.size
    and every i in 0..both.size { both[i] == shifts[i] + further[i] }
}

fn find_misread_turns(network: Network, shifts: [Shift], saved: List<Flight>) -> List<Turn> {
  require shifts.size == network.flights.size == saved.size
  claim if result.is_empty() { has_same_turnarounds(network, shifts, saved) }

  turns = find_turns(network)
  as_read = find_turns(Network { ..network, flights: saved })
  if as_read.size != turns.size {
    panic("moving flights changes only the lengths of the turns")
  }

  var misread = List<Turn>()
  for i, turn in turns {
    invariant if misread.is_empty() {
      every done in 0..i { is_read_as(turns[done], shifts, as_read[done]) }
    }

    ground = turn.ground + shifts[turn.outbound] - shifts[turn.inbound]
    if as_read[i] != (Turn { ..turn, ground }) { misread.push(turn) }
  }

  prove every further: List<Shift> {
    every both: List<Shift> {
      if misread.is_empty() and add_up_to(shifts, further, both) {
        are_long_enough(as_read, further) == are_long_enough(turns, both)
      }
    }
  } by {
    same_turns_need_the_same_time(turns, as_read, shifts, further, both)
  }

  misread
}

spec fn is_read_as(turn: Turn, shifts: [Shift], as_read: Turn) -> Bool {
  turn.inbound < shifts.size
    and turn.outbound < shifts.size
    and as_read.inbound == turn.inbound
    and as_read.outbound == turn.outbound
    and as_read.turnaround == turn.turnaround
    and as_read.ground == turn.ground + shifts[turn.outbound] - shifts[turn.inbound]
}

proof fn same_turns_need_the_same_time(
  turns: [Turn],
  as_read: [Turn],
  shifts: [Shift],
  further: [Shift],
  both: [Shift],
) {
  require as_read.size == turns.size and add_up_to(shifts, further, both)
  require every i, turn in turns { is_read_as(turn, shifts, as_read[i]) }
  claim are_long_enough(as_read, further) == are_long_enough(turns, both)
}

fn find_causes(network: Network, shifts: [Shift], turns: [Turn]) -> List<Cause> {
  var causes = List<Cause>()
  for turn in turns {
    aircraft = network.fleet.first_where(each => each.legs.has(turn.inbound))
      else panic("every flight is in a sequence")
    (first, last) = (aircraft.first(), aircraft.last())
    span = network.flights[first].departs.until(network.flights[last].departs)
    if span + shifts[last] - shifts[first] >= minutes_per_day {
      _ = causes.push_unique(:stretches(first, last))
      continue
    }

    // Otherwise the turn is overnight, so its outbound flight begins a sequence too.
    for flight in [first, turn.outbound] {
      departs = network.flights[flight].departs.since_midnight + shifts[flight]
      if not (0 <= departs < minutes_per_day) { _ = causes.push_unique(:crosses_midnight(flight)) }
    }
  }

  causes
}

fn retimed_flights(network: Network, shifts: [Shift]) -> List<Flight> {
  List.filled_by(network.flights.size, i => network.flights[i].moved(shifts[i]))
}

// The times are written even if they haven't changed, so that 6:45 is saved as it's printed.
fn new_cells(moved: Flight, shift: Shift) -> List<Cell> {
  var cells: List<Cell> = [
    Cell { column: "departs", value: "{moved.departs}" },
    Cell { column: "arrives", value: "{moved.arrives}" },
  ]
  if shift != 0 {
    cells.push(Cell { column: "earlier", value: "{moved.earlier}" })
    cells.push(Cell { column: "later", value: "{moved.later}" })
  }

  cells
}
