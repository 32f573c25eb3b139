// Turns the revised schedule into a flights.csv that the next round of planning can start from.
import ./input { Files, read_flights }
import ./markets { read_cities }
import ./network { Flight, Network, Shift }
import ./sheet { Cell, with_cells }
import ./turns { Turn, find_turns, keeps_turnarounds }

// `network` has to be the one that was read from `files`.
pub fn revise_flights(files: Files, network: Network, shifts: [Shift]) -> Text {
  require shifts.size == network.flights.size

  // The next round reads the same flights in the same order, each moved by its shift.
  claim any read_flights(text, _, _) returned flights {
    text == result
      and flights.size == network.flights.size
      and every i, flight in network.flights { flights[i] == flight.moved(shifts[i]) }
  }

  // However the next round moves them, it keeps its turnarounds exactly when the aircraft really
  // have the time that this round had to leave them.
  claim if succeeds {
    any read_flights(text, _, _) returned flights {
      text == result and has_same_turnarounds(network, shifts, flights)
    }
  }

  moved = moved_flights(network, shifts)
  revised =
    with_cells(files.flights, List.filled_by(moved.size, i => new_cells(moved[i], shifts[i])))
  hub = network.hub.code
  read_back = read_flights(revised, read_cities(files.cities, hub), hub) catch _ {
    panic("the revised flights can be read")
  }

  if read_back != moved { panic("the revised flights read back as they were planned") }
  revised
}

spec fn has_same_turnarounds(network: Network, shifts: [Shift], saved: List<Flight>) -> Bool {
  count = network.flights.size
  shifts.size == count and saved.size == count and every further: List<Shift> {
    every both: List<Shift> {
      if further.size == count
          and both.size == count
          and every i in 0..count { both[i] == shifts[i] + further[i] } {
        keeps_turnarounds(Network { ..network, flights: saved }, further)
          == keeps_turnarounds(network, both)
      }
    }
  }
}

// Returns the turns that the next round will take to be longer or shorter than they are. The saved
// times have no dates, so they don't show that a sequence now begins on another day, or that its
// last flight is 24 hours or more after its first.
pub fn find_misread_turns(network: Network, shifts: [Shift]) -> List<Turn> {
  require shifts.size == network.flights.size

  as_read = find_turns(Network { ..network, flights: moved_flights(network, shifts) })
  var misread = List<Turn>()
  for i, turn in find_turns(network) {
    if as_read[i].ground != turn.ground + shifts[turn.outbound] - shifts[turn.inbound] {
      misread.push(turn)
    }
  }

  misread
}

fn moved_flights(network: Network, shifts: [Shift]) -> List<Flight> {
  List.filled_by(network.flights.size, i => network.flights[i].moved(shifts[i]))
}

// The times are written even if they haven't changed, so that 6:45 is saved as it's printed.
fn new_cells(moved: Flight, shift: Shift) -> List<Cell> {
  var cells: List<Cell> = [
    Cell { column: "departs", value: "{moved.departs}" },
    Cell { column: "arrives", value: "{moved.arrives}" },
  ]
  if shift != 0 {
    cells.push(Cell { column: "earlier", value: "{moved.earlier}" })
    cells.push(Cell { column: "later", value: "{moved.later}" })
  }

  cells
}
