// Finds the flights that can trade runway slots. A flight's slot is the time that it now has on a
// runway with a limit.
import ./clock { ClockTime, minutes_per_day }
import ./network { Network }
import ./timetable { Move, Timetable, is_whole_steps }

// `planned` is the slot's time before any shift. A runway stands for the movements that an
// airport's limits count together.
data Slot { flight: Size, runway: Size, planned: ClockTime }

pub type Slots { by_runway: List<List<Slot>>, by_flight: List<List<Slot>> }

// A limit's hours play no part, since an airline may give each of its slots as a limit of its own.
pub fn Slots.new(network: Network) -> Slots {
  var slots = Slots { by_runway: [], by_flight: List.filled(network.flights.size, List()) }
  runways = Map.of(network.runway_limits, limit => ((limit.airport, limit.movements), limit))
  for _, limit in runways {
    if limit.movements != :both and runways.has((limit.airport, :both)) { continue }
    var held = List<Slot>()
    for i, flight in network.flights {
      planned = limit.movement_of(flight) else continue
      slot = Slot { flight: i, runway: slots.by_runway.size, planned }
      held.push(slot)
      slots.by_flight[i].push(slot)
    }

    slots.by_runway.push(held)
  }

  slots
}

// Returns each way for a flight whose slot this move would take to have the mover's in exchange.
pub fn Slots.counter_moves(self, network: Network, timetable: Timetable, move: Move) -> List<Move> {
  claim every counter in result { is_whole_steps(counter.shift, timetable.step) }

  var counters = List<Move>()
  for mover in @by_flight[move.flight] {
    vacated = mover.planned.plus(timetable.shifts[move.flight])
    wanted = mover.planned.plus(move.shift)
    for holder in @by_runway[mover.runway] {
      flight = holder.flight
      if holder.planned.plus(timetable.shifts[flight]) != wanted or flight == move.flight {
        continue
      }

      later = holder.planned.until(vacated)
      for shift in [later, later - minutes_per_day] {
        if shift % timetable.step == 0 and network.flights[flight].may_shift(shift) {
          counters.push(Move { flight, shift })
        }
      }
    }
  }

  counters
}
