// Decides how hard an airline is searched.
import ../draft { Draft }
import ../network { Network }
import ../timetable { Move }
import ./draws { Movers }
import ./reannealing { warmths }

// Searching again with trades doubles the time. Unless the hub is small, that only pays if runways
// had no room for this fraction of annealing's moves. Otherwise, trades are left to `polish`.
pub const min_crowding_for_trades = 0.25
pub const max_routes_of_small_hub = 200

// Following chains for each trade would take too long on a hub with more routes than this.
pub const max_routes_for_chained_trades = 10_000

// A second run, following chains or weighing each move would take too long with more routes than
// this.
const max_routes_for_full_effort = 10_000

const routes_for_all_runs = 3600

// The owner needs the slower, surer searches on up to this many flights. On many more, they'd take
// longer than all the rest.
pub fn is_thorough(network: Network) -> Bool { network.flights.size <= 500 }

pub fn is_very_large(draft: Draft) -> Bool { draft.routes.size > max_routes_for_full_effort }

// Where the hub's runways seldom have room, good moves are hard to come by, but tries are quick.
pub fn affordable_runs(edit draft: Draft) -> Size {
  claim draft.timetable.step == old draft.timetable.step

  runs = min(routes_for_all_runs / max(draft.routes.size, 1), warmths.size)
  if is_thorough(draft.network) and is_held_to_slots(edit draft) { 2 * runs } else { runs }
}

fn is_held_to_slots(edit draft: Draft) -> Bool {
  claim draft.timetable.step == old draft.timetable.step

  movers = Movers(draft)
  var with_room = 0, without = 0
  for flight in movers.at_hub {
    for shift in movers.choices[flight] {
      if shift == draft.timetable.shifts[flight] { continue }
      obstacle = draft.obstacle_to([Move { flight, shift }])
      with_room += Int(obstacle is none)
      without += Int(obstacle == :runway_full)
    }
  }

  without > 9 * with_room
}
