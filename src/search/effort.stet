// Decides how hard an airline is searched. That goes by its flights, by the routes that its hub
// could have, and by how full its runways are.
import ../draft { Draft }
import ../terms { Terms }
import ../timetable { Move }
import ./draws { Movers }

// The owner needs the slower, surer searches on up to this many flights. On many more, they'd take
// longer than all the rest.
const max_flights_of_small_airline = 500

// A small hub is quick enough to search twice for a slight chance of gain. On one that's larger
// than medium, anything that looks at the whole hub for each move would take too long.
const max_routes_of_small_hub = 200
const max_routes_of_medium_hub = 10_000

fn is_small_airline(draft: Draft) -> Bool {
  draft.network.flights.size <= max_flights_of_small_airline
}

fn is_small_hub(draft: Draft) -> Bool { draft.routes.size <= max_routes_of_small_hub }

fn is_large_hub(draft: Draft) -> Bool { draft.routes.size > max_routes_of_medium_hub }

pub data Effort {
  // Searching again with trades doubles the time. It's done if runways had no room for more than
  // this fraction of annealing's moves. Otherwise, trades are left to polishing.
  crowding_for_trades: F64,
  guides_reannealing: Bool,   // Prices choose some of its moves, and when it follows chains.
  chains_trades: Bool,        // Polishing follows chains for each trade on a full runway.
  restores_weak_moves: Bool,  // Each move is weighed against `min_gain` by the relaxation.
  has_exact_pass: Bool,
}

pub fn Effort.new(draft: Draft) -> Effort {
  Effort {
    crowding_for_trades: if is_small_hub(draft) { 0.0 } else { 0.25 },
    guides_reannealing: is_small_airline(draft) or not is_large_hub(draft),
    chains_trades: not is_large_hub(draft),
    restores_weak_moves: not is_large_hub(draft),
    has_exact_pass: is_small_airline(draft),
  }
}

// The exact pass weighs every single move, so no other search is needed if only one flight may
// move.
pub fn Effort.is_exact_pass_enough(self, terms: Terms) -> Bool {
  @has_exact_pass and terms.max_moved is some(cap) and cap <= 1
}

// How many runs of reannealing a plan with no terms gets, if it's searched again with trades.
pub fn runs_without_terms(edit draft: Draft) -> Size {
  claim draft.timetable.step == old draft.timetable.step

  if is_small_airline(draft) { affordable_runs(edit draft) } else { 0 }
}

// It takes two runs to start from both sides of a cap.
pub fn runs_within_terms(edit draft: Draft) -> Size {
  claim draft.timetable.step == old draft.timetable.step

  if is_large_hub(draft) { 1 } else { max(affordable_runs(edit draft), 2) }
}

// These were tuned on made-up airlines.
const routes_for_all_runs = 3600
const max_runs = 8

// Where the hub's runways seldom have room, good moves are hard to come by, but tries are quick. So
// a small airline gets twice as many runs there.
fn affordable_runs(edit draft: Draft) -> Size {
  claim draft.timetable.step == old draft.timetable.step

  runs = min(routes_for_all_runs / max(draft.routes.size, 1), max_runs)
  if is_small_airline(draft) and is_held_to_slots(edit draft) { 2 * runs } else { runs }
}

// A hub is held to its slots if a full runway blocks more than this share of the moves in reach.
const max_percent_blocked = 90

fn is_held_to_slots(edit draft: Draft) -> Bool {
  claim draft.timetable.step == old draft.timetable.step

  movers = Movers(draft)
  var in_reach = 0, blocked = 0
  for flight in movers.at_hub {
    for shift in movers.choices[flight] {
      if shift == draft.timetable.shifts[flight] { continue }
      obstacle = draft.obstacle_to([Move { flight, shift }])
      in_reach += Int(obstacle != :too_far)
      blocked += Int(obstacle == :runway_full)
    }
  }

  100 * blocked > max_percent_blocked * in_reach
}
