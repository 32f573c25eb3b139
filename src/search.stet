// Looks for shifts that let more passengers connect. It only proposes them, and src/plan decides.
// This module says in what order the methods in src/search/ are tried.
import ./draft { Draft }
import ./network { Network, Shift }
import ./search/annealing { anneal }
import ./search/climbing { climb }
import ./search/effort {
  affordable_runs, is_thorough, is_very_large, max_routes_of_small_hub, min_crowding_for_trades,
}
import ./search/exact_pass { make_sure }
import ./search/polishing { polish, restore_weak_moves }
import ./search/reannealing { anneal_in_runs }
import ./terms { Terms }
import ./timetable { Step, is_whole_steps }

pub fn propose_shifts(network: Network, step: Step) -> List<Shift> {
  claim every shift in result { is_whole_steps(shift, step) }

  // Annealing usually does better, but it can wander off from an easy gain.
  var nearby = Draft(network, step)
  climb(edit nearby)

  var annealed = Draft(network, step)
  crowding = anneal(edit annealed)
  climb(edit annealed)

  var best = if annealed.score().beats(nearby.score()) { annealed } else { nearby }
  is_small = best.routes.size <= max_routes_of_small_hub
  if crowding > min_crowding_for_trades or (is_small and crowding > 0.0) {
    climb(edit best, makes_trades: true)

    var traded = Draft(network, step)
    _ = anneal(edit traded, makes_trades: true)
    climb(edit traded, makes_trades: true)
    if traded.score().beats(best.score()) { best = traded }

    // A search within a cap finds rings, but there's no such search if this plan fits the cap.
    if is_thorough(network) {
      runs = affordable_runs(edit best)
      anneal_in_runs(edit best, copy best.timetable.shifts, runs)
    }
  }

  polish(edit best)
  make_sure(edit best, Terms {})
  best.timetable.shifts
}

// Both schedules have to be ones that can be flown. `start` is within the cap, and `beyond` is a
// larger plan, which may only need a little taken off.
pub fn propose_within(
  network: Network,
  step: Step,
  terms: Terms,
  start: [Shift],
  beyond: [Shift],
) -> List<Shift> {
  proved require every shift in start { is_whole_steps(shift, step) }
  proved require every shift in beyond { is_whole_steps(shift, step) }
  claim every shift in result { is_whole_steps(shift, step) }

  var best = Draft(network, step, terms)
  best.go_to(start)

  // If two flights can't move, `make_sure` tries every plan.
  if terms.flights_over_cap(2) == 0 or not is_thorough(network) {
    runs = if is_very_large(best) { 1 } else { max(affordable_runs(edit best), 2) }
    anneal_in_runs(edit best, beyond, runs)
    polish(edit best)
    if terms.min_gain > 0 and not is_very_large(best) { restore_weak_moves(edit best) }
  }

  make_sure(edit best, terms)
  best.timetable.shifts
}
