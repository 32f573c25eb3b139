// Looks for shifts that let more passengers connect. It only proposes them, and src/plan decides.
// This module says in what order the methods in src/search/ are tried, and src/search/effort says
// which of them an airline gets.
import ./draft { Draft }
import ./network { Network, Shift }
import ./search/annealing { anneal }
import ./search/climbing { climb }
import ./search/effort { Effort, runs_within_terms, runs_without_terms }
import ./search/exact_pass { run_exact_pass }
import ./search/polishing { polish, restore_weak_moves }
import ./search/reannealing { anneal_in_runs }
import ./terms { Terms }
import ./timetable { Step, is_whole_steps }

pub fn propose_shifts(network: Network, step: Step) -> List<Shift> {
  claim every shift in result { is_whole_steps(shift, step) }

  // Annealing usually does better, but it can wander off from an easy gain.
  var nearby = Draft(network, step)
  climb(edit nearby)

  var annealed = Draft(network, step)
  crowding = anneal(edit annealed)
  climb(edit annealed)

  var best = if annealed.score().beats(nearby.score()) { annealed } else { nearby }
  if crowding > Effort(best).crowding_for_trades {
    climb(edit best, makes_trades: true)

    var traded = Draft(network, step)
    _ = anneal(edit traded, makes_trades: true)
    climb(edit traded, makes_trades: true)
    if traded.score().beats(best.score()) { best = traded }

    // This finds rings of slots. It can't be left to `propose_within`, which a plan that fits
    // skips.
    runs = runs_without_terms(edit best)
    anneal_in_runs(edit best, copy best.timetable.shifts, runs)
  }

  polish(edit best)
  run_exact_pass(edit best, Terms {})
  best.timetable.shifts
}

// Both schedules have to be ones that can be flown. `start` is within the cap, and `beyond` is a
// larger plan, which may only need a little taken off.
pub fn propose_within(
  network: Network,
  step: Step,
  terms: Terms,
  start: [Shift],
  beyond: [Shift],
) -> List<Shift> {
  proved require every shift in start { is_whole_steps(shift, step) }
  proved require every shift in beyond { is_whole_steps(shift, step) }
  claim every shift in result { is_whole_steps(shift, step) }

  var best = Draft(network, step, terms)
  best.go_to(start)

  effort = Effort(best)
  if not effort.is_exact_pass_enough(terms) {
    runs = runs_within_terms(edit best)
    anneal_in_runs(edit best, beyond, runs)
    polish(edit best)
    if terms.min_gain > 0 and effort.restores_weak_moves { restore_weak_moves(edit best) }
  }

  run_exact_pass(edit best, terms)
  best.timetable.shifts
}
