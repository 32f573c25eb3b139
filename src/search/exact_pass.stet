// The search's last pass, which weighs every single move and trade by the count that a plan is
// printed with.
import ../draft { Draft }
import ../terms { Terms }
import ../timetable { Move, allowed_shifts, is_whole_steps }
import ./best_choice { after_best_choice }
import ./climbing { find_trades }
import ./effort { Effort }
import ./polishing { polish }

// Leaves no single move or trade that's certain to make the draft better, and none that would be
// better than the whole draft if it were made to the supplied schedule.
pub fn run_exact_pass(edit draft: Draft, terms: Terms) {
  claim draft.timetable.step == old draft.timetable.step

  if not Effort(draft).has_exact_pass { return }
  make_certain_gains(edit draft)
  var supplied = Draft(draft.network, draft.timetable.step, terms)
  draft = after_best_choice(edit supplied, moves_and_trades(supplied), draft.score()) else return
  make_certain_gains(edit draft)
}

fn make_certain_gains(edit draft: Draft) {
  claim draft.timetable.step == old draft.timetable.step

  loop {
    draft.recount()
    before = draft.score()
    while after_best_choice(edit draft, moves_and_trades(draft)) is some(better) { draft = better }

    if draft.score() == before { return }

    // Those gains can leave earlier moves needless, and putting them back can make room for more.
    sure = copy draft.timetable.shifts
    polish(edit draft)
    if draft.timetable.shifts == sure { return }
  }
}

fn moves_and_trades(draft: Draft) -> List<List<Move>> {
  claim every moves in result {
    every move in moves { is_whole_steps(move.shift, draft.timetable.step) }
  }

  var choices = List<List<Move>>()
  for flight in 0..draft.network.flights.size {
    for shift in allowed_shifts(draft.network.flights[flight], draft.timetable.step) {
      if shift != draft.timetable.shifts[flight] { choices.push([Move { flight, shift }]) }
    }

    for (move, counter) in find_trades(draft, flight) { choices.push([move, counter]) }
  }

  choices
}
