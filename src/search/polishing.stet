// Puts back the moves that don't pay, and makes trades that were missed, by surer counts than the
// running one.
import ../draft { Draft }
import ./climbing { keep_if_better, trade_each_slot }
import ./effort { Effort }

// The running count can miss a trade's gain, and by it a move can seem to carry passengers who
// would have had room without it. So this looks again, with the slower count that follows chains.
pub fn polish(edit draft: Draft) {
  claim draft.timetable.step == old draft.timetable.step

  // From a low count, passengers that a chain found elsewhere would hide what a move back loses.
  draft.recount()
  loop {
    before = draft.score()
    restore_needless_moves(edit draft)
    if draft.score() != before { continue }
    trade_each_slot(edit draft, if Effort(draft).chains_trades { :chains } else { :running })
    if draft.score() == before { return }

    // A trade that was kept by the running count can have left that low again.
    keep_if_better(edit draft, [], :chains)
  }
}

// Putting back more flights than this at once is slow to count, and nearly always loses passengers.
const max_ring_size = 20

fn restore_needless_moves(edit draft: Draft) {
  claim draft.timetable.step == old draft.timetable.step

  for flight in 0..draft.network.flights.size {
    if draft.timetable.shifts[flight] == 0 { continue }
    moves = draft.moves_to_restore(flight)
    if moves.size <= max_ring_size { keep_if_better(edit draft, moves, :chains) }
  }
}

// Even following chains, a move can seem to carry passengers who would have had room without it. So
// this puts each flight back in turn, and shares the seats by the relaxation.
pub fn restore_weak_moves(edit draft: Draft) {
  claim draft.timetable.step == old draft.timetable.step

  draft.recount()
  prices = draft.fresh_prices()
  for flight in draft.timetable.moved_positions() {
    if draft.timetable.shifts[flight] == 0 { continue }
    var trial = copy draft
    moves = trial.moves_to_restore(flight)
    if not trial.make(moves) { continue }
    _ = trial.reshare(prices, :rough)
    if trial.score().beats(draft.score()) { draft = trial }
  }
}
