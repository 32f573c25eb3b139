import ../models { best_certain_move }
import ../samples { crowded_hub }

test "the best choice is the one that counting each of them would find" {
  network = crowded_hub(each(24, 48), u64(each(0..25)))
  var choices = List<List<Move>>()
  for flight in 0..network.flights.size {
    for shift in [-20, -10, 10, 20] { choices.push([Move { flight, shift }]) }
  }

  var draft = Draft(network, 10)
  best = after_best_choice(edit draft, choices).map(revised => revised.score())
  expect best.map(score => (score.passengers, score.minutes_moved))
    == best_certain_move(network).map(move => (move.passengers, move.minutes))
  expect draft.timetable.shifts == network.no_shifts()
  if best is some(score) {
    expect after_best_choice(edit draft, choices, rival: score) is none
  }
}
