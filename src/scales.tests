import ./ceiling { passenger_ceiling }
import ./rules { find_breaches }
import ./samples { crowded_hub }
import ./seating { count_passengers }

test "the best change is the one that counting each of them would find" {
  network = crowded_hub(each(24, 48), u64(each(0..25)))
  var changes = List<List<Move>>(), certain = List<(Int, Int)>()
  most = passenger_ceiling(network, network.no_shifts())
  for flight in 0..network.flights.size {
    for shift in [-20, -10, 10, 20] {
      changes.push([Move { flight, shift }])
      var shifts = network.no_shifts()
      shifts[flight] = shift
      if not find_breaches(network, shifts).is_empty() { continue }
      passengers = count_passengers(network, shifts).sum(booking => booking.passengers)
      if passengers > most { certain.push((passengers, -shift.abs())) }
    }
  }

  var draft = Draft(network, 10)
  best = after_best_change(edit draft, changes).map(changed => changed.score())
  expect best.map(score => (score.passengers, -score.minutes_moved)) == certain.max()
  expect draft.timetable.shifts == network.no_shifts()
  if best is some(score) {
    expect after_best_change(edit draft, changes, rival: score) is none
  }
}
