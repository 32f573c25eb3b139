// Looks for shifts that let more passengers connect. It only proposes them, and src/plan decides.
import ./clock { minutes_per_day }
import ./connections { Route }
import ./draft { Draft, Move }
import ./network { Flight, Network, Shift }
import ./timetable { Step }

pub fn propose_shifts(network: Network, step: Step) -> List<Shift> {
  var draft = Draft(network, step)
  climb(edit draft, step)
  draft.timetable.shifts
}

// Makes every move that improves the score, until there's none left.
fn climb(edit draft: Draft, step: Step) {
  loop {
    before = draft.score()
    for flight in 0..draft.network.flights.size {
      for shift in allowed_shifts(draft.network.flights[flight], step) {
        if shift == draft.timetable.shifts[flight] { continue }
        keep_if_better(edit draft, [Move { flight, shift }])
      }
    }

    // Some connections need both of their flights to move, and neither move pays by itself.
    for at in 0..draft.routes.size {
      route = draft.routes[at]
      for shift in allowed_shifts(draft.network.flights[route.arrival], step) {
        if route.connects(draft.network, draft.timetable.shifts) { break }
        departure = departure_to_meet(draft, route, shift, step) else continue
        keep_if_better(edit draft, [Move { flight: route.arrival, shift }, departure])
      }
    }

    if draft.score() == before { return }
  }
}

fn keep_if_better(edit draft: Draft, moves: [Move]) {
  before = draft.score()
  _ = draft.attempt(moves, score => score.beats(before))
}

fn allowed_shifts(flight: Flight, step: Step) -> List<Int> {
  steps_earlier = flight.earlier / step
  List.filled_by(steps_earlier + flight.later / step + 1, i => (i - steps_earlier) * step)
}

// Returns the smallest move of the route's departure that makes it connect once the arrival has the
// given shift. Returns none if there's no such move, or if the departure needn't move.
fn departure_to_meet(draft: Draft, route: Route, arrival_shift: Int, step: Step) -> Move? {
  flight = draft.network.flights[route.departure]
  max_wait = draft.network.hub.max_wait
  current = draft.timetable.shifts[route.departure]
  lands = draft.network.flights[route.arrival].arrives.plus(arrival_shift)
  wait = lands.until(flight.departs.plus(current))
  if route.min_wait <= wait <= max_wait { return none }

  later = (route.min_wait - wait).floor_mod(minutes_per_day).round_up(step)
  earlier = (wait - max_wait).floor_mod(minutes_per_day).round_up(step)
  shift = try [current + later, current - earlier]
    .filter(shift => flight.may_shift(shift))
    .min_by(shift => (shift - current).abs())
  Move { flight: route.departure, shift }
}
