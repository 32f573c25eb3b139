// Draws the random moves that annealing tries.
import random
import ../draft { Draft }
import ../relaxation { surplus_of }
import ../timetable { Move, Step, allowed_shifts, is_whole_steps }
import ./climbing { wait_change_to_connect }

// The shifts that each flight may have, the flights that have a choice, and those of them with
// routes.
pub type Movers {
  pub readonly step: Step,
  pub readonly choices: List<List<Int>>,
  movable: List<Size>,
  pub readonly at_hub: List<Size>,
}
  claim every shifts in @choices {
    every shift in shifts { is_whole_steps(shift, @step) }
  }

pub fn Movers.new(draft: Draft) -> Movers {
  step = draft.timetable.step
  choices = draft.network.flights.map(flight => allowed_shifts(flight, step))
  var movable = List<Size>(), at_hub = List<Size>()
  for i in 0..choices.size {
    if choices[i].size == 1 { continue }
    movable.push(i)
    if draft.has_routes(i) { at_hub.push(i) }
  }

  Movers { step, choices, movable, at_hub }
}

pub fn Movers.draw(self, edit rng: random.Rng) -> Move {
  claim is_whole_steps(result.shift, @step)

  flights = if rng.below(4) == 0 { @movable } else { @at_hub }
  @draw_for(flights[rng.below(flights.size)], edit rng)
}

fn Movers.draw_for(self, flight: Size, edit rng: random.Rng) -> Move {
  claim is_whole_steps(result.shift, @step)

  Move { flight, shift: @choices[flight][rng.below(@choices[flight].size)] }
}

// Sometimes puts a few flights back, either alone or so that a new move can take their place.
pub fn draw_moves(edit draft: Draft, movers: Movers, edit rng: random.Rng) -> List<Move> {
  proved require movers.step == draft.timetable.step
  claim every move in result { is_whole_steps(move.shift, draft.timetable.step) }
  claim draft.timetable.step == old draft.timetable.step

  returns = if rng.below(4) == 0 { draw_returns(edit draft, edit rng) } else { [] }
  if not returns.is_empty() and rng.below(2) == 0 { return returns }
  returns + if rng.below(4) == 0 { draw_join(draft, edit rng) } else { [movers.draw(edit rng)] }
}

// Where flights may move far, much of a plan can be one ring, which is slow to follow.
const max_ring_to_draw = 8

fn draw_returns(edit draft: Draft, edit rng: random.Rng) -> List<Move> {
  claim every move in result { move.shift == 0 }
  claim draft.timetable.step == old draft.timetable.step

  var moved = draft.timetable.moved_positions(), moves = List<Move>()
  while not moved.is_empty() and (moves.is_empty() or rng.below(2) == 0) {
    flight = moved.swap_remove(rng.below(moved.size))

    // Another move may clear its old slot. Otherwise, those that are in the way have to go too.
    if rng.below(2) == 0 {
      moves.push(Move { flight, shift: 0 })
    } else {
      moves.append(draft.moves_to_restore(flight, max_ring_to_draw))
    }
  }

  moves
}

// Returns moves that share the change which a random route needs between its two flights. Where
// moves are paid for, the first of them would seldom be kept alone.
fn draw_join(draft: Draft, edit rng: random.Rng) -> List<Move> {
  claim every move in result { is_whole_steps(move.shift, draft.timetable.step) }

  step = draft.timetable.step
  route = draft.routes[rng.below(draft.routes.size)]
  gap = wait_change_to_connect(draft, route, step)
  share = gap.sign() * step * rng.between(0, gap.abs() / step)
  [
    Move { flight: route.arrival, shift: draft.timetable.shifts[route.arrival] - share },
    Move { flight: route.departure, shift: draft.timetable.shifts[route.departure] + gap - share },
  ]
}

const max_draws_for_an_opening = 30

// Returns moves that open a random route which has a surplus at these prices, and make room for
// that on the runways. That can take a ring of flights, none of whose trades would be kept alone.
pub fn draw_opening(
  edit draft: Draft,
  movers: Movers,
  prices: [F64],
  edit rng: random.Rng,
) -> List<Move>? {
  proved require movers.step == draft.timetable.step
  claim draft.timetable.step == old draft.timetable.step
  claim if result is some(moves) {
    every move in moves { is_whole_steps(move.shift, draft.timetable.step) }
  }

  network = draft.network
  var shifts = copy draft.timetable.shifts
  for _ in 0..max_draws_for_an_opening {
    route = draft.routes[rng.below(draft.routes.size)]
    if route.connects(network, shifts) or surplus_of(network, route, prices) < 1.0 { continue }
    var moves = List<Move>()
    for flight in [route.arrival, route.departure] {
      if rng.below(3) > 0 { moves.push(movers.draw_for(flight, edit rng)) }
    }

    for move in moves { shifts[move.flight] = move.shift }
    if route.connects(network, shifts) {
      returns = if rng.below(4) == 0 { draw_returns(edit draft, edit rng) } else { [] }
      return draft.with_room_made(returns + moves, edit rng)
    }

    for move in moves { shifts[move.flight] = draft.timetable.shifts[move.flight] }
  }

  none
}
