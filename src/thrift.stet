// Looks for a better plan where each moved flight is charged for, or only so many may move. That
// can take other flights or shifts than the best plan without those terms.
part of search

// These were tuned on made-up airlines. A small one can afford several runs.
const thrifty_tries_per_flight = 500
const min_thrifty_tries = 20_000
const max_runs = 4

// The toll changes by this fraction of the temperature while each flight has one try.
const toll_rate = 0.2

// `start` has to be a schedule that can be flown, within the cap.
pub fn propose_within(network: Network, step: Step, terms: Terms, start: [Shift]) -> List<Shift> {
  proved require every shift in start { is_whole_steps(shift, step) }
  claim every shift in result { is_whole_steps(shift, step) }

  var best = Draft(network, step, terms)
  go_to(edit best, start)
  best.recount()
  climb(edit best)

  movers = Movers(best)
  if movers.at_hub.is_empty() { return start }
  var rng = random.new(1)  // The seed is fixed, so that the same files always give the same plan.
  tries = thrifty_tries_per_flight * movers.at_hub.size
  for _ in 0..(min_thrifty_tries / tries).clamp(1, max_runs) {
    var draft = copy best
    anneal_within(edit draft, movers, tries, edit rng)
    climb(edit draft)
    draft.recount()
    if draft.score().beats(best.score()) { best = draft }
  }

  polish(edit best)
  if terms.min_gain > 0 and best.routes.size <= max_routes_to_weigh_moves {
    restore_weak_moves(edit best)
  }

  best.timetable.shifts
}

// Weighing each move would take too long on a hub with more routes than this.
const max_routes_to_weigh_moves = 10_000

// Even following chains, a move can seem to carry passengers who would have had room without it. So
// this puts each flight back in turn, and shares the seats by the relaxation.
fn restore_weak_moves(edit draft: Draft) {
  claim draft.timetable.step == old draft.timetable.step

  draft.recount()
  prices = draft.fresh_prices()
  for flight in moved_flights(draft) {
    if draft.timetable.shifts[flight] == 0 { continue }
    var trial = copy draft
    moves = trial.moves_to_restore(flight)
    if trial.attempt(moves, _ => true) is not :kept { continue }
    _ = trial.reshare(prices, 1e-3)
    if trial.score().beats(draft.score()) { draft = trial }
  }
}

fn go_to(edit draft: Draft, shifts: [Shift]) {
  proved require every shift in shifts { is_whole_steps(shift, draft.timetable.step) }
  claim draft.timetable.step == old draft.timetable.step

  moves = List.filled_by(shifts.size, flight => Move { flight, shift: shifts[flight] })
  if draft.attempt(moves, _ => true) is not :kept { panic("the schedule can be flown") }
}

// Anneals, and ends at the best schedule that it passed. Refusing to pass the cap would make it
// hard to swap one group of moves for another. So each flight beyond the cap pays a toll instead,
// which rises for as long as there are any, and otherwise falls.
fn anneal_within(edit draft: Draft, movers: Movers, tries: Int, edit rng: random.Rng) {
  proved require movers.step == draft.timetable.step
  claim draft.timetable.step == old draft.timetable.step

  typical = typical_route_capacity(draft)
  var best = (draft.score(), copy draft.timetable.shifts), toll = 0.0
  for done in 0..tries {
    temperature = typical * first_temperature * cooling(done, tries)
    before = draft.score()
    change = temperature * toll_rate / F64(movers.at_hub.size)
    toll = max(toll + if before.over_cap > 0 { change } else { -change }, 0.0)

    tolerated = rng.float().ln()
    var moves = if rng.below(4) == 0 { draw_returns(draft, edit rng) } else { [] }
    moves += if rng.below(4) == 0 { draw_join(draft, edit rng) } else { [movers.draw(edit rng)] }
    if moves.all(move => move.shift == draft.timetable.shifts[move.flight]) { continue }
    _ = attempt_or_trade(edit draft, moves, true, score => {
      paid = F64(score.charge - before.charge) + toll * F64(score.over_cap - before.over_cap)
      gain_over(before, score, temperature) - paid / temperature >= tolerated
    })

    if draft.score().beats(best.0) { best = (draft.score(), draft.timetable.shifts) }
  }

  go_to(edit draft, best.1)
}

// Returns moves that put back a few random flights, so that another move can take their place.
fn draw_returns(draft: Draft, edit rng: random.Rng) -> List<Move> {
  claim every move in result { move.shift == 0 }

  var moved = moved_flights(draft), moves = List<Move>()
  while not moved.is_empty() and (moves.is_empty() or rng.below(2) == 0) {
    moves.push(Move { flight: moved.swap_remove(rng.below(moved.size)), shift: 0 })
  }

  moves
}

// Returns moves that share the change which a random route needs between its two flights. Where
// moves are paid for, the first of them would seldom be kept alone.
fn draw_join(draft: Draft, edit rng: random.Rng) -> List<Move> {
  claim every move in result { is_whole_steps(move.shift, draft.timetable.step) }

  step = draft.timetable.step
  route = draft.routes[rng.below(draft.routes.size)]
  gap = wait_change_to_connect(draft, route, step)
  share = gap.sign() * step * rng.between(0, gap.abs() / step)
  [
    Move { flight: route.arrival, shift: draft.timetable.shifts[route.arrival] - share },
    Move { flight: route.departure, shift: draft.timetable.shifts[route.departure] + gap - share },
  ]
}
