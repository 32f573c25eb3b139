// Looks for a better plan where each moved flight is charged for, or only so many may move. That
// can take other flights or shifts than the best plan without those terms.
part of search

// These were tuned on made-up airlines.
const tries_per_flight_in_a_run = 250
const recounts_per_run = 20

// Each run begins at this fraction of the usual temperature. The first two are cool, to keep most
// of the plan that they start from. Only a small hub can afford the rest.
const warmths = [0.4, 0.4, 1.0, 1.0, 1.0, 1.0]
const tries_for_extra_runs = 20_000

// A second run, or weighing each move, would take too long on a hub with more routes than this.
const max_routes_for_full_effort = 10_000

// The toll changes by this fraction of the temperature while each flight has one try.
const toll_rate = 0.2

// Both schedules have to be ones that can be flown. `start` is within the cap, and `beyond` is a
// larger plan, which may only need a little taken off.
pub fn propose_within(
  network: Network,
  step: Step,
  terms: Terms,
  start: [Shift],
  beyond: [Shift],
) -> List<Shift> {
  proved require every shift in start { is_whole_steps(shift, step) }
  proved require every shift in beyond { is_whole_steps(shift, step) }
  claim every shift in result { is_whole_steps(shift, step) }

  var best = Draft(network, step, terms)
  go_to(edit best, start)
  var prices = best.fresh_prices()
  prices = best.reshare(prices, 1e-4)
  climb(edit best)

  movers = Movers(best)
  if movers.at_hub.is_empty() { return start }
  var rng = random.new(1)  // The seed is fixed, so that the same files always give the same plan.
  tries = tries_per_flight_in_a_run * movers.at_hub.size
  is_very_large = best.routes.size > max_routes_for_full_effort
  runs = if is_very_large { 1 } else { max(tries_for_extra_runs / tries, 2) }
  for run, warmth in warmths.first_items(runs) {
    var draft = copy best
    if run % 2 == 1 { go_to(edit draft, beyond) }
    anneal_within(edit draft, movers, tries, warmth, edit prices, edit rng)
    climb(edit draft)
    prices = draft.reshare(prices, 1e-4)
    if draft.score().beats(best.score()) { best = draft }
  }

  polish(edit best)
  if terms.min_gain > 0 and not is_very_large { restore_weak_moves(edit best) }

  best.timetable.shifts
}

// Even following chains, a move can seem to carry passengers who would have had room without it. So
// this puts each flight back in turn, and shares the seats by the relaxation.
fn restore_weak_moves(edit draft: Draft) {
  claim draft.timetable.step == old draft.timetable.step

  draft.recount()
  prices = draft.fresh_prices()
  for flight in moved_flights(draft) {
    if draft.timetable.shifts[flight] == 0 { continue }
    var trial = copy draft
    moves = trial.moves_to_restore(flight)
    if trial.attempt(moves, _ => true) is not :kept { continue }
    _ = trial.reshare(prices, 1e-3)
    if trial.score().beats(draft.score()) { draft = trial }
  }
}

fn go_to(edit draft: Draft, shifts: [Shift]) {
  proved require every shift in shifts { is_whole_steps(shift, draft.timetable.step) }
  claim draft.timetable.step == old draft.timetable.step

  moves = List.filled_by(shifts.size, flight => Move { flight, shift: shifts[flight] })
  if draft.attempt(moves, _ => true) is not :kept { panic("the schedule can be flown") }
}

// Anneals, and ends at the best schedule that it passed. Refusing to pass the cap would make it
// hard to swap one group of moves for another. So each flight beyond the cap pays a toll instead,
// which rises for as long as there are any, and otherwise falls.
fn anneal_within(
  edit draft: Draft,
  movers: Movers,
  tries: Int,
  warmth: F64,
  edit prices: List<F64>,
  edit rng: random.Rng,
) {
  proved require movers.step == draft.timetable.step
  claim draft.timetable.step == old draft.timetable.step

  typical = typical_route_capacity(draft)
  var best = (draft.score(), copy draft.timetable.shifts), toll = 0.0
  for done in 0..tries {
    // Left to drift, the running count would never come up to that of the schedule it started from.
    if done % (tries / recounts_per_run) == 0 { prices = draft.reshare(prices, 1e-3) }

    temperature = warmth * typical * first_temperature * cooling(done, tries)
    before = draft.score()
    change = temperature * toll_rate / F64(movers.at_hub.size)
    toll = max(toll + if before.over_cap > 0 { change } else { -change }, 0.0)

    tolerated = rng.float().ln()
    moves = draw_moves(draft, movers, edit rng)
    if moves.all(move => move.shift == draft.timetable.shifts[move.flight]) { continue }
    _ = attempt_or_trade(edit draft, moves, true, score => {
      paid = F64(score.charge - before.charge) + toll * F64(score.over_cap - before.over_cap)
      gain_over(before, score, temperature) - paid / temperature >= tolerated
    })

    if draft.score().beats(best.0) { best = (draft.score(), draft.timetable.shifts) }
  }

  go_to(edit draft, best.1)
}

// Sometimes puts a few flights back, either alone or so that a new move can take their place.
fn draw_moves(draft: Draft, movers: Movers, edit rng: random.Rng) -> List<Move> {
  proved require movers.step == draft.timetable.step
  claim every move in result { is_whole_steps(move.shift, draft.timetable.step) }

  returns = if rng.below(4) == 0 { draw_returns(draft, edit rng) } else { [] }
  if not returns.is_empty() and rng.below(2) == 0 { return returns }
  returns + if rng.below(4) == 0 { draw_join(draft, edit rng) } else { [movers.draw(edit rng)] }
}

fn draw_returns(draft: Draft, edit rng: random.Rng) -> List<Move> {
  claim every move in result { move.shift == 0 }

  var moved = moved_flights(draft), moves = List<Move>()
  while not moved.is_empty() and (moves.is_empty() or rng.below(2) == 0) {
    moves.push(Move { flight: moved.swap_remove(rng.below(moved.size)), shift: 0 })
  }

  moves
}

// Returns moves that share the change which a random route needs between its two flights. Where
// moves are paid for, the first of them would seldom be kept alone.
fn draw_join(draft: Draft, edit rng: random.Rng) -> List<Move> {
  claim every move in result { is_whole_steps(move.shift, draft.timetable.step) }

  step = draft.timetable.step
  route = draft.routes[rng.below(draft.routes.size)]
  gap = wait_change_to_connect(draft, route, step)
  share = gap.sign() * step * rng.between(0, gap.abs() / step)
  [
    Move { flight: route.arrival, shift: draft.timetable.shifts[route.arrival] - share },
    Move { flight: route.departure, shift: draft.timetable.shifts[route.departure] + gap - share },
  ]
}
