// Looks for a better plan where each moved flight is charged for, or only so many may move. That
// can take other flights or shifts than the best plan without those terms.
part of search

// These were tuned on made-up airlines.
const tries_per_flight_in_a_run = 250
const max_recounts_per_run = 20
const min_tries_per_recount = 5000

// Each run begins at this fraction of the usual temperature. The first two are cool, to keep most
// of the plan that they start from. Only a small hub can afford the rest.
const warmths = [0.4, 0.4, 1.0, 1.0, 2.0, 2.0, 1.0, 1.0]
const routes_for_all_runs = 3600

// A second run, following chains or weighing each move would take too long with more routes than
// this.
const max_routes_for_full_effort = 10_000

// The toll changes by this fraction of the temperature while each flight has one try.
const toll_rate = 0.2

// Both schedules have to be ones that can be flown. `start` is within the cap, and `beyond` is a
// larger plan, which may only need a little taken off.
pub fn propose_within(
  network: Network,
  step: Step,
  terms: Terms,
  start: [Shift],
  beyond: [Shift],
) -> List<Shift> {
  proved require every shift in start { is_whole_steps(shift, step) }
  proved require every shift in beyond { is_whole_steps(shift, step) }
  claim every shift in result { is_whole_steps(shift, step) }

  var best = Draft(network, step, terms)
  go_to(edit best, start)

  // If two flights can't move, `make_sure` tries every plan.
  if terms.flights_over_cap(2) == 0 or not is_thorough(network) {
    runs = if is_very_large(best) { 1 } else { max(affordable_runs(edit best), 2) }
    anneal_in_runs(edit best, beyond, runs)
    polish(edit best)
    if terms.min_gain > 0 and not is_very_large(best) { restore_weak_moves(edit best) }
  }

  make_sure(edit best, terms)
  best.timetable.shifts
}

fn is_very_large(draft: Draft) -> Bool { draft.routes.size > max_routes_for_full_effort }

// Where the hub's runways seldom have room, good moves are hard to come by, but tries are quick.
fn affordable_runs(edit draft: Draft) -> Size {
  claim draft.timetable.step == old draft.timetable.step

  runs = min(routes_for_all_runs / max(draft.routes.size, 1), warmths.size)
  if is_thorough(draft.network) and is_held_to_slots(edit draft) { 2 * runs } else { runs }
}

fn is_held_to_slots(edit draft: Draft) -> Bool {
  claim draft.timetable.step == old draft.timetable.step

  movers = Movers(draft)
  var with_room = 0, without = 0
  for flight in movers.at_hub {
    for shift in movers.choices[flight] {
      if shift == draft.timetable.shifts[flight] { continue }
      obstacle = draft.obstacle_to([Move { flight, shift }])
      with_room += Int(obstacle is none)
      without += Int(obstacle == :runway_full)
    }
  }

  without > 9 * with_room
}

// The runs take turns to start from the best draft so far and from `beyond`.
fn anneal_in_runs(edit best: Draft, beyond: [Shift], runs: Size) {
  proved require every shift in beyond { is_whole_steps(shift, best.timetable.step) }
  claim best.timetable.step == old best.timetable.step

  movers = Movers(best)
  if movers.at_hub.is_empty() or runs == 0 { return }
  var prices = best.fresh_prices()
  prices = best.reshare(prices, :fair)
  climb(edit best)

  var rng = random.new(1)  // The seed is fixed, so that the same files always give the same plan.
  tries = tries_per_flight_in_a_run * movers.at_hub.size
  for run in 0..runs {
    var draft = copy best
    if run % 2 == 1 { go_to(edit draft, beyond) }
    anneal_within(edit draft, movers, tries, warmths[run % warmths.size], edit prices, edit rng)
    climb(edit draft)
    prices = draft.reshare(prices, :fair)
    if draft.score().beats(best.score()) { best = draft }
  }
}

// Even following chains, a move can seem to carry passengers who would have had room without it. So
// this puts each flight back in turn, and shares the seats by the relaxation.
fn restore_weak_moves(edit draft: Draft) {
  claim draft.timetable.step == old draft.timetable.step

  draft.recount()
  prices = draft.fresh_prices()
  for flight in draft.timetable.moved_positions() {
    if draft.timetable.shifts[flight] == 0 { continue }
    var trial = copy draft
    moves = trial.moves_to_restore(flight)
    if not trial.make(moves) { continue }
    _ = trial.reshare(prices, :rough)
    if trial.score().beats(draft.score()) { draft = trial }
  }
}

fn go_to(edit draft: Draft, shifts: [Shift]) {
  proved require every shift in shifts { is_whole_steps(shift, draft.timetable.step) }
  claim draft.timetable.step == old draft.timetable.step

  moves = List.filled_by(shifts.size, flight => Move { flight, shift: shifts[flight] })
  if not draft.make(moves) { panic("the schedule can be flown") }
}

// Anneals, and ends at the best schedule that it passed. Refusing to pass the cap would make it
// hard to swap one group of moves for another. So each flight beyond the cap pays a toll instead,
// which rises for as long as there are any, and otherwise falls.
fn anneal_within(
  edit draft: Draft,
  movers: Movers,
  tries: Int,
  warmth: F64,
  edit prices: List<F64>,
  edit rng: random.Rng,
) {
  proved require movers.step == draft.timetable.step
  claim draft.timetable.step == old draft.timetable.step

  typical = typical_route_capacity(draft)
  is_guided = is_thorough(draft.network) or not is_very_large(draft)
  tries_per_recount = max(tries / max_recounts_per_run, min_tries_per_recount)
  var best = (draft.score(), copy draft.timetable.shifts), toll = 0.0
  for done in 0..tries {
    // Left to drift, the running count would never come up to that of the schedule it started from.
    if done % tries_per_recount == 0 { prices = draft.reshare(prices, :rough) }

    temperature = warmth * typical * first_temperature * cooling(done, tries)
    before = draft.score()
    rise = temperature * toll_rate / F64(movers.at_hub.size)
    toll = max(toll + if before.over_cap > 0 { rise } else { -rise }, 0.0)

    tolerated = rng.float().ln()
    moves = if is_guided and rng.below(4) == 0 {
      draw_opening(edit draft, movers, prices, edit rng) else continue
    } else {
      draw_moves(edit draft, movers, edit rng)
    }

    if moves.all(move => move.shift == draft.timetable.shifts[move.flight]) { continue }
    _ = attempt_or_trade(
      edit draft,
      moves,
      true,
      if is_guided { :chains_if_in_doubt(prices) } else { :running },
      score => {
        paid = F64(score.charge - before.charge) + toll * F64(score.over_cap - before.over_cap)
        gain_over(before, score, temperature) - paid / temperature >= tolerated
      },
    )

    if draft.score().beats(best.0) { best = (draft.score(), draft.timetable.shifts) }
  }

  go_to(edit draft, best.1)
}

// Sometimes puts a few flights back, either alone or so that a new move can take their place.
fn draw_moves(edit draft: Draft, movers: Movers, edit rng: random.Rng) -> List<Move> {
  proved require movers.step == draft.timetable.step
  claim every move in result { is_whole_steps(move.shift, draft.timetable.step) }
  claim draft.timetable.step == old draft.timetable.step

  returns = if rng.below(4) == 0 { draw_returns(edit draft, edit rng) } else { [] }
  if not returns.is_empty() and rng.below(2) == 0 { return returns }
  returns + if rng.below(4) == 0 { draw_join(draft, edit rng) } else { [movers.draw(edit rng)] }
}

// Where flights may move far, much of a plan can be one ring, which is slow to follow.
const max_ring_to_draw = 8

fn draw_returns(edit draft: Draft, edit rng: random.Rng) -> List<Move> {
  claim every move in result { move.shift == 0 }
  claim draft.timetable.step == old draft.timetable.step

  var moved = draft.timetable.moved_positions(), moves = List<Move>()
  while not moved.is_empty() and (moves.is_empty() or rng.below(2) == 0) {
    flight = moved.swap_remove(rng.below(moved.size))

    // Another move may clear its old slot. Otherwise, those that are in the way have to go too.
    if rng.below(2) == 0 {
      moves.push(Move { flight, shift: 0 })
    } else {
      moves.append(draft.moves_to_restore(flight, max_ring_to_draw))
    }
  }

  moves
}

// Returns moves that share the change which a random route needs between its two flights. Where
// moves are paid for, the first of them would seldom be kept alone.
fn draw_join(draft: Draft, edit rng: random.Rng) -> List<Move> {
  claim every move in result { is_whole_steps(move.shift, draft.timetable.step) }

  step = draft.timetable.step
  route = draft.routes[rng.below(draft.routes.size)]
  gap = wait_change_to_connect(draft, route, step)
  share = gap.sign() * step * rng.between(0, gap.abs() / step)
  [
    Move { flight: route.arrival, shift: draft.timetable.shifts[route.arrival] - share },
    Move { flight: route.departure, shift: draft.timetable.shifts[route.departure] + gap - share },
  ]
}

const max_draws_for_an_opening = 30

// Returns moves that open a random route which has a surplus at these prices, and make room for
// that on the runways. That can take a ring of flights, none of whose trades would be kept alone.
fn draw_opening(
  edit draft: Draft,
  movers: Movers,
  prices: [F64],
  edit rng: random.Rng,
) -> List<Move>? {
  proved require movers.step == draft.timetable.step
  claim draft.timetable.step == old draft.timetable.step
  claim if result is some(moves) {
    every move in moves { is_whole_steps(move.shift, draft.timetable.step) }
  }

  network = draft.network
  var shifts = copy draft.timetable.shifts
  for _ in 0..max_draws_for_an_opening {
    route = draft.routes[rng.below(draft.routes.size)]
    if route.connects(network, shifts) or surplus_of(network, route, prices) < 1.0 { continue }
    var moves = List<Move>()
    for flight in [route.arrival, route.departure] {
      if rng.below(3) > 0 { moves.push(movers.draw_for(flight, edit rng)) }
    }

    for move in moves { shifts[move.flight] = move.shift }
    if route.connects(network, shifts) {
      returns = if rng.below(4) == 0 { draw_returns(edit draft, edit rng) } else { [] }
      return draft.with_room_made(returns + moves, edit rng)
    }

    for move in moves { shifts[move.flight] = draft.timetable.shifts[move.flight] }
  }

  none
}
