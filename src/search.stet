// Looks for shifts that let more passengers connect. It only proposes them, and src/plan decides.
part thrift

import random
import ./clock { minutes_per_day }
import ./connections { Route }
import ./draft { Counting, Draft, Outcome, Score }
import ./network { Network, Shift }
import ./relaxation { surplus_of }
import ./scales { after_best_choice }
import ./terms { Terms }
import ./timetable { Move, Step, allowed_shifts, is_whole_steps }

// Searching again with trades doubles the time. Unless the hub is small, that only pays if runways
// had no room for this fraction of annealing's moves. Otherwise, trades are left to `polish`.
const min_crowding_for_trades = 0.25
const max_routes_of_small_hub = 200

// Following chains for each trade would take too long on a hub with more routes than this.
const max_routes_for_chained_trades = 10_000

pub fn propose_shifts(network: Network, step: Step) -> List<Shift> {
  claim every shift in result { is_whole_steps(shift, step) }

  // Annealing usually does better, but it can wander off from an easy gain.
  var nearby = Draft(network, step)
  climb(edit nearby)

  var annealed = Draft(network, step)
  crowding = anneal(edit annealed)
  climb(edit annealed)

  var best = if annealed.score().beats(nearby.score()) { annealed } else { nearby }
  is_small = best.routes.size <= max_routes_of_small_hub
  if crowding > min_crowding_for_trades or (is_small and crowding > 0.0) {
    climb(edit best, makes_trades: true)

    var traded = Draft(network, step)
    _ = anneal(edit traded, makes_trades: true)
    climb(edit traded, makes_trades: true)
    if traded.score().beats(best.score()) { best = traded }

    // A search within a cap finds rings, but there's no such search if this plan fits the cap.
    if is_thorough(network) {
      runs = affordable_runs(edit best)
      anneal_in_runs(edit best, copy best.timetable.shifts, runs)
    }
  }

  polish(edit best)
  make_sure(edit best, Terms {})
  best.timetable.shifts
}

// The owner needs the slower, surer searches on up to this many flights. On many more, they'd take
// longer than all the rest.
fn is_thorough(network: Network) -> Bool { network.flights.size <= 500 }

// Leaves no single move or trade that's certain to make the draft better, and none that would be
// better than the whole draft if it were made to the supplied schedule.
fn make_sure(edit draft: Draft, terms: Terms) {
  claim draft.timetable.step == old draft.timetable.step

  if not is_thorough(draft.network) { return }
  make_certain_gains(edit draft)
  var supplied = Draft(draft.network, draft.timetable.step, terms)
  draft = after_best_choice(edit supplied, moves_and_trades(supplied), draft.score()) else return
  make_certain_gains(edit draft)
}

fn make_certain_gains(edit draft: Draft) {
  claim draft.timetable.step == old draft.timetable.step

  loop {
    draft.recount()
    before = draft.score()
    while after_best_choice(edit draft, moves_and_trades(draft)) is some(better) { draft = better }

    if draft.score() == before { return }

    // Those gains can leave earlier moves needless, and putting them back can make room for more.
    sure = copy draft.timetable.shifts
    polish(edit draft)
    if draft.timetable.shifts == sure { return }
  }
}

fn moves_and_trades(draft: Draft) -> List<List<Move>> {
  claim every moves in result {
    every move in moves { is_whole_steps(move.shift, draft.timetable.step) }
  }

  var choices = List<List<Move>>()
  for flight in 0..draft.network.flights.size {
    for shift in allowed_shifts(draft.network.flights[flight], draft.timetable.step) {
      if shift != draft.timetable.shifts[flight] { choices.push([Move { flight, shift }]) }
    }

    for (move, counter) in find_trades(draft, flight) { choices.push([move, counter]) }
  }

  choices
}

// The running count can miss a trade's gain, and by it a move can seem to carry passengers who
// would have had room without it. So this looks again, with the slower count that follows chains.
fn polish(edit draft: Draft) {
  claim draft.timetable.step == old draft.timetable.step

  // From a low count, passengers that a chain found elsewhere would hide what a move back loses.
  draft.recount()
  loop {
    before = draft.score()
    restore_needless_moves(edit draft)
    if draft.score() != before { continue }
    trade_each_slot(
      edit draft,
      if draft.routes.size <= max_routes_for_chained_trades { :chains } else { :running },
    )
    if draft.score() == before { return }

    // A trade that was kept by the running count can have left that low again.
    keep_if_better(edit draft, [], :chains)
  }
}

// Putting back more flights than this at once is slow to count, and nearly always loses passengers.
const max_ring_size = 20

fn restore_needless_moves(edit draft: Draft) {
  claim draft.timetable.step == old draft.timetable.step

  for flight in 0..draft.network.flights.size {
    if draft.timetable.shifts[flight] == 0 { continue }
    moves = draft.moves_to_restore(flight)
    if moves.size <= max_ring_size { keep_if_better(edit draft, moves, :chains) }
  }
}

// These were tuned on made-up airlines. A temperature is a fraction of what a typical route can
// carry, and the cost of moving a flight by a minute is a fraction of the temperature.
const tries_per_flight = 2000
const first_temperature = 0.2
const last_temperature = 0.02
const minute_cost = 0.01

// Simulated annealing: makes random moves, and keeps some that lose passengers, fewer as it goes.
// That lets a bank of flights form even though its first few moves don't pay. Returns the fraction
// of its tries that a runway had no room for.
fn anneal(edit draft: Draft, makes_trades: Bool = false) -> F64 {
  claim draft.timetable.step == old draft.timetable.step

  movers = Movers(draft)
  if movers.at_hub.is_empty() { return 0.0 }
  var rng = random.new(1)  // The seed is fixed, so that the same files always give the same plan.
  typical = typical_route_capacity(draft)
  tries = tries_per_flight * movers.at_hub.size
  var crowded = 0
  for done in 0..tries {
    temperature = typical * first_temperature * cooling(done, tries)
    move = movers.draw(edit rng)
    if move.shift == draft.timetable.shifts[move.flight] { continue }

    before = draft.score()
    tolerated = rng.float().ln()
    outcome = attempt_or_trade(
      edit draft,
      [move],
      makes_trades,
      :running,
      score => gain_over(before, score, temperature) >= tolerated,
    )
    if outcome is :blocked(:runway_full) { crowded += 1 }
  }

  F64(crowded) / F64(tries)
}

fn cooling(done: Int, tries: Int) -> F64 {
  (last_temperature / first_temperature).pow(F64(done) / F64(tries))
}

// The shifts that each flight may have, the flights that have a choice, and those of them with
// routes.
type Movers { step: Step, choices: List<List<Int>>, movable: List<Size>, at_hub: List<Size> }
  claim every shifts in @choices {
    every shift in shifts { is_whole_steps(shift, @step) }
  }

fn Movers.new(draft: Draft) -> Movers {
  step = draft.timetable.step
  choices = draft.network.flights.map(flight => allowed_shifts(flight, step))
  var movable = List<Size>(), at_hub = List<Size>()
  for i in 0..choices.size {
    if choices[i].size == 1 { continue }
    movable.push(i)
    if draft.has_routes(i) { at_hub.push(i) }
  }

  Movers { step, choices, movable, at_hub }
}

fn Movers.draw(self, edit rng: random.Rng) -> Move {
  claim is_whole_steps(result.shift, @step)

  flights = if rng.below(4) == 0 { @movable } else { @at_hub }
  @draw_for(flights[rng.below(flights.size)], edit rng)
}

fn Movers.draw_for(self, flight: Size, edit rng: random.Rng) -> Move {
  claim is_whole_steps(result.shift, @step)

  Move { flight, shift: @choices[flight][rng.below(@choices[flight].size)] }
}

// Returns what came of the moves themselves. If a runway had no room for them, it may go on to try
// them with each trade for the last one's slot.
fn attempt_or_trade(
  edit draft: Draft,
  moves: [Move],
  makes_trades: Bool,
  counting: Counting,
  accept: fn(Score) -> Bool,
) -> Outcome {
  proved require every move in moves { is_whole_steps(move.shift, draft.timetable.step) }
  claim draft.timetable.step == old draft.timetable.step

  outcome = draft.attempt(moves, counting, accept)
  if outcome is :blocked(:runway_full) and makes_trades {
    for counter in draft.counter_moves(moves[moves.size - 1]) {
      if draft.attempt(moves + [counter], counting, accept) is :kept { break }
    }
  }

  outcome
}

// How much better `after` is, as a multiple of the temperature.
fn gain_over(before: Score, after: Score, temperature: F64) -> F64 {
  F64(after.passengers - before.passengers) / temperature
    - minute_cost * F64(after.minutes_moved - before.minutes_moved)
}

// The mean of what each route could carry if it had no rivals, but at least one passenger.
fn typical_route_capacity(draft: Draft) -> F64 {
  var total = 0.0
  for route in draft.routes { total += F64(route.capacity(draft.network)) }
  max(total / F64(draft.routes.size), 1.0)
}

// Makes every move that improves the score, until there's none left.
fn climb(edit draft: Draft, makes_trades: Bool = false) {
  claim draft.timetable.step == old draft.timetable.step

  loop {
    before = draft.score()
    move_each_flight(edit draft)
    join_each_route(edit draft)
    restore_pairs(edit draft)
    if makes_trades and draft.score() == before { trade_each_slot(edit draft) }
    if draft.score() == before { return }
  }
}

fn move_each_flight(edit draft: Draft) {
  claim draft.timetable.step == old draft.timetable.step

  step = draft.timetable.step
  for flight in 0..draft.network.flights.size {
    for shift in allowed_shifts(draft.network.flights[flight], step) {
      if shift == draft.timetable.shifts[flight] { continue }
      keep_if_better(edit draft, [Move { flight, shift }])
    }
  }
}

// Even where a runway has room, a trade can pay when neither of its moves does. But there it's
// always judged by the running count, so that an airline with room isn't slowed down.
fn trade_each_slot(edit draft: Draft, counting: Counting = :running) {
  claim draft.timetable.step == old draft.timetable.step

  for flight in 0..draft.network.flights.size {
    for (move, counter) in find_trades(draft, flight) {
      is_quick = counting is :running or draft.obstacle_to([move]) != :runway_full
      keep_if_better(edit draft, [move, counter], if is_quick { :running } else { counting })
    }
  }
}

// Returns the flight's trades with those that are listed before it.
fn find_trades(draft: Draft, flight: Size) -> List<(Move, Move)> {
  claim every trade in result {
    is_whole_steps(trade.0.shift, draft.timetable.step)
      and is_whole_steps(trade.1.shift, draft.timetable.step)
  }

  var trades = List<(Move, Move)>()
  for shift in allowed_shifts(draft.network.flights[flight], draft.timetable.step) {
    if shift == draft.timetable.shifts[flight] { continue }
    move = Move { flight, shift }
    for counter in draft.counter_moves(move) {
      if counter.flight < flight { trades.push((move, counter)) }
    }
  }

  trades
}

// Some connections need both of their flights to move, and neither move pays by itself. This tries
// each way of sharing the change between the two.
fn join_each_route(edit draft: Draft) {
  claim draft.timetable.step == old draft.timetable.step

  step = draft.timetable.step
  for at in 0..draft.routes.size {
    route = draft.routes[at]
    gap = wait_change_to_connect(draft, route, step)
    arrival_shift = draft.timetable.shifts[route.arrival]
    departure_shift = draft.timetable.shifts[route.departure]
    for minutes in step..gap.abs() by step {
      share = gap.sign() * minutes
      arrival = Move { flight: route.arrival, shift: arrival_shift - share }
      departure = Move { flight: route.departure, shift: departure_shift + gap - share }
      keep_if_better(edit draft, [arrival, departure])
    }
  }
}

// Returns the smallest change, in whole steps, that makes the route's wait long or short enough.
fn wait_change_to_connect(draft: Draft, route: Route, step: Step) -> Int {
  claim is_whole_steps(result, step)

  if route.connects(draft.network, draft.timetable.shifts) { return 0 }
  wait = route.wait(draft.network, draft.timetable.shifts)
  longer = (route.min_wait - wait).floor_mod(minutes_per_day).round_up(step)
  shorter = (wait - draft.network.hub.max_wait).floor_mod(minutes_per_day).round_up(step)
  if longer <= shorter { longer } else { -shorter }
}

// Two flights that have traded places on a full runway can only go back together.
fn restore_pairs(edit draft: Draft) {
  moved = draft.timetable.moved_positions()
  for i, first in moved {
    for second in moved[..i] {
      keep_if_better(edit draft, [
        Move { flight: first, shift: 0 },
        Move { flight: second, shift: 0 },
      ])
    }
  }
}

fn keep_if_better(edit draft: Draft, moves: [Move], counting: Counting = :running) {
  proved require every move in moves { is_whole_steps(move.shift, draft.timetable.step) }

  before = draft.score()
  _ = draft.attempt(moves, counting, score => score.beats(before))
}
