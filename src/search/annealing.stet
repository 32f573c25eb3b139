// Simulated annealing: makes random moves, and keeps some that lose passengers, fewer as it goes.
// That lets a bank of flights form even though its first few moves don't pay.
import random
import ../draft { Counting, Draft, Outcome, Score }
import ../timetable { Move, is_whole_steps }
import ./draws { Movers }

// These were tuned on made-up airlines. A temperature is a fraction of what a typical route can
// carry, and the cost of moving a flight by a minute is a fraction of the temperature.
const tries_per_flight = 2000
pub const first_temperature = 0.2
const last_temperature = 0.02
const minute_cost = 0.01

// Returns the fraction of its tries that a runway had no room for.
pub fn anneal(edit draft: Draft, makes_trades: Bool = false) -> F64 {
  claim draft.timetable.step == old draft.timetable.step

  movers = Movers(draft)
  if movers.at_hub.is_empty() { return 0.0 }
  var rng = random.new(1)  // The seed is fixed, so that the same files always give the same plan.
  typical = typical_route_capacity(draft)
  tries = tries_per_flight * movers.at_hub.size
  var crowded = 0
  for done in 0..tries {
    temperature = typical * first_temperature * cooling(done, tries)
    move = movers.draw(edit rng)
    if move.shift == draft.timetable.shifts[move.flight] { continue }

    before = draft.score()
    tolerated = rng.float().ln()
    outcome = attempt_or_trade(
      edit draft,
      [move],
      makes_trades,
      :running,
      score => gain_over(before, score, temperature) >= tolerated,
    )
    if outcome is :blocked(:runway_full) { crowded += 1 }
  }

  F64(crowded) / F64(tries)
}

pub fn cooling(done: Int, tries: Int) -> F64 {
  (last_temperature / first_temperature).pow(F64(done) / F64(tries))
}

// Returns what came of the moves themselves. If a runway had no room for them, it may go on to try
// them with each trade for the last one's slot.
pub fn attempt_or_trade(
  edit draft: Draft,
  moves: [Move],
  makes_trades: Bool,
  counting: Counting,
  accept: fn(Score) -> Bool,
) -> Outcome {
  proved require every move in moves { is_whole_steps(move.shift, draft.timetable.step) }
  claim draft.timetable.step == old draft.timetable.step

  outcome = draft.attempt(moves, counting, accept)
  if outcome is :blocked(:runway_full) and makes_trades {
    for counter in draft.counter_moves(moves[moves.size - 1]) {
      if draft.attempt(moves + [counter], counting, accept) is :kept { break }
    }
  }

  outcome
}

// How much better `after` is, as a multiple of the temperature.
pub fn gain_over(before: Score, after: Score, temperature: F64) -> F64 {
  F64(after.passengers - before.passengers) / temperature
    - minute_cost * F64(after.minutes_moved - before.minutes_moved)
}

// The mean of what each route could carry if it had no rivals, but at least one passenger.
pub fn typical_route_capacity(draft: Draft) -> F64 {
  var total = 0.0
  for route in draft.routes { total += F64(route.capacity(draft.network)) }
  max(total / F64(draft.routes.size), 1.0)
}
