// Anneals a plan again, in short runs that try several moves at once. That finds rings of slots
// which src/search/annealing misses. It also heeds a cap or a charge for each moved flight, under
// which the best plan can take other flights or shifts.
import random
import ../draft { Draft }
import ../network { Shift }
import ../timetable { is_whole_steps }
import ./annealing {
  attempt_or_trade, cooling, first_temperature, gain_over, typical_route_capacity,
}
import ./climbing { climb }
import ./draws { Movers, draw_moves, draw_opening }
import ./effort { Effort }

// These were tuned on made-up airlines.
const tries_per_flight_in_a_run = 250
const max_reshares_per_run = 20
const min_tries_per_reshare = 5000

// Each run begins at this fraction of the usual temperature. The first two are cool, to keep most
// of the plan that they start from. Only a small hub can afford the rest.
const warmths = [0.4, 0.4, 1.0, 1.0, 2.0, 2.0, 1.0, 1.0]

// The toll changes by this fraction of the temperature while each flight has one try.
const toll_rate = 0.2

// The runs take turns to start from the best draft so far and from `beyond`.
pub fn anneal_in_runs(edit best: Draft, beyond: [Shift], runs: Size) {
  proved require every shift in beyond { is_whole_steps(shift, best.timetable.step) }
  claim best.timetable.step == old best.timetable.step

  movers = Movers(best)
  if movers.at_hub.is_empty() or runs == 0 { return }
  var prices = best.fresh_prices()
  prices = best.reshare(prices, :fair)
  climb(edit best)

  var rng = random.new(1)  // The seed is fixed, so that the same files always give the same plan.
  tries = tries_per_flight_in_a_run * movers.at_hub.size
  for run in 0..runs {
    var draft = copy best
    if run % 2 == 1 { draft.go_to(beyond) }
    anneal_within(edit draft, movers, tries, warmths[run % warmths.size], edit prices, edit rng)
    climb(edit draft)
    prices = draft.reshare(prices, :fair)
    if draft.score().beats(best.score()) { best = draft }
  }
}

// Anneals, and ends at the best schedule that it passed. Refusing to pass the cap would make it
// hard to swap one group of moves for another. So each flight beyond the cap pays a toll instead,
// which rises for as long as there are any, and otherwise falls.
fn anneal_within(
  edit draft: Draft,
  movers: Movers,
  tries: Int,
  warmth: F64,
  edit prices: List<F64>,
  edit rng: random.Rng,
) {
  proved require movers.step == draft.timetable.step
  claim draft.timetable.step == old draft.timetable.step

  typical = typical_route_capacity(draft)
  is_guided = Effort(draft).guides_reannealing
  tries_per_reshare = max(tries / max_reshares_per_run, min_tries_per_reshare)
  var best = (draft.score(), copy draft.timetable.shifts), toll = 0.0
  for done in 0..tries {
    // Left to drift, the running count would never come up to that of the schedule it started from.
    if done % tries_per_reshare == 0 { prices = draft.reshare(prices, :rough) }

    temperature = warmth * typical * first_temperature * cooling(done, tries)
    before = draft.score()
    rise = temperature * toll_rate / F64(movers.at_hub.size)
    toll = max(toll + if before.over_cap > 0 { rise } else { -rise }, 0.0)

    tolerated = rng.float().ln()
    moves = if is_guided and rng.below(4) == 0 {
      draw_opening(edit draft, movers, prices, edit rng) else continue
    } else {
      draw_moves(edit draft, movers, edit rng)
    }

    if moves.all(move => move.shift == draft.timetable.shifts[move.flight]) { continue }
    _ = attempt_or_trade(
      edit draft,
      moves,
      true,
      if is_guided { :chains_if_in_doubt(prices) } else { :running },
      score => {
        paid = F64(score.charge - before.charge) + toll * F64(score.over_cap - before.over_cap)
        gain_over(before, score, temperature) - paid / temperature >= tolerated
      },
    )

    if draft.score().beats(best.0) { best = (draft.score(), draft.timetable.shifts) }
  }

  draft.go_to(best.1)
}
