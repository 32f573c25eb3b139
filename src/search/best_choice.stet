// Finds the best of many choices, by the same count that a plan is printed with. A choice is a list
// of moves that would be made together.
//
// The running count can miss all that a choice gains, and a fresh count of each would take far too
// long. But any prices give a ceiling, so a choice is dropped as soon as some prices show that it
// can't be the best. For most choices, the draft's own prices do.
import ../ceiling { ceiling_by }
import ../connections { find_connections }
import ../draft { Draft, Preview, Score }
import ../relaxation { most_at_prices, most_if_at_least, surplus_of }
import ../timetable { Move, is_whole_steps }

// `at` is a position in the list of choices, and `most` is a ceiling on its passengers.
data Candidate { at: Size, preview: Preview, most: F64 }

// A sum of floats can fall this far short of a whole passenger.
const rounding = 1e-6

// Returns the draft after the best of the choices that are certain to carry more and to score
// better, however its seats are now shared. It has to beat any `rival` too. The draft has to have
// just been counted afresh, and so has the result.
pub fn after_best_choice(edit draft: Draft, choices: [List<Move>], rival: Score? = none) -> Draft? {
  proved require every moves in choices {
    every move in moves { is_whole_steps(move.shift, draft.timetable.step) }
  }

  claim draft.timetable.step == old draft.timetable.step
  claim if result is some(revised) { revised.timetable.step == draft.timetable.step }

  (network, shifts, prices) = (draft.network, draft.timetable.shifts, draft.counted_prices())
  connections = find_connections(network, shifts)
  least = try Int.of(ceiling_by(network, shifts, connections, prices) + 1)
  today = most_at_prices(network, connections, prices)
  var candidates = List<Candidate>()
  for at, moves in choices {
    preview = draft.preview(moves) else continue
    most = today + preview.opened.sum(route => surplus_of(network, draft.routes[route], prices))
    if most >= F64(least) - rounding { candidates.push(Candidate { at, preview, most }) }
  }

  // The sooner a good choice is found, the sooner the others can be dropped.
  candidates.sort_by(candidate => -candidate.most)
  var best: Draft? = none, to_beat = Score { ..draft.score(), passengers: least - 1 }
  if rival is some(score) and score.beats(to_beat) { to_beat = score }

  // Many choices open and close the same routes.
  var ceilings = Map<(List<Size>, List<Size>), F64>()
  for Candidate { at, preview, most } in candidates {
    passengers = preview.score.passengers_to_beat(to_beat) else continue
    needed = F64(max(passengers, least)) - rounding
    edit ceiling = ceilings.get_or_insert((preview.opened, preview.closed), most)
    if ceiling < needed { continue }
    ceiling = most_if_at_least(network, draft.bookings_after(preview), prices, needed)
    if ceiling < needed { continue }

    var revised = copy draft
    if not revised.make(choices[at]) { panic("a choice that has a preview can be flown") }
    revised.recount()
    score = revised.score()
    ceiling = F64(score.passengers)
    if score.passengers >= least and score.beats(to_beat) { (best, to_beat) = (revised, score) }
  }

  best
}
