// Finds a plan within the planners' terms, given one that was made without them.
import ./draft { Score, score_under }
import ./network { Network, Shift }
import ./search { propose_within }
import ./stopping_points { Stop, find_stops, is_counted }
import ./terms { Terms }
import ./timetable { Step, is_whole_steps }

pub spec fn are_sound(network: Network, step: Step, stops: [Stop]) -> Bool {
  every stop in stops {
    is_counted(network, stop) and every shift in stop.shifts { is_whole_steps(shift, step) }
  }
}

// Returns the stops on the way to that plan, or no stops if the terms ask for no change.
pub fn meet_terms(network: Network, step: Step, terms: Terms, plan: [Shift]) -> List<Stop> {
  require plan.size == network.flights.size
  proved require every shift in plan { is_whole_steps(shift, step) }
  claim are_sound(network, step, result)

  if terms.min_gain == 0 and terms.is_within_cap(plan.count(shift => shift != 0)) { return [] }

  // The cap comes last, so that it starts from the same stops as the uncapped plan's stages.
  var stops = find_stops(network, plan)
  if terms.min_gain > 0 {
    stops = improve(network, step, stops, Terms { ..terms, max_moved: none })
  }

  if not terms.is_within_cap(last_of(stops).flights_moved()) {
    stops = improve(network, step, stops, terms)
  }

  stops
}

// Searches on from the best of these stops, and keeps that one unless it finds a better.
fn improve(network: Network, step: Step, stops: [Stop], terms: Terms) -> List<Stop> {
  proved require are_sound(network, step, stops)
  claim are_sound(network, step, result)

  kept = up_to_best(stops, terms)
  beyond =
    stops.first_where(stop => not terms.is_within_cap(stop.flights_moved())) else last_of(stops)
  proposed = propose_within(network, step, terms, last_of(kept).shifts, beyond.shifts)
  if proposed == last_of(kept).shifts { return kept }
  found = up_to_best(find_stops(network, proposed), terms)
  if score_of(last_of(found), terms).beats(score_of(last_of(kept), terms)) { found } else { kept }
}

// Leaves out the stops after the best one that surely meets the terms. The first is the supplied
// schedule.
fn up_to_best(stops: [Stop], terms: Terms) -> List<Stop> {
  claim 0 < result.size <= stops.size and result == stops[..result.size]

  var best = 0
  for at, stop in stops {
    if stop.surely_beats(stops[0], terms)
        and score_of(stop, terms).beats(score_of(stops[best], terms)) {
      best = at
    }
  }

  stops[..best + 1]
}

fn score_of(stop: Stop, terms: Terms) -> Score {
  score_under(terms, stop.passengers(), stop.flights_moved(), stop.shifts.sum(shift => shift.abs()))
}

fn last_of(stops: [Stop]) -> read Stop { stops[stops.size - 1] }
