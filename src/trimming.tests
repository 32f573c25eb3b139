import ./ceiling { passenger_ceiling }
import ./plan { make_plan, total_passengers }
import ./rules { find_breaches }
import ./samples { crowded_hub, movable_hub, tight_bank }
import ./seating { count_passengers }

data Outcome { passengers: Int, moved: Int, minutes: Int }

fn outcome_of(shifts: [Shift], passengers: Int) -> Outcome {
  Outcome {
    passengers,
    moved: shifts.count(shift => shift != 0),
    minutes: shifts.sum(shift => shift.abs()),
  }
}

// Tries every schedule that begins with these shifts, in steps of 10 minutes.
fn all_outcomes(network: Network, shifts: List<Shift>) -> List<Outcome> {
  if network.flights.get(shifts.size) is some(flight) {
    var outcomes = List<Outcome>()
    for shift in -Int(flight.earlier)..=flight.later by 10 {
      outcomes.append(all_outcomes(network, shifts + [Shift(shift)]))
    }

    return outcomes
  }

  if not find_breaches(network, shifts).is_empty() { return [] }
  [outcome_of(shifts, total_passengers(count_passengers(network, shifts)))]
}

// The ticket's order of preference.
fn merit(outcome: Outcome, min_gain: Int) -> (Int, Int, Int) {
  (outcome.passengers - min_gain * outcome.moved, outcome.passengers, -outcome.minutes)
}

test "in small banks, the plan is the best there is within the terms" {
  network = tight_bank(3, u64(each(0..6)))
  outcomes = all_outcomes(network, [])
  for (cap, min_gain) in [(1, 0), (2, 0), (3, 0), (6, 3), (6, 10), (2, 5)] {
    plan = make_plan(network, 10, Terms { max_moved: cap, min_gain })
    best = outcomes.filter(each => each.moved <= cap).map(each => merit(each, min_gain)).max()
    expect merit(outcome_of(plan.shifts, total_passengers(plan.after)), min_gain) == best
  }
}

test "with a cap of 1, the plan is the single move with the greatest certain gain" {
  seed = u64(each(0..10))
  network = if each(true, false) { crowded_hub(80, seed) } else { tight_bank(14, seed) }
  most = passenger_ceiling(network, network.no_shifts())
  var certain = List<Outcome>()
  for at, flight in network.flights {
    for shift in -Int(flight.earlier)..=flight.later by 10 {
      var shifts = network.no_shifts()
      shifts[at] = shift
      if shift == 0 or not find_breaches(network, shifts).is_empty() { continue }
      passengers = total_passengers(count_passengers(network, shifts))
      if passengers > most { certain.push(outcome_of(shifts, passengers)) }
    }
  }

  plan = make_plan(network, 10, Terms { max_moved: 1 })
  made = outcome_of(plan.shifts, total_passengers(plan.after))
  expect (if made.moved == 0 { none } else { made }) == certain.max_by(each => merit(each, 0))
}

test "a weak move doesn't ride on a strong one" {
  (network, min_gain) = (movable_hub(each(20, 40), u64(each(0..5))), each(5, 20))
  plan = make_plan(network, 15, Terms { min_gain })
  for flight, shift in plan.shifts {
    if shift == 0 { continue }
    var others = copy plan.shifts
    others[flight] = 0
    expect total_passengers(count_passengers(network, others))
      <= total_passengers(plan.after) - min_gain
  }
}
