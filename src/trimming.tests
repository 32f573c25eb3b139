import ./plan { make_plan, total_passengers }
import ./rules { find_breaches }
import ./samples { movable_hub, tight_bank }
import ./seating { count_passengers }

data Outcome { passengers: Int, moved: Int, minutes: Int }

fn outcome_of(shifts: [Shift], passengers: Int) -> Outcome {
  Outcome {
    passengers,
    moved: shifts.count(shift => shift != 0),
    minutes: shifts.sum(shift => shift.abs()),
  }
}

// Tries every schedule that begins with these shifts, in steps of 10 minutes.
fn all_outcomes(network: Network, shifts: List<Shift>) -> List<Outcome> {
  if network.flights.get(shifts.size) is some(flight) {
    var outcomes = List<Outcome>()
    for shift in -Int(flight.earlier)..=flight.later by 10 {
      outcomes.append(all_outcomes(network, shifts + [Shift(shift)]))
    }

    return outcomes
  }

  if not find_breaches(network, shifts).is_empty() { return [] }
  [outcome_of(shifts, total_passengers(count_passengers(network, shifts)))]
}

// The ticket's order of preference.
fn merit(outcome: Outcome, min_gain: Int) -> (Int, Int, Int) {
  (outcome.passengers - min_gain * outcome.moved, outcome.passengers, -outcome.minutes)
}

test "in small banks, the plan is the best there is within the terms" {
  network = tight_bank(3, u64(each(0..6)))
  outcomes = all_outcomes(network, [])
  for (cap, min_gain) in [(1, 0), (2, 0), (3, 0), (6, 3), (6, 10), (2, 5)] {
    plan = make_plan(network, 10, Terms { max_moved: cap, min_gain })
    best = outcomes.filter(each => each.moved <= cap).map(each => merit(each, min_gain)).max()
    expect merit(outcome_of(plan.shifts, total_passengers(plan.after)), min_gain) == best
  }
}

test "a weak move doesn't ride on a strong one" {
  (network, min_gain) = (movable_hub(each(20, 40), u64(each(0..5))), each(5, 20))
  plan = make_plan(network, 15, Terms { min_gain })
  for flight, shift in plan.shifts {
    if shift == 0 { continue }
    var others = copy plan.shifts
    others[flight] = 0
    expect total_passengers(count_passengers(network, others))
      <= total_passengers(plan.after) - min_gain
  }
}
