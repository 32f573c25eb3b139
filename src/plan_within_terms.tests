import ./models { all_schedules, best_certain_move, figures_of, fresh_count }
import ./plan { make_plan, total_passengers }
import ./samples { crowded_hub, movable_hub, tight_bank }

test "in small banks, the plan is the best there is within the terms" {
  network = tight_bank(3, u64(each(0..6)))
  schedules = all_schedules(network)
  for (cap, min_gain) in [(1, 0), (2, 0), (3, 0), (6, 3), (6, 10), (2, 5)] {
    plan = make_plan(network, 10, Terms { max_moved: cap, min_gain })
    best = schedules.filter(each => each.moved <= cap).map(each => each.merit(min_gain)).max()
    expect figures_of(plan.shifts, total_passengers(plan.after)).merit(min_gain) == best
  }
}

test "with a cap of 1, the plan is the single move with the greatest certain gain" {
  seed = u64(each(0..10))
  network = if each(true, false) { crowded_hub(80, seed) } else { tight_bank(14, seed) }
  plan = make_plan(network, 10, Terms { max_moved: 1 })
  made = figures_of(plan.shifts, total_passengers(plan.after))
  expect (if made.moved == 0 { none } else { made }) == best_certain_move(network)
}

test "a weak move doesn't ride on a strong one" {
  (network, min_gain) = (movable_hub(each(20, 40), u64(each(0..5))), each(5, 20))
  plan = make_plan(network, 15, Terms { min_gain })
  for flight, shift in plan.shifts {
    if shift == 0 { continue }
    var others = copy plan.shifts
    others[flight] = 0
    expect fresh_count(network, others) <= total_passengers(plan.after) - min_gain
  }
}
