import ./ceiling { passenger_ceiling }
import ./models { fresh_count }
import ./samples { movable_hub, tight_bank }
import ./search { propose_shifts }

test "each stop's count and ceiling are as good as fresh ones" {
  seed = u64(each(0..15))
  network = if each(true, false) { tight_bank(8, seed) } else { movable_hub(40, seed) }
  plan = propose_shifts(network, 10)
  stops = find_stops(network, plan)
  expect stops[0].shifts == network.no_shifts() and stops[stops.size - 1].shifts == plan
  for stop in stops {
    fresh = fresh_count(network, stop.shifts)
    expect stop.passengers() >= fresh and stop.ceiling <= passenger_ceiling(network, stop.shifts)
  }
}
