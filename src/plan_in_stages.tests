import ./connections { Route }
import ./models { fresh_count }
import ./plan { make_plan, total_passengers }
import ./samples { tight_bank }

// Each stop is given as its flights moved, its passengers and its ceiling. Returns the flights
// moved after each stage.
fn joined(figures: [(Size, Int, Int)], terms: Terms = Terms {}) -> List<Int> {
  route = Route { arrival: 0, departure: 1, market: 0, min_wait: 45 }
  stops = figures.map(((moved, passengers, ceiling)) => Stop {
    shifts: List.filled(moved, Shift(5)),
    bookings: [Booking { route, passengers }],
    ceiling,
  })

  stages = join_stops(stops[0], stops[1..stops.size - 1], stops[stops.size - 1], terms)
  stages[1..].map(stage => Int(stage.flights_moved()))
}

test "stages that gain as much for each flight stay apart" {
  expect joined([(0, 0, 0), (1, 10, 10), (3, 30, 30), (4, 31, 31)]) == [1, 3, 4]
}

test "moves whose gain isn't certain join the next stage" {
  expect joined([(0, 0, 0), (1, 10, 12), (2, 12, 12), (3, 13, 13), (4, 14, 14)]) == [1, 3, 4]
}

test "moves that add nothing certain at the end join the last stage" {
  (passengers, ceiling) = each((15, 15), (14, 15), (16, 16))
  expect joined([(0, 0, 0), (1, 10, 10), (2, passengers, ceiling), (3, 15, 15)]) == [1, 3]
}

test "moves join another stage unless they're certain to gain enough" {
  terms = Terms { min_gain: 5 }
  expect joined([(0, 0, 0), (1, 20, 20), (3, 30, 30)], terms) == [1, 3]
  expect joined([(0, 0, 0), (1, 20, 21), (3, 30, 30)], terms) == [3]
}

test "a stage never gains more for each flight than the one before it" {
  expect joined([(0, 0, 0), (1, 50, 50), (2, 55, 55), (3, 57, 57), (4, 80, 80), (5, 81, 81)])
    == [1, 4, 5]
}

test "stopping at any stage carries what it says, and more than stopping sooner" {
  network = tight_bank(each(3, 8), u64(each(0..20)))
  stages = make_stages(network, Terms {}, make_plan(network, 10))
  for k, stage in stages {
    fresh = fresh_count(network, stage.shifts)
    expect stage.passengers() == fresh and (k == 0 or fresh > stages[k - 1].passengers())
  }
}

test "a capped plan is never worse than stopping the uncapped one at a stage that fits" {
  network = tight_bank(8, u64(each(0..6)))
  uncapped = Terms { min_gain: each(0, 4) }
  for stage in make_stages(network, uncapped, make_plan(network, 10, uncapped)) {
    capped = make_plan(network, 10, Terms { ..uncapped, max_moved: stage.flights_moved() })
    moved = capped.shifts.count(shift => shift != 0)
    expect moved <= stage.flights_moved()
    expect total_passengers(capped.after) - uncapped.min_gain * moved
      >= stage.passengers() - uncapped.min_gain * stage.flights_moved()
  }
}
