import ../samples { Sample }

// Each arrival connects with each departure, and the other flights don't call at the hub.
fn effort_for(arrivals: Int, departures: Int, others: Int) -> Effort {
  rows = List.filled(arrivals, "BOM,DEL,06:00,08:00")
    + List.filled(departures, "DEL,SXR,09:00,10:00")
    + List.filled(others, "BOM,BLR,06:00,08:00")
  network = Sample {
    flights: List.filled_by(rows.size, i => "F{i},{rows[i]},90,T1,0,0").join("\n"),
    aircraft: List.filled_by(rows.size, i => "A{i},30,F{i},").join("\n"),
  }.network()

  Effort(Draft(network, 5))
}

test "the exact pass is made on up to 500 flights, and is enough if at most one may move" {
  (small, large) = (effort_for(1, 1, 498), effort_for(1, 1, 499))
  expect small.has_exact_pass and not large.has_exact_pass
  expect small.is_exact_pass_enough(Terms { max_moved: 1 })
  expect not small.is_exact_pass_enough(each(Terms { max_moved: 2 }, Terms {}))
  expect not large.is_exact_pass_enough(Terms { max_moved: 1 })
}

test "on up to 200 routes, any crowding brings a search with trades" {
  expect effort_for(1, 200, 0).crowding_for_trades == 0.0
  expect effort_for(1, 201, 0).crowding_for_trades == 0.25
}
