import ./samples { Sample }

fn counts(sample: Sample) -> List<Int> {
  network = sample.network()
  count_passengers(network, network.no_shifts()).map(booking => Int(booking.passengers))
}

fn one_connection(arrival_seats: Int, departure_seats: Int, demand: Int) -> List<Int> {
  counts(Sample {
    flights: "F1,BOM,DEL,06:00,08:00,{arrival_seats},T1,0,0\nF2,DEL,SXR,09:00,10:00,{departure_seats},T1,0,0",
    demand: "BOM,SXR,{demand}",
  })
}

test one_connection {
  10, 20, 30 => [10]
  20, 10, 30 => [10]
  30, 20, 10 => [10]
  30, 20, 0  => [0]
}

// Two arrivals that both feed two departures, with 10 seats on each flight.
fn bank(demand: Str) -> Sample {
  Sample {
    flights: """
      F1,BOM,DEL,06:00,08:00,10,T1,0,0
      F2,BLR,DEL,06:00,08:00,10,T1,0,0
      F3,DEL,SXR,09:00,10:00,10,T1,0,0
      F4,DEL,IXC,09:00,10:00,10,T1,0,0
      """,
    aircraft: "A,30,F1 F3,\nB,30,F2 F4,",
    demand,
  }
}

test "markets share a flight's seats" {
  expect counts(bank(each("BOM,SXR,8\nBOM,IXC,8", "BOM,SXR,8\nBLR,SXR,8"))).sum() == 10
}

test "connections share a market's demand" {
  sample = bank("BOM,SXR,15")
  flights = sample.flights.replace("BLR", "BOM").replace("IXC", "SXR")
  expect counts(Sample { ..sample, flights }).sum() == 15
}

test "one connection gives way when that lets two others fill" {
  expect counts(bank("BOM,SXR,10\nBOM,IXC,10\nBLR,SXR,10")) == [0, 10, 10]
}
