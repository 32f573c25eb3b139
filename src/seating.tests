import ./samples { Sample }

fn counts(sample: Sample) -> List<Int> {
  network = sample.network()
  count_passengers(network, network.no_shifts()).map(booking => Int(booking.passengers))
}

fn one_connection(arrival_seats: Int, departure_seats: Int, demand: Int) -> List<Int> {
  counts(Sample {
    flights: "F1,BOM,DEL,06:00,08:00,{arrival_seats},T1,0,0\nF2,DEL,SXR,09:00,10:00,{departure_seats},T1,0,0",
    demand: "BOM,SXR,{demand}",
  })
}

test one_connection {
  10, 20, 30 => [10]
  20, 10, 30 => [10]
  30, 20, 10 => [10]
  30, 20, 0  => [0]
}

// Two arrivals that both feed two departures, with 10 seats on each flight.
fn bank(demand: Str) -> Sample {
  Sample {
    flights: """
      F1,BOM,DEL,06:00,08:00,10,T1,0,0
      F2,BLR,DEL,06:00,08:00,10,T1,0,0
      F3,DEL,SXR,09:00,10:00,10,T1,0,0
      F4,DEL,IXC,09:00,10:00,10,T1,0,0
      """,
    aircraft: "A,30,F1 F3,\nB,30,F2 F4,",
    demand,
  }
}

test "markets share a flight's seats" {
  expect counts(bank(each("BOM,SXR,8\nBOM,IXC,8", "BOM,SXR,8\nBLR,SXR,8"))).sum() == 10
}

test "connections share a market's demand" {
  sample = bank("BOM,SXR,15")
  flights = sample.flights.replace("BLR", "BOM").replace("IXC", "SXR")
  expect counts(Sample { ..sample, flights }).sum() == 15
}

test "one connection is displaced when that lets two others fill" {
  expect counts(bank("BOM,SXR,10\nBOM,IXC,10\nBLR,SXR,10")) == [0, 10, 10]
}

// Tries every way of putting passengers on the connections.
fn best_total(network: Network, routes: [Route]) -> Int {
  [route, ..] = routes else return 0
  room = min(
    min(network.flights[route.arrival].seats, network.flights[route.departure].seats),
    network.markets[route.market].demand,
  )
  var best = 0
  for passengers in 0..=room {
    var rest = copy network
    rest.flights[route.arrival].seats -= passengers
    rest.flights[route.departure].seats -= passengers
    rest.markets[route.market].demand -= passengers
    best = max(best, passengers + best_total(rest, routes[1..]))
  }

  best
}

type Few = Int where 0 <= it <= 4

test "in a small bank, the count is the best possible" (seats: [Few; 4], demand: [Few; 4]) {
  var network = bank("BOM,SXR,0\nBOM,IXC,0\nBLR,SXR,0\nBLR,IXC,0").network()
  for i in 0..4 {
    network.flights[i].seats = seats[i]
    network.markets[i].demand = demand[i]
  }

  bookings = count_passengers(network, network.no_shifts())
  expect bookings.sum(booking => booking.passengers)
    == best_total(network, find_connections(network, network.no_shifts()))
}
