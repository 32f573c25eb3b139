import ./models { all_sharings, fresh_count }
import ./samples { Sample }

fn counts(sample: Sample) -> List<Int> {
  network = sample.network()
  count_passengers(network, network.no_shifts()).map(booking => Int(booking.passengers))
}

fn one_connection(arrival_seats: Int, departure_seats: Int, demand: Int) -> List<Int> {
  counts(Sample {
    flights: "F1,BOM,DEL,06:00,08:00,{arrival_seats},T1,0,0\nF2,DEL,SXR,09:00,10:00,{departure_seats},T1,0,0",
    demand: "BOM,SXR,{demand}",
  })
}

test one_connection {
  10, 20, 30 => [10]
  20, 10, 30 => [10]
  30, 20, 10 => [10]
  30, 20, 0  => [0]
}

// Two arrivals that both feed two departures, with 10 seats on each flight.
fn bank(demand: Str) -> Sample {
  Sample {
    flights: """
      F1,BOM,DEL,06:00,08:00,10,T1,0,0
      F2,BLR,DEL,06:00,08:00,10,T1,0,0
      F3,DEL,SXR,09:00,10:00,10,T1,0,0
      F4,DEL,IXC,09:00,10:00,10,T1,0,0
      """,
    aircraft: "A,30,F1 F3,\nB,30,F2 F4,",
    demand,
  }
}

test "markets share a flight's seats" {
  expect counts(bank(each("BOM,SXR,8\nBOM,IXC,8", "BOM,SXR,8\nBLR,SXR,8"))).sum() == 10
}

test "connections share a market's demand" {
  sample = bank("BOM,SXR,15")
  flights = sample.flights.replace("BLR", "BOM").replace("IXC", "SXR")
  expect counts(Sample { ..sample, flights }).sum() == 15
}

test "one connection is displaced when that lets two others fill" {
  expect counts(bank("BOM,SXR,10\nBOM,IXC,10\nBLR,SXR,10")) == [0, 10, 10]
}

type Few = Int where 0 <= it <= 4

test "in a small bank, the count is the best possible" (seats: [Few; 4], demand: [Few; 4]) {
  var network = bank("BOM,SXR,0\nBOM,IXC,0\nBLR,SXR,0\nBLR,IXC,0").network()
  for i in 0..4 {
    network.flights[i].seats = seats[i]
    network.markets[i].demand = demand[i]
  }

  sharings = all_sharings(network, find_connections(network, network.no_shifts()))
  expect fresh_count(network, network.no_shifts()) == sharings.map(sharing => sharing.sum()).max()
}

// Each arrival could fill a departure of its own, but has demand for its neighbor's too. Mending a
// wrong start can then take an exchange all along the line.
fn line_of_flights(length: Int, seed: u64) -> Network {
  var rng = random.new(seed), sample = Sample { flights: "", aircraft: "", cities: "DEL,28,77\n" }
  var demand = List<Text>()
  for i in 0..length {
    seats = rng.between(40, 60)
    sample.flights += "I{i},S{i},DEL,06:00,08:00,{seats},T1,0,0\n"
    sample.flights += "O{i},DEL,N{i},09:00,10:00,{seats},T1,0,0\n"
    sample.aircraft += "A{i},30,I{i} O{i},\n"
    sample.cities += "S{i},15,77\nN{i},33,77\n"
    demand.push("S{i},N{i},{seats + rng.below(10)}")
    if i > 0 { demand.push("S{i},N{i - 1},{rng.between(20, 70)}") }
  }

  rng.shuffle(edit demand)
  Sample { ..sample, demand: demand.join("\n") }.network()
}

test "a line of flights that could all be full is counted as full" {
  network = line_of_flights(each(5, 10, 40), u64(each(0..20)))
  expect 2 * fresh_count(network, network.no_shifts())
    == network.flights.sum(flight => flight.seats)
}

test "chains alone fill a line of flights, whichever routes were filled first" {
  network = line_of_flights(each(5, 40), u64(each(0..20)))
  routes = find_connections(network, network.no_shifts())

  // With every arrival an hour late, the routes begin closed.
  late = network.flights.map(flight => Shift(if flight.to == "DEL" { 60 } else { 0 }))
  var seating = Seating(network, routes, late)
  for at in 0..routes.size { seating.open(at) }
  seating.follow_chains()
  expect 2 * seating.ledger.total == network.flights.sum(flight => flight.seats)
}
