// A ceiling that's too high would meet its claim, and hold back real gains.
import random
import ./samples { Sample }
import ./seating { count_passengers }

test "one connection's ceiling is its scarcest limit, however large the others are" {
  sizes = [0, 1, 60, 1_000_000_000_000]
  (inbound, outbound, demand) = (each(sizes[..3]), each(sizes), each(sizes))
  network = Sample {
    flights: "F1,BOM,DEL,06:00,08:00,{inbound},T1,0,0\nF2,DEL,SXR,09:00,10:00,{outbound},T1,0,0",
    demand: "BOM,SXR,{demand}",
  }.network()

  expect passenger_ceiling(network, [0, 0]) == min(min(inbound, outbound), demand)
  expect passenger_ceiling(network, [20, 0]) == 0
}

// A morning's flights, with several to each city, so that connections compete for demand too.
fn busy_hub(flight_count: Int, seed: u64) -> Network {
  var rng = random.new(seed), sample = Sample { flights: "", aircraft: "", demand: "" }
  for i in 0..flight_count {
    (city, hour, seats) = (rng.below(flight_count / 4), rng.between(5, 9), rng.between(0, 90))
    sample.flights += if i % 2 == 0 {
      "F{i},S{city},DEL,03:00,{hour}:00,{seats},T1,0,0\n"
    } else {
      "F{i},DEL,N{city},{hour + 2}:30,14:00,{seats},T1,0,0\n"
    }

    sample.aircraft += "A{i},30,F{i},\n"
  }

  for from in 0..flight_count / 4 {
    sample.cities += "\nS{from},15,77\nN{from},33,77"
    for to in 0..flight_count / 4 {
      sample.demand += "S{from},N{to},{rng.below(1200 / flight_count)}\n"
    }
  }

  sample.network()
}

test "in a busy hub, the count reaches the ceiling" {
  network = busy_hub(each(8, 20, 60), u64(each(0..20)))
  count = count_passengers(network, network.no_shifts()).sum(booking => booking.passengers)
  expect passenger_ceiling(network, network.no_shifts()) == count
}
