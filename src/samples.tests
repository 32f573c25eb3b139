// Small networks for tests, written as the rows of the planners' files.
import random
import ./clock { ClockTime, minutes_per_day }
import ./input { Files }
import ./network { Hub, Movements, Network, Percent, RunwayLimit }
import ./sheet { Sheet }

// By default, one aircraft feeds another at DEL, but F1 lands 5 minutes too late for F2.
pub data Sample {
  flights: Text = "F1,BOM,DEL,06:00,08:00,90,T1,15,15\nF2,DEL,SXR,08:40,10:00,80,T1,0,0",
  aircraft: Text = "A,30,F1,\nB,30,F2,",
  runways: Text = "",
  cities: Text =
    "DEL,28.57,77.10\nBOM,19.09,72.87\nSXR,33.99,74.77\nBLR,13.20,77.71\nIXC,30.67,76.79",
  demand: Text = "BOM,SXR,60",
  terminals: Text = "T1,T1,45\nT1,T2,90\nT2,T1,75\nT2,T2,50",
  max_detour: Percent = 50,
}

pub fn Sample.files(self) -> Files {
  Files {
    flights: "flight,from,to,departs,arrives,seats,terminal,earlier,later\n{@flights}",
    aircraft: "aircraft,turnaround,flights,next_day\n{@aircraft}",
    runways: "airport,movements,from,until,minutes,limit\n{@runways}",
    cities: "city,latitude,longitude\n{@cities}",
    demand: "from,to,passengers\n{@demand}",
    terminals: "from,to,minutes\n{@terminals}",
  }
}

pub fn Sample.hub(self) -> Hub { Hub { code: "DEL", max_wait: 180, max_detour: @max_detour } }

pub fn Sample.network(self) -> Network {
  input.read_network(@files(), @hub()) catch bad { panic("{bad.describe()}") }
}

pub fn with_file(take files: Files, sheet: Sheet, change: fn(Str) -> Text) -> Files {
  match sheet {
    :flights => files.flights = change(files.flights)
    :aircraft => files.aircraft = change(files.aircraft)
    :runways => files.runways = change(files.runways)
    :cities => files.cities = change(files.cities)
    :demand => files.demand = change(files.demand)
    :terminals => files.terminals = change(files.terminals)
  }

  files
}

// Returns the message with which the files are refused.
pub fn refusal(files: Files) -> Text {
  _ = input.read_network(files, Sample {}.hub()) catch bad { return bad.describe() }
  "accepted"
}

// A morning's flights, with several to each city, so that connections compete for demand too.
pub fn busy_hub(flight_count: Int, seed: u64) -> Network {
  var rng = random.new(seed), sample = Sample { flights: "", aircraft: "", demand: "" }
  for i in 0..flight_count {
    (city, hour, seats) = (rng.below(flight_count / 4), rng.between(5, 9), rng.between(0, 90))
    sample.flights += if i % 2 == 0 {
      "F{i},S{city},DEL,03:00,{hour}:00,{seats},T1,0,0\n"
    } else {
      "F{i},DEL,N{city},{hour + 2}:30,14:00,{seats},T1,0,0\n"
    }

    sample.aircraft += "A{i},30,F{i},\n"
  }

  for from in 0..flight_count / 4 {
    sample.cities += "\nS{from},15,77\nN{from},33,77"
    for to in 0..flight_count / 4 {
      sample.demand += "S{from},N{to},{rng.below(1200 / flight_count)}\n"
    }
  }

  sample.network()
}

// Adds an aircraft that lands at the hub around midnight and leaves again, with little time to
// spare. It comes from one of the `origins`, and goes on to one of the `destinations`.
fn Sample.add_midnight_turn(
  edit self,
  i: Int,
  origins: [Text],
  destinations: [Text],
  edit rng: random.Rng,
) {
  lands = ClockTime { since_midnight: 0 }.plus(10 * rng.between(-4, 2))
  leaves = lands.plus(10 * rng.between(3, 6))
  (from, to) = (origins[rng.below(origins.size)], destinations[rng.below(destinations.size)])
  @flights += "I{i},{from},DEL,{lands.plus(-120)},{lands},0,T1,0,0\n"
  @flights += "O{i},DEL,{to},{leaves},{leaves.plus(90)},0,T1,0,0\n"
  @aircraft += "A{i},30,I{i} O{i},\n"
}

// Each flight may move by up to `max_steps` steps of 10 minutes, either way.
fn draw_seats_and_leeway(edit network: Network, max_steps: Int, edit rng: random.Rng) {
  for edit flight in network.flights {
    flight.seats = rng.between(10, 60)
    (flight.earlier, flight.later) = (10 * rng.below(max_steps + 1), 10 * rng.below(max_steps + 1))
  }
}

// Aircraft that turn around midnight, with little runway room to spare, and connections that
// compete for seats and demand. Flights may move by 10 or 20 minutes.
pub fn tight_bank(aircraft_count: Int, seed: u64) -> Network {
  var rng = random.new(seed), sample = Sample { flights: "", aircraft: "", demand: "" }
  origins = List.filled_by(aircraft_count, i => "S{i}")
  destinations = List.filled_by(aircraft_count, i => "N{i}")
  for i in 0..aircraft_count {
    sample.add_midnight_turn(i, origins, destinations, edit rng)
    sample.cities += "\nS{i},15,77\nN{i},33,77"
    for j in 0..aircraft_count {
      sample.demand += "S{i},N{j},{max(rng.between(-15, 40), 0)}\n"
    }
  }

  var network = sample.network()
  network.hub.max_wait = 10 * rng.between(5, 7)
  draw_seats_and_leeway(edit network, 2, edit rng)
  limit_to_busiest(edit network, Movements.all[rng.below(3)], 10 * rng.between(1, 2))
  network
}

// Six aircraft that turn around midnight. The airline has no room at this airport beyond the
// 10-minute slots that it holds, and some of its flights have no connections.
pub fn held_to_its_slots(airport: Str, movements: Movements, seed: u64) -> Network {
  var rng = random.new(seed), sample = Sample { flights: "", aircraft: "", demand: "" }
  for i in 0..6 {
    sample.add_midnight_turn(i, ["BOM", "BLR"], ["SXR", "IXC"], edit rng)
  }

  for pair in ["BOM,SXR", "BOM,IXC", "BLR,SXR"] { sample.demand += "{pair},{rng.below(120)}\n" }
  var network = sample.network()
  network.hub.max_wait = 60
  draw_seats_and_leeway(edit network, 3, edit rng)
  for since_midnight in 0..minutes_per_day by 10 {
    from = ClockTime { since_midnight }
    slot = RunwayLimit { airport, movements, from, until: from.plus(10), minutes: 10, limit: 0 }
    held = network.flights.count(flight => slot.movement_of(flight) == from)
    network.runway_limits.push(RunwayLimit { ..slot, limit: held })
  }

  network
}

// Seats are so scarce that a gain often takes a long chain of exchanges, and few flights may move.
// The hub has no room for more departures in any 10 minutes than it has in its busiest.
pub fn crowded_hub(flight_count: Int, seed: u64) -> Network {
  var rng = random.new(seed), network = busy_hub(flight_count, seed)
  network.hub.max_wait = 120
  for edit flight in network.flights {
    minutes = 10 * rng.below(6)
    (flight.departs, flight.arrives) = (flight.departs.plus(minutes), flight.arrives.plus(minutes))
    if rng.below(3) == 0 { (flight.earlier, flight.later) = (20, 20) }
  }

  for edit market in network.markets {
    market.demand = rng.below(2) * rng.below(2400 / flight_count)
  }

  limit_to_busiest(edit network, :departures, 10)
  network
}

fn limit_to_busiest(edit network: Network, movements: Movements, minutes: Int) {
  midnight = ClockTime { since_midnight: 0 }
  var limit = RunwayLimit {
    airport: "DEL",
    movements,
    from: midnight,
    until: midnight,
    minutes,
    limit: 0,
  }

  times = network.flights.filter_map(flight => limit.movement_of(flight))
  for start in times {
    limit.limit = max(limit.limit, times.count(time => start.until(time) < limit.minutes))
  }

  network.runway_limits.push(limit)
}

// Few pairs have demand, so that a flight's passengers can't easily be replaced.
pub fn movable_hub(flight_count: Int, seed: u64) -> Network {
  var rng = random.new(seed), network = busy_hub(flight_count, seed)
  for edit flight in network.flights { (flight.earlier, flight.later) = (30, 30) }
  for edit market in network.markets {
    market.demand = if rng.below(flight_count) < 16 { rng.between(20, 80) } else { 0 }
  }

  network
}
