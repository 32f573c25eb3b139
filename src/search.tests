import ./draft { Score }
import ./rules { find_breaches }
import ./samples { Sample, busy_hub }
import ./seating { count_passengers }

// Returns none for a schedule that can't be flown.
fn fresh_score(network: Network, shifts: [Shift]) -> Score? {
  if not find_breaches(network, shifts).is_empty() { return none }
  Score {
    passengers: count_passengers(network, shifts).sum(booking => booking.passengers),
    minutes_moved: shifts.sum(shift => shift.abs()),
  }
}

// Tries every schedule that begins with these shifts, in steps of 10 minutes.
fn best_score(network: Network, shifts: List<Shift>) -> Score? {
  flight = network.flights.get(shifts.size) else return fresh_score(network, shifts)
  var scores = List<Score>()
  for shift in -Int(flight.earlier)..=flight.later by 10 {
    scores.push(best_score(network, shifts + [Shift(shift)]) else continue)
  }

  scores.max_by(score => (score.passengers, -score.minutes_moved))
}

// Two aircraft that each land and leave again, near the edges of their connections.
fn small_bank(seed: u64) -> Network {
  var rng = random.new(seed)
  var network = Sample {
    flights: """
      F1,BOM,DEL,21:00,23:30,0,T1,0,0
      F2,BLR,DEL,21:00,23:30,0,T2,0,0
      F3,DEL,SXR,00:20,02:00,0,T1,0,0
      F4,DEL,IXC,00:20,02:00,0,T2,0,0
      """,
    aircraft: "A,30,F1 F3,\nB,40,F2 F4,",
    demand: "BOM,SXR,0\nBOM,IXC,0\nBLR,SXR,0\nBLR,IXC,0",
  }.network()

  network.hub.max_wait = 10 * rng.between(6, 10)
  for edit flight in network.flights {
    flight.seats = rng.between(5, 40)
    flight.earlier = 10 * rng.below(3)
    flight.later = 10 * rng.below(3)
  }

  for edit market in network.markets { market.demand = rng.below(30) }
  network
}

test "in small banks, the search finds the best schedule there is" {
  network = small_bank(u64(each(0..40)))
  expect fresh_score(network, propose_shifts(network, 10)) == best_score(network, [])
}

test "flights move together when no one or two of them can gain alone" {
  // F1 can only land earlier if F3 lands earlier still, and then F2 also has to leave later.
  network = Sample {
    flights: """
      F1,BOM,DEL,06:00,08:00,90,T1,10,0
      F2,DEL,SXR,08:25,10:00,90,T1,0,10
      F3,BLR,DEL,05:00,07:50,90,T1,10,0
      """,
    aircraft: "A,30,F1,\nB,30,F2,\nC,30,F3,",
    runways: "DEL,arrivals,00:00,24:00,10,1",
  }.network()

  expect propose_shifts(network, 10) == [-10, 10, -10]
}

test "flights that have traded places for nothing are put back" {
  network = Sample {
    flights: Sample {}.flights.replace("15,15", "40,40").replace("T1,0,0", "T1,40,40"),
    runways: "DEL,both,00:00,24:00,40,1",
    demand: "",
  }.network()

  var draft = Draft(network, 40)
  expect draft.attempt([Move { flight: 0, shift: 40 }, Move { flight: 1, shift: -40 }], _ => true)
  climb(edit draft)
  expect draft.timetable.shifts == [0, 0]
}

test "climbing alone shares a change between two flights" {
  (times, shifts) = each(("08:25,10:00", [-10, 10]), ("11:20,13:00", [10, -10]))
  flights = "F1,BOM,DEL,06:00,08:00,90,T1,10,10\nF2,DEL,SXR,{times},80,T1,10,10"
  network = Sample { flights }.network()
  var draft = Draft(network, 5)
  climb(edit draft)
  expect draft.timetable.shifts.map(shift => Int(shift)) == shifts
}

// Few pairs have demand, so that a flight's passengers can't easily be replaced.
fn movable_hub(flight_count: Int, seed: u64) -> Network {
  var rng = random.new(seed), network = busy_hub(flight_count, seed)
  for edit flight in network.flights { (flight.earlier, flight.later) = (30, 30) }
  for edit market in network.markets {
    market.demand = if rng.below(flight_count) < 16 { rng.between(20, 80) } else { 0 }
  }

  network
}

test "putting any one flight back would lose passengers" {
  network = movable_hub(each(20, 40), u64(each(0..15)))
  shifts = propose_shifts(network, 15)
  proposed = fresh_score(network, shifts) else panic("the search keeps the rules")
  for flight, shift in shifts {
    if shift == 0 { continue }
    var others = copy shifts
    others[flight] = 0
    expect fresh_score(network, others) is some(score) and score.passengers < proposed.passengers
  }
}
