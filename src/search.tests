import ./ceiling { passenger_ceiling }
import ./models { all_schedules, all_shifts, fresh_figures }
import ./network { Movements, RunwayLimit }
import ./plan { make_plan }
import ./samples { Sample, crowded_hub, held_to_its_slots, movable_hub, tight_bank }
import ./timetable { Timetable }

// Two aircraft that each land and leave again, near the edges of their connections.
fn small_bank(seed: u64) -> Network {
  var rng = random.new(seed)
  var network = Sample {
    flights: """
      F1,BOM,DEL,21:00,23:30,0,T1,0,0
      F2,BLR,DEL,21:00,23:30,0,T2,0,0
      F3,DEL,SXR,00:20,02:00,0,T1,0,0
      F4,DEL,IXC,00:20,02:00,0,T2,0,0
      """,
    aircraft: "A,30,F1 F3,\nB,40,F2 F4,",
    demand: "BOM,SXR,0\nBOM,IXC,0\nBLR,SXR,0\nBLR,IXC,0",
  }.network()

  network.hub.max_wait = 10 * rng.between(6, 10)
  for edit flight in network.flights {
    flight.seats = rng.between(5, 40)
    flight.earlier = 10 * rng.below(3)
    flight.later = 10 * rng.below(3)
  }

  for edit market in network.markets { market.demand = rng.below(30) }
  network
}

test "in small banks, the search finds the best schedule there is" {
  network = small_bank(u64(each(0..40)))
  proposed =
    fresh_figures(network, propose_shifts(network, 10)) else panic("the search keeps the rules")
  expect proposed.merit() == all_schedules(network).map(figures => figures.merit()).max()
}

test "flights move together when no one or two of them can gain alone" {
  // F1 can only land earlier if F3 lands earlier still, and then F2 also has to leave later.
  network = Sample {
    flights: """
      F1,BOM,DEL,06:00,08:00,90,T1,10,0
      F2,DEL,SXR,08:25,10:00,90,T1,0,10
      F3,BLR,DEL,05:00,07:50,90,T1,10,0
      """,
    aircraft: "A,30,F1,\nB,30,F2,\nC,30,F3,",
    runways: "DEL,arrivals,00:00,24:00,10,1",
  }.network()

  expect propose_shifts(network, 10) == [-10, 10, -10]
}

test "flights that have traded places for nothing are put back" {
  network = Sample {
    flights: Sample {}.flights.replace("15,15", "40,40").replace("T1,0,0", "T1,40,40"),
    runways: "DEL,both,00:00,24:00,40,1",
    demand: "",
  }.network()

  var draft = Draft(network, 40)
  expect draft.make([Move { flight: 0, shift: 40 }, Move { flight: 1, shift: -40 }])
  climb(edit draft)
  expect draft.timetable.shifts == [0, 0]
}

test "climbing alone shares a change between two flights" {
  (times, shifts) = each(("08:25,10:00", [-10, 10]), ("11:20,13:00", [10, -10]))
  flights = "F1,BOM,DEL,06:00,08:00,90,T1,10,10\nF2,DEL,SXR,{times},80,T1,10,10"
  network = Sample { flights }.network()
  var draft = Draft(network, 5)
  climb(edit draft)
  expect draft.timetable.shifts.map(shift => Int(shift)) == shifts
}

test "putting any one flight back would lose passengers" {
  network = movable_hub(each(20, 40), u64(each(0..15)))
  shifts = propose_shifts(network, 15)
  proposed = fresh_figures(network, shifts) else panic("the search keeps the rules")
  for flight, shift in shifts {
    if shift == 0 { continue }
    var others = copy shifts
    others[flight] = 0
    expect fresh_figures(network, others) is some(figures)
      and figures.passengers < proposed.passengers
  }
}

// Returns each schedule in which two flights have exchanged their times under this limit.
fn all_trades(network: Network, limit: RunwayLimit, shifts: [Shift]) -> List<List<Shift>> {
  var schedules = List<List<Shift>>()
  for a, one in network.flights {
    a_planned = limit.movement_of(one) else continue
    for b, other in network.flights[..a] {
      b_planned = limit.movement_of(other) else continue
      a_shift = allowed_shifts(one, 10)
          .first_where(shift => a_planned.plus(shift) == b_planned.plus(shifts[b]))
        else continue
      b_shift = allowed_shifts(other, 10)
          .first_where(shift => b_planned.plus(shift) == a_planned.plus(shifts[a]))
        else continue
      var timetable = Timetable(network, 10)
      for flight, shift in shifts { _ = timetable.drag(network, flight, shift) }
      if timetable.drag(network, a, a_shift) and timetable.drag(network, b, b_shift) {
        schedules.push(timetable.shifts)
      }
    }
  }

  schedules
}

test "no trade of two slots is left that would carry more, or as many with less change" {
  (airport, movements) = each(
    ("DEL", Movements.arrivals),
    ("DEL", Movements.departures),
    ("DEL", Movements.both),
    ("BOM", Movements.departures),
    ("SXR", Movements.both),
  )
  network = held_to_its_slots(airport, movements, u64(each(0..12)))
  shifts = propose_shifts(network, 10)
  proposed = fresh_figures(network, shifts) else panic("the search keeps the rules")
  for traded in all_trades(network, network.runway_limits[0], shifts) {
    figures = fresh_figures(network, traded) else continue
    expect figures.merit() <= proposed.merit()
  }
}

// Returns each schedule in which one flight has moved, and dragged any others that it had to.
fn all_moves(network: Network, shifts: [Shift]) -> List<List<Shift>> {
  var schedules = List<List<Shift>>(), timetable = Timetable(network, 10)
  for flight, shift in shifts { _ = timetable.drag(network, flight, shift) }
  timetable.keep()
  for at, flight in network.flights {
    for shift in all_shifts(flight) {
      if shift != shifts[at] and timetable.drag(network, at, shift) {
        schedules.push(timetable.shifts)
      }

      timetable.undo()
    }
  }

  schedules
}

test "no single move or trade is left that's certain to carry more" {
  seed = u64(each(0..40))
  network = if each(true, false) { crowded_hub(48, seed) } else { tight_bank(8, seed) }
  shifts = make_plan(network, 10).shifts
  most = passenger_ceiling(network, shifts)
  for changed in all_moves(network, shifts)
      + all_trades(network, network.runway_limits[0], shifts) {
    figures = fresh_figures(network, changed) else continue
    expect figures.passengers <= most
  }
}

// No aircraft has time to spare, so its two flights can't go back one trade at a time.
test "a ring of flights that have each other's slots for nothing is put back" {
  var sample = Sample {
    flights: "",
    aircraft: "",
    runways: "DEL,both,00:00,24:00,10,1",
    demand: "",
  }

  var ring = List<Move>()
  for i, shift in [10, 10, -20] {
    sample.flights += "I{i},BOM,DEL,06:00,08:{i}0,90,T1,20,20\n"
    sample.flights += "O{i},DEL,SXR,08:{3 + i}0,10:00,90,T1,20,20\n"
    sample.aircraft += "A{i},30,I{i} O{i},\n"
    ring.extend([Move { flight: 2 * i, shift }, Move { flight: 2 * i + 1, shift }])
  }

  network = sample.network()
  var draft = Draft(network, 10)
  expect draft.make(ring)
  restore_needless_moves(edit draft)
  expect draft.timetable.shifts == network.no_shifts()
}

// Each arrival has demand for two neighboring departures. Once I0 trades with X, it can fill the
// first departure, but only if every other arrival's passengers move along the line.
test "a trade is made whose gain takes a long chain of exchanges" {
  var sample = Sample {
    flights: "X,BLR,DEL,06:00,08:10,50,T1,0,10\nI0,S0,DEL,06:00,08:20,50,T1,10,0\n",
    aircraft: "X,30,X,\nA0,30,I0,\nB,30,O13,\n",
    runways: "DEL,arrivals,08:05,09:00,10,1",
    cities: "DEL,28,77\nBLR,13,77\nS0,15,77\nN13,33,77\n",
    demand: "S0,N1,50\n",
  }

  for i in 1..13 {
    sample.flights += "I{i},S{i},DEL,06:00,08:00,50,T1,0,0\nO{i},DEL,N{i},09:00,10:00,50,T1,0,0\n"
    sample.aircraft += "A{i},30,I{i} O{i},\n"
    sample.cities += "S{i},15,77\nN{i},33,77\n"
    sample.demand += "S{i},N{i},50\nS{i},N{i + 1},50\n"
  }

  sample.flights += "O13,DEL,N13,09:00,10:00,50,T1,0,0"
  network = sample.network()
  var draft = Draft(network, 10)
  polish(edit draft)
  expect draft.timetable.shifts[..2] == [10, -10] and draft.score().passengers == 13 * 50
}
