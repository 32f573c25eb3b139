import random
import ./ceiling { passenger_ceiling }
import ./models { all_schedules, all_shifts, fresh_figures }
import ./network { Movements, RunwayLimit }
import ./plan { make_plan }
import ./samples { Sample, crowded_hub, held_to_its_slots, movable_hub, tight_bank }
import ./timetable { Timetable, allowed_shifts }

// Two aircraft that each land and leave again, near the edges of their connections.
fn small_bank(seed: u64) -> Network {
  var rng = random.new(seed)
  var network = Sample {
    flights: """
      F1,BOM,DEL,21:00,23:30,0,T1,0,0
      F2,BLR,DEL,21:00,23:30,0,T2,0,0
      F3,DEL,SXR,00:20,02:00,0,T1,0,0
      F4,DEL,IXC,00:20,02:00,0,T2,0,0
      """,
    aircraft: "A,30,F1 F3,\nB,40,F2 F4,",
    demand: "BOM,SXR,0\nBOM,IXC,0\nBLR,SXR,0\nBLR,IXC,0",
  }.network()

  network.hub.max_wait = 10 * rng.between(6, 10)
  for edit flight in network.flights {
    flight.seats = rng.between(5, 40)
    flight.earlier = 10 * rng.below(3)
    flight.later = 10 * rng.below(3)
  }

  for edit market in network.markets { market.demand = rng.below(30) }
  network
}

test "in small banks, the search finds the best schedule there is" {
  network = small_bank(u64(each(0..40)))
  proposed =
    fresh_figures(network, propose_shifts(network, 10)) else panic("the search keeps the rules")
  expect proposed.merit() == all_schedules(network).map(figures => figures.merit()).max()
}

test "flights move together when no one or two of them can gain alone" {
  // F1 can only land earlier if F3 lands earlier still, and then F2 also has to leave later.
  network = Sample {
    flights: """
      F1,BOM,DEL,06:00,08:00,90,T1,10,0
      F2,DEL,SXR,08:25,10:00,90,T1,0,10
      F3,BLR,DEL,05:00,07:50,90,T1,10,0
      """,
    aircraft: "A,30,F1,\nB,30,F2,\nC,30,F3,",
    runways: "DEL,arrivals,00:00,24:00,10,1",
  }.network()

  expect propose_shifts(network, 10) == [-10, 10, -10]
}

test "putting any one flight back would lose passengers" {
  network = movable_hub(each(20, 40), u64(each(0..15)))
  shifts = propose_shifts(network, 15)
  proposed = fresh_figures(network, shifts) else panic("the search keeps the rules")
  for flight, shift in shifts {
    if shift == 0 { continue }
    var others = copy shifts
    others[flight] = 0
    expect fresh_figures(network, others) is some(figures)
      and figures.passengers < proposed.passengers
  }
}

// Returns each schedule in which two flights have exchanged their times under this limit.
fn all_trades(network: Network, limit: RunwayLimit, shifts: [Shift]) -> List<List<Shift>> {
  var schedules = List<List<Shift>>()
  for a, one in network.flights {
    a_planned = limit.movement_of(one) else continue
    for b, other in network.flights[..a] {
      b_planned = limit.movement_of(other) else continue
      a_shift = allowed_shifts(one, 10)
          .first_where(shift => a_planned.plus(shift) == b_planned.plus(shifts[b]))
        else continue
      b_shift = allowed_shifts(other, 10)
          .first_where(shift => b_planned.plus(shift) == a_planned.plus(shifts[a]))
        else continue
      var timetable = Timetable(network, 10)
      for flight, shift in shifts { _ = timetable.drag(network, flight, shift) }
      if timetable.drag(network, a, a_shift) and timetable.drag(network, b, b_shift) {
        schedules.push(timetable.shifts)
      }
    }
  }

  schedules
}

test "no trade of two slots is left that would carry more, or as many with less change" {
  (airport, movements) = each(
    ("DEL", Movements.arrivals),
    ("DEL", Movements.departures),
    ("DEL", Movements.both),
    ("BOM", Movements.departures),
    ("SXR", Movements.both),
  )
  network = held_to_its_slots(airport, movements, u64(each(0..12)))
  shifts = propose_shifts(network, 10)
  proposed = fresh_figures(network, shifts) else panic("the search keeps the rules")
  for traded in all_trades(network, network.runway_limits[0], shifts) {
    figures = fresh_figures(network, traded) else continue
    expect figures.merit() <= proposed.merit()
  }
}

// Returns each schedule in which one flight has moved, and dragged any others that it had to.
fn all_moves(network: Network, shifts: [Shift]) -> List<List<Shift>> {
  var schedules = List<List<Shift>>(), timetable = Timetable(network, 10)
  for flight, shift in shifts { _ = timetable.drag(network, flight, shift) }
  timetable.keep()
  for at, flight in network.flights {
    for shift in all_shifts(flight) {
      if shift != shifts[at] and timetable.drag(network, at, shift) {
        schedules.push(timetable.shifts)
      }

      timetable.undo()
    }
  }

  schedules
}

test "no single move or trade is left that's certain to carry more" {
  seed = u64(each(0..40))
  network = if each(true, false) { crowded_hub(48, seed) } else { tight_bank(8, seed) }
  shifts = make_plan(network, 10).shifts
  most = passenger_ceiling(network, shifts)
  for changed in all_moves(network, shifts)
      + all_trades(network, network.runway_limits[0], shifts) {
    figures = fresh_figures(network, changed) else continue
    expect figures.passengers <= most
  }
}
