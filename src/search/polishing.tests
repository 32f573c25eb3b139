import ../samples { Sample }
import ../timetable { Move }

// No aircraft has time to spare, so its two flights can't go back one trade at a time.
test "a ring of flights that have each other's slots for nothing is put back" {
  var sample = Sample {
    flights: "",
    aircraft: "",
    runways: "DEL,both,00:00,24:00,10,1",
    demand: "",
  }

  var ring = List<Move>()
  for i, shift in [10, 10, -20] {
    sample.flights += "I{i},BOM,DEL,06:00,08:{i}0,90,T1,20,20\n"
    sample.flights += "O{i},DEL,SXR,08:{3 + i}0,10:00,90,T1,20,20\n"
    sample.aircraft += "A{i},30,I{i} O{i},\n"
    ring.extend([Move { flight: 2 * i, shift }, Move { flight: 2 * i + 1, shift }])
  }

  network = sample.network()
  var draft = Draft(network, 10)
  expect draft.make(ring)
  restore_needless_moves(edit draft)
  expect draft.timetable.shifts == network.no_shifts()
}

// Each arrival has demand for two neighboring departures. Once I0 trades with X, it can fill the
// first departure, but only if every other arrival's passengers move along the line.
test "a trade is made whose gain takes a long chain of exchanges" {
  var sample = Sample {
    flights: "X,BLR,DEL,06:00,08:10,50,T1,0,10\nI0,S0,DEL,06:00,08:20,50,T1,10,0\n",
    aircraft: "X,30,X,\nA0,30,I0,\nB,30,O13,\n",
    runways: "DEL,arrivals,08:05,09:00,10,1",
    cities: "DEL,28,77\nBLR,13,77\nS0,15,77\nN13,33,77\n",
    demand: "S0,N1,50\n",
  }

  for i in 1..13 {
    sample.flights += "I{i},S{i},DEL,06:00,08:00,50,T1,0,0\nO{i},DEL,N{i},09:00,10:00,50,T1,0,0\n"
    sample.aircraft += "A{i},30,I{i} O{i},\n"
    sample.cities += "S{i},15,77\nN{i},33,77\n"
    sample.demand += "S{i},N{i},50\nS{i},N{i + 1},50\n"
  }

  sample.flights += "O13,DEL,N13,09:00,10:00,50,T1,0,0"
  network = sample.network()
  var draft = Draft(network, 10)
  polish(edit draft)
  expect draft.timetable.shifts[..2] == [10, -10] and draft.score().passengers == 13 * 50
}
