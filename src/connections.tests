import ./clock { ClockTime }
import ./samples { Sample }

fn connects(sample: Sample, first_shift: Shift) -> Bool {
  find_connections(sample.network(), [first_shift, 0]).size == 1
}

test "a wait counts from exactly the minimum to exactly the maximum" {
  expect not connects(Sample {}, -4) and connects(Sample {}, -5)
  expect connects(Sample {}, -140) and not connects(Sample {}, -141)
}

test "a flight that has already left isn't a connection" { expect not connects(Sample {}, 100) }

test "the minimum is the one from the arrival's terminal to the departure's" {
  sample = Sample { flights: Sample {}.flights.replace("80,T1", "80,T2") }
  expect not connects(sample, -49) and connects(sample, -50)
}

test "a passenger can wait past midnight" {
  flights = "F1,BOM,DEL,21:30,23:30,90,T1,0,0\nF2,DEL,SXR,00:45,02:00,80,T1,0,0"
  expect connects(Sample { flights }, each(Shift(0), 30))
  expect not connects(Sample { flights }, 31)
}

test "the detour has to be within the limit" {
  // Through DEL, it's 1780 km and not 1667, which is 6.8% further.
  expect connects(Sample { max_detour: 7 }, -5) and not connects(Sample { max_detour: 6 }, -5)
}

test "demand has a direction" { expect not connects(Sample { demand: "SXR,BOM,60" }, -5) }

test "a route that connects after allowed moves is never ruled out" (
  lands: ClockTime,
  leaves: ClockTime,
  limits: [Minutes; 4],
  picks: [u16; 2],
) {
  var network = Sample {}.network(), shifts = List<Shift>()
  network.flights[0].arrives = lands
  network.flights[1].departs = leaves
  for i, edit flight in network.flights {
    (flight.earlier, flight.later) = (limits[2 * i], limits[2 * i + 1])
    shifts.push(Int(picks[i]) % (flight.earlier + flight.later + 1) - flight.earlier)
  }

  route = find_routes(network)[0]
  expect route.could_connect(network) or not route.connects(network, shifts)
}
