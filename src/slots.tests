import ./samples { Sample }

// F1 lands at 23:55, and F2 leaves at 00:05. Returns the shifts with which F2 can take F1's slot.
fn counter_shifts(runways: Str, leeway: Str, step: Int = 5) -> List<Int> {
  flights = "F1,BOM,DEL,22:00,23:55,90,T1,10,10\nF2,DEL,SXR,00:05,02:00,80,T1,{leeway}"
  network = Sample { flights, runways }.network()
  counters =
    Slots(network).counter_moves(network, Timetable(network, step), Move { flight: 0, shift: 10 })
  counters.map(counter => counter.shift)
}

const both = "DEL,both,00:00,24:00,10,1"
const each_way = "DEL,arrivals,00:00,24:00,10,1\nDEL,departures,00:00,24:00,10,1"

test "an arrival only trades with a departure under a limit on both" {
  expect counter_shifts(each("", each_way), "10,10") == []
  expect counter_shifts(each(both, "{each_way}\n{both}\n{both}"), "10,10") == [-10]
}

test "the other flight stays within its allowed shift, whichever way round the clock it goes" {
  expect counter_shifts(both, each("0,0", "5,10")) == []
  expect counter_shifts(both, "0,1430") == [1430]
  expect counter_shifts(both, "10,1430") == [1430, -10]
}

test "the other flight moves by whole steps" {
  expect counter_shifts(both, "10,1430", step: 11) == [1430]
}
