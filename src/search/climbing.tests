import ../samples { Sample }

test "flights that have traded places for nothing are put back" {
  network = Sample {
    flights: Sample {}.flights.replace("15,15", "40,40").replace("T1,0,0", "T1,40,40"),
    runways: "DEL,both,00:00,24:00,40,1",
    demand: "",
  }.network()

  var draft = Draft(network, 40)
  expect draft.make([Move { flight: 0, shift: 40 }, Move { flight: 1, shift: -40 }])
  climb(edit draft)
  expect draft.timetable.shifts == [0, 0]
}

test "climbing alone shares a change between two flights" {
  (times, shifts) = each(("08:25,10:00", [-10, 10]), ("11:20,13:00", [10, -10]))
  flights = "F1,BOM,DEL,06:00,08:00,90,T1,10,10\nF2,DEL,SXR,{times},80,T1,10,10"
  network = Sample { flights }.network()
  var draft = Draft(network, 5)
  climb(edit draft)
  expect draft.timetable.shifts.map(shift => Int(shift)) == shifts
}
