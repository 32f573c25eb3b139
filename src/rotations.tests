import ./samples { Sample, refusal }

const flights = """
  F1,BOM,DEL,06:00,08:00,90,T1,0,0
  F2,DEL,BOM,22:30,00:30,90,T1,0,0
  F3,DEL,SXR,07:50,09:00,90,T1,0,0
  F4,BOM,DEL,01:10,03:00,90,T1,0,0
  """

test "reads each aircraft's turnaround, flights and next day" {
  expect Sample { flights, aircraft: "A,30,F1  F2,B\nB,45,F4 F3," }.network().fleet == [
    Aircraft { name: "A", turnaround: 30, legs: [0, 1], next_day: 1 },
    Aircraft { name: "B", turnaround: 45, legs: [3, 2], next_day: none },
  ]
}

fn aircraft_refusal(aircraft: Str) -> Text { refusal(Sample { flights, aircraft }.files()) }

test aircraft_refusal {
  "A,30,F9,"                  => "aircraft.csv, line 2: there's no flight F9 in flights.csv"
  "A,30,F1,\nA,30,F2,"        => "aircraft.csv, line 3: aircraft A is listed twice"
  "A,30,F1,\nB,30,F1,"        => "aircraft.csv, line 3: flight F1 is flown twice"
  "A,30,F1 F2 F1,"            => "aircraft.csv, line 2: flight F1 is flown twice"
  "A,30,F1 F2 F4,"            => "aircraft.csv: no aircraft flies flight F3"
  "A,30,F4 F1,"               => "aircraft.csv, line 2: F4 lands at DEL, but F1 leaves from BOM"
  "A,30,F1 F3,"               => "aircraft.csv, line 2: flight F3 departs before F1 arrives"
  "A,30,F1 F2,C\nB,30,F4 F3," => "aircraft.csv, line 2: there's no aircraft C"
  "A,30,F1 F2,\nB,30,F4 F3,A" => "aircraft.csv, line 3: F3 lands at SXR, but F1 leaves from BOM"
}
