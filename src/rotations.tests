import ./samples { Sample, refusal }

const flights = """
  F1,BOM,DEL,06:00,08:00,90,T1,0,0
  F2,DEL,BOM,22:30,00:30,90,T1,0,0
  F3,DEL,SXR,07:50,09:00,90,T1,0,0
  F4,BOM,DEL,01:10,03:00,90,T1,0,0
  """

test "reads each aircraft's turnaround, flights and next day" {
  expect Sample { flights, aircraft: "A,30,F1  F2,B\nB,45,F4 F3," }.network().fleet == [
    Aircraft { name: "A", turnaround: 30, legs: [0, 1], next_day: 1 },
    Aircraft { name: "B", turnaround: 45, legs: [3, 2], next_day: none },
  ]
}

fn aircraft_refusal(aircraft: Str) -> Text { refusal(Sample { flights, aircraft }.files()) }

test aircraft_refusal {
  "A,30,F9,"                  => "aircraft.csv, line 2: there's no flight F9 in flights.csv"
  "A,30,F1,\nA,30,F2,"        => "aircraft.csv, line 3: aircraft A is listed twice"
  "A,30,F1,\nB,30,F1,"        => "aircraft.csv, line 3: flight F1 is flown twice"
  "A,30,F1 F2 F1,"            => "aircraft.csv, line 2: flight F1 is flown twice"
  "A,30,F1 F2 F4,"            => "aircraft.csv: no aircraft flies flight F3"
  "A,30,F4 F1,"               => "aircraft.csv, line 2: F4 lands at DEL, but F1 leaves from BOM"
  "A,30,F1 F3,"               => "aircraft.csv, line 2: flight F3 departs before F1 arrives"
  "A,30,F1 F2,C\nB,30,F4 F3," => "aircraft.csv, line 2: there's no aircraft C"
  "A,30,F1 F2,\nB,30,F4 F3,A" => "aircraft.csv, line 3: F3 lands at SXR, but F1 leaves from BOM"
}

// A and B swap sequences each night, so B2 lands just in time for A1. If B's row doesn't say so,
// nothing holds A1 back.
test "two aircraft can't fly the same sequence tomorrow" {
  swapping = """
    A1,BOM,DEL,01:00,03:00,90,T1,15,15
    A2,DEL,BOM,10:00,12:00,90,T1,0,0
    B1,BOM,DEL,06:00,08:00,90,T1,0,0
    B2,DEL,BOM,22:30,00:30,90,T1,0,0
    """
  refused = "aircraft.csv, line 3: aircraft A and B would both fly B's sequence tomorrow"
  (next_day, expected) = each(("A", "accepted"), ("B", refused), ("", refused))
  aircraft = "A,30,A1 A2,B\nB,30,B1 B2,{next_day}"
  expect refusal(Sample { flights: swapping, aircraft }.files()) == expected
}
