import ./samples { Sample }

const flights = """
  F1,BOM,DEL,06:00,08:00,90,T1,0,0
  F2,DEL,BOM,22:30,00:30,90,T1,0,0
  F3,DEL,SXR,07:50,09:00,90,T1,0,0
  F4,BOM,DEL,01:10,03:00,90,T1,0,0
  """

fn turns(aircraft: Str) -> Text {
  network = Sample { flights, aircraft }.network()
  find_turns(network)
    .map(turn => "F{turn.inbound + 1}-F{turn.outbound + 1} {turn.ground}")
    .join(", ")
}

test "an aircraft that ends where it began also turns overnight" {
  expect turns("A,30,F1 F2,\nB,30,F4 F3,") == "F1-F2 870, F2-F1 330, F4-F3 290"
}

test "an aircraft may fly another's sequence the next day" {
  expect turns("A,30,F1 F2,B\nB,30,F4 F3,") == "F1-F2 870, F2-F4 40, F4-F3 290"
}

test "a sequence may run past midnight" {
  expect turns("A,30,F2 F4 F3,\nB,30,F1,") == "F2-F4 40, F4-F3 290"
}

test "an aircraft that isn't back in time for tomorrow has less than no time on the ground" {
  expect turns("A,30,F2 F1,C\nB,30,F4,\nC,30,F3,") == "F2-F1 330, F1-F3 -10"
}

test "a sequence's turns are those of the slowest aircraft that ever flies it" {
  (a, b, c, expected) = each(
    (60, 30, 45, "A 60, A 60, A 60"),
    (30, 60, 45, "A 30, B 60, B 60"),
    (30, 30, 45, "A 30, B 30, C 45"),
  )
  network = Sample { flights, aircraft: "A,{a},F1,B\nB,{b},F2,C\nC,{c},F4 F3," }.network()
  expect find_turns(network).map(turn => "{turn.aircraft} {turn.turnaround}").join(", ") == expected
}
