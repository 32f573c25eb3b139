import ./models { fresh_count }
import ./samples { Sample }

// Both arrivals can feed both departures, and there are seats for everyone.
fn bank() -> Sample {
  Sample {
    flights: """
      F1,BOM,DEL,06:00,08:00,99,T1,30,30
      F2,BLR,DEL,06:00,08:10,99,T1,30,30
      F3,DEL,SXR,08:45,10:00,99,T1,30,30
      F4,DEL,IXC,11:10,12:00,99,T1,30,30
      """,
    aircraft: "A,30,F1 F3,\nB,30,F2 F4,",
    runways: "DEL,arrivals,00:00,24:00,10,1",
    demand: "BOM,SXR,1\nBOM,IXC,2\nBLR,SXR,4\nBLR,IXC,8",
  }
}

test "two flights can trade places on a full runway" {
  network = bank().network()
  var draft = Draft(network, 5)
  expect draft.attempt([Move { flight: 0, shift: 10 }], :running, _ => true)
    == :blocked(:runway_full)
  expect draft.attempt(
    [Move { flight: 0, shift: 10 }, Move { flight: 1, shift: -10 }],
    :running,
    _ => true,
  ) == :kept
  expect draft.score() == Score { passengers: 2 + 4, minutes_moved: 20 }
}

type Leg = Size where it < 4
type Steps = Int where -7 <= it <= 7

test "the running count agrees with a fresh one" (moves: List<(Leg, Steps, Bool)>) {
  network = bank().network()
  var draft = Draft(network, 5)
  for (flight, steps, is_wanted) in moves {
    _ = draft.attempt([Move { flight, shift: steps * 5 }], :running, _ => is_wanted)
    expect draft.score().passengers == fresh_count(network, draft.timetable.shifts)
  }
}

test "a move that's turned down leaves every passenger in place" (moves: List<(Leg, Steps)>) {
  network = Sample { ..bank(), flights: bank().flights.replace("99", "5") }.network()
  var draft = Draft(network, 5)
  before = draft.seating.ledger.bookings
  for (flight, steps) in moves {
    expect draft.attempt([Move { flight, shift: steps * 5 }], :running, _ => false) != :kept
    expect draft.seating.ledger.bookings == before
  }
}

test "asking about moves changes nothing, and agrees with making them" (moves: List<(Leg, Steps)>) {
  network = Sample { ..bank(), flights: bank().flights.replace("99", "5") }.network()
  var draft = Draft(network, 5)
  for (flight, steps) in moves {
    (move, before) = (Move { flight, shift: steps * 5 }, copy draft)
    obstacle = draft.obstacle_to([move])
    preview = draft.preview([move])
    expect draft.timetable.shifts == before.timetable.shifts
    expect draft.seating.ledger.bookings == before.seating.ledger.bookings

    expect draft.make([move]) == (obstacle is none) and (preview is none) == (obstacle is not none)
    if preview is some(seen) {
      expect before.bookings_after(seen) == before.bookings_for(draft.timetable.shifts)
    } else {
      expect draft.timetable.shifts == before.timetable.shifts
    }
  }
}

test "no open route has room left, after any moves" (moves: List<(Leg, Steps, Bool)>) {
  network = Sample { ..bank(), flights: bank().flights.replace("99", "5") }.network()
  var draft = Draft(network, 5)
  for (flight, steps, is_wanted) in moves {
    _ = draft.attempt([Move { flight, shift: steps * 5 }], :running, _ => is_wanted)
    for at, is_open in draft.seating.is_open {
      expect not is_open or draft.seating.ledger.room(at) == 0
    }
  }
}
