import ./rules { find_breaches }
import ./samples { Sample }

// One aircraft, with 7 minutes to spare after F1, none after F2, and 10 overnight after F3.
fn shuttle() -> Sample {
  Sample {
    flights: """
      F1,BOM,DEL,00:20,08:00,90,T1,30,30
      F2,DEL,SXR,08:37,10:00,90,T1,30,30
      F3,SXR,BOM,10:30,23:40,90,,30,20
      """,
    aircraft: "A,30,F1 F2 F3,",
  }
}

fn dragged(flight: Size, shift: Int) -> List<Int>? {
  network = shuttle().network()
  var timetable = Timetable(network, 5)
  if not timetable.drag(network, flight, shift) { return none }
  timetable.shifts.map(each => Int(each))
}

test "a flight with time to spare moves alone" { expect dragged(0, 5) == [5, 0, 0] }

test "a later flight pushes the next ones by whole steps" { expect dragged(0, 10) == [10, 5, 5] }

test "an earlier flight pulls the ones before it" { expect dragged(2, -15) == [-10, -15, -15] }

test "the last flight of the day pushes tomorrow's first" { expect dragged(2, 15) == [5, 0, 15] }

test "a move is refused if it would push a flight too far" {
  expect dragged(1, 20) == [10, 20, 20]
  expect dragged(1, 25) is none and dragged(0, -35) is none
}

fn groups(sample: Sample, plan: [Shift], flight: Size) -> List<List<Int>> {
  network = sample.network()
  var timetable = Timetable(network, 5)
  found = timetable.groups_with(network, plan, [flight], 9)
  expect timetable.shifts == network.no_shifts()
  found.map(group => group.map(each => Int(each))).sorted()
}

test "a flight is grouped with those that it drags, and they take their whole shifts" {
  expect groups(shuttle(), [5, 0, 0], 0) == [[0]]
  expect groups(shuttle(), [10, 5, 10], 2) == [[2]]
  expect groups(shuttle(), [10, 5, 10], 1) == [[1, 2]]

  // F3 only has to be 5 minutes later, but its whole shift pushes tomorrow's F1.
  expect groups(shuttle(), [5, 5, 15], 1) == [[0, 1, 2]]
}

// F2, F3 and F4 are all in the half hour that F1 moves into, and F4 stays in it.
test "any flight that leaves a full runway can make room" {
  sample = Sample {
    flights: """
      F1,BOM,DEL,06:00,07:00,90,T1,0,60
      F2,BOM,DEL,06:00,08:00,90,T1,0,60
      F3,BOM,DEL,06:00,08:00,90,T1,0,60
      F4,BOM,DEL,06:00,08:00,90,T1,0,60
      """,
    aircraft: "A,30,F1,\nB,30,F2,\nC,30,F3,\nD,30,F4,",
    runways: "DEL,arrivals,08:00,08:30,30,3",
  }

  expect groups(sample, [60, 30, 60, 5], 0) == [[0, 1], [0, 2]]
  expect groups(sample, [60, 30, 60, 5], 1) == [[1]]
}

// F1 takes F2's slot, and F2 takes F3's. F3 then has to go back as far as F1's.
test "room is made by a ring of flights, if there's one" {
  (earlier, shifts) = each((20, [10, 10, -20]), (10, [0, 0, 0]))
  network = Sample {
    flights: """
      F1,BOM,DEL,06:00,08:00,90,T1,0,10
      F2,BOM,DEL,06:00,08:10,90,T1,0,10
      F3,BOM,DEL,06:00,08:20,90,T1,{earlier},0
      """,
    aircraft: "A,30,F1,\nB,30,F2,\nC,30,F3,",
    runways: "DEL,arrivals,00:00,24:00,10,1",
  }.network()

  var timetable = Timetable(network, 10), rng = random.new(u64(each(0..5)))
  moves = timetable.with_room_made(network, [Move { flight: 0, shift: 10 }], edit rng)
  expect timetable.shifts == network.no_shifts()
  for move in moves else [] { expect timetable.drag(network, move.flight, move.shift) }
  expect timetable.fits_runways() and timetable.shifts.map(shift => Int(shift)) == shifts
}

type Leg = Size where it < 3
type Steps = Int where -7 <= it <= 7

test "a timetable agrees with the rules after any moves" (moves: List<(Leg, Steps, Bool)>) {
  runways = "DEL,both,00:00,24:00,35,1\nBOM,both,23:00,01:00,35,1\nSXR,departures,10:45,11:00,1,0"
  network = Sample { ..shuttle(), runways }.network()
  var timetable = Timetable(network, 5)
  for (flight, steps, is_wanted) in moves {
    before = timetable.shifts
    var is_kept = false
    if timetable.drag(network, flight, steps * 5) {
      breaches = find_breaches(network, timetable.shifts)
      expect breaches.all(breach => breach is :crowded_runway(_, _))
      expect timetable.fits_runways() == breaches.is_empty()
      expect timetable.shifts[flight] == steps * 5
      is_kept = is_wanted and timetable.fits_runways()
    }

    if is_kept {
      timetable.keep()
    } else {
      timetable.undo()
      expect timetable.shifts == before and timetable.fits_runways()
    }

    expect timetable.minutes_moved == timetable.shifts.sum(shift => shift.abs())
    expect timetable.flights_moved == timetable.shifts.count(shift => shift != 0)
  }
}
