// Reads each aircraft's sequence of flights, and finds the turns that it makes between them.
import csv
import ./clock { Minutes, minutes_per_day }
import ./network { Flight, Turn }
import ./sheet { BadInput, Name, Row, Sheet, read_rows }

data AircraftRow { aircraft: Name, turnaround: Minutes, flights: Name, next_day: Text? }

AircraftRow is csv.Csv

// One aircraft's day. `first` and `last` are positions in the list of flights. `ends` is when the
// last lands, in minutes from the midnight before the first one leaves.
data Rotation { first: Size, last: Size, ends: Int, turns: List<Turn> }

pub fn read_turns(text: Str, flights: [Flight]) -> List<Turn> {
  rows = read_rows<AircraftRow>(Sheet.aircraft, text, optional_columns: ["next_day"])
  var positions = Map<Text, Size>()
  for position, flight in flights { positions[flight.number] = position }

  var rotations = Map<Text, Rotation>(), is_flown = List.filled(flights.size, false)
  for row in rows {
    aircraft = row.cells.aircraft
    if rotations.has(aircraft) { fail row.error("aircraft {aircraft} is listed twice") }

    var legs = List<Size>()
    for number in row.cells.flights.words() {
      leg = positions.get(number) else fail row.error("there's no flight {number} in flights.csv")
      if is_flown[leg] { fail row.error("flight {number} is flown twice") }
      is_flown[leg] = true
      legs.push(leg)
    }

    rotations[aircraft] = follow_legs(row, legs, flights)
  }

  if is_flown.find(false) is some(idle) {
    fail Sheet.aircraft.error("no aircraft flies flight {flights[idle].number}")
  }

  var turns = List<Turn>()
  for row in rows {
    turns.extend(rotations[row.cells.aircraft].turns)
    if overnight_turn(row, rotations, flights) is some(turn) { turns.push(turn) }
  }

  turns
}

fn follow_legs(row: Row<AircraftRow>, legs: [Size], flights: [Flight]) -> Rotation {
  [first, ..] = legs else fail row.error("flights can't be blank")
  starts = flights[first].departs.since_midnight
  var last = first, ends = starts + flights[first].duration(), turns = List<Turn>()
  for leg in legs[1..] {
    ground = flights[last].arrives.until(flights[leg].departs)

    // Without this, a flight that left just before its aircraft landed would be read as tomorrow's.
    if ends + ground - starts >= minutes_per_day {
      fail row.error("flight {flights[leg].number} departs before {flights[last].number} arrives")
    }

    turns.push(turn_between(row, last, leg, ground, flights))
    ends += ground + flights[leg].duration()
    last = leg
  }

  Rotation { first, last, ends, turns }
}

// Returns none if the aircraft ends its day somewhere else, and nothing says what it flies next.
fn overnight_turn(
  row: Row<AircraftRow>,
  rotations: Map<Text, Rotation>,
  flights: [Flight],
) -> Turn? {
  today = rotations[row.cells.aircraft]
  if row.cells.next_day is none and flights[today.last].to != flights[today.first].from {
    return none
  }

  name = row.cells.next_day else row.cells.aircraft
  tomorrow = rotations.get(name) else fail row.error("there's no aircraft {name}")
  ground = minutes_per_day + flights[tomorrow.first].departs.since_midnight - today.ends
  turn_between(row, today.last, tomorrow.first, ground, flights)
}

fn turn_between(
  row: Row<AircraftRow>,
  inbound: Size,
  outbound: Size,
  ground: Int,
  flights: [Flight],
) -> Turn {
  landed = flights[inbound]
  leaving = flights[outbound]
  if landed.to != leaving.from {
    fail row.error(
      "{landed.number} lands at {landed.to}, but {leaving.number} leaves from {leaving.from}"
    )
  }

  Turn { aircraft: row.cells.aircraft, inbound, outbound, ground, turnaround: row.cells.turnaround }
}
