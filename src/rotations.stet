// Reads each aircraft's sequence of flights, and refuses one that can't be flown in that order.
import csv
import ./clock { Minutes }
import ./network { Aircraft, Flight }
import ./sheet { BadInput, Name, Row, Sheet, read_rows }
import ./turns { turn_between }

data AircraftRow { aircraft: Name, turnaround: Minutes, flights: Name, next_day: Text? }

AircraftRow is csv.Csv

pub fn read_fleet(text: Str, flights: [Flight]) -> List<Aircraft> {
  rows = read_rows<AircraftRow>(Sheet.aircraft, text, optional_columns: ["next_day"])
  var positions = Map<Text, Size>()
  for position, flight in flights { positions[flight.number] = position }

  var fleet = List<Aircraft>(), names = Map<Text, Size>()
  var is_flown = List.filled(flights.size, false)
  for at, row in rows {
    name = row.cells.aircraft
    if names.has(name) { fail row.error("aircraft {name} is listed twice") }
    names[name] = at

    var legs = List<Size>()
    for number in row.cells.flights.words() {
      leg = positions.get(number) else fail row.error("there's no flight {number} in flights.csv")
      if is_flown[leg] { fail row.error("flight {number} is flown twice") }
      is_flown[leg] = true
      legs.push(leg)
    }

    if legs.is_empty() { fail row.error("flights can't be blank") }
    aircraft = Aircraft { name, turnaround: row.cells.turnaround, legs, next_day: none }
    check_order(row, aircraft, flights)
    fleet.push(aircraft)
  }

  if is_flown.find(false) is some(idle) {
    fail Sheet.aircraft.error("no aircraft flies flight {flights[idle].number}")
  }

  for at, row in rows {
    name = row.cells.next_day else continue
    next_day = names.get(name) else fail row.error("there's no aircraft {name}")
    check_same_city(row, flights[fleet[at].last()], flights[fleet[next_day].first()])
    fleet[at].next_day = next_day
  }

  fleet
}

fn check_order(row: Row<AircraftRow>, aircraft: Aircraft, flights: [Flight]) {
  for k in 1..aircraft.legs.size {
    turn = turn_between(aircraft, aircraft.legs[k - 1], aircraft.legs[k], flights)
    landed = flights[turn.inbound]
    leaving = flights[turn.outbound]
    if turn.ground < 0 {
      fail row.error("flight {leaving.number} departs before {landed.number} arrives")
    }

    check_same_city(row, landed, leaving)
  }
}

fn check_same_city(row: Row<AircraftRow>, landed: Flight, leaving: Flight) {
  if landed.to != leaving.from {
    fail row.error(
      "{landed.number} lands at {landed.to}, but {leaving.number} leaves from {leaving.from}"
    )
  }
}
