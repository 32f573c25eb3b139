// Reads each aircraft's sequence of flights, and refuses one that can't be flown in that order.
import csv
import ./clock { Minutes }
import ./network { Aircraft, Flight, Legs }
import ./sheet { BadInput, Name, Row, Sheet, read_rows }
import ./turns { flown_tomorrow, turn_between }

data AircraftRow { aircraft: Name, turnaround: Minutes, flights: Name, next_day: Text? }

AircraftRow is csv.Csv

pub fn read_fleet(text: Str, flights: [Flight]) -> List<Aircraft> {
  fleet_from(read_rows<AircraftRow>(Sheet.aircraft, text, optional_columns: ["next_day"]), flights)
}

// Whether these are the flights that the row lists, in its order.
spec fn are_listed(row: AircraftRow, legs: [Size], flights: [Flight]) -> Bool {
  numbers = row.flights.word_list()
  legs.size == numbers.size
    and every k, leg in legs { leg < flights.size and flights[leg].number == numbers[k] }
}

spec fn is_described(row: AircraftRow, aircraft: Aircraft, flights: [Flight]) -> Bool {
  aircraft.name == row.aircraft
    and aircraft.turnaround == row.turnaround
    and are_listed(row, aircraft.legs, flights)
}

spec fn has_its_next_day(row: AircraftRow, aircraft: Aircraft, rows: [Row<AircraftRow>]) -> Bool {
  name = row.next_day else return aircraft.next_day is none
  aircraft.next_day is some(next) and next < rows.size and rows[next].cells.aircraft == name
}

spec fn times_flown(fleet: [Aircraft], flight: Int) -> Int {
  fleet.sum(aircraft => aircraft.legs.count(leg => leg == flight))
}

spec fn has_no_shared_sequence(fleet: [Aircraft], flights: [Flight]) -> Bool {
  require every aircraft in fleet {
    every leg in aircraft.legs { leg < flights.size }
  }

  every one in 0..fleet.size {
    every other in 0..one {
      flown_tomorrow(fleet, one, flights) is none
        or flown_tomorrow(fleet, one, flights) != flown_tomorrow(fleet, other, flights)
    }
  }
}

fn fleet_from(rows: [Row<AircraftRow>], flights: [Flight]) -> List<Aircraft> {
  // Each row gives one aircraft, with that row's turnaround, flights and next day.
  claim if succeeds {
    result.size == rows.size and every at, row in rows {
      is_described(row.cells, result[at], flights) and has_its_next_day(row.cells, result[at], rows)
    }
  }

  // Every flight is in exactly one aircraft's sequence, once.
  claim if succeeds {
    every flight in 0..flights.size { times_flown(result, flight) == 1 }
  }

  // The same goes for tomorrow: no sequence has two aircraft.
  claim if succeeds { has_no_shared_sequence(result, flights) }

  var positions = Map<Text, Size>()
  for position, flight in flights {
    invariant every number, leg in positions {
      leg < flights.size and flights[leg].number == number
    }

    positions[flight.number] = position
  }

  var names = Map<Text, Size>()
  for at, row in rows {
    invariant every name, next in names { next < rows.size and rows[next].cells.aircraft == name }

    name = row.cells.aircraft
    if names.has(name) { fail row.error("aircraft {name} is listed twice") }
    names[name] = at
  }

  var fleet = List<Aircraft>(), is_flown = List.filled(flights.size, false)
  for at, row in rows {
    invariant fleet.size == at and is_flown.size == flights.size
    invariant every done in 0..at {
      is_described(rows[done].cells, fleet[done], flights)
        and has_its_next_day(rows[done].cells, fleet[done], rows)
    }

    invariant every flight in 0..flights.size {
      times_flown(fleet, flight) == Int(is_flown[flight])
    }

    aircraft = Aircraft {
      name: row.cells.aircraft,
      turnaround: row.cells.turnaround,
      legs: find_legs(row, flights, positions, edit is_flown),
      next_day: find_next_day(row, names),
    }

    check_order(row, aircraft, flights)
    fleet.push(aircraft)
  }

  if is_flown.find(false) is some(idle) {
    fail Sheet.aircraft.error("no aircraft flies flight {flights[idle].number}")
  }

  check_next_days(rows, fleet, flights)
  fleet
}

// Refuses an aircraft that's in the wrong city for tomorrow's sequence, or shares it with another.
// Sharing would leave some other sequence with no aircraft, and so with no overnight turn.
fn check_next_days(rows: [Row<AircraftRow>], fleet: [Aircraft], flights: [Flight]) {
  proved require every aircraft in fleet {
    every leg in aircraft.legs { leg < flights.size }
  }

  claim if succeeds { has_no_shared_sequence(fleet, flights) }

  var flown_by = Map<Size, Size>()
  for at, aircraft in fleet {
    invariant every done in 0..at {
      if flown_tomorrow(fleet, done, flights) is some(next) { flown_by.get(next) == done }
    }

    next = flown_tomorrow(fleet, at, flights) else continue
    check_same_city(rows[at], flights[aircraft.last()], flights[fleet[next].first()])
    if flown_by.get(next) is some(other) {
      both = "aircraft {fleet[other].name} and {aircraft.name}"
      fail rows[at].error("{both} would both fly {fleet[next].name}'s sequence tomorrow")
    }

    flown_by[next] = at
  }
}

// Marks each of the row's flights as flown, and refuses one that already is.
fn find_legs(
  row: Row<AircraftRow>,
  flights: [Flight],
  positions: Map<Text, Size>,
  edit is_flown: List<Bool>,
) -> Legs {
  proved require every number, leg in positions {
    leg < flights.size and flights[leg].number == number
  }

  claim is_flown.size == (old is_flown).size
  claim if succeeds { are_listed(row.cells, result, flights) }
  claim if succeeds {
    every flight in 0..is_flown.size {
      Int(is_flown[flight]) == Int((old is_flown)[flight]) + result.count(leg => leg == flight)
    }
  }

  spec numbers = row.cells.flights.word_list()
  var legs = List<Size>()
  for number in row.cells.flights.words() {
    invariant legs.size <= numbers.size and numbers[legs.size..] == _rest.remaining()

    leg = positions.get(number) else fail row.error("there's no flight {number} in flights.csv")
    if is_flown[leg] {
      fail row.error("flight {flights[leg].number} is flown twice")
    }

    is_flown[leg] = true
    legs.push(leg)
  }

  if legs.is_empty() { fail row.error("flights can't be blank") }
  legs
}

fn find_next_day(row: Row<AircraftRow>, names: Map<Text, Size>) -> Size? {
  name = try row.cells.next_day
  next = names.get(name) else fail row.error("there's no aircraft {name}")
  next
}

fn check_order(row: Row<AircraftRow>, aircraft: Aircraft, flights: [Flight]) {
  for k in 1..aircraft.legs.size {
    turn = turn_between(aircraft, aircraft.legs[k - 1], aircraft.legs[k], flights)
    landed = flights[turn.inbound]
    leaving = flights[turn.outbound]
    if turn.ground < 0 {
      fail row.error("flight {leaving.number} departs before {landed.number} arrives")
    }

    check_same_city(row, landed, leaving)
  }
}

fn check_same_city(row: Row<AircraftRow>, landed: Flight, leaving: Flight) {
  if landed.to != leaving.from {
    fail row.error(
      "{landed.number} lands at {landed.to}, but {leaving.number} leaves from {leaving.from}"
    )
  }
}
