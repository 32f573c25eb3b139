// Turns the planners' CSV files into a Network, and refuses files that don't agree.
import csv
import ./clock { ClockTime, Minutes }
import ./markets { City, read_cities, read_markets }
import ./network { Flight, FlightCount, Hub, Movements, Network, Passengers, RunwayLimit, Span }
import ./rotations
import ./sheet { Name, Sheet, read_rows }

// The text of each file.
pub data Files {
  flights: Text,
  aircraft: Text,
  runways: Text,
  cities: Text,
  demand: Text,
  terminals: Text,
}

pub fn read_network(files: Files, hub: Hub) -> Network {
  cities = read_cities(files.cities, hub.code)
  flights = read_flights(files.flights, cities, hub.code)
  fleet = rotations.read_fleet(files.aircraft, flights)
  runway_limits = read_runway_limits(files.runways, flights)
  markets = read_markets(files.demand, cities, hub.code)
  min_waits = read_min_waits(files.terminals, flights, hub.code)
  Network { hub, min_waits, flights, fleet, runway_limits, markets }
}

data FlightRow {
  flight: Name,
  from: Name,
  to: Name,
  departs: ClockTime,
  arrives: ClockTime,
  seats: Passengers,
  terminal: Text,
  earlier: Minutes,
  later: Minutes,
}

FlightRow is csv.Csv

pub fn read_flights(text: Str, cities: Map<Text, City>, hub: Str) -> List<Flight> {
  claim if succeeds {
    every flight in result {
      cities.has(flight.from) and cities.has(flight.to) and flight.departs != flight.arrives
    }
  }

  var flights = List<Flight>(), numbers = Set<Text>()
  for row in read_rows<FlightRow>(Sheet.flights, text) {
    FlightRow { flight: number, from, to, departs, arrives, seats, terminal, earlier, later } =
      row.cells
    if number.words().count() > 1 {
      fail row.error("flight {number} has a space, which separates flights in aircraft.csv")
    }

    if numbers.has(number) { fail row.error("flight {number} is listed twice") }

    // A misspelled city would escape its runway limits, and could hide an overnight turn.
    if not cities.has(from) { fail row.error("there's no {from} in cities.csv") }
    if not cities.has(to) { fail row.error("there's no {to} in cities.csv") }
    if from == to { fail row.error("flight {number} lands where it takes off") }
    if departs == arrives {
      fail row.error("flight {number} arrives at the time that it departs")
    }

    if terminal.is_empty() and (from == hub or to == hub) {
      fail row.error("flight {number} needs a terminal at {hub}")
    }

    numbers.add(number)
    flights.push(Flight { number, from, to, departs, arrives, seats, terminal, earlier, later })
  }

  if not flights.any(flight => flight.from == hub or flight.to == hub) {
    fail Sheet.flights.error("no flight uses the hub, {hub}")
  }

  flights
}

data RunwayRow {
  airport: Name,
  movements: Movements,
  from: ClockTime,
  until: ClockTime,
  minutes: Span,
  limit: FlightCount,
}

RunwayRow is csv.Csv

fn read_runway_limits(text: Str, flights: [Flight]) -> List<RunwayLimit> {
  var limits = List<RunwayLimit>()
  for row in read_rows<RunwayRow>(Sheet.runways, text) {
    RunwayRow { airport, movements, from, until, minutes, limit } = row.cells

    // A misspelled airport would otherwise leave the real one without its limit.
    if not flights.any(flight => flight.from == airport or flight.to == airport) {
      fail row.error("no flight uses {airport}")
    }

    limits.push(RunwayLimit { airport, movements, from, until, minutes, limit })
  }

  limits
}

data TerminalRow { from: Name, to: Name, minutes: Minutes }

TerminalRow is csv.Csv

fn read_min_waits(text: Str, flights: [Flight], hub: Str) -> Map<(Text, Text), Minutes> {
  var min_waits = Map<(Text, Text), Minutes>()
  for row in read_rows<TerminalRow>(Sheet.terminals, text) {
    TerminalRow { from, to, minutes } = row.cells
    if min_waits.has((from, to)) { fail row.error("{from} to {to} is listed twice") }
    min_waits[(from, to)] = minutes
  }

  arrival_terminals =
    Set.of(flights.filter(flight => flight.to == hub).map(flight => flight.terminal))
  departure_terminals =
    Set.of(flights.filter(flight => flight.from == hub).map(flight => flight.terminal))
  for from in arrival_terminals {
    for to in departure_terminals {
      if not min_waits.has((from, to)) {
        fail Sheet.terminals.error("there's no minimum wait from {from} to {to}")
      }
    }
  }

  min_waits
}
