// Turns the planners' CSV files into a Network, and refuses files that don't agree.
import csv
import ./clock { ClockTime, Minutes }
import ./markets { read_markets }
import ./network { Flight, FlightCount, Movements, Network, Passengers, RunwayLimit, Span }
import ./rotations
import ./sheet { Name, Sheet, read_rows }

// The text of each file.
pub data Files { flights: Text, aircraft: Text, runways: Text, cities: Text, demand: Text }

pub fn read_network(files: Files, hub: Str) -> Network {
  flights = read_flights(files.flights)
  turns = rotations.read_turns(files.aircraft, flights)
  runway_limits = read_runway_limits(files.runways, flights)
  markets = read_markets(files.demand, files.cities, hub)
  Network { flights, turns, runway_limits, markets }
}

data FlightRow {
  flight: Name,
  from: Name,
  to: Name,
  departs: ClockTime,
  arrives: ClockTime,
  seats: Passengers,
  terminal: Text,
  earlier: Minutes,
  later: Minutes,
}

FlightRow is csv.Csv

fn read_flights(text: Str) -> List<Flight> {
  var flights = List<Flight>(), numbers = Set<Text>()
  for row in read_rows<FlightRow>(Sheet.flights, text) {
    FlightRow { flight: number, from, to, departs, arrives, seats, terminal, earlier, later } =
      row.cells
    if numbers.has(number) { fail row.error("flight {number} is listed twice") }
    if from == to { fail row.error("flight {number} lands where it takes off") }
    if departs == arrives {
      fail row.error("flight {number} arrives at the time that it departs")
    }

    numbers.add(number)
    flights.push(Flight { number, from, to, departs, arrives, seats, terminal, earlier, later })
  }

  flights
}

data RunwayRow {
  airport: Name,
  movements: Movements,
  from: ClockTime,
  until: ClockTime,
  minutes: Span,
  limit: FlightCount,
}

RunwayRow is csv.Csv

fn read_runway_limits(text: Str, flights: [Flight]) -> List<RunwayLimit> {
  var limits = List<RunwayLimit>()
  for row in read_rows<RunwayRow>(Sheet.runways, text) {
    RunwayRow { airport, movements, from, until, minutes, limit } = row.cells

    // A misspelled airport would otherwise leave the real one without its limit.
    if not flights.any(flight => flight.from == airport or flight.to == airport) {
      fail row.error("no flight uses {airport}")
    }

    limits.push(RunwayLimit { airport, movements, from, until, minutes, limit })
  }

  limits
}
