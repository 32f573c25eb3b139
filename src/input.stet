// Turns the planners' CSV files into a Network, and refuses files that don't agree.
import csv
import ./clock { ClockTime, Minutes }
import ./network { Flight, Network, Passengers }
import ./rotations
import ./sheet { Name, Sheet, read_rows }

// The text of each file.
pub data Files { flights: Text, aircraft: Text }

pub fn read_network(files: Files) -> Network {
  flights = read_flights(files.flights)
  turns = rotations.read_turns(files.aircraft, flights)
  Network { flights, turns }
}

data FlightRow {
  flight: Name,
  from: Name,
  to: Name,
  departs: ClockTime,
  arrives: ClockTime,
  seats: Passengers,
  terminal: Text,
  earlier: Minutes,
  later: Minutes,
}

FlightRow is csv.Csv

fn read_flights(text: Str) -> List<Flight> {
  var flights = List<Flight>(), numbers = Set<Text>()
  for row in read_rows<FlightRow>(Sheet.flights, text) {
    FlightRow { flight: number, from, to, departs, arrives, seats, terminal, earlier, later } =
      row.cells
    if numbers.has(number) { fail row.error("flight {number} is listed twice") }
    if from == to { fail row.error("flight {number} lands where it takes off") }
    if departs == arrives {
      fail row.error("flight {number} arrives at the time that it departs")
    }

    numbers.add(number)
    flights.push(Flight { number, from, to, departs, arrives, seats, terminal, earlier, later })
  }

  flights
}
