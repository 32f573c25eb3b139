// Lays out what the command prints.
import unicode
import ./network { Network }

pub fn schedule_table(network: Network) -> Text {
  var rows: List<List<Text>> = [["Flight", "From", "To", "Departs", "Arrives"]]
  for flight in network.flights {
    rows.push([flight.number, flight.from, flight.to, "{flight.departs}", "{flight.arrives}"])
  }

  unicode.format_table(rows, [])
}
