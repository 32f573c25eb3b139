// Lays out what the command prints.
import unicode
import ./network { Network, Shift }
import ./rules { Breach }

pub fn schedule_table(network: Network, shifts: [Shift]) -> Text {
  var rows: List<List<Text>> = [["Flight", "From", "To", "Departs", "Arrives"]]
  for i, flight in network.flights {
    departs = flight.departs.plus(shifts[i])
    arrives = flight.arrives.plus(shifts[i])
    rows.push([flight.number, flight.from, flight.to, "{departs}", "{arrives}"])
  }

  unicode.format_table(rows, [])
}

pub fn describe_breach(network: Network, breach: Breach) -> Text {
  match breach {
    :moved_too_far(flight) => "flight {flight.number} moves further than it may"
    :short_turn(turn) => {
      between = "{network.flights[turn.inbound].number} and {network.flights[turn.outbound].number}"
      "aircraft {turn.aircraft} needs {turn.turnaround} minutes between {between}"
    }
    :crowded_runway(limit, start) => {
      movements = if limit.movements is :both { "movements" } else { limit.movements.name }
      span = "the {limit.minutes} minutes from {start}"
      "{limit.airport} has more than {limit.limit} {movements} in {span}"
    }
  }
}
