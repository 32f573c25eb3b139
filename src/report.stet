// Lays out what the command prints.
import unicode
import ./changes { Changes, MarketChange, better_connected, find_changes }
import ./connections { find_routes }
import ./network { Network, Shift }
import ./next_round { Cause }
import ./plan { Plan, total_passengers }
import ./rules { Breach }
import ./saving { NotSaved }
import ./stopping_points { Stop }
import ./turns { Turn, flown_tomorrow }

pub fn describe_plan(
  network: Network,
  plan: Plan,
  lists_connections: Bool,
  stages: List<Stop>?,
) -> Text {
  Changes { gains, losses, others } = find_changes(network, plan)
  var sections: List<Text> = [
    "Revised schedule\n{schedule_table(network, plan.shifts)}",
    "City pairs that gain a connection\n{changes_table(network, gains)}",
    "City pairs that lose a connection\n{changes_table(network, losses)}",
    "Other city pairs whose passengers change\n{changes_table(network, others)}",
  ]
  if lists_connections {
    sections.push("Connections in the revised schedule\n{connections_table(network, plan)}")
  }

  if stages is some(stops) { sections.push("Stages\n{describe_stages(network, stops)}") }

  sections.push(summary(plan))
  sections.join("\n")
}

fn schedule_table(network: Network, shifts: [Shift]) -> Text {
  var rows: List<List<Text>> = [["Flight", "From", "To", "Departs", "Arrives", "Shift"]]
  for i, flight in network.flights {
    shift = shifts[i]
    rows.push([
      flight.number,
      flight.from,
      flight.to,
      "{flight.departs.plus(shift)}",
      "{flight.arrives.plus(shift)}",
      if flight.is_fixed() { "fixed" } else { signed(shift) },
    ])
  }

  unicode.format_table(rows, [:left, :left, :left, :left, :left, :right])
}

fn signed(number: Int) -> Text {
  if number > 0 { "+{number}" } else { "{number}" }
}

fn changes_table(network: Network, changes: [MarketChange]) -> Text {
  if changes.is_empty() { return "None\n" }
  var rows: List<List<Text>> = [["From", "To", "Connections", "Passengers", "Demand"]]
  for change in changes {
    market = network.markets[change.market]
    rows.push([
      market.from,
      market.to,
      "{change.before.connections} -> {change.after.connections}",
      "{change.before.passengers} -> {change.after.passengers}",
      "{market.demand}",
    ])
  }

  unicode.format_table(rows, [:left, :left, :right, :right, :right])
}

fn connections_table(network: Network, plan: Plan) -> Text {
  if plan.after.is_empty() { return "None\n" }
  var rows: List<List<Text>> = [["From", "To", "Arrival", "Departure", "Wait", "Passengers"]]
  for booking in plan.after {
    arrival = network.flights[booking.route.arrival]
    departure = network.flights[booking.route.departure]
    wait = booking.route.wait(network, plan.shifts)
    rows.push([
      arrival.from,
      departure.to,
      arrival.number,
      departure.number,
      "{wait}",
      "{booking.passengers}",
    ])
  }

  unicode.format_table(rows, [:left, :left, :left, :left, :right, :right])
}

// The first stop is the supplied schedule, and each of the others ends a stage.
fn describe_stages(network: Network, stops: [Stop]) -> Text {
  if stops.size == 1 { return "None\n" }
  routes = find_routes(network)
  var text = ""
  for number in 1..stops.size {
    (before, after) = (stops[number - 1], stops[number])
    passengers = describe_rise(before.passengers(), after.passengers())
    flights = "{before.flights_moved()} -> {after.flights_moved()}"
    gains = better_connected(network, routes, after.shifts, before.shifts)
    losses = better_connected(network, routes, before.shifts, after.shifts)
    text += """
      Stage {number}: passengers {passengers}, flights moved {flights}
        Moves: {list_moves(network, before.shifts, after.shifts)}
        Gain a connection: {list_pairs(network, gains)}
        Lose a connection: {list_pairs(network, losses)}

      """
  }

  text
}

fn list_moves(network: Network, before: [Shift], after: [Shift]) -> Text {
  var moves = List<Text>()
  for i, flight in network.flights {
    if after[i] != before[i] { moves.push("{flight.number} {signed(after[i])}") }
  }

  moves.join(", ")
}

fn list_pairs(network: Network, markets: [Size]) -> Text {
  if markets.is_empty() { return "None" }
  markets.map(at => "{network.markets[at].from} to {network.markets[at].to}").join(", ")
}

fn describe_rise(before: Int, after: Int) -> Text {
  "{before} -> {after} ({signed(after - before)})"
}

fn summary(plan: Plan) -> Text {
  before = total_passengers(plan.before)
  after = total_passengers(plan.after)
  """
    Flights moved: {plan.shifts.count(shift => shift != 0)} of {plan.shifts.size}
    Connecting passengers a day: {describe_rise(before, after)}

    """
}

pub fn describe_breach(network: Network, breach: Breach) -> Text {
  match breach {
    :moved_too_far(flight) => "flight {flight.number} moves further than it may"
    :short_turn(turn) => {
      between = "{network.flights[turn.inbound].number} and {network.flights[turn.outbound].number}"
      "aircraft {turn.aircraft} needs {turn.turnaround} minutes between {between}"
    }
    :crowded_runway(limit, start) => {
      movements = if limit.movements is :both { "movements" } else { limit.movements.name }
      span = "the {limit.minutes} minutes from {start}"
      "{limit.airport} has more than {limit.limit} {movements} in {span}"
    }
  }
}

// Names each aircraft that has no overnight turn. The planners may mean that, but a wrong city or a
// misnamed `next_day` column looks just the same.
pub fn describe_open_ends(network: Network) -> List<Text> {
  var warnings = List<Text>()
  for at, aircraft in network.fleet {
    if flown_tomorrow(network.fleet, at, network.flights) is not none { continue }
    begins = network.flights[aircraft.first()].from
    ends = network.flights[aircraft.last()].to
    warnings.push(
      "aircraft {aircraft.name} goes from {begins} to {ends} and has no next_day, "
        + "so no overnight turnaround is kept for it"
    )
  }

  warnings
}

// Returns the lines that say why the schedule wasn't saved. `file` is as the planners spelled it.
pub fn describe_not_saved(network: Network, file: Str, why: NotSaved) -> List<Text> {
  var lines = List<Text>()
  reason = match why {
    :is_input(sheet) => "{file} is this run's {sheet.file_name}"
    :misread(misread) => {
      for turn in misread.turns { lines.push(describe_misread_turn(network, turn)) }
      describe_remedy(network, misread.causes)
    }
    :not_written(error) => "{error}"
    :not_put_back(error, again) => {
      lines.push("the file may have been replaced, and can't be put back: {again}")
      "{error}"
    }
  }

  lines + ["the schedule wasn't saved: {reason}"]
}

fn describe_misread_turn(network: Network, turn: Turn) -> Text {
  between = "{network.flights[turn.inbound].number} and {network.flights[turn.outbound].number}"
  "the saved times would have no dates, so the next round would misread the turn between {between}"
}

fn describe_remedy(network: Network, causes: [Cause]) -> Text {
  flights = network.flights
  aims = causes
    .map(cause => match cause {
      :crosses_midnight(first) => "{flights[first].number} can't cross midnight"
      :stretches(first, last) => {
        "{flights[last].number} always leaves less than 24 hours after {flights[first].number}"
      }
    })
    .join(" and ")

  "to get a plan that saves, lower `earlier` or `later` in flights.csv so that {aims}, and run again"
}
