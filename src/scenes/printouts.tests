// What the command is expected to print. It's spelled out here, apart from src/report, so that one
// slip can't change both.

// Each table is given as its rows, and is left blank if it has none. The last two sections are only
// there if their options ask for them.
pub data Printout {
  schedule: Text,
  gains: Text = "",
  losses: Text = "",
  others: Text = "",
  connections: Text? = none,
  stages: Text? = none,
  moved: Text,
  passengers: Text,
}

pub fn Printout.text(self) -> Text {
  pair_headings = "From  To   Connections  Passengers  Demand\n"
  var text = section("Revised schedule", "Flight  From  To   Departs  Arrives  Shift\n", @schedule)
    + section("City pairs that gain a connection", pair_headings, @gains)
    + section("City pairs that lose a connection", pair_headings, @losses)
    + section("Other city pairs whose passengers change", pair_headings, @others)
  if @connections is some(rows) {
    headings = "From  To   Arrival  Departure  Wait  Passengers\n"
    text += section("Connections in the revised schedule", headings, rows)
  }

  if @stages is some(lines) { text += section("Stages", "", lines) }
  text + totals(@moved, @passengers)
}

fn section(title: Str, headings: Str, rows: Str) -> Text {
  if rows.is_empty() { "{title}\nNone\n\n" } else { "{title}\n{headings}{rows}\n\n" }
}

// The last two lines of a printout.
pub fn totals(moved: Str, passengers: Str) -> Text {
  "Flights moved: {moved}\nConnecting passengers a day: {passengers}\n"
}

// The warning for an aircraft that has no overnight turn.
pub fn open_end(aircraft: Str, from: Str, to: Str) -> Text {
  "hubtime: warning: aircraft {aircraft} goes from {from} to {to} and has no next_day, "
    + "so no overnight turnaround is kept for it\n"
}
