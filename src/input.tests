const flights_header = "flight,from,to,departs,arrives,seats,terminal,earlier,later\n"

fn valid_files() -> Files {
  Files {
    flights: flights_header
      + "F1,BOM,DEL,06:00,08:00,90,T1,10,20\nF2,DEL,BOM,09:00,11:00,80,T2,0,0",
  }
}

// Returns the message with which the files are refused.
fn refusal(files: Files) -> Text {
  _ = read_network(files) catch bad { return bad.describe() }
  "accepted"
}

fn flights_refusal(rows: Str) -> Text {
  refusal(Files { ..valid_files(), flights: flights_header + rows })
}

test "reads each column of a flight" {
  expect read_network(valid_files()).flights[0] == Flight {
    number: "F1",
    from: "BOM",
    to: "DEL",
    departs: ClockTime { since_midnight: 360 },
    arrives: ClockTime { since_midnight: 480 },
    seats: 90,
    terminal: "T1",
    earlier: 10,
    later: 20,
  }
}

test "reads a file as a spreadsheet saves it" {
  flights = "\u{feff}From, To ,Flight,Departs,Arrives,Seats,Terminal,Earlier,Later,Remark\r\n"
    + "BOM, DEL ,F1,6:00,8:00,90,T1,10,20,\"full, often\"\r\n,,,,,,,,,\r\n"
    + "DEL,BOM,F2,9:00,11:00,80,T2,0,0,\r\n"
  expect read_network(Files { ..valid_files(), flights }) == read_network(valid_files())
}

test flights_refusal {
  "F1,BOM,DEL,6am,08:00,90,T1,0,0"    => "flights.csv, line 2: departs must be a time of day, such as 06:45"
  "F1,BOM,DEL,06:00,08:00,-1,T1,0,0"  => "flights.csv, line 2: seats must be at least 0"
  "F1,BOM,DEL,06:00,08:00,90,T1,-5,0" => "flights.csv, line 2: earlier must be 0 to 1439"
  ",BOM,DEL,06:00,08:00,90,T1,0,0"    => "flights.csv, line 2: flight can't be blank"
  "F1,BOM,DEL"                        => "flights.csv, line 2: a row has a different number of cells than the header"
  "F1,BOM,BOM,06:00,08:00,90,T1,0,0"  => "flights.csv, line 2: flight F1 lands where it takes off"
  "F1,BOM,DEL,06:00,06:00,90,T1,0,0"  => "flights.csv, line 2: flight F1 arrives at the time that it departs"
}

test "a flight can't be listed twice" {
  expect flights_refusal("F1,BOM,DEL,06:00,08:00,90,T1,0,0\n".repeat(2))
    == "flights.csv, line 3: flight F1 is listed twice"
}

test "a file needs its columns, even if it has no rows" {
  expect refusal(Files { ..valid_files(), flights: each("", "from,to\n") })
    == "flights.csv: there's no column named flight"
}
