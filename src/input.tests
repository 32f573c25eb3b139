import ./samples { Sample, refusal, with_file }

fn flights_refusal(flights: Str) -> Text { refusal(Sample { flights }.files()) }

test "reads each column of a flight" {
  expect Sample {
    flights: "F1,BOM,DEL,06:00,08:00,90,T1,10,20",
    aircraft: "A,30,F1,",
  }.network().flights[0]
    == Flight {
      number: "F1",
      from: "BOM",
      to: "DEL",
      departs: ClockTime { since_midnight: 360 },
      arrives: ClockTime { since_midnight: 480 },
      seats: 90,
      terminal: "T1",
      earlier: 10,
      later: 20,
    }
}

test "reads a file as a spreadsheet saves it" {
  flights = "\u{feff}From, To ,Flight,Departs,Arrives,Seats,Terminal,Earlier,Later,Remark\r\n"
    + "BOM, DEL ,F1,6:00,8:00,90,T1,15,15,\"full, often\"\r\n,,,,,,,,,\r\n"
    + "DEL,SXR,F2,8:40,10:00,80,T1,0,0,\r\n"
  expect read_network(Files { ..Sample {}.files(), flights }, Sample {}.hub())
    == Sample {}.network()
}

// Adds a column as it would be typed by hand, with a ditto mark on each line whose bit is set.
fn with_remarks(text: Str, position: Int, dittos: Int, line_end: Str) -> Text {
  var typed = ""
  for i, line in text.lines() {
    var cells = line.split(',').map(cell => "{cell}")
    cells.insert(min(position, cells.size), if (dittos >> i) & 1 == 1 { "\"" } else { "remark" })
    typed += "{cells.join(",")}{line_end}"
  }

  typed
}

test "a column of the planners' own changes nothing that's read, unless the file is refused" {
  sample = Sample {
    runways: "DEL,both,00:00,24:00,15,2\nBOM,both,22:00,05:00,1,0\nSXR,both,20:00,06:00,1,0",
    demand: "BOM,SXR,60\nBLR,SXR,50\nBOM,IXC,40",
  }

  (sheet, position, line_end) = (each(Sheet.all), each(0, 2, 9), each("\n", "\r\n"))
  for dittos in 0..32 {
    files = with_file(sample.files(), sheet, text => with_remarks(text, position, dittos, line_end))
    network = read_network(files, sample.hub()) catch bad {
      expect dittos > 0 and bad.sheet == sheet
      continue
    }

    expect network == sample.network()
  }
}

// The file has five headings, and so four commas between them. Returns the line that's refused.
fn line_with_hidden_row(heading: Str, remarks: Str) -> Int? {
  demand = "\nfrom,to,passengers,source,{heading}\nBLR,SXR,9,,\nBOM,SXR,60,{remarks}"
  _ = read_network(Files { ..Sample {}.files(), demand }, Sample {}.hub()) catch bad {
    return bad.line else panic("the line is named")
  }

  none
}

test line_with_hidden_row {
  "note", "\"a,b,c,d\ne\","           => none
  "note", "\"a,b,c,d,e,f\","          => none
  "note", "\"a,b,c\nd\",\"a,b,c\nd\"" => none
  "note", "\"a,b,c,d,\ne\","          => 4
  "note", "\"a,b,c,d,\re\","          => 4
  "note", "\"a\r\nb\",\",,,,\n\""     => 5
  "\"\n,,,\"", ","                    => none
  "\"\n,,,,\"", ","                   => 2
}

test flights_refusal {
  "6E 1,BOM,DEL,06:00,08:00,90,T1,0,0" => "flights.csv, line 2: flight 6E 1 has a space, which separates flights in aircraft.csv"
  "F1,BOM,DEL,06:00,08:00,90,,0,0"     => "flights.csv, line 2: flight F1 needs a terminal at DEL"
  "F1,BOM,SXR,06:00,08:00,90,,0,0"     => "flights.csv: no flight uses the hub, DEL"
  "F1,BOM,DEL,6am,08:00,90,T1,0,0"     => "flights.csv, line 2: departs must be a time of day, such as 06:45"
  "F1,BOM,DEL,06:00,08:00,-1,T1,0,0"   => "flights.csv, line 2: seats must be at least 0"
  "F1,BOM,DEL,06:00,08:00,90,T1,-5,0"  => "flights.csv, line 2: earlier must be 0 to 1439"
  ",BOM,DEL,06:00,08:00,90,T1,0,0"     => "flights.csv, line 2: flight can't be blank"
  "F1,BOM,DEL"                         => "flights.csv, line 2: a row has a different number of cells than the header"
  "F1,BOM,BOM,06:00,08:00,90,T1,0,0"   => "flights.csv, line 2: flight F1 lands where it takes off"
  "F1,BOM,DEL,06:00,06:00,90,T1,0,0"   => "flights.csv, line 2: flight F1 arrives at the time that it departs"
}

// With BMO for BOM, the aircraft would seem to end its day elsewhere, and lose its overnight turn.
test "a misspelled city is refused, at either end of a flight" {
  flights = """
    F1,BOM,DEL,01:00,03:00,90,T1,15,15
    F2,DEL,BOM,22:30,00:30,90,T1,0,0
    F3,DEL,SXR,03:30,05:00,90,T1,0,0
    """
  sample = Sample { flights, aircraft: "A,30,F1 F2,\nB,30,F3," }
  expect refusal(sample.files()) == "accepted"
  expect refusal(Sample { ..sample, flights: flights.replace("DEL,BOM", "DEL,BMO") }.files())
    == "flights.csv, line 3: there's no BMO in cities.csv"
  expect refusal(Sample { ..sample, flights: flights.replace("BOM,DEL", "BMO,DEL") }.files())
    == "flights.csv, line 2: there's no BMO in cities.csv"
}

test "a flight can't be listed twice" {
  expect flights_refusal("F1,BOM,DEL,06:00,08:00,90,T1,0,0\n".repeat(2))
    == "flights.csv, line 3: flight F1 is listed twice"
}

test "a file needs its columns, even if it has no rows" {
  expect refusal(Files { ..Sample {}.files(), flights: each("", "from,to\n") })
    == "flights.csv: there's no column named flight"
}

fn runways_refusal(runways: Str) -> Text { refusal(Sample { runways }.files()) }

test runways_refusal {
  "DLE,both,00:00,24:00,60,5" => "runways.csv, line 2: no flight uses DLE"
  "DEL,both,00:00,24:00,0,5"  => "runways.csv, line 2: minutes must be 1 to 1440"
  "DEL,all,00:00,24:00,60,5"  => "runways.csv, line 2: movements must be one of the allowed values (arrivals, departures, both)"
}

fn terminals_refusal(terminals: Str) -> Text { refusal(Sample { terminals }.files()) }

test terminals_refusal {
  "T1,T2,90"           => "terminals.csv: there's no minimum wait from T1 to T1"
  "T1,T1,45\nT1,T1,50" => "terminals.csv, line 3: T1 to T1 is listed twice"
}
