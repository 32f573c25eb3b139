import csv
import ./samples { Sample }

// Revises a flights.csv that has F1 and F2.
fn revise(flights: Str, shifts: [Shift]) -> Text {
  files = Files { ..Sample {}.files(), flights }
  network = input.read_network(files, Sample {}.hub()) catch bad { panic("{bad.describe()}") }
  revise_flights(files, network, shifts)
}

// Returns the departs, arrives, earlier and later cells of a flight that had these, once it moves.
fn after_moving(cells: Str, shift: Shift) -> Text {
  start = "flight,from,to,seats,terminal,departs,arrives,earlier,later\n"
    + "F2,DEL,SXR,80,T1,08:40,10:00,0,0\nF1,BOM,DEL,90,T1,"
  revise("{start}{cells}", [0, shift]).trim_prefix(start)
}

test after_moving {
  "06:00,08:00,15,10", -5      => "05:55,07:55,10,15"
  "06:00,08:00,15,10", 10      => "06:10,08:10,25,0"
  "06:00,08:00,15,0", -15      => "05:45,07:45,0,15"
  "21:45,23:55,5,15", 10       => "21:55,00:05,15,5"
  "00:05,02:00,10,0", -10      => "23:55,01:50,0,10"
  "06:00,08:00,1439,1439", 10  => "06:10,08:10,1439,1429"
  "06:00,08:00,1439,1439", -10 => "05:50,07:50,1429,1439"
  "6:00,24:00, 15,010", 0      => "06:00,00:00, 15,010"
}

test "a file that a spreadsheet saved keeps all but the moved flight's cells" {
  flights = "\u{feff}From, To ,Flight, Departs,ARRIVES,Seats,Terminal,Earlier,Later,Remark,,\r\n"
    + "\r\n,,,,,,,,,,,\r\n"
    + "DEL,SXR,F2,08:40,10:00,80,T1,0,0,\"was 06:00,\r\n\r\n\"\"full\"\"\", =1+1 ,007\r\n"
    + "\r\n, ,,,,,,,,,,\r\n"
    + "BOM, DEL ,F1,\"06:00\",08:00,90,T1,15,15,मुंबई,,\r\n"
  expect revise(flights, [0, 0]) == flights
  expect revise(flights, [0, -5])
    == flights.replace("\"06:00\",08:00,90,T1,15,15", "\"05:55\",07:55,90,T1,10,20")
}

test "the planners' own cells are kept, whatever they hold" (heading: Text, one: Text, two: Text) {
  var rows: List<List<Text>> = [
    ["Our {heading}", "flight", "from", "to", "departs", "arrives", "seats", "terminal"]
      + ["earlier", "later"],
    [one, "F1", "BOM", "DEL", "06:00", "08:00", "90", "T1", "15", "15"],
    [two, "F2", "DEL", "SXR", "08:40", "10:00", "80", "T1", "0", "0"],
  ]

  // A file is refused if a cell seems to hold another row.
  if [heading, one, two].any(cell => (cell.has('\n') or cell.has('\r')) and cell.count(",") >= 9) {
    return
  }

  var flights = ""
  for row in rows { csv.add_exact_row(edit flights, row, ',') }

  rows[1] = [one, "F1", "BOM", "DEL", "05:55", "07:55", "90", "T1", "10", "20"]
  expect csv.rows(revise(flights, [-5, 0]), ',') == rows
}

// Returns none if the schedule can be saved.
fn misread_of(sample: Sample, shifts: [Shift]) -> Misread? {
  _ = revise_flights(sample.files(), sample.network(), shifts) catch misread { return misread }
  none
}

// F1 leaves at this time, and moves by this much.
fn misread_turns(aircraft: Str, departs: Str, shift: Shift) -> Text {
  flights = "F1,BOM,DEL,{departs},02:00,90,T1,15,15\nF2,DEL,BOM,20:00,22:00,90,T1,0,0"
  misread = misread_of(Sample { flights, aircraft }, [shift, 0]) else return ""
  if misread.causes != [:crosses_midnight(0)] { panic("F1 is the cause") }
  misread.turns.map(turn => "F{turn.inbound + 1}-F{turn.outbound + 1}").join(", ")
}

test misread_turns {
  "A,30,F1,B\nB,30,F2,A", "00:05", -5  => ""
  "A,30,F1,B\nB,30,F2,A", "00:05", -10 => "F1-F2, F2-F1"
  "A,30,F1,\nB,30,F2,A", "00:05", -10  => "F2-F1"
  "A,30,F1,B\nB,30,F2,A", "23:50", 5   => ""
  "A,30,F1,B\nB,30,F2,A", "23:50", 10  => "F1-F2, F2-F1"
  "A,30,F1 F2,", "00:05", -10          => ""
  "A,30,F2 F1,", "23:50", 10           => ""
}

test "a sequence that stretches to 24 hours is misread" {
  flights = "F1,BOM,DEL,06:00,08:00,90,T1,15,15\nF2,DEL,SXR,05:50,07:00,90,T1,15,15"
  sample = Sample { flights, aircraft: "A,30,F1 F2," }
  expect misread_of(sample, [0, 5]) is none
  misread = misread_of(sample, [-5, 5]) else panic("it's refused")
  expect misread.turns.map(turn => (turn.inbound, turn.outbound)) == [(0, 1)]
  expect misread.causes == [:stretches(0, 1)]
}
