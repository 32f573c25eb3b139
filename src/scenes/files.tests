// Mistakes in the planners' files, and what the command says about them.
import server/scenarios { CommandResult, run_command, write_file }
import ../samples { Sample }
import ../sheet { Sheet }
import ./airlines { before_the_curfew_ends, nearly_a_whole_day }
import ./printouts { Printout, open_end, totals }
import ./tool { with_tool }

// F1 has to leave earlier to connect with F3, and F2 lands just 30 minutes before it.
fn night_shuttle() -> Sample {
  Sample {
    flights: """
      F1,BOM,DEL,01:00,03:00,90,T1,15,15
      F2,DEL,BOM,22:30,00:30,90,T1,0,0
      F3,DEL,SXR,03:30,05:00,90,T1,0,0
      F4,SXR,DEL,06:00,07:30,90,T1,0,0
      """,
    aircraft: "A,30,F1 F2,\nB,30,F3 F4,",
  }
}

fn write_curfew(source_above: Str, source: Str) {
  write_file(
    "in/runways.csv",
    """
      airport,movements,from,until,minutes,limit,source
      DEL,arrivals,00:00,24:00,15,2,AAI
      DEL,departures,00:00,24:00,15,1,{source_above}
      BOM,departures,22:00,06:00,1,0,{source}

      """,
  )
}

test "an overnight turnaround holds a flight back" with scenarios {
  (turnaround, row) = each((30, "01:00    03:00        0"), (15, "00:45    02:45      -15"))
  with_tool(Sample { ..night_shuttle(), aircraft: "A,{turnaround},F1 F2,\nB,30,F3 F4," }, () => {
    result = run_command("in --hub DEL")
    expect result.stdout.contains("F1      BOM   DEL  {row}\n") and result.stderr == ""
  })
}

test "an overnight turn that's lost to a wrong city is pointed out" with scenarios {
  flights = night_shuttle().flights.replace("DEL,BOM", "DEL,BLR")
  with_tool(Sample { ..night_shuttle(), flights }, () => {
    result = run_command("in --hub DEL")
    expect result.exit_code == 0 and result.stderr == open_end("A", "BOM", "BLR")
  })
}

test "an overnight turn that's lost to a misnamed column is pointed out" with scenarios {
  (column, stderr) =
    each(("next_day", ""), ("next day", open_end("A", "BOM", "DEL") + open_end("C", "DEL", "BOM")))
  with_tool(night_shuttle(), () => {
    write_file(
      "in/aircraft.csv",
      "aircraft,turnaround,flights,{column}\nA,30,F1,C\nB,30,F3 F4,\nC,30,F2,A",
    )
    result = run_command("in --hub DEL")
    expect result.exit_code == 0 and result.stderr == stderr
  })
}

test "a mistake in a file exits with 1" with scenarios {
  with_tool(Sample { flights: Sample {}.flights.replace("F2", "F1") }, () => {
    stderr = "hubtime: flights.csv, line 3: flight F1 is listed twice\n"
    expect run_command("in --hub DEL") == CommandResult { exit_code: 1, stderr }
  })
}

test "ditto marks that would hide a curfew are refused" with scenarios {
  stderr = "hubtime: runways.csv, line 3: a quoted cell begins here and seems to hold another row, "
    + "so check for a ditto mark or a stray quote\n"
  with_tool(before_the_curfew_ends(), () => {
    write_curfew("\"", "\"")
    expect run_command("in --hub DEL") == CommandResult { exit_code: 1, stderr }
  })
}

test "a quoted ditto mark, and a remark of two lines, hide nothing" with scenarios {
  with_tool(before_the_curfew_ends(), () => {
    write_curfew(`""""`, "\"Night curfew, agreed\nwith AAI\"")
    result = run_command("in --hub DEL")
    expect result.exit_code == 0 and result.stdout.contains("06:00    08:10        0\n")
    expect result.stdout.ends_with(totals("0 of 4", "0 -> 0 (0)"))
  })
}

test "a schedule that can't be flown exits with 1" with scenarios {
  stderr = """
    hubtime: aircraft A needs 45 minutes between F1 and F2
    hubtime: the supplied schedule breaks its own limits, so nothing was moved

    """
  with_tool(Sample { aircraft: "A,45,F1 F2," }, () => {
    expect run_command("in --hub DEL") == CommandResult { exit_code: 1, stderr }
  })
}

test "a missing file exits with 2" with scenarios {
  with_tool(Sample {}, () => {
    stderr = "hubtime: \"nowhere/flights.csv\": no such file or folder\n"
    expect run_command("nowhere --hub DEL") == CommandResult { exit_code: 2, stderr }
  })
}

test "a runway that's too crowded across midnight is refused" with scenarios {
  sample = Sample {
    flights: """
      HT1,BOM,DEL,21:45,23:55,60,T1,15,15
      HT2,BLR,DEL,21:20,00:05,60,T1,15,15
      HT3,DEL,SXR,00:40,02:10,60,T1,0,0
      """,
    aircraft: "VT1,35,HT1,\nVT2,35,HT2,\nVT3,35,HT3,",
    runways: "DEL,arrivals,00:00,24:00,15,1",
    demand: "BOM,SXR,30",
  }

  stderr = """
    hubtime: DEL has more than 1 arrivals in the 15 minutes from 23:55
    hubtime: the supplied schedule breaks its own limits, so nothing was moved

    """
  with_tool(sample, () => {
    expect run_command("in --hub DEL") == CommandResult { exit_code: 1, stderr }
  })
}

test "a folder that lacks one of its files exits with 2" with scenarios {
  stderr = "hubtime: \"in/terminals.csv\": no such file or folder\n"
  with_tool(nearly_a_whole_day(), () => {
    scenarios.remove_file("in/terminals.csv")
    expect run_command("in --hub DEL") == CommandResult { exit_code: 2, stderr }
  })
}

// LKO has more demand than SXR, but the detour to it is too long.
test "files that a spreadsheet saved are planned, within the detour" with scenarios {
  sample = Sample {
    flights: """
      HT1,BOM,DEL,06:00,08:10,60,T1,10,0
      HT2,DEL,SXR,08:50,10:20,60,T1,0,0
      HT3,DEL,LKO,08:45,09:55,60,T1,0,0
      """,
    cities: Sample {}.cities + "\nLKO,26.76,80.89",
  }

  stdout = Printout {
    schedule: """
      HT1     BOM   DEL  05:55    08:05       -5
      HT2     DEL   SXR  08:50    10:20    fixed
      HT3     DEL   LKO  08:45    09:55    fixed
      """,
    gains: "BOM   SXR       0 -> 1     0 -> 20      20",
    moved: "1 of 3",
    passengers: "0 -> 20 (+20)",
  }.text()

  stderr =
    open_end("VT1", "BOM", "DEL") + open_end("VT2", "DEL", "SXR") + open_end("VT3", "DEL", "LKO")
  with_tool(sample, () => {
    write_file("in/aircraft.csv", "aircraft,turnaround,flights\nVT1,35,HT1\nVT2,35,HT2\nVT3,35,HT3")
    write_file("in/demand.csv", "From,To,Passengers\nBOM,SXR,20\nBOM,LKO,35\n,,")
    for sheet in Sheet.all {
      text = scenarios.read_file("in/{sheet.file_name}") else panic("all six files are there")
      write_file("in/{sheet.file_name}", "\u{feff}{text.trim_end().replace("\n", "\r\n")}\r\n")
    }

    expect run_command("in --hub DEL --max-detour 20") == CommandResult { stdout, stderr }
  })
}
