// These tests run the real main on a simulated machine.
import server/scenarios { CommandResult, run_command, start_command, write_file }
import ./samples { Sample }

// Runs a test's commands on a machine that has the sample's files in the folder `in`.
fn with_tool(sample: Sample, scene: fn()) {
  files = sample.files()
  scenarios.run(main, autostart: false, () => {
    write_file("in/flights.csv", files.flights)
    write_file("in/aircraft.csv", files.aircraft)
    write_file("in/runways.csv", files.runways)
    write_file("in/cities.csv", files.cities)
    write_file("in/demand.csv", files.demand)
    write_file("in/terminals.csv", files.terminals)
    scene()
  })
}

fn open_end(aircraft: Str, from: Str, to: Str) -> Text {
  "hubtime: warning: aircraft {aircraft} goes from {from} to {to} and has no next_day, "
    + "so no overnight turnaround is kept for it\n"
}

test "prints the revised schedule, and the pairs that gain or lose" with scenarios {
  sample = Sample {
    flights: Sample {}.flights + "\nF3,DEL,IXC,11:00,12:00,80,T1,0,10",
    aircraft: "A,30,F1 F3,\nB,30,F2,",
    demand: "BOM,IXC,20\nBOM,SXR,100",
  }

  stdout = """
    Revised schedule
    Flight  From  To   Departs  Arrives  Shift
    F1      BOM   DEL  05:55    07:55       -5
    F2      DEL   SXR  08:40    10:00    fixed
    F3      DEL   IXC  11:00    12:00        0

    City pairs that gain a connection
    From  To   Connections  Passengers  Demand
    BOM   SXR       0 -> 1     0 -> 80     100

    City pairs that lose a connection
    From  To   Connections  Passengers  Demand
    BOM   IXC       1 -> 0     20 -> 0      20

    Connections in the revised schedule
    From  To   Arrival  Departure  Wait  Passengers
    BOM   SXR  F1       F2           45          80

    Flights moved: 1 of 3
    Connecting passengers a day: 20 -> 80 (+60)

    """
  stderr = open_end("A", "BOM", "IXC") + open_end("B", "DEL", "SXR")
  with_tool(sample, () => {
    expect run_command("in --hub DEL --connections") == CommandResult { stdout, stderr }
  })
}

// F1 has to leave earlier to connect with F3, and F2 lands just 30 minutes before it.
fn night_shuttle() -> Sample {
  Sample {
    flights: """
      F1,BOM,DEL,01:00,03:00,90,T1,15,15
      F2,DEL,BOM,22:30,00:30,90,T1,0,0
      F3,DEL,SXR,03:30,05:00,90,T1,0,0
      F4,SXR,DEL,06:00,07:30,90,T1,0,0
      """,
    aircraft: "A,30,F1 F2,\nB,30,F3 F4,",
  }
}

test "an overnight turnaround holds a flight back" with scenarios {
  (turnaround, row) = each((30, "01:00    03:00        0"), (15, "00:45    02:45      -15"))
  with_tool(Sample { ..night_shuttle(), aircraft: "A,{turnaround},F1 F2,\nB,30,F3 F4," }, () => {
    result = run_command("in --hub DEL")
    expect result.stdout.contains("F1      BOM   DEL  {row}\n") and result.stderr == ""
  })
}

test "an overnight turn that's lost to a wrong city is pointed out" with scenarios {
  flights = night_shuttle().flights.replace("DEL,BOM", "DEL,BLR")
  with_tool(Sample { ..night_shuttle(), flights }, () => {
    result = run_command("in --hub DEL")
    expect result.exit_code == 0 and result.stderr == open_end("A", "BOM", "BLR")
  })
}

test "an overnight turn that's lost to a misnamed column is pointed out" with scenarios {
  (column, stderr) =
    each(("next_day", ""), ("next day", open_end("A", "BOM", "DEL") + open_end("C", "DEL", "BOM")))
  with_tool(night_shuttle(), () => {
    write_file(
      "in/aircraft.csv",
      "aircraft,turnaround,flights,{column}\nA,30,F1,C\nB,30,F3 F4,\nC,30,F2,A",
    )
    result = run_command("in --hub DEL")
    expect result.exit_code == 0 and result.stderr == stderr
  })
}

test "the options set the step, the longest wait and the detour" with scenarios {
  with_tool(Sample {}, () => {
    expect run_command("in --hub DEL --step 15").stdout.contains("05:45    07:45      -15")
    for option in ["--step 20", "--max-wait 44", "--max-detour 6"] {
      expect run_command("in --hub DEL {option}").stdout.ends_with("""
        City pairs that gain a connection
        None

        City pairs that lose a connection
        None

        Flights moved: 0 of 2
        Connecting passengers a day: 0 -> 0 (0)

        """)
    }
  })
}

test "a wrong option exits with 2" with scenarios {
  with_tool(Sample {}, () => {
    for options in [
      "",
      "--hub DEL --step 0",
      "--hub DEL --max-wait 1440",
      "--hub DEL --max-detour -1",
    ] {
      result = run_command("in {options}")
      expect result.exit_code == 2 and result.stdout == ""
    }
  })
}

test "a mistake in a file exits with 1" with scenarios {
  with_tool(Sample { flights: Sample {}.flights.replace("F2", "F1") }, () => {
    stderr = "hubtime: flights.csv, line 3: flight F1 is listed twice\n"
    expect run_command("in --hub DEL") == CommandResult { exit_code: 1, stderr }
  })
}

test "a schedule that can't be flown exits with 1" with scenarios {
  stderr = """
    hubtime: aircraft A needs 45 minutes between F1 and F2
    hubtime: the supplied schedule breaks its own limits, so nothing was moved

    """
  with_tool(Sample { aircraft: "A,45,F1 F2," }, () => {
    expect run_command("in --hub DEL") == CommandResult { exit_code: 1, stderr }
  })
}

test "a missing file exits with 2" with scenarios {
  with_tool(Sample {}, () => {
    stderr = "hubtime: \"nowhere/flights.csv\": no such file or folder\n"
    expect run_command("nowhere --hub DEL") == CommandResult { exit_code: 2, stderr }
  })
}

test "a reader that goes away ends the tool with 141" with scenarios {
  with_tool(Sample {}, () => {
    process = start_command("in --hub DEL")
    process.close_output()
    expect process.wait_for_exit(1m) == 141
  })
}
