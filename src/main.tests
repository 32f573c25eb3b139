// These tests run the real main on a simulated machine.
import server/scenarios {
  CommandResult, check_all_or_nothing, check_concurrent, main_host, run_command, start_command,
  write_file,
}
import ./printouts { Printout, open_end, totals }
import ./samples { Sample }

// Runs a test's commands on a machine that has the sample's files in the folder `in`.
fn with_tool(sample: Sample, scene: fn()) {
  scenarios.run(main, autostart: false, () => {
    write_file("in/flights.csv", sample.files().flights)
    write_all_but_flights("in", sample)
    scene()
  })
}

fn write_all_but_flights(folder: Str, sample: Sample) {
  files = sample.files()
  write_file("{folder}/aircraft.csv", files.aircraft)
  write_file("{folder}/runways.csv", files.runways)
  write_file("{folder}/cities.csv", files.cities)
  write_file("{folder}/demand.csv", files.demand)
  write_file("{folder}/terminals.csv", files.terminals)
}

test "prints the revised schedule, and the pairs that gain or lose" with scenarios {
  sample = Sample {
    flights: Sample {}.flights + "\nF3,DEL,IXC,11:00,12:00,80,T1,0,10",
    aircraft: "A,30,F1 F3,\nB,30,F2,",
    demand: "BOM,IXC,20\nBOM,SXR,100",
  }

  stdout = """
    Revised schedule
    Flight  From  To   Departs  Arrives  Shift
    F1      BOM   DEL  05:55    07:55       -5
    F2      DEL   SXR  08:40    10:00    fixed
    F3      DEL   IXC  11:00    12:00        0

    City pairs that gain a connection
    From  To   Connections  Passengers  Demand
    BOM   SXR       0 -> 1     0 -> 80     100

    City pairs that lose a connection
    From  To   Connections  Passengers  Demand
    BOM   IXC       1 -> 0     20 -> 0      20

    Other city pairs whose passengers change
    None

    Connections in the revised schedule
    From  To   Arrival  Departure  Wait  Passengers
    BOM   SXR  F1       F2           45          80

    Flights moved: 1 of 3
    Connecting passengers a day: 20 -> 80 (+60)

    """
  stderr = open_end("A", "BOM", "IXC") + open_end("B", "DEL", "SXR")
  with_tool(sample, () => {
    expect run_command("in --hub DEL --connections") == CommandResult { stdout, stderr }
  })
}

// F1 has to leave earlier to connect with F3, and F2 lands just 30 minutes before it.
fn night_shuttle() -> Sample {
  Sample {
    flights: """
      F1,BOM,DEL,01:00,03:00,90,T1,15,15
      F2,DEL,BOM,22:30,00:30,90,T1,0,0
      F3,DEL,SXR,03:30,05:00,90,T1,0,0
      F4,SXR,DEL,06:00,07:30,90,T1,0,0
      """,
    aircraft: "A,30,F1 F2,\nB,30,F3 F4,",
  }
}

test "an overnight turnaround holds a flight back" with scenarios {
  (turnaround, row) = each((30, "01:00    03:00        0"), (15, "00:45    02:45      -15"))
  with_tool(Sample { ..night_shuttle(), aircraft: "A,{turnaround},F1 F2,\nB,30,F3 F4," }, () => {
    result = run_command("in --hub DEL")
    expect result.stdout.contains("F1      BOM   DEL  {row}\n") and result.stderr == ""
  })
}

test "an overnight turn that's lost to a wrong city is pointed out" with scenarios {
  flights = night_shuttle().flights.replace("DEL,BOM", "DEL,BLR")
  with_tool(Sample { ..night_shuttle(), flights }, () => {
    result = run_command("in --hub DEL")
    expect result.exit_code == 0 and result.stderr == open_end("A", "BOM", "BLR")
  })
}

test "an overnight turn that's lost to a misnamed column is pointed out" with scenarios {
  (column, stderr) =
    each(("next_day", ""), ("next day", open_end("A", "BOM", "DEL") + open_end("C", "DEL", "BOM")))
  with_tool(night_shuttle(), () => {
    write_file(
      "in/aircraft.csv",
      "aircraft,turnaround,flights,{column}\nA,30,F1,C\nB,30,F3 F4,\nC,30,F2,A",
    )
    result = run_command("in --hub DEL")
    expect result.exit_code == 0 and result.stderr == stderr
  })
}

test "the options set the step, the longest wait and the detour" with scenarios {
  unchanged = Printout {
    schedule: """
      F1      BOM   DEL  06:00    08:00        0
      F2      DEL   SXR  08:40    10:00    fixed
      """,
    moved: "0 of 2",
    passengers: "0 -> 0 (0)",
  }

  with_tool(Sample {}, () => {
    expect run_command("in --hub DEL --step 15").stdout.contains("05:45    07:45      -15")
    for option in ["--step 20", "--max-wait 44", "--max-detour 6"] {
      expect run_command("in --hub DEL {option}").stdout == unchanged.text()
    }
  })
}

test "a wrong option exits with 2" with scenarios {
  with_tool(Sample {}, () => {
    for options in [
      "",
      "--hub DEL --step 0",
      "--hub DEL --max-wait 1440",
      "--hub DEL --max-detour -1",
    ] {
      result = run_command("in {options}")
      expect result.exit_code == 2 and result.stdout == ""
    }
  })
}

test "a negative or fractional cap or gain is a wrong option" with scenarios {
  (option, number) = (each("max-moved", "min-gain"), each("-1", "1.5"))
  with_tool(two_feeders(), () => {
    result = run_command("in --hub DEL --{option} {number}")
    expect result.exit_code == 2 and result.stdout == "" and result.stderr.contains(option)
  })
}

test "a mistake in a file exits with 1" with scenarios {
  with_tool(Sample { flights: Sample {}.flights.replace("F2", "F1") }, () => {
    stderr = "hubtime: flights.csv, line 3: flight F1 is listed twice\n"
    expect run_command("in --hub DEL") == CommandResult { exit_code: 1, stderr }
  })
}

// HT1 would connect with HT3 if it left during BOM's curfew.
fn before_the_curfew_ends() -> Sample {
  Sample {
    flights: """
      HT1,BOM,DEL,06:00,08:10,60,T1,15,0
      HT2,DEL,BOM,10:00,12:10,60,T1,0,0
      HT3,DEL,SXR,08:45,10:15,60,T1,0,0
      HT4,SXR,DEL,11:30,13:00,60,T1,0,0
      """,
    aircraft: "VT1,35,HT1 HT2,\nVT2,35,HT3 HT4,",
    demand: "BOM,SXR,30",
  }
}

fn write_curfew(source_above: Str, source: Str) {
  write_file(
    "in/runways.csv",
    """
      airport,movements,from,until,minutes,limit,source
      DEL,arrivals,00:00,24:00,15,2,AAI
      DEL,departures,00:00,24:00,15,1,{source_above}
      BOM,departures,22:00,06:00,1,0,{source}

      """,
  )
}

test "ditto marks that would hide a curfew are refused" with scenarios {
  stderr = "hubtime: runways.csv, line 3: a quoted cell begins here and seems to hold another row, "
    + "so check for a ditto mark or a stray quote\n"
  with_tool(before_the_curfew_ends(), () => {
    write_curfew("\"", "\"")
    expect run_command("in --hub DEL") == CommandResult { exit_code: 1, stderr }
  })
}

test "a quoted ditto mark, and a remark of two lines, hide nothing" with scenarios {
  with_tool(before_the_curfew_ends(), () => {
    write_curfew(`""""`, "\"Night curfew, agreed\nwith AAI\"")
    result = run_command("in --hub DEL")
    expect result.exit_code == 0 and result.stdout.contains("06:00    08:10        0\n")
    expect result.stdout.ends_with(totals("0 of 4", "0 -> 0 (0)"))
  })
}

test "a schedule that can't be flown exits with 1" with scenarios {
  stderr = """
    hubtime: aircraft A needs 45 minutes between F1 and F2
    hubtime: the supplied schedule breaks its own limits, so nothing was moved

    """
  with_tool(Sample { aircraft: "A,45,F1 F2," }, () => {
    expect run_command("in --hub DEL") == CommandResult { exit_code: 1, stderr }
  })
}

test "a missing file exits with 2" with scenarios {
  with_tool(Sample {}, () => {
    stderr = "hubtime: \"nowhere/flights.csv\": no such file or folder\n"
    expect run_command("nowhere --hub DEL") == CommandResult { exit_code: 2, stderr }
  })
}

test "a reader that goes away ends the tool with 141" with scenarios {
  with_tool(Sample {}, () => {
    process = start_command("in --hub DEL")
    process.close_output()
    expect process.wait_for_exit(1m) == 141
  })
}

// Adds every city that the reports below name.
fn with_more_cities(sample: Sample) -> Sample {
  cities = sample.cities
    + "\nJAI,26.82,75.81\nGOI,15.38,73.83\nATQ,31.71,74.8\nAMD,23.08,72.63\nHYD,17.24,78.43"
    + "\nMAA,12.99,80.17"
  Sample { ..sample, cities }
}

fn expect_printout(sample: Sample, printout: Printout, options: Str = "") {
  with_tool(with_more_cities(sample), () => {
    result = run_command("in --hub DEL {options}")
    expect result.exit_code == 0 and result.stdout == printout.text()
  })
}

test "two arrivals trade slots on a full runway" with scenarios {
  sample = Sample {
    flights: """
      HT1,BLR,DEL,05:05,07:50,60,T1,0,10
      HT2,BOM,DEL,05:50,08:00,60,T1,10,0
      HT3,DEL,SXR,08:35,10:05,60,T1,0,0
      """,
    aircraft: "VT1,35,HT1,\nVT2,35,HT2,\nVT3,35,HT3,",
    runways: "DEL,arrivals,00:00,24:00,10,1",
    demand: "BOM,SXR,60",
  }

  expect_printout(sample, Printout {
    schedule: """
      HT1     BLR   DEL  05:15    08:00      +10
      HT2     BOM   DEL  05:40    07:50      -10
      HT3     DEL   SXR  08:35    10:05    fixed
      """,
    gains: "BOM   SXR       0 -> 1     0 -> 60      60",
    moved: "2 of 3",
    passengers: "0 -> 60 (+60)",
  })
}

test "a flight gives up its slot, and the other drags its aircraft's next flight" with scenarios {
  sample = Sample {
    flights: """
      HT1,BOM,DEL,06:10,08:20,60,T1,0,0
      HT2,DEL,BOM,18:00,20:10,60,T1,0,0
      HT3,DEL,SXR,09:00,10:30,60,T1,0,10
      HT4,SXR,DEL,11:10,12:40,60,T1,0,10
      HT5,JAI,DEL,07:25,08:25,60,T1,10,0
      HT6,DEL,JAI,09:10,10:10,60,T1,10,0
      """,
    aircraft: "VT1,35,HT1 HT2,\nVT2,35,HT3 HT4,\nVT3,35,HT5 HT6,",
    runways: "DEL,departures,00:00,24:00,10,1",
    demand: "BOM,SXR,45",
  }

  expect_printout(sample, Printout {
    schedule: """
      HT1     BOM   DEL  06:10    08:20    fixed
      HT2     DEL   BOM  18:00    20:10    fixed
      HT3     DEL   SXR  09:10    10:40      +10
      HT4     SXR   DEL  11:15    12:45       +5
      HT5     JAI   DEL  07:25    08:25        0
      HT6     DEL   JAI  09:00    10:00      -10
      """,
    gains: "BOM   SXR       0 -> 1     0 -> 45      45",
    moved: "3 of 6",
    passengers: "0 -> 45 (+45)",
  })
}

test "two flights trade slots away from the hub" with scenarios {
  sample = Sample {
    flights: """
      HT1,BOM,DEL,06:10,08:20,60,T1,10,0
      HT2,DEL,BOM,18:00,20:10,60,T1,0,0
      HT3,BOM,GOI,06:00,07:10,60,,0,10
      HT4,GOI,BOM,07:45,08:55,60,,0,15
      HT5,DEL,SXR,09:00,10:30,60,T1,0,0
      HT6,SXR,DEL,11:10,12:40,60,T1,0,0
      """,
    aircraft: "VT1,35,HT1 HT2,\nVT2,35,HT3 HT4,\nVT3,35,HT5 HT6,",
    runways: "BOM,departures,00:00,24:00,10,1",
    demand: "BOM,SXR,45",
  }

  expect_printout(sample, Printout {
    schedule: """
      HT1     BOM   DEL  06:00    08:10      -10
      HT2     DEL   BOM  18:00    20:10    fixed
      HT3     BOM   GOI  06:10    07:20      +10
      HT4     GOI   BOM  07:55    09:05      +10
      HT5     DEL   SXR  09:00    10:30    fixed
      HT6     SXR   DEL  11:10    12:40    fixed
      """,
    gains: "BOM   SXR       0 -> 1     0 -> 45      45",
    moved: "3 of 6",
    passengers: "0 -> 45 (+45)",
  })
}

test "a trade that would drag a fixed flight isn't made" with scenarios {
  sample = Sample {
    flights: """
      HT1,BOM,DEL,06:10,08:20,60,T1,10,0
      HT2,DEL,BOM,18:00,20:10,60,T1,0,0
      HT3,BOM,GOI,06:00,07:10,60,,0,10
      HT4,GOI,BOM,07:45,08:55,60,,0,0
      HT5,DEL,SXR,09:00,10:30,60,T1,0,0
      HT6,SXR,DEL,11:10,12:40,60,T1,0,0
      """,
    aircraft: "VT1,35,HT1 HT2,\nVT2,35,HT3 HT4,\nVT3,35,HT5 HT6,",
    runways: "BOM,departures,00:00,24:00,10,1",
    demand: "BOM,SXR,45",
  }

  expect_printout(sample, Printout {
    schedule: """
      HT1     BOM   DEL  06:10    08:20        0
      HT2     DEL   BOM  18:00    20:10    fixed
      HT3     BOM   GOI  06:00    07:10        0
      HT4     GOI   BOM  07:45    08:55    fixed
      HT5     DEL   SXR  09:00    10:30    fixed
      HT6     SXR   DEL  11:10    12:40    fixed
      """,
    moved: "0 of 6",
    passengers: "0 -> 0 (0)",
  })
}

test "an arrival trades with a departure across midnight" with scenarios {
  sample = Sample {
    flights: """
      HT1,DEL,SXR,18:00,19:30,60,T1,0,0
      HT2,SXR,DEL,22:35,00:05,60,T1,10,0
      HT3,BLR,DEL,19:00,21:45,60,T1,0,0
      HT4,DEL,BLR,23:55,02:40,60,T1,0,10
      HT5,DEL,BOM,00:40,02:50,60,T1,0,0
      HT6,BOM,DEL,10:00,12:10,60,T1,0,0
      """,
    aircraft: "VT1,35,HT1 HT2,\nVT2,35,HT3 HT4,\nVT3,35,HT5 HT6,",
    runways: "DEL,both,00:00,24:00,10,1",
    demand: "SXR,BOM,30",
  }

  expect_printout(sample, Printout {
    schedule: """
      HT1     DEL   SXR  18:00    19:30    fixed
      HT2     SXR   DEL  22:25    23:55      -10
      HT3     BLR   DEL  19:00    21:45    fixed
      HT4     DEL   BLR  00:05    02:50      +10
      HT5     DEL   BOM  00:40    02:50    fixed
      HT6     BOM   DEL  10:00    12:10    fixed
      """,
    gains: "SXR   BOM       0 -> 1     0 -> 30      30",
    moved: "2 of 6",
    passengers: "0 -> 30 (+30)",
  })
}

test "a pair that keeps its connection but loses its seats is listed" with scenarios {
  sample = Sample {
    flights: """
      HT1,BOM,DEL,05:50,08:00,80,T1,0,0
      HT2,BLR,DEL,05:35,08:20,80,T1,5,0
      HT3,DEL,SXR,09:00,10:30,80,T1,0,0
      HT4,DEL,ATQ,08:40,09:50,80,T1,0,5
      """,
    aircraft: "VT1,35,HT1,\nVT2,35,HT2,\nVT3,35,HT3,\nVT4,35,HT4,",
    demand: "BOM,SXR,80\nBOM,ATQ,80\nBLR,SXR,80",
  }

  expect_printout(sample, Printout {
    schedule: """
      HT1     BOM   DEL  05:50    08:00    fixed
      HT2     BLR   DEL  05:30    08:15       -5
      HT3     DEL   SXR  09:00    10:30    fixed
      HT4     DEL   ATQ  08:45    09:55       +5
      """,
    gains: """
      BOM   ATQ       0 -> 1     0 -> 80      80
      BLR   SXR       0 -> 1     0 -> 80      80
      """,
    others: "BOM   SXR       1 -> 1     80 -> 0      80",
    moved: "2 of 4",
    passengers: "80 -> 160 (+80)",
  })
}

test "a pair that trades one connection for a larger one is listed" with scenarios {
  sample = Sample {
    flights: """
      HT1,BOM,DEL,03:50,06:00,20,T1,0,0
      HT2,BOM,DEL,06:10,08:20,50,T1,0,0
      HT3,AMD,DEL,04:25,06:00,10,T1,0,0
      HT4,DEL,SXR,09:00,10:30,80,T1,0,5
      """,
    aircraft: "VT1,35,HT1,\nVT2,35,HT2,\nVT3,35,HT3,\nVT4,35,HT4,",
    demand: "AMD,SXR,8\nBOM,SXR,70",
  }

  expect_printout(sample, Printout {
    schedule: """
      HT1     BOM   DEL  03:50    06:00    fixed
      HT2     BOM   DEL  06:10    08:20    fixed
      HT3     AMD   DEL  04:25    06:00    fixed
      HT4     DEL   SXR  09:05    10:35       +5
      """,
    losses: "AMD   SXR       1 -> 0      8 -> 0       8",
    others: "BOM   SXR       1 -> 1    20 -> 50      70",
    moved: "1 of 4",
    passengers: "28 -> 50 (+22)",
  })
}

test "a new connection that needn't disturb the other pairs doesn't" with scenarios {
  sample = Sample {
    flights: """
      HT1,BOM,DEL,05:50,08:00,30,T1,0,0
      HT2,HYD,DEL,06:10,08:20,60,T1,5,0
      HT3,DEL,SXR,09:00,10:30,20,T1,0,0
      HT4,DEL,ATQ,09:00,10:10,30,T1,0,0
      """,
    aircraft: "VT1,35,HT1,\nVT2,35,HT2,\nVT3,35,HT3,\nVT4,35,HT4,",
    demand: "BOM,SXR,60\nHYD,ATQ,30\nBOM,ATQ,20",
  }

  expect_printout(sample, Printout {
    schedule: """
      HT1     BOM   DEL  05:50    08:00    fixed
      HT2     HYD   DEL  06:05    08:15       -5
      HT3     DEL   SXR  09:00    10:30    fixed
      HT4     DEL   ATQ  09:00    10:10    fixed
      """,
    gains: "HYD   ATQ       0 -> 1     0 -> 20      30",
    moved: "1 of 4",
    passengers: "30 -> 50 (+20)",
  })
}

fn three_gains() -> Sample {
  Sample {
    flights: """
      HT1,GOI,BOM,04:15,05:25,60,,10,0
      HT2,BOM,DEL,06:00,08:10,60,T1,10,0
      HT3,DEL,SXR,08:45,10:15,60,T1,0,0
      HT4,BLR,DEL,10:20,13:00,60,T1,0,0
      HT5,DEL,ATQ,13:40,14:50,60,T1,0,15
      HT6,MAA,DEL,15:15,18:00,60,T1,15,0
      HT7,DEL,IXC,18:30,19:30,60,T1,0,0
      """,
    aircraft: "VT1,35,HT1 HT2,\nVT2,35,HT3,\nVT3,35,HT4,\nVT4,35,HT5,\nVT5,35,HT6,\nVT6,35,HT7,",
    demand: "BOM,SXR,60\nBLR,ATQ,40\nMAA,IXC,10",
  }
}

test "the stage that gains the most for each flight comes first" with scenarios {
  printout = Printout {
    schedule: """
      HT1     GOI   BOM  04:05    05:15      -10
      HT2     BOM   DEL  05:50    08:00      -10
      HT3     DEL   SXR  08:45    10:15    fixed
      HT4     BLR   DEL  10:20    13:00    fixed
      HT5     DEL   ATQ  13:45    14:55       +5
      HT6     MAA   DEL  15:00    17:45      -15
      HT7     DEL   IXC  18:30    19:30    fixed
      """,
    gains: """
      BOM   SXR       0 -> 1     0 -> 60      60
      BLR   ATQ       0 -> 1     0 -> 40      40
      MAA   IXC       0 -> 1     0 -> 10      10
      """,
    stages: """
      Stage 1: passengers 0 -> 40 (+40), flights moved 0 -> 1
        Moves: HT5 +5
        Gain a connection: BLR to ATQ
        Lose a connection: None
      Stage 2: passengers 40 -> 100 (+60), flights moved 1 -> 3
        Moves: HT1 -10, HT2 -10
        Gain a connection: BOM to SXR
        Lose a connection: None
      Stage 3: passengers 100 -> 110 (+10), flights moved 3 -> 4
        Moves: HT6 -15
        Gain a connection: MAA to IXC
        Lose a connection: None
      """,
    moved: "4 of 7",
    passengers: "0 -> 110 (+110)",
  }

  expect_printout(three_gains(), printout, "--stages")
}

test "a trade is one stage, and a stage can lose a connection" with scenarios {
  sample = Sample {
    flights: """
      HT1,BLR,DEL,05:10,07:50,60,T1,0,10
      HT2,BOM,DEL,05:50,08:00,60,T1,10,0
      HT3,DEL,SXR,08:35,10:05,60,T1,0,0
      HT4,MAA,DEL,10:20,13:05,60,T1,0,0
      HT5,AMD,DEL,09:10,10:45,60,T1,0,0
      HT6,DEL,ATQ,13:45,14:55,60,T1,0,10
      """,
    aircraft: "VT1,35,HT1,\nVT2,35,HT2,\nVT3,35,HT3,\nVT4,35,HT4,\nVT5,35,HT5,\nVT6,35,HT6,",
    runways: "DEL,arrivals,00:00,24:00,10,1",
    demand: "BOM,SXR,60\nAMD,ATQ,8\nMAA,ATQ,28",
  }

  printout = Printout {
    schedule: """
      HT1     BLR   DEL  05:20    08:00      +10
      HT2     BOM   DEL  05:40    07:50      -10
      HT3     DEL   SXR  08:35    10:05    fixed
      HT4     MAA   DEL  10:20    13:05    fixed
      HT5     AMD   DEL  09:10    10:45    fixed
      HT6     DEL   ATQ  13:50    15:00       +5
      """,
    gains: """
      BOM   SXR       0 -> 1     0 -> 60      60
      MAA   ATQ       0 -> 1     0 -> 28      28
      """,
    losses: "AMD   ATQ       1 -> 0      8 -> 0       8",
    stages: """
      Stage 1: passengers 8 -> 68 (+60), flights moved 0 -> 2
        Moves: HT1 +10, HT2 -10
        Gain a connection: BOM to SXR
        Lose a connection: None
      Stage 2: passengers 68 -> 88 (+20), flights moved 2 -> 3
        Moves: HT6 +5
        Gain a connection: MAA to ATQ
        Lose a connection: AMD to ATQ
      """,
    moved: "3 of 6",
    passengers: "8 -> 88 (+80)",
  }

  expect_printout(sample, printout, "--stages")
}

fn two_feeders() -> Sample {
  Sample {
    flights: """
      HT1,BOM,DEL,21:55,00:05,40,T1,10,0
      HT2,BOM,DEL,21:50,00:00,40,T1,10,0
      HT3,DEL,SXR,00:40,02:10,60,T1,0,0
      """,
    aircraft: "VT1,35,HT1,\nVT2,35,HT2,\nVT3,35,HT3,",
    demand: "BOM,SXR,50",
  }
}

test "a tie goes to the flight that's listed first, and the next gain is counted afresh"
    with scenarios {
  printout = Printout {
    schedule: """
      HT1     BOM   DEL  21:45    23:55      -10
      HT2     BOM   DEL  21:45    23:55       -5
      HT3     DEL   SXR  00:40    02:10    fixed
      """,
    gains: "BOM   SXR       0 -> 2     0 -> 50      50",
    stages: """
      Stage 1: passengers 0 -> 40 (+40), flights moved 0 -> 1
        Moves: HT1 -10
        Gain a connection: BOM to SXR
        Lose a connection: None
      Stage 2: passengers 40 -> 50 (+10), flights moved 1 -> 2
        Moves: HT2 -5
        Gain a connection: BOM to SXR
        Lose a connection: None
      """,
    moved: "2 of 3",
    passengers: "0 -> 50 (+50)",
  }

  expect_printout(two_feeders(), printout, "--stages")
}

test "the stages come after the connections, and change nothing else" with scenarios {
  (demand, lines) = each(
    ("BOM,SXR,0", "None\n"),
    (
      "BOM,SXR,60",
      "Stage 1: passengers 0 -> 60 (+60), flights moved 0 -> 1\n  Moves: F1 -5\n"
        + "  Gain a connection: BOM to SXR\n  Lose a connection: None\n",
    ),
  )
  with_tool(Sample { demand }, () => {
    plain = run_command("in --hub DEL --connections")
    stdout = plain.stdout.replace("\nFlights moved", "\nStages\n{lines}\nFlights moved")
    expect run_command("in --hub DEL --connections --stages") == CommandResult { ..plain, stdout }
  })
}

// F0's passengers miss F1 by five minutes. They only add to the total if F2's then take their
// seats.
fn crowded_feeders() -> Sample {
  Sample {
    flights: """
      F0,BOM,DEL,06:00,08:00,70,T1,0,0
      F1,DEL,IXL,08:40,10:40,30,T1,10,10
      F2,BLR,DEL,05:00,07:00,80,T1,0,0
      F3,DEL,SXR,09:00,11:00,50,T1,0,0
      F4,DEL,ATQ,09:00,11:00,60,T1,0,0
      F5,DEL,ATQ,09:00,11:00,70,T1,0,0
      """,
    aircraft: List.filled_by(6, i => "VT{i + 1},35,F{i},").join("\n"),
    cities: Sample {}.cities + "\nIXL,34.14,77.55",
    demand: "BOM,SXR,50\nBOM,ATQ,40\nBOM,IXL,30\nBLR,SXR,60\nBLR,ATQ,40",
  }
}

test "a move is made whose gain needs the seats to be shared anew" with scenarios {
  printout = Printout {
    schedule: """
      F0      BOM   DEL  06:00    08:00    fixed
      F1      DEL   IXL  08:45    10:45       +5
      F2      BLR   DEL  05:00    07:00    fixed
      F3      DEL   SXR  09:00    11:00    fixed
      F4      DEL   ATQ  09:00    11:00    fixed
      F5      DEL   ATQ  09:00    11:00    fixed
      """,
    gains: "BOM   IXL       0 -> 1     0 -> 20      30",
    moved: "1 of 6",
    passengers: "130 -> 150 (+20)",
  }

  expect_printout(crowded_feeders(), printout, each("", "--max-moved 1"))
}

test "a weak move is left out, and one that gains just enough is made" with scenarios {
  printout = Printout {
    schedule: """
      HT1     GOI   BOM  04:05    05:15      -10
      HT2     BOM   DEL  05:50    08:00      -10
      HT3     DEL   SXR  08:45    10:15    fixed
      HT4     BLR   DEL  10:20    13:00    fixed
      HT5     DEL   ATQ  13:45    14:55       +5
      HT6     MAA   DEL  15:15    18:00        0
      HT7     DEL   IXC  18:30    19:30    fixed
      """,
    gains: """
      BOM   SXR       0 -> 1     0 -> 60      60
      BLR   ATQ       0 -> 1     0 -> 40      40
      """,
    moved: "3 of 7",
    passengers: "0 -> 100 (+100)",
  }

  expect_printout(three_gains(), printout, "--min-gain 30")
}

test "nothing moves if no move gains enough" with scenarios {
  printout = Printout {
    schedule: """
      HT1     BOM   DEL  21:55    00:05        0
      HT2     BOM   DEL  21:50    00:00        0
      HT3     DEL   SXR  00:40    02:10    fixed
      """,
    stages: "",
    moved: "0 of 3",
    passengers: "0 -> 0 (0)",
  }

  expect_printout(two_feeders(), printout, "--min-gain 41 --stages")
}

test "the best plan within a cap can use other flights" with scenarios {
  printout = Printout {
    schedule: """
      HT1     GOI   BOM  04:05    05:15      -10
      HT2     BOM   DEL  05:50    08:00      -10
      HT3     DEL   SXR  08:45    10:15    fixed
      HT4     BLR   DEL  10:20    13:00    fixed
      HT5     DEL   ATQ  13:40    14:50        0
      HT6     MAA   DEL  15:15    18:00        0
      HT7     DEL   IXC  18:30    19:30    fixed
      """,
    gains: "BOM   SXR       0 -> 1     0 -> 60      60",
    stages: """
      Stage 1: passengers 0 -> 60 (+60), flights moved 0 -> 2
        Moves: HT1 -10, HT2 -10
        Gain a connection: BOM to SXR
        Lose a connection: None
      """,
    moved: "2 of 7",
    passengers: "0 -> 60 (+60)",
  }

  expect_printout(three_gains(), printout, "--max-moved 2 --stages")
}

test "the best plan within a cap can use another shift" with scenarios {
  sample = Sample {
    flights: """
      HT1,BLR,DEL,05:10,07:50,60,T1,0,10
      HT2,BOM,DEL,05:50,08:00,60,T1,10,0
      HT3,DEL,SXR,08:35,10:05,60,T1,0,0
      HT4,MAA,DEL,10:15,13:00,60,T1,0,0
      HT5,AMD,DEL,11:45,13:20,60,T1,10,0
      HT6,DEL,ATQ,13:40,14:50,60,T1,0,15
      """,
    aircraft: "VT1,35,HT1,\nVT2,35,HT2,\nVT3,35,HT3,\nVT4,35,HT4,\nVT5,35,HT5,\nVT6,35,HT6,",
    runways: "DEL,arrivals,00:00,24:00,10,1",
    demand: "BOM,SXR,60\nAMD,ATQ,25\nMAA,ATQ,20",
  }

  printout = Printout {
    schedule: """
      HT1     BLR   DEL  05:10    07:50        0
      HT2     BOM   DEL  05:50    08:00        0
      HT3     DEL   SXR  08:35    10:05    fixed
      HT4     MAA   DEL  10:15    13:00    fixed
      HT5     AMD   DEL  11:45    13:20        0
      HT6     DEL   ATQ  13:45    14:55       +5
      """,
    gains: "MAA   ATQ       0 -> 1     0 -> 20      20",
    stages: """
      Stage 1: passengers 0 -> 20 (+20), flights moved 0 -> 1
        Moves: HT6 +5
        Gain a connection: MAA to ATQ
        Lose a connection: None
      """,
    moved: "1 of 6",
    passengers: "0 -> 20 (+20)",
  }

  expect_printout(sample, printout, "--max-moved 1 --stages")
}

test "a saved schedule starts the next round, and is saved even if nothing moves" with scenarios {
  sample = Sample {
    flights: """
      HT1,BOM,DEL,06:00,08:10,60,T1,10,10
      HT2,DEL,SXR,08:50,10:20,60,T1,0,0
      HT3,SXR,DEL,19:40,21:10,60,T1,0,0
      HT4,DEL,BOM,21:45,23:55,60,T1,5,15
      """,
    aircraft: "VT1,35,HT1 HT4,\nVT2,35,HT2 HT3,",
    cities: "DEL,28.57,77.1\nBOM,19.09,72.87\nSXR,33.99,74.77",
    demand: "BOM,SXR,30\nSXR,BOM,20",
  }

  first = Printout {
    schedule: """
      HT1     BOM   DEL  05:55    08:05       -5
      HT2     DEL   SXR  08:50    10:20    fixed
      HT3     SXR   DEL  19:40    21:10    fixed
      HT4     DEL   BOM  21:55    00:05      +10
      """,
    gains: """
      BOM   SXR       0 -> 1     0 -> 30      30
      SXR   BOM       0 -> 1     0 -> 20      20
      """,
    moved: "2 of 4",
    passengers: "0 -> 50 (+50)",
  }.text()

  saved = """
    flight,from,to,departs,arrives,seats,terminal,earlier,later
    HT1,BOM,DEL,05:55,08:05,60,T1,5,15
    HT2,DEL,SXR,08:50,10:20,60,T1,0,0
    HT3,SXR,DEL,19:40,21:10,60,T1,0,0
    HT4,DEL,BOM,21:55,00:05,60,T1,15,5
    """
  second = Printout {
    schedule: """
      HT1     BOM   DEL  05:55    08:05        0
      HT2     DEL   SXR  08:50    10:20    fixed
      HT3     SXR   DEL  19:40    21:10    fixed
      HT4     DEL   BOM  21:55    00:05        0
      """,
    moved: "0 of 4",
    passengers: "50 -> 50 (0)",
  }.text()

  with_tool(sample, () => {
    write_all_but_flights("next", sample)
    write_all_but_flights("summer", Sample { ..sample, demand: "BOM,SXR,45\nSXR,BOM,25" })
    expect run_command("in --hub DEL --save next/flights.csv") == CommandResult { stdout: first }
    expect scenarios.read_file("next/flights.csv") == saved
    expect run_command("next --hub DEL --save summer/flights.csv")
      == CommandResult { stdout: second }
    expect scenarios.read_file("summer/flights.csv") == saved
    expect run_command("summer --hub DEL")
      == CommandResult { stdout: second.replace("50 -> 50", "70 -> 70") }
  })
}

test "the flights.csv that was read can be replaced, and keeps the planners' columns"
    with scenarios {
  flights = """
    flight,remark,arrives,departs,from,to,terminal,later,earlier,seats,type
    HT1,"Crew base, Chennai",05:15,04:15,MAA,BLR,,5,15,60,A320
    HT2,"The \"\"early bird\"\"",08:35,05:50,BLR,DEL,T1,5,15,60,A320
    HT3,,15:50,13:00,DEL,MAA,T1,10,5,60,A320
    HT4,Slot held,10:20,09:10,DEL,ATQ,T1,0,0,60,A320
    HT5,,12:20,11:10,ATQ,DEL,T1,0,0,60,A320

    """
  sample = Sample {
    aircraft: "VT1,35,HT1 HT2 HT3,\nVT2,35,HT4 HT5,",
    cities: "DEL,28.57,77.1\nBLR,13.2,77.71\nMAA,12.99,80.17\nATQ,31.71,74.8",
    demand: "BLR,ATQ,40\nATQ,MAA,15",
  }

  first = Printout {
    schedule: """
      HT1     MAA   BLR  04:05    05:05      -10
      HT2     BLR   DEL  05:40    08:25      -10
      HT3     DEL   MAA  13:00    15:50        0
      HT4     DEL   ATQ  09:10    10:20    fixed
      HT5     ATQ   DEL  11:10    12:20    fixed
      """,
    gains: "BLR   ATQ       0 -> 1     0 -> 40      40",
    moved: "2 of 5",
    passengers: "0 -> 40 (+40)",
  }.text()

  second = Printout {
    schedule: """
      HT1     MAA   BLR  04:05    05:05        0
      HT2     BLR   DEL  05:40    08:25        0
      HT3     DEL   MAA  13:05    15:55       +5
      HT4     DEL   ATQ  09:10    10:20    fixed
      HT5     ATQ   DEL  11:10    12:20    fixed
      """,
    gains: "ATQ   MAA       0 -> 1     0 -> 15      15",
    stages: """
      Stage 1: passengers 40 -> 55 (+15), flights moved 0 -> 1
        Moves: HT3 +5
        Gain a connection: ATQ to MAA
        Lose a connection: None
      """,
    moved: "1 of 5",
    passengers: "40 -> 55 (+15)",
  }.text()

  saved = flights
    .replace("05:15,04:15,MAA,BLR,,5,15", "05:05,04:05,MAA,BLR,,15,5")
    .replace("08:35,05:50,BLR,DEL,T1,5,15", "08:25,05:40,BLR,DEL,T1,15,5")
  with_tool(sample, () => {
    write_file("in/flights.csv", flights)
    expect run_command("in --hub DEL --max-moved 2 --save in/flights.csv")
      == CommandResult { stdout: first }
    expect scenarios.read_file("in/flights.csv") == saved
    expect run_command("in --hub DEL --stages") == CommandResult { stdout: second }
  })
}

fn one_move() -> Sample {
  Sample {
    flights: """
      HT1,BOM,DEL,06:00,08:10,60,T1,10,10
      HT2,DEL,SXR,08:50,10:20,60,T1,0,0
      HT3,SXR,DEL,11:00,12:30,60,T1,0,0
      HT4,DEL,BOM,13:30,15:40,60,T1,0,0
      """,
    aircraft: "VT1,35,HT1 HT4,\nVT2,35,HT2 HT3,",
    cities: "DEL,28.57,77.1\nBOM,19.09,72.87\nSXR,33.99,74.77",
    demand: "BOM,SXR,30",
  }
}

fn one_move_saved() -> Text {
  one_move().files().flights.replace("06:00,08:10,60,T1,10,10", "05:55,08:05,60,T1,5,15")
}

const one_move_report = Printout {
  schedule: """
    HT1     BOM   DEL  05:55    08:05       -5
    HT2     DEL   SXR  08:50    10:20    fixed
    HT3     SXR   DEL  11:00    12:30    fixed
    HT4     DEL   BOM  13:30    15:40    fixed
    """,
  gains: "BOM   SXR       0 -> 1     0 -> 30      30",
  moved: "1 of 4",
  passengers: "0 -> 30 (+30)",
}.text()

test "a schedule that's refused leaves the file as it was" with scenarios {
  flights =
    one_move().flights.replace("06:00,08:10", "06:30,08:40").replace("11:00,12:30", "10:40,12:10")
  with_tool(Sample { ..one_move(), flights }, () => {
    write_file("next/flights.csv", one_move().files().flights)
    write_all_but_flights("next", one_move())
    result = run_command("in --hub DEL --save next/flights.csv")
    expect result.exit_code == 1 and result.stdout == "" and result.stderr.contains("HT3")
    expect scenarios.read_file("next/flights.csv") == one_move().files().flights
    expect run_command("next --hub DEL") == CommandResult { stdout: one_move_report }
  })
}

test "a schedule that can't be saved is still printed, and no folder is made" with scenarios {
  stderr = "hubtime: the schedule wasn't saved: \"nowhere/flights.csv\": no such file or folder\n"
  with_tool(one_move(), () => {
    expect run_command("in --hub DEL --save nowhere/flights.csv")
      == CommandResult { exit_code: 3, stdout: one_move_report, stderr }
    expect not main_host().edit_disk(disk => disk.is_folder("nowhere"))
  })
}

test "the schedule isn't saved over another input" with scenarios {
  stderr = "hubtime: the schedule wasn't saved: in/./demand.csv is this run's demand.csv\n"
  with_tool(before_the_curfew_ends(), () => {
    stdout = run_command("in --hub DEL").stdout
    expect stdout.ends_with(totals("1 of 4", "0 -> 30 (+30)"))
    expect run_command("in --hub DEL --save in/./demand.csv")
      == CommandResult { exit_code: 3, stdout, stderr }
    expect scenarios.read_file("in/demand.csv") == before_the_curfew_ends().files().demand
  })
}

test "saving changes nothing that's printed, and no other file" with scenarios {
  options = each("", "--stages --connections", "--max-moved 1", "--min-gain 20 --step 15")
  with_tool(with_more_cities(three_gains()), () => {
    before = main_host().edit_disk(disk => copy disk.files)
    plain = run_command("in --hub DEL {options}")
    expect plain.exit_code == 0 and main_host().edit_disk(disk => disk.files == before)
    expect run_command("in --hub DEL {options} --save saved.csv") == plain
    scenarios.remove_file("saved.csv")
    expect main_host().edit_disk(disk => disk.files == before)
  })
}

test "with stages, the whole plan is saved" with scenarios {
  with_tool(with_more_cities(three_gains()), () => {
    expect run_command("in --hub DEL --save plain.csv").exit_code == 0
    expect run_command("in --hub DEL --save staged.csv --stages").stdout.contains("Stage 2")
    expect scenarios.read_file("staged.csv") == scenarios.read_file("plain.csv")
  })
}

// F1 has to move by 20 minutes to connect with F3, but may only move by 15.
test "a flight doesn't drift past its limit in a later round" with scenarios {
  sample = Sample {
    flights: Sample {}.flights + "\nF3,DEL,IXC,08:25,09:30,80,T1,0,0",
    aircraft: "A,30,F1,\nB,30,F2,\nC,30,F3,",
    demand: "BOM,SXR,60\nBOM,IXC,20",
  }

  with_tool(sample, () => {
    for shift in ["-5", " 0"] {
      result = run_command("in --hub DEL --save in/flights.csv")
      expect result.stdout.contains("F1      BOM   DEL  05:55    07:55       {shift}\n")
    }
  })
}

// HT1 has to leave before midnight to connect with HT5.
fn just_after_midnight() -> Sample {
  Sample {
    flights: """
      HT1,BOM,DEL,00:05,02:15,60,T1,15,0
      HT2,DEL,BLR,10:00,12:45,60,T1,0,0
      HT3,BLR,DEL,06:00,08:45,60,T1,0,0
      HT4,DEL,BOM,20:00,22:10,60,T1,0,0
      HT5,DEL,SXR,02:50,04:20,60,T1,0,0
      HT6,SXR,DEL,05:00,06:30,60,T1,0,0
      """,
    aircraft: "VT1,35,HT1 HT2,VT2\nVT2,35,HT3 HT4,VT1\nVT3,35,HT5 HT6,",
    demand: "BOM,SXR,30",
  }
}

fn misread_refusal(turns: [Str], remedy: Str) -> Text {
  lines = turns.map(
    between => "hubtime: the saved times would have no dates, "
      + "so the next round would misread the turn between {between}\n"
  )
  lines.join("")
    + "hubtime: the schedule wasn't saved: to get a plan that saves, "
    + "lower `earlier` or `later` in flights.csv so that {remedy}, and run again\n"
}

test "a schedule isn't saved if the next round would misread a turn" with scenarios {
  stdout = Printout {
    schedule: """
      HT1     BOM   DEL  23:55    02:05      -10
      HT2     DEL   BLR  10:00    12:45    fixed
      HT3     BLR   DEL  06:00    08:45    fixed
      HT4     DEL   BOM  20:00    22:10    fixed
      HT5     DEL   SXR  02:50    04:20    fixed
      HT6     SXR   DEL  05:00    06:30    fixed
      """,
    gains: "BOM   SXR       0 -> 1     0 -> 30      30",
    moved: "1 of 6",
    passengers: "0 -> 30 (+30)",
  }.text()

  stderr = misread_refusal(["HT2 and HT3", "HT4 and HT1"], "HT1 can't cross midnight")
  flights = just_after_midnight().files().flights
  with_tool(just_after_midnight(), () => {
    expect run_command("in --hub DEL --save in/flights.csv")
      == CommandResult { exit_code: 3, stdout, stderr }
    expect scenarios.read_file("in/flights.csv") == flights
    expect run_command("in --hub DEL") == CommandResult { stdout }

    write_file("in/flights.csv", flights.replace("T1,15,0", "T1,5,0"))
    expect run_command("in --hub DEL --save in/flights.csv").exit_code == 0
  })
}

test "nor is it if a sequence would stretch to 24 hours" with scenarios {
  sample = Sample {
    flights: Sample {}.flights + "\nF3,DEL,BLR,05:55,08:00,90,T1,0,0",
    aircraft: "A,30,F1 F3,\nB,30,F2,",
  }

  stderr = open_end("A", "BOM", "BLR")
    + open_end("B", "DEL", "SXR")
    + misread_refusal(["F1 and F3"], "F3 always leaves less than 24 hours after F1")
  with_tool(sample, () => {
    stdout = run_command("in --hub DEL").stdout
    expect run_command("in --hub DEL --save next.csv")
      == CommandResult { exit_code: 3, stdout, stderr }
    expect scenarios.read_file("next.csv") is none
  })
}

test "a move across midnight is saved if every turn would be read rightly" with scenarios {
  sample = Sample {
    flights: """
      HT1,BOM,DEL,00:05,02:15,60,T1,15,0
      HT2,DEL,BOM,10:00,12:10,60,T1,0,0
      HT5,DEL,SXR,02:50,04:20,60,T1,0,0
      HT6,SXR,DEL,05:00,06:30,60,T1,0,0
      """,
    aircraft: "VT1,35,HT1 HT2,\nVT2,35,HT5 HT6,",
    demand: "BOM,SXR,30",
  }

  with_tool(sample, () => {
    stdout = run_command("in --hub DEL").stdout
    expect stdout.ends_with(totals("1 of 4", "0 -> 30 (+30)"))
    expect run_command("in --hub DEL --save in/flights.csv") == CommandResult { stdout }
    expect scenarios.read_file("in/flights.csv")
      == sample.files().flights.replace("00:05,02:15,60,T1,15,0", "23:55,02:05,60,T1,5,10")
  })
}

test "nothing is saved if the plan can't be printed" with scenarios {
  with_tool(one_move(), () => {
    process = start_command("in --hub DEL --save in/flights.csv")
    process.close_output()
    expect process.wait_for_exit(1m) == 141
    expect scenarios.read_file("in/flights.csv") == one_move().files().flights
  })
}

test "whatever fails, the file is the old one or the new one" with scenarios {
  with_tool(one_move(), () => check_all_or_nothing("in --hub DEL --save in/flights.csv"))
}

test "two runs that save one file act as if one ran after the other" with scenarios {
  with_tool(one_move(), () => {
    check_concurrent("in --hub DEL --save saved.csv", "in --hub DEL --step 10 --save saved.csv")
  })
}

test "a run that a disk fault fails leaves the file as it was" with scenarios {
  (file, fault) = (each("in/flights.csv", "in/new.csv"), each(0..12))
  with_tool(one_move(), () => {
    before = scenarios.read_file(file)
    main_host().edit_disk(disk => { disk.failing_changes = [fault] })
    result = run_command("in --hub DEL --save {file}")
    if result.exit_code == 0 {
      expect scenarios.read_file(file) == one_move_saved()
    } else {
      expect result.exit_code == 3 and result.stderr.contains(file)
      expect scenarios.read_file(file) == before
    }

    expect result.stdout == one_move_report
  })
}

test "a disk that fails too often to put the file back is reported" with scenarios {
  reason = "\"in/flights.csv\": the system reported an error"
  stderr = "hubtime: the file may have been replaced, and can't be put back: {reason}\n"
    + "hubtime: the schedule wasn't saved: {reason}\n"
  with_tool(one_move(), () => {
    // The first sync is of the new contents, and the second is of the folder, after the rename.
    main_host().edit_disk(disk => { disk.syncs_before_failure = 1 })
    expect run_command("in --hub DEL --save in/flights.csv")
      == CommandResult { exit_code: 3, stdout: one_move_report, stderr }
    expect scenarios.read_file("in/flights.csv") == one_move_saved()
  })
}
