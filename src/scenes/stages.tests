// What --stages prints.
import server/scenarios { CommandResult, run_command }
import ../samples { Sample }
import ./airlines { three_gains, two_feeders }
import ./printouts { Printout }
import ./tool { expect_printout, with_tool }

test "the stage that gains the most for each flight comes first" with scenarios {
  printout = Printout {
    schedule: """
      HT1     GOI   BOM  04:05    05:15      -10
      HT2     BOM   DEL  05:50    08:00      -10
      HT3     DEL   SXR  08:45    10:15    fixed
      HT4     BLR   DEL  10:20    13:00    fixed
      HT5     DEL   ATQ  13:45    14:55       +5
      HT6     MAA   DEL  15:00    17:45      -15
      HT7     DEL   IXC  18:30    19:30    fixed
      """,
    gains: """
      BOM   SXR       0 -> 1     0 -> 60      60
      BLR   ATQ       0 -> 1     0 -> 40      40
      MAA   IXC       0 -> 1     0 -> 10      10
      """,
    stages: """
      Stage 1: passengers 0 -> 40 (+40), flights moved 0 -> 1
        Moves: HT5 +5
        Gain a connection: BLR to ATQ
        Lose a connection: None
      Stage 2: passengers 40 -> 100 (+60), flights moved 1 -> 3
        Moves: HT1 -10, HT2 -10
        Gain a connection: BOM to SXR
        Lose a connection: None
      Stage 3: passengers 100 -> 110 (+10), flights moved 3 -> 4
        Moves: HT6 -15
        Gain a connection: MAA to IXC
        Lose a connection: None
      """,
    moved: "4 of 7",
    passengers: "0 -> 110 (+110)",
  }

  expect_printout(three_gains(), printout, "--stages")
}

test "a trade is one stage, and a stage can lose a connection" with scenarios {
  sample = Sample {
    flights: """
      HT1,BLR,DEL,05:10,07:50,60,T1,0,10
      HT2,BOM,DEL,05:50,08:00,60,T1,10,0
      HT3,DEL,SXR,08:35,10:05,60,T1,0,0
      HT4,MAA,DEL,10:20,13:05,60,T1,0,0
      HT5,AMD,DEL,09:10,10:45,60,T1,0,0
      HT6,DEL,ATQ,13:45,14:55,60,T1,0,10
      """,
    aircraft: "VT1,35,HT1,\nVT2,35,HT2,\nVT3,35,HT3,\nVT4,35,HT4,\nVT5,35,HT5,\nVT6,35,HT6,",
    runways: "DEL,arrivals,00:00,24:00,10,1",
    demand: "BOM,SXR,60\nAMD,ATQ,8\nMAA,ATQ,28",
  }

  printout = Printout {
    schedule: """
      HT1     BLR   DEL  05:20    08:00      +10
      HT2     BOM   DEL  05:40    07:50      -10
      HT3     DEL   SXR  08:35    10:05    fixed
      HT4     MAA   DEL  10:20    13:05    fixed
      HT5     AMD   DEL  09:10    10:45    fixed
      HT6     DEL   ATQ  13:50    15:00       +5
      """,
    gains: """
      BOM   SXR       0 -> 1     0 -> 60      60
      MAA   ATQ       0 -> 1     0 -> 28      28
      """,
    losses: "AMD   ATQ       1 -> 0      8 -> 0       8",
    stages: """
      Stage 1: passengers 8 -> 68 (+60), flights moved 0 -> 2
        Moves: HT1 +10, HT2 -10
        Gain a connection: BOM to SXR
        Lose a connection: None
      Stage 2: passengers 68 -> 88 (+20), flights moved 2 -> 3
        Moves: HT6 +5
        Gain a connection: MAA to ATQ
        Lose a connection: AMD to ATQ
      """,
    moved: "3 of 6",
    passengers: "8 -> 88 (+80)",
  }

  expect_printout(sample, printout, "--stages")
}

test "a tie goes to the flight that's listed first, and the next gain is counted afresh"
    with scenarios {
  printout = Printout {
    schedule: """
      HT1     BOM   DEL  21:45    23:55      -10
      HT2     BOM   DEL  21:45    23:55       -5
      HT3     DEL   SXR  00:40    02:10    fixed
      """,
    gains: "BOM   SXR       0 -> 2     0 -> 50      50",
    stages: """
      Stage 1: passengers 0 -> 40 (+40), flights moved 0 -> 1
        Moves: HT1 -10
        Gain a connection: BOM to SXR
        Lose a connection: None
      Stage 2: passengers 40 -> 50 (+10), flights moved 1 -> 2
        Moves: HT2 -5
        Gain a connection: BOM to SXR
        Lose a connection: None
      """,
    moved: "2 of 3",
    passengers: "0 -> 50 (+50)",
  }

  expect_printout(two_feeders(), printout, "--stages")
}

test "the stages come after the connections, and change nothing else" with scenarios {
  (demand, lines) = each(
    ("BOM,SXR,0", "None\n"),
    (
      "BOM,SXR,60",
      "Stage 1: passengers 0 -> 60 (+60), flights moved 0 -> 1\n  Moves: F1 -5\n"
        + "  Gain a connection: BOM to SXR\n  Lose a connection: None\n",
    ),
  )
  with_tool(Sample { demand }, () => {
    plain = run_command("in --hub DEL --connections")
    stdout = plain.stdout.replace("\nFlights moved", "\nStages\n{lines}\nFlights moved")
    expect run_command("in --hub DEL --connections --stages") == CommandResult { ..plain, stdout }
  })
}
