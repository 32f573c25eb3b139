// Plans within --max-moved and --min-gain.
import server/scenarios
import ../samples { Sample }
import ./airlines { three_gains, two_feeders }
import ./printouts { Printout }
import ./tool { expect_printout }

test "a weak move is left out, and one that gains just enough is made" with scenarios {
  printout = Printout {
    schedule: """
      HT1     GOI   BOM  04:05    05:15      -10
      HT2     BOM   DEL  05:50    08:00      -10
      HT3     DEL   SXR  08:45    10:15    fixed
      HT4     BLR   DEL  10:20    13:00    fixed
      HT5     DEL   ATQ  13:45    14:55       +5
      HT6     MAA   DEL  15:15    18:00        0
      HT7     DEL   IXC  18:30    19:30    fixed
      """,
    gains: """
      BOM   SXR       0 -> 1     0 -> 60      60
      BLR   ATQ       0 -> 1     0 -> 40      40
      """,
    moved: "3 of 7",
    passengers: "0 -> 100 (+100)",
  }

  expect_printout(three_gains(), printout, "--min-gain 30")
}

test "nothing moves if no move gains enough" with scenarios {
  printout = Printout {
    schedule: """
      HT1     BOM   DEL  21:55    00:05        0
      HT2     BOM   DEL  21:50    00:00        0
      HT3     DEL   SXR  00:40    02:10    fixed
      """,
    stages: "",
    moved: "0 of 3",
    passengers: "0 -> 0 (0)",
  }

  expect_printout(two_feeders(), printout, "--min-gain 41 --stages")
}

test "the best plan within a cap can use other flights" with scenarios {
  printout = Printout {
    schedule: """
      HT1     GOI   BOM  04:05    05:15      -10
      HT2     BOM   DEL  05:50    08:00      -10
      HT3     DEL   SXR  08:45    10:15    fixed
      HT4     BLR   DEL  10:20    13:00    fixed
      HT5     DEL   ATQ  13:40    14:50        0
      HT6     MAA   DEL  15:15    18:00        0
      HT7     DEL   IXC  18:30    19:30    fixed
      """,
    gains: "BOM   SXR       0 -> 1     0 -> 60      60",
    stages: """
      Stage 1: passengers 0 -> 60 (+60), flights moved 0 -> 2
        Moves: HT1 -10, HT2 -10
        Gain a connection: BOM to SXR
        Lose a connection: None
      """,
    moved: "2 of 7",
    passengers: "0 -> 60 (+60)",
  }

  expect_printout(three_gains(), printout, "--max-moved 2 --stages")
}

test "the best plan within a cap can use another shift" with scenarios {
  sample = Sample {
    flights: """
      HT1,BLR,DEL,05:10,07:50,60,T1,0,10
      HT2,BOM,DEL,05:50,08:00,60,T1,10,0
      HT3,DEL,SXR,08:35,10:05,60,T1,0,0
      HT4,MAA,DEL,10:15,13:00,60,T1,0,0
      HT5,AMD,DEL,11:45,13:20,60,T1,10,0
      HT6,DEL,ATQ,13:40,14:50,60,T1,0,15
      """,
    aircraft: "VT1,35,HT1,\nVT2,35,HT2,\nVT3,35,HT3,\nVT4,35,HT4,\nVT5,35,HT5,\nVT6,35,HT6,",
    runways: "DEL,arrivals,00:00,24:00,10,1",
    demand: "BOM,SXR,60\nAMD,ATQ,25\nMAA,ATQ,20",
  }

  printout = Printout {
    schedule: """
      HT1     BLR   DEL  05:10    07:50        0
      HT2     BOM   DEL  05:50    08:00        0
      HT3     DEL   SXR  08:35    10:05    fixed
      HT4     MAA   DEL  10:15    13:00    fixed
      HT5     AMD   DEL  11:45    13:20        0
      HT6     DEL   ATQ  13:45    14:55       +5
      """,
    gains: "MAA   ATQ       0 -> 1     0 -> 20      20",
    stages: """
      Stage 1: passengers 0 -> 20 (+20), flights moved 0 -> 1
        Moves: HT6 +5
        Gain a connection: MAA to ATQ
        Lose a connection: None
      """,
    moved: "1 of 6",
    passengers: "0 -> 20 (+20)",
  }

  expect_printout(sample, printout, "--max-moved 1 --stages")
}
