// Which flights the command moves, drags and trades.
import server/scenarios
import ../samples { Sample }
import ./printouts { Printout }
import ./tool { expect_printout }

// F0's passengers miss F1 by five minutes. They only add to the total if F2's then take their
// seats.
fn crowded_feeders() -> Sample {
  Sample {
    flights: """
      F0,BOM,DEL,06:00,08:00,70,T1,0,0
      F1,DEL,IXL,08:40,10:40,30,T1,10,10
      F2,BLR,DEL,05:00,07:00,80,T1,0,0
      F3,DEL,SXR,09:00,11:00,50,T1,0,0
      F4,DEL,ATQ,09:00,11:00,60,T1,0,0
      F5,DEL,ATQ,09:00,11:00,70,T1,0,0
      """,
    aircraft: List.filled_by(6, i => "VT{i + 1},35,F{i},").join("\n"),
    cities: Sample {}.cities + "\nIXL,34.14,77.55",
    demand: "BOM,SXR,50\nBOM,ATQ,40\nBOM,IXL,30\nBLR,SXR,60\nBLR,ATQ,40",
  }
}

test "two arrivals trade slots on a full runway" with scenarios {
  sample = Sample {
    flights: """
      HT1,BLR,DEL,05:05,07:50,60,T1,0,10
      HT2,BOM,DEL,05:50,08:00,60,T1,10,0
      HT3,DEL,SXR,08:35,10:05,60,T1,0,0
      """,
    aircraft: "VT1,35,HT1,\nVT2,35,HT2,\nVT3,35,HT3,",
    runways: "DEL,arrivals,00:00,24:00,10,1",
    demand: "BOM,SXR,60",
  }

  expect_printout(sample, Printout {
    schedule: """
      HT1     BLR   DEL  05:15    08:00      +10
      HT2     BOM   DEL  05:40    07:50      -10
      HT3     DEL   SXR  08:35    10:05    fixed
      """,
    gains: "BOM   SXR       0 -> 1     0 -> 60      60",
    moved: "2 of 3",
    passengers: "0 -> 60 (+60)",
  })
}

test "a flight gives up its slot, and the other drags its aircraft's next flight" with scenarios {
  sample = Sample {
    flights: """
      HT1,BOM,DEL,06:10,08:20,60,T1,0,0
      HT2,DEL,BOM,18:00,20:10,60,T1,0,0
      HT3,DEL,SXR,09:00,10:30,60,T1,0,10
      HT4,SXR,DEL,11:10,12:40,60,T1,0,10
      HT5,JAI,DEL,07:25,08:25,60,T1,10,0
      HT6,DEL,JAI,09:10,10:10,60,T1,10,0
      """,
    aircraft: "VT1,35,HT1 HT2,\nVT2,35,HT3 HT4,\nVT3,35,HT5 HT6,",
    runways: "DEL,departures,00:00,24:00,10,1",
    demand: "BOM,SXR,45",
  }

  expect_printout(sample, Printout {
    schedule: """
      HT1     BOM   DEL  06:10    08:20    fixed
      HT2     DEL   BOM  18:00    20:10    fixed
      HT3     DEL   SXR  09:10    10:40      +10
      HT4     SXR   DEL  11:15    12:45       +5
      HT5     JAI   DEL  07:25    08:25        0
      HT6     DEL   JAI  09:00    10:00      -10
      """,
    gains: "BOM   SXR       0 -> 1     0 -> 45      45",
    moved: "3 of 6",
    passengers: "0 -> 45 (+45)",
  })
}

test "two flights trade slots away from the hub" with scenarios {
  sample = Sample {
    flights: """
      HT1,BOM,DEL,06:10,08:20,60,T1,10,0
      HT2,DEL,BOM,18:00,20:10,60,T1,0,0
      HT3,BOM,GOI,06:00,07:10,60,,0,10
      HT4,GOI,BOM,07:45,08:55,60,,0,15
      HT5,DEL,SXR,09:00,10:30,60,T1,0,0
      HT6,SXR,DEL,11:10,12:40,60,T1,0,0
      """,
    aircraft: "VT1,35,HT1 HT2,\nVT2,35,HT3 HT4,\nVT3,35,HT5 HT6,",
    runways: "BOM,departures,00:00,24:00,10,1",
    demand: "BOM,SXR,45",
  }

  expect_printout(sample, Printout {
    schedule: """
      HT1     BOM   DEL  06:00    08:10      -10
      HT2     DEL   BOM  18:00    20:10    fixed
      HT3     BOM   GOI  06:10    07:20      +10
      HT4     GOI   BOM  07:55    09:05      +10
      HT5     DEL   SXR  09:00    10:30    fixed
      HT6     SXR   DEL  11:10    12:40    fixed
      """,
    gains: "BOM   SXR       0 -> 1     0 -> 45      45",
    moved: "3 of 6",
    passengers: "0 -> 45 (+45)",
  })
}

test "a trade that would drag a fixed flight isn't made" with scenarios {
  sample = Sample {
    flights: """
      HT1,BOM,DEL,06:10,08:20,60,T1,10,0
      HT2,DEL,BOM,18:00,20:10,60,T1,0,0
      HT3,BOM,GOI,06:00,07:10,60,,0,10
      HT4,GOI,BOM,07:45,08:55,60,,0,0
      HT5,DEL,SXR,09:00,10:30,60,T1,0,0
      HT6,SXR,DEL,11:10,12:40,60,T1,0,0
      """,
    aircraft: "VT1,35,HT1 HT2,\nVT2,35,HT3 HT4,\nVT3,35,HT5 HT6,",
    runways: "BOM,departures,00:00,24:00,10,1",
    demand: "BOM,SXR,45",
  }

  expect_printout(sample, Printout {
    schedule: """
      HT1     BOM   DEL  06:10    08:20        0
      HT2     DEL   BOM  18:00    20:10    fixed
      HT3     BOM   GOI  06:00    07:10        0
      HT4     GOI   BOM  07:45    08:55    fixed
      HT5     DEL   SXR  09:00    10:30    fixed
      HT6     SXR   DEL  11:10    12:40    fixed
      """,
    moved: "0 of 6",
    passengers: "0 -> 0 (0)",
  })
}

test "an arrival trades with a departure across midnight" with scenarios {
  sample = Sample {
    flights: """
      HT1,DEL,SXR,18:00,19:30,60,T1,0,0
      HT2,SXR,DEL,22:35,00:05,60,T1,10,0
      HT3,BLR,DEL,19:00,21:45,60,T1,0,0
      HT4,DEL,BLR,23:55,02:40,60,T1,0,10
      HT5,DEL,BOM,00:40,02:50,60,T1,0,0
      HT6,BOM,DEL,10:00,12:10,60,T1,0,0
      """,
    aircraft: "VT1,35,HT1 HT2,\nVT2,35,HT3 HT4,\nVT3,35,HT5 HT6,",
    runways: "DEL,both,00:00,24:00,10,1",
    demand: "SXR,BOM,30",
  }

  expect_printout(sample, Printout {
    schedule: """
      HT1     DEL   SXR  18:00    19:30    fixed
      HT2     SXR   DEL  22:25    23:55      -10
      HT3     BLR   DEL  19:00    21:45    fixed
      HT4     DEL   BLR  00:05    02:50      +10
      HT5     DEL   BOM  00:40    02:50    fixed
      HT6     BOM   DEL  10:00    12:10    fixed
      """,
    gains: "SXR   BOM       0 -> 1     0 -> 30      30",
    moved: "2 of 6",
    passengers: "0 -> 30 (+30)",
  })
}

test "a move is made whose gain needs the seats to be shared anew" with scenarios {
  printout = Printout {
    schedule: """
      F0      BOM   DEL  06:00    08:00    fixed
      F1      DEL   IXL  08:45    10:45       +5
      F2      BLR   DEL  05:00    07:00    fixed
      F3      DEL   SXR  09:00    11:00    fixed
      F4      DEL   ATQ  09:00    11:00    fixed
      F5      DEL   ATQ  09:00    11:00    fixed
      """,
    gains: "BOM   IXL       0 -> 1     0 -> 20      30",
    moved: "1 of 6",
    passengers: "130 -> 150 (+20)",
  }

  expect_printout(crowded_feeders(), printout, each("", "--max-moved 1"))
}

test "each connection waits the minimum from its arrival's terminal to its departure's"
    with scenarios {
  sample = Sample {
    flights: """
      HT1,BOM,DEL,05:50,08:00,50,T1,15,0
      HT2,DEL,SXR,09:20,10:50,30,T2,0,0
      HT3,BLR,DEL,10:15,13:00,60,T2,0,0
      HT4,DEL,ATQ,14:10,15:20,60,T1,0,20
      """,
    aircraft: "VT1,35,HT1,\nVT2,35,HT2,\nVT3,35,HT3,\nVT4,35,HT4,",
    demand: "BOM,SXR,45\nBLR,ATQ,25",
  }

  printout = Printout {
    schedule: """
      HT1     BOM   DEL  05:40    07:50      -10
      HT2     DEL   SXR  09:20    10:50    fixed
      HT3     BLR   DEL  10:15    13:00    fixed
      HT4     DEL   ATQ  14:15    15:25       +5
      """,
    gains: """
      BOM   SXR       0 -> 1     0 -> 30      45
      BLR   ATQ       0 -> 1     0 -> 25      25
      """,
    connections: """
      BOM   SXR  HT1      HT2          90          30
      BLR   ATQ  HT3      HT4          75          25
      """,
    moved: "2 of 4",
    passengers: "0 -> 55 (+55)",
  }

  expect_printout(sample, printout, "--connections")
}

test "two flights close a wait that's too long, by whole steps" with scenarios {
  sample = Sample {
    flights: "HT1,BOM,DEL,05:50,08:00,60,T1,0,20\nHT2,DEL,SXR,10:20,11:50,60,T1,20,0",
    aircraft: "VT1,35,HT1,\nVT2,35,HT2,",
    demand: "BOM,SXR,40",
  }

  printout = Printout {
    schedule: """
      HT1     BOM   DEL  06:05    08:15      +15
      HT2     DEL   SXR  10:05    11:35      -15
      """,
    gains: "BOM   SXR       0 -> 1     0 -> 40      40",
    moved: "2 of 2",
    passengers: "0 -> 40 (+40)",
  }

  expect_printout(sample, printout, "--step 15 --max-wait 120")
}

// VT1 flies HT3 and HT4 on every other day, so HT4 can't leave early enough to connect with HT5.
test "a sequence is held to the turnaround of the slowest aircraft that flies it" with scenarios {
  sample = Sample {
    flights: """
      HT1,DEL,BOM,06:00,08:10,60,T1,0,0
      HT2,BOM,DEL,15:00,17:10,60,T1,0,0
      HT3,DEL,SXR,09:00,10:30,60,T1,0,0
      HT4,SXR,DEL,11:30,13:00,60,T1,25,0
      HT5,DEL,BLR,13:20,16:05,60,T1,0,0
      HT6,DEL,HYD,13:35,15:45,60,T1,0,0
      """,
    aircraft: "VT1,50,HT1 HT2,VT2\nVT2,35,HT3 HT4,VT1\nVT3,35,HT5,\nVT4,35,HT6,",
    demand: "SXR,BLR,30\nSXR,HYD,15",
  }

  expect_printout(sample, Printout {
    schedule: """
      HT1     DEL   BOM  06:00    08:10    fixed
      HT2     BOM   DEL  15:00    17:10    fixed
      HT3     DEL   SXR  09:00    10:30    fixed
      HT4     SXR   DEL  11:20    12:50      -10
      HT5     DEL   BLR  13:20    16:05    fixed
      HT6     DEL   HYD  13:35    15:45    fixed
      """,
    gains: "SXR   HYD       0 -> 1     0 -> 15      15",
    moved: "1 of 6",
    passengers: "0 -> 15 (+15)",
  })
}

test "three arrivals move round a ring of slots" with scenarios {
  sample = Sample {
    flights: """
      HT1,BLR,DEL,05:15,08:00,60,T1,0,10
      HT2,HYD,DEL,06:00,08:10,60,T1,0,10
      HT3,BOM,DEL,06:10,08:20,60,T1,20,0
      HT4,DEL,SXR,08:45,10:15,60,T1,0,0
      """,
    aircraft: "VT1,35,HT1,\nVT2,35,HT2,\nVT3,35,HT3,\nVT4,35,HT4,",
    runways: "DEL,arrivals,00:00,24:00,10,1",
    demand: "BOM,SXR,50",
  }

  printout = Printout {
    schedule: """
      HT1     BLR   DEL  05:25    08:10      +10
      HT2     HYD   DEL  06:10    08:20      +10
      HT3     BOM   DEL  05:50    08:00      -20
      HT4     DEL   SXR  08:45    10:15    fixed
      """,
    gains: "BOM   SXR       0 -> 1     0 -> 50      50",
    moved: "3 of 4",
    passengers: "0 -> 50 (+50)",
  }

  expect_printout(sample, printout, "--step 10")
}
