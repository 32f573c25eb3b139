// How the city pairs' changes are listed.
import server/scenarios
import ../samples { Sample }
import ./printouts { Printout }
import ./tool { expect_printout }

test "a pair that keeps its connection but loses its seats is listed" with scenarios {
  sample = Sample {
    flights: """
      HT1,BOM,DEL,05:50,08:00,80,T1,0,0
      HT2,BLR,DEL,05:35,08:20,80,T1,5,0
      HT3,DEL,SXR,09:00,10:30,80,T1,0,0
      HT4,DEL,ATQ,08:40,09:50,80,T1,0,5
      """,
    aircraft: "VT1,35,HT1,\nVT2,35,HT2,\nVT3,35,HT3,\nVT4,35,HT4,",
    demand: "BOM,SXR,80\nBOM,ATQ,80\nBLR,SXR,80",
  }

  expect_printout(sample, Printout {
    schedule: """
      HT1     BOM   DEL  05:50    08:00    fixed
      HT2     BLR   DEL  05:30    08:15       -5
      HT3     DEL   SXR  09:00    10:30    fixed
      HT4     DEL   ATQ  08:45    09:55       +5
      """,
    gains: """
      BOM   ATQ       0 -> 1     0 -> 80      80
      BLR   SXR       0 -> 1     0 -> 80      80
      """,
    others: "BOM   SXR       1 -> 1     80 -> 0      80",
    moved: "2 of 4",
    passengers: "80 -> 160 (+80)",
  })
}

test "a pair that trades one connection for a larger one is listed" with scenarios {
  sample = Sample {
    flights: """
      HT1,BOM,DEL,03:50,06:00,20,T1,0,0
      HT2,BOM,DEL,06:10,08:20,50,T1,0,0
      HT3,AMD,DEL,04:25,06:00,10,T1,0,0
      HT4,DEL,SXR,09:00,10:30,80,T1,0,5
      """,
    aircraft: "VT1,35,HT1,\nVT2,35,HT2,\nVT3,35,HT3,\nVT4,35,HT4,",
    demand: "AMD,SXR,8\nBOM,SXR,70",
  }

  expect_printout(sample, Printout {
    schedule: """
      HT1     BOM   DEL  03:50    06:00    fixed
      HT2     BOM   DEL  06:10    08:20    fixed
      HT3     AMD   DEL  04:25    06:00    fixed
      HT4     DEL   SXR  09:05    10:35       +5
      """,
    losses: "AMD   SXR       1 -> 0      8 -> 0       8",
    others: "BOM   SXR       1 -> 1    20 -> 50      70",
    moved: "1 of 4",
    passengers: "28 -> 50 (+22)",
  })
}

test "a new connection that needn't disturb the other pairs doesn't" with scenarios {
  sample = Sample {
    flights: """
      HT1,BOM,DEL,05:50,08:00,30,T1,0,0
      HT2,HYD,DEL,06:10,08:20,60,T1,5,0
      HT3,DEL,SXR,09:00,10:30,20,T1,0,0
      HT4,DEL,ATQ,09:00,10:10,30,T1,0,0
      """,
    aircraft: "VT1,35,HT1,\nVT2,35,HT2,\nVT3,35,HT3,\nVT4,35,HT4,",
    demand: "BOM,SXR,60\nHYD,ATQ,30\nBOM,ATQ,20",
  }

  expect_printout(sample, Printout {
    schedule: """
      HT1     BOM   DEL  05:50    08:00    fixed
      HT2     HYD   DEL  06:05    08:15       -5
      HT3     DEL   SXR  09:00    10:30    fixed
      HT4     DEL   ATQ  09:00    10:10    fixed
      """,
    gains: "HYD   ATQ       0 -> 1     0 -> 20      30",
    moved: "1 of 4",
    passengers: "30 -> 50 (+20)",
  })
}
