// The samples that more than one file of scenes uses.
import ../samples { Sample }

// Adds every city that the scenes name.
pub fn with_more_cities(sample: Sample) -> Sample {
  cities = sample.cities
    + "\nJAI,26.82,75.81\nGOI,15.38,73.83\nATQ,31.71,74.8\nAMD,23.08,72.63\nHYD,17.24,78.43"
    + "\nMAA,12.99,80.17"
  Sample { ..sample, cities }
}

// HT1 would connect with HT3 if it left during BOM's curfew.
pub fn before_the_curfew_ends() -> Sample {
  Sample {
    flights: """
      HT1,BOM,DEL,06:00,08:10,60,T1,15,0
      HT2,DEL,BOM,10:00,12:10,60,T1,0,0
      HT3,DEL,SXR,08:45,10:15,60,T1,0,0
      HT4,SXR,DEL,11:30,13:00,60,T1,0,0
      """,
    aircraft: "VT1,35,HT1 HT2,\nVT2,35,HT3 HT4,",
    demand: "BOM,SXR,30",
  }
}

// HT1 has to leave earlier to connect with HT2, and its aircraft flies HT3 just under a day later.
pub fn nearly_a_whole_day() -> Sample {
  Sample {
    flights: """
      HT1,BOM,DEL,06:00,08:10,60,T1,10,0
      HT2,DEL,SXR,08:50,10:20,60,T1,0,0
      HT3,DEL,BLR,05:55,08:40,60,T1,0,0
      """,
    aircraft: "VT1,35,HT1 HT3,\nVT2,35,HT2,",
    demand: "BOM,SXR,30",
  }
}

pub fn three_gains() -> Sample {
  Sample {
    flights: """
      HT1,GOI,BOM,04:15,05:25,60,,10,0
      HT2,BOM,DEL,06:00,08:10,60,T1,10,0
      HT3,DEL,SXR,08:45,10:15,60,T1,0,0
      HT4,BLR,DEL,10:20,13:00,60,T1,0,0
      HT5,DEL,ATQ,13:40,14:50,60,T1,0,15
      HT6,MAA,DEL,15:15,18:00,60,T1,15,0
      HT7,DEL,IXC,18:30,19:30,60,T1,0,0
      """,
    aircraft: "VT1,35,HT1 HT2,\nVT2,35,HT3,\nVT3,35,HT4,\nVT4,35,HT5,\nVT5,35,HT6,\nVT6,35,HT7,",
    demand: "BOM,SXR,60\nBLR,ATQ,40\nMAA,IXC,10",
  }
}

pub fn two_feeders() -> Sample {
  Sample {
    flights: """
      HT1,BOM,DEL,21:55,00:05,40,T1,10,0
      HT2,BOM,DEL,21:50,00:00,40,T1,10,0
      HT3,DEL,SXR,00:40,02:10,60,T1,0,0
      """,
    aircraft: "VT1,35,HT1,\nVT2,35,HT2,\nVT3,35,HT3,",
    demand: "BOM,SXR,50",
  }
}
