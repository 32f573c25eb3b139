// What --save writes, and how the next round reads it.
import server/scenarios { CommandResult, main_host, run_command, write_file }
import ../samples { Sample }
import ./airlines { nearly_a_whole_day, three_gains, with_more_cities }
import ./printouts { Printout, open_end, totals }
import ./tool { with_tool, write_all_but_flights }

// HT1 has to leave before midnight to connect with HT5.
fn just_after_midnight() -> Sample {
  Sample {
    flights: """
      HT1,BOM,DEL,00:05,02:15,60,T1,15,0
      HT2,DEL,BLR,10:00,12:45,60,T1,0,0
      HT3,BLR,DEL,06:00,08:45,60,T1,0,0
      HT4,DEL,BOM,20:00,22:10,60,T1,0,0
      HT5,DEL,SXR,02:50,04:20,60,T1,0,0
      HT6,SXR,DEL,05:00,06:30,60,T1,0,0
      """,
    aircraft: "VT1,35,HT1 HT2,VT2\nVT2,35,HT3 HT4,VT1\nVT3,35,HT5 HT6,",
    demand: "BOM,SXR,30",
  }
}

fn misread_refusal(turns: [Str], remedy: Str) -> Text {
  lines = turns.map(
    between => "hubtime: the saved times would have no dates, "
      + "so the next round would misread the turn between {between}\n"
  )
  lines.join("")
    + "hubtime: the schedule wasn't saved: to get a plan that saves, "
    + "lower `earlier` or `later` in flights.csv so that {remedy}, and run again\n"
}

test "a saved schedule starts the next round, and is saved even if nothing moves" with scenarios {
  sample = Sample {
    flights: """
      HT1,BOM,DEL,06:00,08:10,60,T1,10,10
      HT2,DEL,SXR,08:50,10:20,60,T1,0,0
      HT3,SXR,DEL,19:40,21:10,60,T1,0,0
      HT4,DEL,BOM,21:45,23:55,60,T1,5,15
      """,
    aircraft: "VT1,35,HT1 HT4,\nVT2,35,HT2 HT3,",
    cities: "DEL,28.57,77.1\nBOM,19.09,72.87\nSXR,33.99,74.77",
    demand: "BOM,SXR,30\nSXR,BOM,20",
  }

  first = Printout {
    schedule: """
      HT1     BOM   DEL  05:55    08:05       -5
      HT2     DEL   SXR  08:50    10:20    fixed
      HT3     SXR   DEL  19:40    21:10    fixed
      HT4     DEL   BOM  21:55    00:05      +10
      """,
    gains: """
      BOM   SXR       0 -> 1     0 -> 30      30
      SXR   BOM       0 -> 1     0 -> 20      20
      """,
    moved: "2 of 4",
    passengers: "0 -> 50 (+50)",
  }.text()

  saved = """
    flight,from,to,departs,arrives,seats,terminal,earlier,later
    HT1,BOM,DEL,05:55,08:05,60,T1,5,15
    HT2,DEL,SXR,08:50,10:20,60,T1,0,0
    HT3,SXR,DEL,19:40,21:10,60,T1,0,0
    HT4,DEL,BOM,21:55,00:05,60,T1,15,5
    """
  second = Printout {
    schedule: """
      HT1     BOM   DEL  05:55    08:05        0
      HT2     DEL   SXR  08:50    10:20    fixed
      HT3     SXR   DEL  19:40    21:10    fixed
      HT4     DEL   BOM  21:55    00:05        0
      """,
    moved: "0 of 4",
    passengers: "50 -> 50 (0)",
  }.text()

  with_tool(sample, () => {
    write_all_but_flights("next", sample)
    write_all_but_flights("summer", Sample { ..sample, demand: "BOM,SXR,45\nSXR,BOM,25" })
    expect run_command("in --hub DEL --save next/flights.csv") == CommandResult { stdout: first }
    expect scenarios.read_file("next/flights.csv") == saved
    expect run_command("next --hub DEL --save summer/flights.csv")
      == CommandResult { stdout: second }
    expect scenarios.read_file("summer/flights.csv") == saved
    expect run_command("summer --hub DEL")
      == CommandResult { stdout: second.replace("50 -> 50", "70 -> 70") }
  })
}

test "the flights.csv that was read can be replaced, and keeps the planners' columns"
    with scenarios {
  flights = """
    flight,remark,arrives,departs,from,to,terminal,later,earlier,seats,type
    HT1,"Crew base, Chennai",05:15,04:15,MAA,BLR,,5,15,60,A320
    HT2,"The \"\"early bird\"\"",08:35,05:50,BLR,DEL,T1,5,15,60,A320
    HT3,,15:50,13:00,DEL,MAA,T1,10,5,60,A320
    HT4,Slot held,10:20,09:10,DEL,ATQ,T1,0,0,60,A320
    HT5,,12:20,11:10,ATQ,DEL,T1,0,0,60,A320

    """
  sample = Sample {
    aircraft: "VT1,35,HT1 HT2 HT3,\nVT2,35,HT4 HT5,",
    cities: "DEL,28.57,77.1\nBLR,13.2,77.71\nMAA,12.99,80.17\nATQ,31.71,74.8",
    demand: "BLR,ATQ,40\nATQ,MAA,15",
  }

  first = Printout {
    schedule: """
      HT1     MAA   BLR  04:05    05:05      -10
      HT2     BLR   DEL  05:40    08:25      -10
      HT3     DEL   MAA  13:00    15:50        0
      HT4     DEL   ATQ  09:10    10:20    fixed
      HT5     ATQ   DEL  11:10    12:20    fixed
      """,
    gains: "BLR   ATQ       0 -> 1     0 -> 40      40",
    moved: "2 of 5",
    passengers: "0 -> 40 (+40)",
  }.text()

  second = Printout {
    schedule: """
      HT1     MAA   BLR  04:05    05:05        0
      HT2     BLR   DEL  05:40    08:25        0
      HT3     DEL   MAA  13:05    15:55       +5
      HT4     DEL   ATQ  09:10    10:20    fixed
      HT5     ATQ   DEL  11:10    12:20    fixed
      """,
    gains: "ATQ   MAA       0 -> 1     0 -> 15      15",
    stages: """
      Stage 1: passengers 40 -> 55 (+15), flights moved 0 -> 1
        Moves: HT3 +5
        Gain a connection: ATQ to MAA
        Lose a connection: None
      """,
    moved: "1 of 5",
    passengers: "40 -> 55 (+15)",
  }.text()

  saved = flights
    .replace("05:15,04:15,MAA,BLR,,5,15", "05:05,04:05,MAA,BLR,,15,5")
    .replace("08:35,05:50,BLR,DEL,T1,5,15", "08:25,05:40,BLR,DEL,T1,15,5")
  with_tool(sample, () => {
    write_file("in/flights.csv", flights)
    expect run_command("in --hub DEL --max-moved 2 --save in/flights.csv")
      == CommandResult { stdout: first }
    expect scenarios.read_file("in/flights.csv") == saved
    expect run_command("in --hub DEL --stages") == CommandResult { stdout: second }
  })
}

test "saving changes nothing that's printed, and no other file" with scenarios {
  options = each("", "--stages --connections", "--max-moved 1", "--min-gain 20 --step 15")
  with_tool(with_more_cities(three_gains()), () => {
    before = main_host().edit_disk(disk => copy disk.files)
    plain = run_command("in --hub DEL {options}")
    expect plain.exit_code == 0 and main_host().edit_disk(disk => disk.files == before)
    expect run_command("in --hub DEL {options} --save saved.csv") == plain
    scenarios.remove_file("saved.csv")
    expect main_host().edit_disk(disk => disk.files == before)
  })
}

test "with stages, the whole plan is saved" with scenarios {
  with_tool(with_more_cities(three_gains()), () => {
    expect run_command("in --hub DEL --save plain.csv").exit_code == 0
    expect run_command("in --hub DEL --save staged.csv --stages").stdout.contains("Stage 2")
    expect scenarios.read_file("staged.csv") == scenarios.read_file("plain.csv")
  })
}

// F1 has to move by 20 minutes to connect with F3, but may only move by 15.
test "a flight doesn't drift past its limit in a later round" with scenarios {
  sample = Sample {
    flights: Sample {}.flights + "\nF3,DEL,IXC,08:25,09:30,80,T1,0,0",
    aircraft: "A,30,F1,\nB,30,F2,\nC,30,F3,",
    demand: "BOM,SXR,60\nBOM,IXC,20",
  }

  with_tool(sample, () => {
    for shift in ["-5", " 0"] {
      result = run_command("in --hub DEL --save in/flights.csv")
      expect result.stdout.contains("F1      BOM   DEL  05:55    07:55       {shift}\n")
    }
  })
}

test "a schedule isn't saved if the next round would misread a turn" with scenarios {
  stdout = Printout {
    schedule: """
      HT1     BOM   DEL  23:55    02:05      -10
      HT2     DEL   BLR  10:00    12:45    fixed
      HT3     BLR   DEL  06:00    08:45    fixed
      HT4     DEL   BOM  20:00    22:10    fixed
      HT5     DEL   SXR  02:50    04:20    fixed
      HT6     SXR   DEL  05:00    06:30    fixed
      """,
    gains: "BOM   SXR       0 -> 1     0 -> 30      30",
    moved: "1 of 6",
    passengers: "0 -> 30 (+30)",
  }.text()

  stderr = misread_refusal(["HT2 and HT3", "HT4 and HT1"], "HT1 can't cross midnight")
  flights = just_after_midnight().files().flights
  with_tool(just_after_midnight(), () => {
    expect run_command("in --hub DEL --save in/flights.csv")
      == CommandResult { exit_code: 3, stdout, stderr }
    expect scenarios.read_file("in/flights.csv") == flights
    expect run_command("in --hub DEL") == CommandResult { stdout }

    write_file("in/flights.csv", flights.replace("T1,15,0", "T1,5,0"))
    expect run_command("in --hub DEL --save in/flights.csv").exit_code == 0
  })
}

test "nor is it if a sequence would stretch to 24 hours" with scenarios {
  sample = Sample {
    flights: Sample {}.flights + "\nF3,DEL,BLR,05:55,08:00,90,T1,0,0",
    aircraft: "A,30,F1 F3,\nB,30,F2,",
  }

  stderr = open_end("A", "BOM", "BLR")
    + open_end("B", "DEL", "SXR")
    + misread_refusal(["F1 and F3"], "F3 always leaves less than 24 hours after F1")
  with_tool(sample, () => {
    stdout = run_command("in --hub DEL").stdout
    expect run_command("in --hub DEL --save next.csv")
      == CommandResult { exit_code: 3, stdout, stderr }
    expect scenarios.read_file("next.csv") is none
  })
}

test "a sequence that would stretch leaves the flights.csv that was read as it was" with scenarios {
  stdout = Printout {
    schedule: """
      HT1     BOM   DEL  05:55    08:05       -5
      HT2     DEL   SXR  08:50    10:20    fixed
      HT3     DEL   BLR  05:55    08:40    fixed
      """,
    gains: "BOM   SXR       0 -> 1     0 -> 30      30",
    moved: "1 of 3",
    passengers: "0 -> 30 (+30)",
  }.text()

  stderr = open_end("VT1", "BOM", "BLR")
    + open_end("VT2", "DEL", "SXR")
    + misread_refusal(["HT1 and HT3"], "HT3 always leaves less than 24 hours after HT1")
  with_tool(nearly_a_whole_day(), () => {
    expect run_command("in --hub DEL --save in/flights.csv")
      == CommandResult { exit_code: 3, stdout, stderr }
    expect scenarios.read_file("in/flights.csv") == nearly_a_whole_day().files().flights
  })
}

test "a move across midnight is saved if every turn would be read rightly" with scenarios {
  sample = Sample {
    flights: """
      HT1,BOM,DEL,00:05,02:15,60,T1,15,0
      HT2,DEL,BOM,10:00,12:10,60,T1,0,0
      HT5,DEL,SXR,02:50,04:20,60,T1,0,0
      HT6,SXR,DEL,05:00,06:30,60,T1,0,0
      """,
    aircraft: "VT1,35,HT1 HT2,\nVT2,35,HT5 HT6,",
    demand: "BOM,SXR,30",
  }

  with_tool(sample, () => {
    stdout = run_command("in --hub DEL").stdout
    expect stdout.ends_with(totals("1 of 4", "0 -> 30 (+30)"))
    expect run_command("in --hub DEL --save in/flights.csv") == CommandResult { stdout }
    expect scenarios.read_file("in/flights.csv")
      == sample.files().flights.replace("00:05,02:15,60,T1,15,0", "23:55,02:05,60,T1,5,10")
  })
}
