// A save that's refused or goes wrong leaves the file as it was.
import server/scenarios {
  CommandResult, check_all_or_nothing, check_concurrent, main_host, run_command, start_command,
  write_file,
}
import ../samples { Sample }
import ./airlines { before_the_curfew_ends }
import ./printouts { Printout, totals }
import ./tool { with_tool, write_all_but_flights }

fn one_move() -> Sample {
  Sample {
    flights: """
      HT1,BOM,DEL,06:00,08:10,60,T1,10,10
      HT2,DEL,SXR,08:50,10:20,60,T1,0,0
      HT3,SXR,DEL,11:00,12:30,60,T1,0,0
      HT4,DEL,BOM,13:30,15:40,60,T1,0,0
      """,
    aircraft: "VT1,35,HT1 HT4,\nVT2,35,HT2 HT3,",
    cities: "DEL,28.57,77.1\nBOM,19.09,72.87\nSXR,33.99,74.77",
    demand: "BOM,SXR,30",
  }
}

fn one_move_saved() -> Text {
  one_move().files().flights.replace("06:00,08:10,60,T1,10,10", "05:55,08:05,60,T1,5,15")
}

const one_move_report = Printout {
  schedule: """
    HT1     BOM   DEL  05:55    08:05       -5
    HT2     DEL   SXR  08:50    10:20    fixed
    HT3     SXR   DEL  11:00    12:30    fixed
    HT4     DEL   BOM  13:30    15:40    fixed
    """,
  gains: "BOM   SXR       0 -> 1     0 -> 30      30",
  moved: "1 of 4",
  passengers: "0 -> 30 (+30)",
}.text()

test "a schedule that's refused leaves the file as it was" with scenarios {
  flights =
    one_move().flights.replace("06:00,08:10", "06:30,08:40").replace("11:00,12:30", "10:40,12:10")
  with_tool(Sample { ..one_move(), flights }, () => {
    write_file("next/flights.csv", one_move().files().flights)
    write_all_but_flights("next", one_move())
    result = run_command("in --hub DEL --save next/flights.csv")
    expect result.exit_code == 1 and result.stdout == "" and result.stderr.contains("HT3")
    expect scenarios.read_file("next/flights.csv") == one_move().files().flights
    expect run_command("next --hub DEL") == CommandResult { stdout: one_move_report }
  })
}

test "a schedule that can't be saved is still printed, and no folder is made" with scenarios {
  stderr = "hubtime: the schedule wasn't saved: \"nowhere/flights.csv\": no such file or folder\n"
  with_tool(one_move(), () => {
    expect run_command("in --hub DEL --save nowhere/flights.csv")
      == CommandResult { exit_code: 3, stdout: one_move_report, stderr }
    expect not main_host().edit_disk(disk => disk.is_folder("nowhere"))
  })
}

test "the schedule isn't saved over another input" with scenarios {
  stderr = "hubtime: the schedule wasn't saved: in/./demand.csv is this run's demand.csv\n"
  with_tool(before_the_curfew_ends(), () => {
    stdout = run_command("in --hub DEL").stdout
    expect stdout.ends_with(totals("1 of 4", "0 -> 30 (+30)"))
    expect run_command("in --hub DEL --save in/./demand.csv")
      == CommandResult { exit_code: 3, stdout, stderr }
    expect scenarios.read_file("in/demand.csv") == before_the_curfew_ends().files().demand
  })
}

test "nothing is saved if the plan can't be printed" with scenarios {
  with_tool(one_move(), () => {
    process = start_command("in --hub DEL --save in/flights.csv")
    process.close_output()
    expect process.wait_for_exit(1m) == 141
    expect scenarios.read_file("in/flights.csv") == one_move().files().flights
  })
}

test "whatever fails, the file is the old one or the new one" with scenarios {
  with_tool(one_move(), () => check_all_or_nothing("in --hub DEL --save in/flights.csv"))
}

test "two runs that save one file act as if one ran after the other" with scenarios {
  with_tool(one_move(), () => {
    check_concurrent("in --hub DEL --save saved.csv", "in --hub DEL --step 10 --save saved.csv")
  })
}

test "a run that a disk fault fails leaves the file as it was" with scenarios {
  (file, fault) = (each("in/flights.csv", "in/new.csv"), each(0..12))
  with_tool(one_move(), () => {
    before = scenarios.read_file(file)
    main_host().edit_disk(disk => { disk.failing_changes = [fault] })
    result = run_command("in --hub DEL --save {file}")
    if result.exit_code == 0 {
      expect scenarios.read_file(file) == one_move_saved()
    } else {
      expect result.exit_code == 3 and result.stderr.contains(file)
      expect scenarios.read_file(file) == before
    }

    expect result.stdout == one_move_report
  })
}

test "a disk that fails too often to put the file back is reported" with scenarios {
  reason = "\"in/flights.csv\": the system reported an error"
  stderr = "hubtime: the file may have been replaced, and can't be put back: {reason}\n"
    + "hubtime: the schedule wasn't saved: {reason}\n"
  with_tool(one_move(), () => {
    // The first sync is of the new contents, and the second is of the folder, after the rename.
    main_host().edit_disk(disk => { disk.syncs_before_failure = 1 })
    expect run_command("in --hub DEL --save in/flights.csv")
      == CommandResult { exit_code: 3, stdout: one_move_report, stderr }
    expect scenarios.read_file("in/flights.csv") == one_move_saved()
  })
}
