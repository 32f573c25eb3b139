// The command's output, options and exit codes. src/scenes/ has the rest of its tests.
import server/scenarios { CommandResult, run_command, start_command }
import ./samples { Sample }
import ./scenes/airlines { two_feeders }
import ./scenes/printouts { Printout, open_end }
import ./scenes/tool { with_tool }

test "prints the revised schedule, and the pairs that gain or lose" with scenarios {
  sample = Sample {
    flights: Sample {}.flights + "\nF3,DEL,IXC,11:00,12:00,80,T1,0,10",
    aircraft: "A,30,F1 F3,\nB,30,F2,",
    demand: "BOM,IXC,20\nBOM,SXR,100",
  }

  stdout = """
    Revised schedule
    Flight  From  To   Departs  Arrives  Shift
    F1      BOM   DEL  05:55    07:55       -5
    F2      DEL   SXR  08:40    10:00    fixed
    F3      DEL   IXC  11:00    12:00        0

    City pairs that gain a connection
    From  To   Connections  Passengers  Demand
    BOM   SXR       0 -> 1     0 -> 80     100

    City pairs that lose a connection
    From  To   Connections  Passengers  Demand
    BOM   IXC       1 -> 0     20 -> 0      20

    Other city pairs whose passengers change
    None

    Connections in the revised schedule
    From  To   Arrival  Departure  Wait  Passengers
    BOM   SXR  F1       F2           45          80

    Flights moved: 1 of 3
    Connecting passengers a day: 20 -> 80 (+60)

    """
  stderr = open_end("A", "BOM", "IXC") + open_end("B", "DEL", "SXR")
  with_tool(sample, () => {
    expect run_command("in --hub DEL --connections") == CommandResult { stdout, stderr }
  })
}

test "the options set the step, the longest wait and the detour" with scenarios {
  unchanged = Printout {
    schedule: """
      F1      BOM   DEL  06:00    08:00        0
      F2      DEL   SXR  08:40    10:00    fixed
      """,
    moved: "0 of 2",
    passengers: "0 -> 0 (0)",
  }

  with_tool(Sample {}, () => {
    expect run_command("in --hub DEL --step 15").stdout.contains("05:45    07:45      -15")
    for option in ["--step 20", "--max-wait 44", "--max-detour 6"] {
      expect run_command("in --hub DEL {option}").stdout == unchanged.text()
    }
  })
}

test "a wrong option exits with 2" with scenarios {
  with_tool(Sample {}, () => {
    for options in [
      "",
      "--hub DEL --step 0",
      "--hub DEL --max-wait 1440",
      "--hub DEL --max-detour -1",
    ] {
      result = run_command("in {options}")
      expect result.exit_code == 2 and result.stdout == ""
    }
  })
}

test "a negative or fractional cap or gain is a wrong option" with scenarios {
  (option, number) = (each("max-moved", "min-gain"), each("-1", "1.5"))
  with_tool(two_feeders(), () => {
    result = run_command("in --hub DEL --{option} {number}")
    expect result.exit_code == 2 and result.stdout == "" and result.stderr.contains(option)
  })
}

test "a reader that goes away ends the tool with 141" with scenarios {
  with_tool(Sample {}, () => {
    process = start_command("in --hub DEL")
    process.close_output()
    expect process.wait_for_exit(1m) == 141
  })
}
