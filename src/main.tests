// These tests run the real main on a simulated machine.
import server/scenarios { CommandResult, run_command, start_command, write_file }
import ./samples { Sample }

// Runs a test's commands on a machine that has the sample's files in the folder `in`.
fn with_tool(sample: Sample, scene: fn()) {
  files = sample.files()
  scenarios.run(main, autostart: false, () => {
    write_file("in/flights.csv", files.flights)
    write_file("in/aircraft.csv", files.aircraft)
    write_file("in/runways.csv", files.runways)
    write_file("in/cities.csv", files.cities)
    write_file("in/demand.csv", files.demand)
    write_file("in/terminals.csv", files.terminals)
    scene()
  })
}

test "prints the revised schedule" with scenarios {
  stdout = """
    Flight  From  To   Departs  Arrives
    F1      BOM   DEL  05:55    07:55
    F2      DEL   SXR  08:40    10:00

    """
  with_tool(Sample {}, () => {
    expect run_command("in --hub DEL") == CommandResult { stdout }
  })
}

test "a mistake in a file exits with 1" with scenarios {
  with_tool(Sample { flights: Sample {}.flights.replace("F2", "F1") }, () => {
    stderr = "hubtime: flights.csv, line 3: flight F1 is listed twice\n"
    expect run_command("in --hub DEL") == CommandResult { exit_code: 1, stderr }
  })
}

test "a schedule that can't be flown exits with 1" with scenarios {
  stderr = """
    hubtime: aircraft A needs 45 minutes between F1 and F2
    hubtime: the supplied schedule breaks its own limits, so nothing was moved

    """
  with_tool(Sample { aircraft: "A,45,F1 F2," }, () => {
    expect run_command("in --hub DEL") == CommandResult { exit_code: 1, stderr }
  })
}

test "a missing file exits with 2" with scenarios {
  with_tool(Sample {}, () => {
    stderr = "hubtime: \"nowhere/flights.csv\": no such file or folder\n"
    expect run_command("nowhere --hub DEL") == CommandResult { exit_code: 2, stderr }
  })
}

test "a reader that goes away ends the tool with 141" with scenarios {
  with_tool(Sample {}, () => {
    process = start_command("in --hub DEL")
    process.close_output()
    expect process.wait_for_exit(1m) == 141
  })
}
