// These tests run the real main on a simulated machine.
import server/scenarios { CommandResult, run_command, start_command, write_file }

const flights = """
  flight,from,to,departs,arrives,seats,terminal,earlier,later
  F1,BOM,DEL,06:00,08:00,90,T1,15,15
  F2,DEL,SXR,08:40,10:00,80,T1,0,0
  """

fn with_tool(scene: fn()) {
  scenarios.run(main, autostart: false, files: [("in/flights.csv", flights)], scene)
}

test "prints the schedule" with scenarios {
  stdout = """
    Flight  From  To   Departs  Arrives
    F1      BOM   DEL  06:00    08:00
    F2      DEL   SXR  08:40    10:00

    """
  with_tool(() => { expect run_command("in") == CommandResult { stdout } })
}

test "a mistake in a file exits with 1" with scenarios {
  with_tool(() => {
    write_file("in/flights.csv", flights.replace("F2", "F1"))
    stderr = "hubtime: flights.csv, line 3: flight F1 is listed twice\n"
    expect run_command("in") == CommandResult { exit_code: 1, stderr }
  })
}

test "a missing file exits with 2" with scenarios {
  with_tool(() => {
    stderr = "hubtime: \"nowhere/flights.csv\": no such file or folder\n"
    expect run_command("nowhere") == CommandResult { exit_code: 2, stderr }
  })
}

test "a reader that goes away ends the tool with 141" with scenarios {
  with_tool(() => {
    process = start_command("in")
    process.close_output()
    expect process.wait_for_exit(1m) == 141
  })
}
