// Runs the real main on a simulated machine.
import server/scenarios { run_command, write_file }
import ../main
import ../samples { Sample }
import ./airlines { with_more_cities }
import ./printouts { Printout }

// Runs a test's commands on a machine that has the sample's files in the folder `in`.
pub fn with_tool(sample: Sample, scene: fn()) {
  scenarios.run(main.main, autostart: false, () => {
    write_file("in/flights.csv", sample.files().flights)
    write_all_but_flights("in", sample)
    scene()
  })
}

pub fn write_all_but_flights(folder: Str, sample: Sample) {
  files = sample.files()
  write_file("{folder}/aircraft.csv", files.aircraft)
  write_file("{folder}/runways.csv", files.runways)
  write_file("{folder}/cities.csv", files.cities)
  write_file("{folder}/demand.csv", files.demand)
  write_file("{folder}/terminals.csv", files.terminals)
}

pub fn expect_printout(sample: Sample, printout: Printout, options: Str = "") {
  with_tool(with_more_cities(sample), () => {
    result = run_command("in --hub DEL {options}")
    expect result.exit_code == 0 and result.stdout == printout.text()
  })
}
