// hubtime FOLDER --hub CODE
//
// Reads the planners' files from a folder, and prints the revised schedule and the city pairs that
// gain or lose a connection or passengers. It can also save that schedule for the next round.
import cli
import io
import system
import ./clock { Minutes }
import ./input
import ./network { FlightCount, Hub, Network, Passengers, Percent }
import ./next_round { revise_flights }
import ./plan { Unflyable, make_plan }
import ./report
import ./saving
import ./sheet { BadInput, Sheet }
import ./plan_in_stages { make_stages }
import ./terms { Terms }
import ./timetable { Step }

// Moves flights in small steps, so that more passengers can connect at a hub.
data Options {
  folder: cli.File,          // the folder that holds the planners' CSV files
  hub: Text,                 // the hub's code, as the files spell it
  step: Step = 5,            // flights move by whole multiples of this
  max_wait: Minutes = 180,   // the longest wait that counts as a connection
  max_detour: Percent = 50,  // how much longer than the direct distance a trip may be
  max_moved: FlightCount?,   // the most flights that may move
  min_gain: Passengers = 0,  // what moving one flight has to be worth
  connections: Bool,         // also list every connection and its passengers
  stages: Bool,              // also split the plan into stages that can be adopted in order
  save: cli.File?,           // write the revised schedule here, as the next round's flights.csv
}

Options is cli.Cli {
  folder as "FOLDER",
  hub as "--hub CODE",
  step as "--step MINUTES",
  max_wait as "--max-wait MINUTES",
  max_detour as "--max-detour PERCENT",
  max_moved as "--max-moved FLIGHTS",
  min_gain as "--min-gain PASSENGERS",
  save as "--save FILE"
}

fn read_files(folder: Path) -> input.Files {
  input.Files {
    flights: read_file(folder, :flights),
    aircraft: read_file(folder, :aircraft),
    runways: read_file(folder, :runways),
    cities: read_file(folder, :cities),
    demand: read_file(folder, :demand),
    terminals: read_file(folder, :terminals),
  }
}

fn read_file(folder: Path, sheet: Sheet) -> Text { io.read_text(sheet.path_in(folder)) }

data Supplied { files: input.Files, network: Network }

fn load(options: Options) -> Supplied {
  hub = Hub { code: options.hub, max_wait: options.max_wait, max_detour: options.max_detour }
  files = read_files(options.folder.path())
  Supplied { files, network: input.read_network(files, hub) }
}

// Prints the message on standard error, with any control characters escaped, and returns the code.
fn report_error(exit_code: u8, message: Str) -> u8 {
  io.report(exit_code, "hubtime: {system.unquoted_line(message)}")
}

fn main() -> u8 {
  // The report is of the plan that was checked, for the files that were read and the step and terms
  // asked for.
  claim before report.describe_plan(shown_network, shown_plan, _, _) {
    any load(given) returned loaded {
      identical(loaded.network, shown_network)
        and any make_plan(planned, step, terms) returned made {
          identical(planned, loaded.network)
            and step == given.step
            and terms.max_moved == given.max_moved
            and terms.min_gain == given.min_gain
            and made == shown_plan
        }
    }
  }

  // So are any stages, and they're for the same terms.
  claim before report.describe_plan(shown_network, shown_plan, _, shown_stages) {
    shown_stages is none or any make_stages(staged, terms, whole) returned made {
      identical(staged, shown_network)
        and shown_stages == made
        and whole == shown_plan
        and any make_plan(_, _, asked) returned _ { asked == terms }
    }
  }

  // What's saved is the plan that has been printed, in the flights.csv that was read for it, and it
  // goes to the file that was asked for.
  claim before saving.replace_file(file, text) {
    io.with_stdout returned _ and any load(given) returned loaded {
      given.save is some(asked)
        and file == asked.path()
        and any report.describe_plan(shown_network, shown_plan, _, _) returned _ {
          any revise_flights(files, network, shifts) returned revised {
            files == loaded.files
              and identical(network, shown_network)
              and shifts == shown_plan.shifts
              and text == revised
          }
        }
    }
  }

  // That file has been found to be none of the inputs, unless it's flights.csv.
  claim before saving.replace_file(file, _) {
    any load(given) returned _ {
      every sheet: Sheet {
        sheet == :flights
          or io.is_same_file(file, sheet.path_in(given.folder.path())) returned false
      }
    }
  }

  // Nothing else writes a file. A run that's asked to save succeeds exactly if it has saved.
  claim never uses files except [files.read, saving.replace_file]
  claim saving.replace_file.calls.size <= 1
  claim if any load(given) returned _ { given.save is not none } {
    (result == 0) == (saving.replace_file returned _)
  }

  options = cli.read<Options>("hubtime") catch e { return cli.report(e) }
  Supplied { files, network } = load(options) catch e {
    return match e {
      BadInput(bad) => report_error(1, bad.describe())
      io.Error(error) => report_error(2, "{error}")
    }
  }

  terms = Terms { max_moved: options.max_moved, min_gain: options.min_gain }
  plan = make_plan(network, options.step, terms) catch Unflyable { breaches } {
    for breach in breaches { _ = report_error(1, report.describe_breach(network, breach)) }
    return report_error(1, "the supplied schedule breaks its own limits, so nothing was moved")
  }

  for warning in report.describe_open_ends(network) { _ = report_error(0, "warning: {warning}") }

  stages = if options.stages { make_stages(network, terms, plan) } else { none }
  output = report.describe_plan(network, plan, options.connections, stages)
  io.with_stdout(print => print(output)) catch e {
    return report_error(3, "the output is incomplete: {e}")
  }

  // This comes last, so that a run which fails in any other way leaves the file alone.
  if options.save is some(file) {
    saving.save_schedule(
      file.path(),
      options.folder.path(),
      files,
      network,
      plan.shifts,
    ) catch why {
      for line in report.describe_not_saved(network, file.text(), why) { _ = report_error(3, line) }
      return 3
    }
  }

  0
}
