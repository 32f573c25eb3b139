// Saves the revised schedule, as the flights.csv that the next round of planning starts from. No
// other module writes a file.
import io
import ./input { Files }
import ./network { Network, Shift }
import ./next_round { Misread, revise_flights }
import ./sheet { Sheet }

// Why the schedule wasn't saved. The file is as it was, unless this is `not_put_back`.
pub type NotSaved =
  | is_input(Sheet)
  | misread(Misread)
  | not_written(io.Error)
  | not_put_back(saving: io.Error, putting_back: io.Error)

// `files` and `network` have to be the ones that were read from `folder`.
pub fn save_schedule(file: Path, folder: Path, files: Files, network: Network, shifts: [Shift]) {
  require shifts.size == network.flights.size
  claim succeeds == (replace_file returned _)

  {
    refuse_other_inputs(file, folder)
    text = revise_flights(files, network, shifts)
    replace_file(file, text)
  } catch e {
    fail match e {
      NotSaved(reason) => reason
      Misread(misread) => NotSaved.misread(misread)
      io.Error(error) => NotSaved.not_written(error)
    }
  }
}

// Only flights.csv may be saved over.
fn refuse_other_inputs(file: Path, folder: Path) {
  claim if succeeds {
    every sheet: Sheet {
      sheet == :flights or io.is_same_file(file, sheet.path_in(folder)) returned false
    }
  }

  for sheet in Sheet.all {
    if sheet != :flights and io.is_same_file(file, sheet.path_in(folder)) {
      fail NotSaved.is_input(sheet)
    }
  }
}

// A failing disk can report an error after the file has been replaced, so that has to be undone.
fn replace_file(file: Path, text: Str) {
  claim if succeeds {
    any io.save(path, saved, _) returned _ { path == file and saved == text.bytes }
  }

  previous = contents_of(file)
  io.save(file, text) catch e {
    if e.reason is :other {
      put_back(file, previous, text) catch again { fail NotSaved.not_put_back(e, again) }
    }

    fail e
  }
}

fn put_back(file: Path, previous: List<u8>?, text: Str) {
  current = contents_of(file)
  if current == previous or current != text.bytes { return }
  if previous is some(bytes) { io.save(file, bytes) } else { io.remove(file) }
}

// Only a regular file is read, since reading a pipe would wait for a writer.
fn contents_of(file: Path) -> List<u8>? {
  if io.stat(file) is some(found) and found.kind is :file { io.read(file) } else { none }
}
