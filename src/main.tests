// Runs the real main, with the real Python, and tests the runs that end in a failure. The other
// tests of the whole command are in end_to_end/, with a file for each subject.
import glue { LibraryError }
import system { FakeDisk, FakeEnv, FakeLog, FakeStdout }
import ./call_log
import ./end_to_end/command { one_contact, run_on_files }
import ./helpers { contacts_of, rosa, street, turn_of }
import ./old_queue { Legacy }
import ./referee { Fault }
import ./shadow { Pick }

// `errors` has the lines of standard error.
pub data Ending { exit_code: u8, output: Text, errors: List<Text> }

// Runs the command on a fresh fake machine. Each file is a name and its contents, and `denied` has
// the names of those that can't be read.
pub fn run_command(arguments: [Text], files: [(Text, Text)] = [], denied: [Text] = []) -> Ending {
  with Env = FakeEnv { arguments }, Log = FakeLog.new(), Stdout, Console = FakeStdout.new() {
    with Fs, Disk, FileInfo, FileControl = FakeDisk.new() {
      for (name, contents) in files { Fs.files[name] = copy contents.bytes }
      Fs.denied = denied
      exit_code = main()
      Ending { exit_code, output: Stdout.out.utf8_lossy(), errors: Log.lines }
    }
  }
}

test "a choice by the old queue that isn't on file ends the run" {
  Legacy.choose.answer_next(1_000_000)
  ending = run_command([])
  expect ending.exit_code == 3
  expect ending.errors
    == ["who-next: the old queue can't be followed: it chose a record that isn't on file"]
}

test "a record of the old queue's that has no number ends the run" {
  Legacy.contacts.answer_next(contacts_of([("Al", "Wu", "none")]))
  ending = run_command([])
  expect ending.exit_code == 3
  expect ending.errors == ["who-next: record #0 has no ten-digit phone number"]
}

test "records that differ when an evening closes end the run" {
  Legacy.contacts.answer_next(street()[..1])
  Legacy.contacts.answer_next([])
  ending = run_command(["--households", "1"])
  expect ending.exit_code == 3
  expect ending.errors == [
    "who-next: the old queue can't be followed: its records are no longer the ones that it began with",
  ]
}

test "an exception in Python ends the run" {
  Legacy.report.answer_next(LibraryError { message: "KeyError" })
  ending = run_command([])
  expect ending.exit_code == 3
  expect ending.errors == ["who-next: the old queue failed: KeyError"]
}

test "an exception in Python ends a replay before its lists" {
  Legacy.stop_calling.answer_next(LibraryError { message: "KeyError" })
  ending = run_on_files(one_contact, "{call_log.header}\n2027-01-05 18:00,write_in,,V1,,,")
  expect ending.exit_code == 3 and ending.output == ""
}

test "a fault in the new selection would exit with 1" with Log = FakeLog.new() {
  wrong = Pick { contact: rosa, faults: [Fault { rule: :language, evidence: none }] }
  var totals = Tally.for_evenings()
  totals.add(turn_of(wrong, wrong))
  expect exit_code(totals) == 1 and Log.lines == ["who-next: the new selection broke a rule"]
}
