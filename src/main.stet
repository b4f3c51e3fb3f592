// who-next [OPTIONS]
// who-next --contacts FILE --log FILE [--next NAME:LANGUAGES ... --at TIME]
//
// Exits with 1 if the new selection breaks a rule, with 2 for a wrong option or a bad file, and
// with 3 if the old queue or the output fails. Losing Python's process is a panic, which exits
// with 101. The old queue's faults and the log's are expected, and don't change the exit code.
import cli
import ./inputs
import ./messages
import ./options { Options }
import ./runner { CutShort, run }
import ./tally { Tally }

fn main() -> u8 {
  // A run only looks clean if it finished, and the referee found no fault in the new selection.
  claim (result == 1) == any run returned totals { not totals.is_new_faultless() }
  claim if run failed { result == 3 }
  claim every run returned totals {
    result == if totals.is_new_faultless() { 0 } else { 1 }
  }

  options = cli.read<Options>("who-next", reject_repeats: true) catch e { return cli.report(e) }
  job = inputs.read_job(options) catch bad_input {
    bad_input.report()
    return 2
  }

  totals = run(job) catch CutShort { reason } {
    messages.error(reason)
    return 3
  }

  exit_code(totals)
}

fn exit_code(totals: Tally) -> u8 {
  if totals.is_new_faultless() { return 0 }
  messages.error("the new selection broke a rule")
  1
}
