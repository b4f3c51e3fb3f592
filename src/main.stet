// who-next [OPTIONS]
// who-next --contacts FILE --log FILE [--next NAME:LANGUAGES ... --at TIME]
//
// Exits with 1 if the new selection breaks a rule, with 2 for a wrong option or a bad file, and
// with 3 if the old queue or the output fails. Losing Python's process is a panic, which exits
// with 101. The old queue's faults and the log's are expected, and don't change the exit code.
import cli
import glue
import io
import system
import ./book
import ./call_log { Step }
import ./campaign
import ./contact_file { ContactFile }
import ./evenings { EveningCount, Plan, VolunteerCount }
import ./next_calls
import ./replay
import ./roster { BadOption, Roster }
import ./shadow { Shadow, Version }
import ./sheet { BadLine }
import ./tally { Tally }
import ./town { HouseholdCount }
import ./transcript { Legend }

// Plays invented evenings of campaign calls, or replays real ones, through the old queue and the
// new selection, and prints each choice that differs or breaks a rule.
data Options {
  seed: Int?,  // which town and evenings to invent (1 by default)
  evenings: EveningCount?,  // how many evenings to play (3 by default)
  households: HouseholdCount?,  // how many households the town has (120 by default)
  volunteers: VolunteerCount?,  // how many volunteers call at once (4 by default)
  lead: Version?,  // whose choice is rung (old by default)
  contacts: cli.File?,  // your own contact file, as CSV, for --log
  log: cli.File?,  // the call log to replay, as CSV, with --contacts
  next: List<Text>,  // a volunteer to choose a call for after the log, such as Cruz:English+Spanish
  at: Text?,  // when the --next volunteers ask, such as "2027-01-06 18:30"
}
  where next.is_empty() == (at is none), "--next and --at need each other",
    at is none or (contacts is not none and log is not none),
    "--next and --at go only with --contacts and --log",
    (contacts is none) == (log is none), "--contacts and --log need each other",
    log is none
      or (seed is none
        and evenings is none
        and households is none
        and volunteers is none
        and lead is none), "--contacts and --log go with no other option but --next and --at"

Options is cli.Cli {
  lead as "--lead", next as "--next NAME:LANGUAGES", at as "--at TIME"
}

type Job = invent(Plan) | replay(ContactFile, List<Step>, Roster?)

data BadFile { name: Text, lines: List<BadLine> }

// Both files and the roster are checked in full, so a replay prints nothing unless they're good.
fn job_of(options: Options) -> Job {
  (some(contacts), some(log)) = (options.contacts, options.log) else return :invent(Plan {
    seed: options.seed else 1,
    evenings: options.evenings else 3,
    households: options.households else 120,
    volunteers: options.volunteers else 4,
    lead: options.lead else :old,
  })

  tonight: Roster? = if options.at is some(at) { roster.read(options.next, at) } else { none }
  file = contact_file.read(io.read(contacts.path())) catch contact_file.BadContacts { lines } {
    fail BadFile { name: contacts.text(), lines }
  }

  steps = call_log.read(io.read(log.path()), file.ids) catch BadLine(bad) {
    fail BadFile { name: log.text(), lines: [bad] }
  }

  if tonight is some(given) { given.check_is_after(steps) }
  :replay(file, steps, tonight)
}

fn run(job: Job) -> Tally {
  claim if succeeds {
    result.is_new_faultless() == every Shadow.ask returned turn { turn.new_faults.is_empty() }
  }

  claim if succeeds {
    after Shadow.ask returned asked { transcript.describe(turn: asked) called }
  }

  match job {
    :invent(plan) => run_evenings(plan)
    :replay(file, steps, tonight) => run_replay(file, steps, tonight)
  }
}

fn run_evenings(plan: Plan) -> Tally {
  // These are the halves of one equation, which is too slow to prove whole here.
  claim if succeeds and result.is_new_faultless() {
    every Shadow.ask returned turn { turn.new_faults.is_empty() }
  }

  claim if succeeds and not result.is_new_faultless() {
    any Shadow.ask returned turn { not turn.new_faults.is_empty() }
  }

  // Every request is described, even one where both versions are wrong, which no test can cause.
  claim if succeeds {
    after Shadow.ask returned asked { transcript.describe(turn: asked) called }
  }

  var totals = Tally.for_evenings()
  io.with_stdout(print => {
    evenings.play(plan, (contacts, turn) => {
      totals.add(turn)
      print(transcript.describe(Legend.for_evenings(contacts), turn))
    })

    print(totals.summary())
  })

  totals
}

fn run_replay(file: ContactFile, steps: [Step], tonight: Roster?) -> Tally {
  claim if succeeds {
    result.is_new_faultless() == every Shadow.ask returned turn { turn.new_faults.is_empty() }
  }

  claim if succeeds {
    after Shadow.ask returned asked { transcript.describe(turn: asked) called }
  }

  // Asking who's next can't change the rest, which has been put into words by then. It starts from
  // the book that the replay left.
  claim before next_calls.list(start, volunteers, now) {
    Tally.summary returned _
      and transcript.describe_findings returned _
      and (any replay.play returned findings { identical(findings.book, start) })
      and tonight is some(given)
      and volunteers == given.volunteers
      and now == given.at
  }

  claim if succeeds and tonight is not none {
    any next_calls.list returned lines { transcript.describe_next_calls(lines: lines) called }
  }

  legend = Legend.for_replay(file.contacts, file.ids)
  var totals = Tally.for_replay()
  io.with_stdout(print => {
    findings = replay.play(file.contacts, steps, turn => {
      totals.add(turn)
      print(transcript.describe(legend, turn))
    })

    print(totals.summary())
    print(transcript.describe_findings(legend, findings))
    if tonight is some(given) {
      lines = next_calls.list(findings.book, given.volunteers, given.at)
      print(transcript.describe_next_calls(legend, lines, given.at))
    }
  })

  if tonight is some(given) {
    for (name, language) in given.unknown_languages(file.contacts, steps) {
      warning = "{name}'s language \"{language}\" is on no contact and no call_back line"
      Log.line("who-next: warning: {system.unquoted_line(warning)}")
    }
  }

  totals
}

fn main() -> u8 {
  // A run only looks clean if it finished, and the referee found no fault in the new selection.
  claim (result == 1) == any run returned totals { not totals.is_new_faultless() }
  claim if run failed { result == 3 }
  claim every run returned totals {
    result == if totals.is_new_faultless() { 0 } else { 1 }
  }

  options = cli.read<Options>("who-next", reject_repeats: true) catch e { return cli.report(e) }
  job = job_of(options) catch e {
    match e {
      io.Error(error) => Log.line("who-next: {system.unquoted_line(error.unquoted())}")
      BadOption(bad) => Log.line("who-next: {system.unquoted_line(bad.reason)}")
      BadFile(file) => for bad in file.lines {
        Log.line("who-next: {system.unquoted_line("{file.name}: line {bad.line}: {bad.reason}")}")
      }
    }

    return 2
  }

  totals = run(job) catch e {
    message = match e {
      io.Error(error) => "the output is incomplete: {error}"
      glue.LibraryError(error) => "the old queue failed: {error.message}"
      shadow.WrongAnswer(wrong) => "the old queue can't be followed: {wrong.message}"
      campaign.BadNumber(bad) => "record #{bad.contact} has no ten-digit phone number"
      book.NotOnACall(_) => panic("only a volunteer who was given a number reports")
    }

    return io.report(3, "who-next: {system.unquoted_line(message)}")
  }

  exit_code(totals)
}

fn exit_code(totals: Tally) -> u8 {
  if totals.is_new_faultless() {
    0
  } else {
    io.report(1, "who-next: the new selection broke a rule")
  }
}
