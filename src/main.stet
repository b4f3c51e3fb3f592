// who-next [OPTIONS]
//
// Exits with 1 if the new selection breaks a rule, with 2 for a wrong option, and with 3 if the old
// queue or the output fails. Losing Python's process is a panic, which exits with 101. The old
// queue's faults are expected, and don't change the exit code.
import cli
import glue
import io
import system
import ./book
import ./campaign
import ./evenings { EveningCount, Plan, VolunteerCount }
import ./shadow { Shadow, Version }
import ./tally { Tally }
import ./town { HouseholdCount }
import ./transcript { Legend }

// Plays invented evenings of campaign calls through the old queue and the new selection, and prints
// each choice that differs or breaks a rule.
data Options {
  seed: Int = 1,                     // which town and evenings to invent
  evenings: EveningCount = 3,        // how many evenings to play
  households: HouseholdCount = 120,  // how many households the town has
  volunteers: VolunteerCount = 4,    // how many volunteers call at once
  lead: Version = :old,              // whose choice is rung
}

Options is cli.Cli { lead as "--lead" }

fn run(options: Options) -> Tally {
  claim if succeeds {
    result.is_new_faultless() == every Shadow.ask returned turn { turn.new_pick.faults.is_empty() }
  }

  // Every request is described, even one where both versions are wrong, which no test can cause.
  claim if succeeds {
    after Shadow.ask returned asked { transcript.describe(turn: asked) called }
  }

  Options { seed, evenings: count, households, volunteers, lead } = options
  var totals = Tally()
  io.with_stdout(print => {
    evenings.play(
      Plan { seed, evenings: count, households, volunteers, lead },
      (contacts, turn) => {
        totals.add(turn)
        print(transcript.describe(Legend { contacts }, turn))
      },
    )

    print(totals.summary())
  })

  totals
}

fn main() -> u8 {
  // A run only looks clean if it finished, and the referee found no fault in the new selection.
  claim (result == 1) == any run returned totals { not totals.is_new_faultless() }
  claim if run failed { result == 3 }
  claim every run returned totals {
    result == if totals.is_new_faultless() { 0 } else { 1 }
  }

  options = cli.read<Options>("who-next") catch e { return cli.report(e) }
  totals = run(options) catch e {
    message = match e {
      io.Error(error) => "the output is incomplete: {error}"
      glue.LibraryError(error) => "the old queue failed: {error.message}"
      shadow.WrongAnswer(wrong) => "the old queue can't be followed: {wrong.message}"
      campaign.BadNumber(bad) => "record #{bad.contact} has no ten-digit phone number"
      book.NotOnACall(_) => panic("only a volunteer who was given a number reports")
    }

    return io.report(3, "who-next: {system.unquoted_line(message)}")
  }

  exit_code(totals)
}

fn exit_code(totals: Tally) -> u8 {
  if totals.is_new_faultless() {
    0
  } else {
    io.report(1, "who-next: the new selection broke a rule")
  }
}
