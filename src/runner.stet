// Runs a job, and prints what it finds.
import glue
import io
import ./book
import ./call_log { Step }
import ./campaign
import ./contact_file { ContactFile }
import ./evenings { Plan }
import ./inputs { Job }
import ./messages
import ./next_calls
import ./replay
import ./roster { Roster }
import ./shadow { Shadow }
import ./tally { Tally }
import ./transcript { Legend }

// Its reason is a message for the user.
pub data CutShort { reason: Text }

pub fn run(job: Job) -> Tally {
  // These are the rules. The two functions below repeat them only so that they can be proved.
  claim if succeeds {
    result.is_new_faultless() == every Shadow.ask returned turn { turn.new_faults.is_empty() }
  }

  claim if succeeds {
    after Shadow.ask returned asked { transcript.describe(turn: asked) called }
  }

  {
    match job {
      :invent(plan) => run_evenings(plan)
      :replay(file, steps, tonight) => run_replay(file, steps, tonight)
    }
  } catch e {
    fail CutShort {
      reason: match e {
        io.Error(error) => "the output is incomplete: {error}"
        glue.LibraryError(error) => "the old queue failed: {error.message}"
        shadow.WrongAnswer(wrong) => "the old queue can't be followed: {wrong.message}"
        campaign.BadNumber(bad) => "record #{bad.contact} has no ten-digit phone number"
        book.NotOnACall(_) => panic("only a volunteer who was given a number reports")
      },
    }
  }
}

fn run_evenings(plan: Plan) -> Tally {
  // These are the halves of one equation, which is too slow to prove whole here.
  claim if succeeds and result.is_new_faultless() {
    every Shadow.ask returned turn { turn.new_faults.is_empty() }
  }

  claim if succeeds and not result.is_new_faultless() {
    any Shadow.ask returned turn { not turn.new_faults.is_empty() }
  }

  // Every request is described, even one where both versions are wrong, which no test can cause.
  claim if succeeds {
    after Shadow.ask returned asked { transcript.describe(turn: asked) called }
  }

  var totals = Tally.for_evenings()
  io.with_stdout(print => {
    evenings.play(plan, (contacts, turn) => {
      totals.add(turn)
      print(transcript.describe(Legend.for_evenings(contacts), turn))
    })

    print(totals.summary())
  })

  totals
}

fn run_replay(file: ContactFile, steps: [Step], tonight: Roster?) -> Tally {
  // As in `run_evenings`, these are the halves of one equation.
  claim if succeeds and result.is_new_faultless() {
    every Shadow.ask returned turn { turn.new_faults.is_empty() }
  }

  claim if succeeds and not result.is_new_faultless() {
    any Shadow.ask returned turn { not turn.new_faults.is_empty() }
  }

  claim if succeeds {
    after Shadow.ask returned asked { transcript.describe(turn: asked) called }
  }

  // Asking who's next can't change the rest, which has been put into words by then. It starts from
  // the book that the replay left.
  claim before next_calls.list(start, volunteers, now) {
    Tally.summary returned _
      and transcript.describe_findings returned _
      and (any replay.play returned findings { identical(findings.book, start) })
      and tonight is some(given)
      and volunteers == given.volunteers
      and now == given.at
  }

  claim if succeeds and tonight is not none {
    any next_calls.list returned lines { transcript.describe_next_calls(lines: lines) called }
  }

  legend = Legend.for_replay(file.contacts, file.ids)
  var totals = Tally.for_replay()
  io.with_stdout(print => {
    findings = replay.play(file.contacts, steps, turn => {
      totals.add(turn)
      print(transcript.describe(legend, turn))
    })

    print(totals.summary())
    print(transcript.describe_findings(legend, findings))
    if tonight is some(given) {
      lines = next_calls.list(findings.book, given.volunteers, given.at)
      print(transcript.describe_next_calls(legend, lines, given.at))
    }
  })

  if tonight is some(given) {
    for (name, language) in given.unknown_languages(file.contacts, steps) {
      messages.warning("{name}'s language \"{language}\" is on no contact and no call_back line")
    }
  }

  totals
}
