// Reads and checks all that the options name, so that a job prints nothing unless it's good.
import cli
import io
import ./call_log { Step }
import ./contact_file { BadContacts, ContactFile }
import ./evenings { Plan }
import ./options { Options }
import ./roster { BadOption, Roster }
import ./sheet { BadLine }

pub type Job = invent(Plan) | replay(ContactFile, List<Step>, Roster?)

// Each problem is one message for the user.
pub data BadInput { problems: List<Text> }

pub fn read_job(options: Options) -> Job {
  (some(contacts), some(log)) = (options.contacts, options.log) else return :invent(options.plan())
  read_replay(contacts, log, options) catch e {
    fail BadInput {
      problems: match e {
        io.Error(error) => [error.unquoted()]
        BadOption(bad) => [bad.reason]
        BadContacts(bad) => bad.lines.map(line => describe_bad_line(contacts, line))
        BadLine(line) => [describe_bad_line(log, line)]
      },
    }
  }
}

fn read_replay(contacts: cli.File, log: cli.File, options: Options) -> Job {
  tonight: Roster? = if options.at is some(at) { roster.read(options.next, at) } else { none }
  file = contact_file.read(io.read(contacts.path()))
  steps = call_log.read(io.read(log.path()), file.ids)
  if tonight is some(given) { given.check_is_after(steps) }
  :replay(file, steps, tonight)
}

fn describe_bad_line(file: cli.File, bad: BadLine) -> Text {
  "{file.text()}: line {bad.line}: {bad.reason}"
}
