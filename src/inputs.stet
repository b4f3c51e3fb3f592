// Reads and checks all that the options name, so that a job prints nothing unless it's good.
import cli
import io
import ./call_log { Step }
import ./contact_file { BadContacts, ContactFile }
import ./evenings { Plan }
import ./messages
import ./options { Options }
import ./roster { BadOption, Roster }
import ./sheet { BadLine }

pub type Job = invent(Plan) | replay(ContactFile, List<Step>, Roster?)

pub type BadInput = problem(Text) | bad_lines(file_name: Text, List<BadLine>)

// A file may have a million bad lines, so each is put into words only as it's written.
pub fn BadInput.report(self) {
  match self {
    :problem(reason) => messages.error(reason)
    :bad_lines(file_name, lines) => for bad in lines {
      messages.error("{file_name}: line {bad.line}: {bad.reason}")
    }
  }
}

pub fn read_job(options: Options) -> Job {
  (some(contacts), some(log)) = (options.contacts, options.log) else return :invent(options.plan())
  read_replay(contacts, log, options) catch e {
    match take e {
      io.Error(error) => fail BadInput.problem(error.unquoted())
      BadOption(bad) => fail BadInput.problem(bad.reason)
      BadContacts(bad) => fail BadInput.bad_lines(contacts.text(), bad.lines)
      BadLine(bad) => fail BadInput.bad_lines(log.text(), [bad])
    }
  }
}

fn read_replay(contacts: cli.File, log: cli.File, options: Options) -> Job {
  tonight: Roster? = if options.at is some(at) { roster.read(options.next, at) } else { none }
  file = contact_file.read(io.read(contacts.path()))
  steps = call_log.read(io.read(log.path()), file.ids)
  if tonight is some(given) { given.check_is_after(steps) }
  :replay(file, steps, tonight)
}
