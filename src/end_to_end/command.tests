// Helpers for the tests in this folder, which run the whole command with the real Python.
import /src/contact_file
import /src/main { Ending, run_command }

pub fn words_of(options: Str) -> List<Text> { options.words().map(word => Text(word)) }

pub const both_files = words_of("--contacts contacts.csv --log log.csv")

// Replays these two files, with any further options.
pub fn run_on_files(contacts: Str, log: Str, options: [Text] = [], denied: [Text] = []) -> Ending {
  run_command(both_files + options, [("contacts.csv", contacts), ("log.csv", log)], denied)
}

// Each of `volunteers` is the value of one --next.
pub fn next_options(volunteers: [Text], time: Str) -> List<Text> {
  var options = List<Text>()
  for volunteer in volunteers { options.append(["--next", volunteer]) }
  options.append(["--at", time])
  options
}

// Returns the output of a run that has to succeed.
pub fn output_of(ending: Ending) -> Text {
  expect ending.exit_code == 0
  ending.output
}

// Returns the errors of a run that has to be refused, with nothing on standard output.
pub fn refusal_of(ending: Ending) -> List<Text> {
  expect ending.exit_code == 2 and ending.output == ""
  ending.errors
}

// How often one column of the summary breaks each rule.
pub data Faults {
  do_not_call: Int = 0,
  one_volunteer: Int = 0,
  callbacks_first: Int = 0,
  language: Int = 0,
  promised_time: Int = 0,
  cooling_off: Int = 0,
}

// The summary is spelled out here, and not taken from Tally or Rule, so that it checks them.
fn summary_of(differing: Int, requests: Int, columns: [(Str, Faults)]) -> Text {
  var lines: List<Text> = [
    "How often each version                           ",
    "  rings a household that asked not to be called  ",
    "  rings a household that's with another volunteer",
    "  passes over a callback that's due              ",
    "  rings someone in a language they don't speak   ",
    "  rings a household that's waiting for a callback",
    "  rings a household that's cooling off           ",
  ]

  for (heading, faults) in columns {
    counts = [
      faults.do_not_call,
      faults.one_volunteer,
      faults.callbacks_first,
      faults.language,
      faults.promised_time,
      faults.cooling_off,
    ]

    lines[0] += heading.pad_start(5)
    for row, count in counts { lines[row + 1] += "{count}".pad_start(5) }
  }

  "The two versions differed on {differing} of {requests} requests for a number.\n"
    + lines.join("\n")
}

// Neither of these has a parameter for the new selection, which never has a fault.
pub fn evenings_summary(differing: Int, requests: Int, by_old: Faults) -> Text {
  summary_of(differing, requests, [("old", by_old), ("new", Faults {})])
}

pub fn replay_summary(
  differing: Int,
  requests: Int,
  by_log: Faults = Faults {},
  by_old: Faults = Faults {},
) -> Text {
  summary_of(differing, requests, [("log", by_log), ("old", by_old), ("new", Faults {})])
}

pub const one_contact = "{contact_file.header}\nV1,Rosa,Diaz,202-555-0100,English\n"

pub const three_contacts = """
  id,first_name,last_name,phone,language
  V9,Rosa,Diaz,202-555-0100,English
  V2,Tom,Lee,202-555-0101,English
  V5,Mai,Tran,202-555-0102,Vietnamese

  """

pub const one_promise = """
  time,event,volunteer,record,language,due,into
  2027-01-05 18:00,asks,Ann,V9,English,,
  2027-01-05 18:03,call_back,Ann,V9,Spanish,2027-01-06 18:30,
  2027-01-05 20:25,close,,,,,

  """
