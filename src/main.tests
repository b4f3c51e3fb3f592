// These run the real main, with the real Python.
import glue { LibraryError }
import system { FakeDisk, FakeEnv, FakeLog, FakeStdout }
import ./helpers { ann, at, contacts_of, rosa, street }
import ./old_queue { Legacy }
import ./referee { Fault }
import ./shadow { Pick, Turn }

// `errors` has the lines of standard error.
pub data Ending { exit_code: u8, output: Text, errors: List<Text> }

// Runs the command on a fresh fake machine. Each file is a name and its contents, and `denied` has
// the names of those that can't be read.
pub fn run_command(arguments: [Text], files: [(Text, Text)] = [], denied: [Text] = []) -> Ending {
  with Env = FakeEnv { arguments }, Log = FakeLog.new(), Stdout, Console = FakeStdout.new() {
    with Fs, Disk, FileInfo, FileControl = FakeDisk.new() {
      for (name, contents) in files { Fs.files[name] = copy contents.bytes }
      Fs.denied = denied
      exit_code = main()
      Ending { exit_code, output: Stdout.out.utf8_lossy(), errors: Log.lines }
    }
  }
}

fn words_of(options: Str) -> List<Text> { options.words().map(word => Text(word)) }

const both_files = words_of("--contacts contacts.csv --log log.csv")

// Replays these two files, with any further options.
fn run_on_files(contacts: Str, log: Str, options: [Text] = [], denied: [Text] = []) -> Ending {
  run_command(both_files + options, [("contacts.csv", contacts), ("log.csv", log)], denied)
}

// Each of `volunteers` is the value of one --next.
fn next_options(volunteers: [Text], time: Str) -> List<Text> {
  var options = List<Text>()
  for volunteer in volunteers { options.append(["--next", volunteer]) }
  options.append(["--at", time])
  options
}

// Returns the output of a run that has to succeed.
fn output_of(ending: Ending) -> Text {
  expect ending.exit_code == 0
  ending.output
}

// Returns the errors of a run that has to be refused, with nothing on standard output.
fn refusal_of(ending: Ending) -> List<Text> {
  expect ending.exit_code == 2 and ending.output == ""
  ending.errors
}

// How often one column of the summary breaks each rule.
data Faults {
  do_not_call: Int = 0,
  one_volunteer: Int = 0,
  callbacks_first: Int = 0,
  language: Int = 0,
  promised_time: Int = 0,
  cooling_off: Int = 0,
}

// The summary is spelled out here, and not taken from Tally or Rule, so that it checks them.
fn summary_of(differing: Int, requests: Int, columns: [(Str, Faults)]) -> Text {
  var lines: List<Text> = [
    "How often each version                           ",
    "  rings a household that asked not to be called  ",
    "  rings a household that's with another volunteer",
    "  passes over a callback that's due              ",
    "  rings someone in a language they don't speak   ",
    "  rings a household that's waiting for a callback",
    "  rings a household that's cooling off           ",
  ]

  for (heading, faults) in columns {
    counts = [
      faults.do_not_call,
      faults.one_volunteer,
      faults.callbacks_first,
      faults.language,
      faults.promised_time,
      faults.cooling_off,
    ]

    lines[0] += heading.pad_start(5)
    for row, count in counts { lines[row + 1] += "{count}".pad_start(5) }
  }

  "The two versions differed on {differing} of {requests} requests for a number.\n"
    + lines.join("\n")
}

// Neither of these has a parameter for the new selection, which never has a fault.
fn evenings_summary(differing: Int, requests: Int, by_old: Faults) -> Text {
  summary_of(differing, requests, [("old", by_old), ("new", Faults {})])
}

fn replay_summary(
  differing: Int,
  requests: Int,
  by_log: Faults = Faults {},
  by_old: Faults = Faults {},
) -> Text {
  summary_of(differing, requests, [("log", by_log), ("old", by_old), ("new", Faults {})])
}

test "every differing choice is printed, and then the summary" {
  lead = each(Version.all)
  var differences = 0, requests = 0
  evenings.play(Plan { seed: 7, evenings: 2, households: 40, volunteers: 3, lead }, (_, turn) => {
    requests += 1
    if turn.old_pick.contact != turn.new_pick.contact { differences += 1 }
  })

  options = words_of("--seed 7 --evenings 2 --households 40 --volunteers 3 --lead {lead.name}")
  output = output_of(run_command(options))
  expect differences > 0
  expect output.count(" asks for a number\n") == differences
  expect output.contains("differed on {differences} of {requests} requests")
}

test "the output is each request's description, in order, and then the summary of them all" {
  var expected = "", totals = Tally()
  plan = Plan { seed: 1, evenings: 3, households: 120, volunteers: 4, lead: :old }
  evenings.play(plan, (contacts, turn) => {
    expected += transcript.describe(Legend { contacts }, turn)
    totals.add(turn)
  })

  expect output_of(run_command([])) == expected + totals.summary()
}

test "a number that's out of range is refused" {
  (option, value) = each(
    ("--evenings", "0"),
    ("--evenings", "2900001"),
    ("--households", "0"),
    ("--households", "5000001"),
    ("--volunteers", "0"),
    ("--lead", "both"),
  )

  expect refusal_of(run_command([option, value]))[0].contains(option)
}

test "a wrong answer from the old queue ends the run" {
  Legacy.choose.answer_next(1_000_000)
  ending = run_command([])
  expect ending.exit_code == 3
  expect ending.errors
    == ["who-next: the old queue can't be followed: it chose a record that isn't on file"]
}

test "so does a record that has no number" {
  Legacy.contacts.answer_next(contacts_of([("Al", "Wu", "none")]))
  ending = run_command([])
  expect ending.exit_code == 3
  expect ending.errors == ["who-next: record #0 has no ten-digit phone number"]
}

test "so do records that differ when an evening closes" {
  Legacy.contacts.answer_next(street()[..1])
  Legacy.contacts.answer_next([])
  ending = run_command(["--households", "1"])
  expect ending.exit_code == 3
  expect ending.errors == [
    "who-next: the old queue can't be followed: its records are no longer the ones that it began with",
  ]
}

test "so does an exception in Python" {
  Legacy.report.answer_next(LibraryError { message: "KeyError" })
  ending = run_command([])
  expect ending.exit_code == 3
  expect ending.errors == ["who-next: the old queue failed: KeyError"]
}

test "a fault in the new selection would exit with 1" with Log = FakeLog.new() {
  wrong = Pick { contact: rosa, faults: [Fault { rule: :language, evidence: none }] }
  var totals = Tally()
  totals.add(Turn {
    at: at(0),
    volunteer: ann,
    old_pick: wrong,
    new_pick: wrong,
    callback: none,
    households: [],
    rung: rosa,
  })

  expect exit_code(totals) == 1 and Log.lines == ["who-next: the new selection broke a rule"]
}

test "a person who is on a call isn't handed out on their second number once it's merged" {
  options = words_of("--seed 842 --evenings 1 --households 2 --volunteers 2 --lead new")
  summary = evenings_summary(differing: 1, requests: 19, by_old: Faults { one_volunteer: 1 })
  expect output_of(run_command(options)) == """
    day 1 18:02  Ann (English) asks for a number
      old: Nia Lee #2
           WRONG: rings a household that's with another volunteer (see Nia Lee #1, day 1 18:00)
      new: nobody
      household: Nia Lee #1, 555-000-0001, English on file
                 Nia Lee #2, 555-500-0001, English on file
        day 1 18:00  Cruz is given Nia Lee #1
        day 1 18:02  Nia Lee #1 is merged into Nia Lee #2

    {summary}

    """
}

test "a merge within one household is made during its call" {
  options = words_of("--seed 249 --evenings 1 --households 3 --volunteers 2 --lead new")
  summary = evenings_summary(differing: 1, requests: 19, by_old: Faults { one_volunteer: 1 })
  expect output_of(run_command(options)) == """
    day 1 18:07  Ann (English) asks for a number
      old: Zoe Young #2
           WRONG: rings a household that's with another volunteer (see Zoe Young #1, day 1 18:00)
      new: nobody
      household: Zoe Young #1, 555-000-0001, English on file
                 Zoe Young #2, 555-000-0001, English on file
        day 1 18:00  Cruz is given Zoe Young #1
        day 1 18:02  Zoe Young #1 is merged into Zoe Young #2

    {summary}

    """
}

test "a callback that's promised to a record that was merged away is owed to the one that's kept" {
  options = words_of("--seed 4359 --evenings 1 --households 3 --volunteers 2 --lead new")
  summary = evenings_summary(differing: 1, requests: 20, by_old: Faults { callbacks_first: 1 })
  expect output_of(run_command(options)) == """
    day 1 18:25  Cruz (English, Spanish) asks for a number
      old: nobody
           WRONG: passes over a callback that's due (see Omar Vu #5, day 1 18:05)
      new: Omar Vu #5, for a callback in English, due day 1 18:22
      household: Omar Vu #4, 555-000-0002, English on file
                 Omar Vu #5, 555-500-0002, English on file
        day 1 18:02  Ann is given Omar Vu #4
        day 1 18:04  Omar Vu #4 is merged into Omar Vu #5
        day 1 18:05  Ann promises Omar Vu #5 a callback in English, due day 1 18:22

    {summary}

    """
}

test "a call that's closed with no report names the record that's kept" {
  options = words_of("--seed 2051 --evenings 1 --households 1 --volunteers 3 --lead new")
  summary = evenings_summary(differing: 3, requests: 24, by_old: Faults {
    one_volunteer: 2,
    callbacks_first: 1,
  })

  expect output_of(run_command(options)) == """
    day 1 18:15  Ben (English) asks for a number
      old: Luis Silva #0
           WRONG: rings a household that's with another volunteer (see Luis Silva #0, day 1 18:00)
      new: nobody
      household: Luis Silva #0, (555) 000-0000, English on file
        day 1 18:00  Ann is given Luis Silva #0

    day 1 18:18  Cruz (English, Spanish) asks for a number
      old: Luis Silva #0
           WRONG: rings a household that's with another volunteer (see Luis Silva #0, day 1 18:00)
      new: nobody
      household: Luis Silva #0, (555) 000-0000, English on file
        day 1 18:00  Ann is given Luis Silva #0

    day 1 19:00  Ben (English) asks for a number
      old: nobody
           WRONG: passes over a callback that's due (see Luis Silva #1, day 1 18:03)
      new: Luis Silva #1, for a callback in English, due day 1 19:00
      household: Luis Silva #0, (555) 000-0000, English on file
                 Luis Silva #1, 555-500-0000, English on file
        day 1 18:00  Ann is given Luis Silva #0
        day 1 18:00  Cruz is given Luis Silva #1
        day 1 18:03  Cruz promises Luis Silva #1 a callback in English, due day 1 19:00
        day 1 18:25  Luis Silva #0 is merged into Luis Silva #1
        day 1 18:53  Ann's call to Luis Silva #1 is closed with no report

    {summary}

    """
}

test "a merge waits while both households are on a call, and is made when one is free" {
  options = words_of("--seed 1019 --evenings 1 --households 1 --volunteers 2 --lead new")
  summary = evenings_summary(differing: 1, requests: 16, by_old: Faults {
    one_volunteer: 1,
    cooling_off: 1,
  })

  expect output_of(run_command(options)) == """
    day 1 18:27  Cruz (English, Spanish) asks for a number
      old: Sam Marsh #0
           WRONG: rings a household that's with another volunteer (see Sam Marsh #0, day 1 18:00)
           WRONG: rings a household that's cooling off (see Sam Marsh #1, day 1 18:12)
      new: nobody
      household: Sam Marsh #0, 555-000-0000, English on file
                 Sam Marsh #1, 555-500-0000, English on file
        day 1 18:00  Ann is given Sam Marsh #0
        day 1 18:00  Cruz is given Sam Marsh #1
        day 1 18:12  Cruz has talked with Sam Marsh #1
        day 1 18:12  Sam Marsh #1 is merged into Sam Marsh #0

    {summary}

    """
}

test "a request on a call to a record that was merged away counts while the old queue leads" {
  options = words_of("--seed 5003 --evenings 1 --households 3 --volunteers 3 --lead old")
  summary = evenings_summary(differing: 2, requests: 29, by_old: Faults {
    do_not_call: 1,
    one_volunteer: 1,
    cooling_off: 1,
  })

  expect output_of(run_command(options)) == """
    day 1 18:02  Cruz (English, Spanish) asks for a number
      old: Sam Marsh #3
           WRONG: rings a household that's with another volunteer (see Ivan Diaz #2, day 1 18:00)
      new: nobody
      household: Ivan Diaz #2, 555-000-0002, English on file
                 Sam Marsh #3, 555-000-0002, English on file
                 Ivan Diaz #4, 555-500-0002, English on file
        day 1 18:00  Ben is given Ivan Diaz #2
        day 1 18:01  Ivan Diaz #2 is merged into Ivan Diaz #4

    day 1 19:06  Cruz (English, Spanish) asks for a number
      old: Sam Marsh #3
           WRONG: rings a household that asked not to be called (see Ivan Diaz #4, day 1 18:02)
           WRONG: rings a household that's cooling off (see Ivan Diaz #4, day 1 18:02)
      new: nobody
      household: Ivan Diaz #2, 555-000-0002, English on file
                 Sam Marsh #3, 555-000-0002, English on file
                 Ivan Diaz #4, 555-500-0002, English on file
        day 1 18:00  Ben is given Ivan Diaz #2
        day 1 18:01  Ivan Diaz #2 is merged into Ivan Diaz #4
        day 1 18:02  Cruz is given Sam Marsh #3
        day 1 18:02  Ivan Diaz #4 asks Ben not to call again
        day 1 18:04  Cruz gets no answer from Sam Marsh #3

    {summary}

    """
}

test "a merge can join a household that an earlier merge made" {
  options = words_of("--seed 533 --evenings 1 --households 3 --volunteers 3 --lead old")
  summary = evenings_summary(differing: 1, requests: 29, by_old: Faults { cooling_off: 1 })
  expect output_of(run_command(options)) == """
    day 1 19:11  Cruz (English, Spanish) asks for a number
      old: Minh Park #1
           WRONG: rings a household that's cooling off (see Nia Park #3, day 1 18:11)
      new: nobody
      household: Nia Park #0, 555-000-0000, English on file
                 Minh Park #1, 555-000-0000, English on file
                 Sam Park #2, 555-000-0000, English on file
                 Nia Park #3, 555-500-0000, English on file
                 Zoe Ali #4, 555-000-0001, English on file
                 Zoe Ali #5, 555-000-0000, English on file
        day 1 18:00  Ann is given Nia Park #0
        day 1 18:00  Cruz is given Nia Park #3
        day 1 18:00  Ben is given Zoe Ali #4
        day 1 18:07  Ben has talked with Zoe Ali #4
        day 1 18:07  Zoe Ali #5 is merged into Zoe Ali #4
        day 1 18:10  Ann has talked with Nia Park #0
        day 1 18:11  Cruz has talked with Nia Park #3
        day 1 18:17  Nia Park #3 is merged into Nia Park #0

    {summary}

    """
}

test "a request to the office is shown at the minute that it came" {
  options = words_of("--seed 2385 --evenings 1 --households 2 --volunteers 1 --lead new")
  summary =
    evenings_summary(differing: 3, requests: 8, by_old: Faults { do_not_call: 3, cooling_off: 3 })
  expect output_of(run_command(options)) == """
    day 1 19:15  Ann (English) asks for a number
      old: Hugo Park #6
           WRONG: rings a household that asked not to be called (see Sam Okafor #5, day 1 18:02)
           WRONG: rings a household that's cooling off (see Luis Park #4, day 1 18:15)
      new: nobody
      household: Luis Park #4, 555-000-0001, English on file
                 Sam Okafor #5, 555-000-0001, English on file
                 Hugo Park #6, 555-000-0001, English on file
        day 1 18:00  Ann is given Luis Park #4
        day 1 18:02  Sam Okafor #5 writes to the office, and asks not to be called
        day 1 18:15  Ann has talked with Luis Park #4

    day 1 19:30  Ann (English) asks for a number
      old: Hugo Park #6
           WRONG: rings a household that asked not to be called (see Sam Okafor #5, day 1 18:02)
           WRONG: rings a household that's cooling off (see Luis Park #4, day 1 18:15)
      new: nobody
      household: Luis Park #4, 555-000-0001, English on file
                 Sam Okafor #5, 555-000-0001, English on file
                 Hugo Park #6, 555-000-0001, English on file
        day 1 18:00  Ann is given Luis Park #4
        day 1 18:02  Sam Okafor #5 writes to the office, and asks not to be called
        day 1 18:15  Ann has talked with Luis Park #4

    day 1 19:45  Ann (English) asks for a number
      old: Hugo Park #6
           WRONG: rings a household that asked not to be called (see Sam Okafor #5, day 1 18:02)
           WRONG: rings a household that's cooling off (see Luis Park #4, day 1 18:15)
      new: nobody
      household: Luis Park #4, 555-000-0001, English on file
                 Sam Okafor #5, 555-000-0001, English on file
                 Hugo Park #6, 555-000-0001, English on file
        day 1 18:00  Ann is given Luis Park #4
        day 1 18:02  Sam Okafor #5 writes to the office, and asks not to be called
        day 1 18:15  Ann has talked with Luis Park #4

    {summary}

    """
}

const one_contact = "{contact_file.header}\nV1,Rosa,Diaz,202-555-0100,English\n"

test "a log with no lines still has its column and both lists" {
  expect output_of(run_on_files(each(one_contact, contact_file.header), call_log.header)) == """
    The two versions differed on 0 of 0 requests for a number.
    How often each version                             log  old  new
      rings a household that asked not to be called      0    0    0
      rings a household that's with another volunteer    0    0    0
      passes over a callback that's due                  0    0    0
      rings someone in a language they don't speak       0    0    0
      rings a household that's waiting for a callback    0    0    0
      rings a household that's cooling off               0    0    0

    Calls made after a request not to be called:
      none

    Callbacks still owed:
      none

    """
}

test "the two files need each other" {
  errors = refusal_of(run_command([each("--contacts", "--log"), "file.csv"]))
  expect errors[0].contains("--contacts and --log need each other")
}

test "they go with no other option, even at its default" {
  option = each("--seed 1", "--evenings 3", "--households 120", "--volunteers 4", "--lead old")
  errors = refusal_of(run_on_files(one_contact, call_log.header, words_of(option)))
  expect errors[0].contains("--contacts and --log go with no other option")
}

test "a file that can't be read is named" {
  name = each("contacts.csv", "log.csv")
  expect refusal_of(run_on_files(one_contact, call_log.header, denied: [name]))
    == ["who-next: {name}: access is denied"]
}

test "a wrong header is line 1, and the log isn't checked until the contacts are good" {
  expect refusal_of(run_on_files(call_log.header, contact_file.header))
    == ["who-next: contacts.csv: line 1: the header has to be {contact_file.header}"]
}

test "an exception in Python ends a replay before its lists" {
  Legacy.stop_calling.answer_next(LibraryError { message: "KeyError" })
  ending = run_on_files(one_contact, "{call_log.header}\n2027-01-05 18:00,write_in,,V1,,,")
  expect ending.exit_code == 3 and ending.output == ""
}

test "a callback in any language is owed after the evening closes" {
  contacts = """
    id,first_name,last_name,phone,language
    V9,Rosa,Diaz,202-555-0100,English
    V2,Tom,Lee,202-555-0101,English
    V5,Mai,Tran,202-555-0102,English

    """

  log = """
    time,event,volunteer,record,language,due,into
    2027-01-05 18:00,asks,Ann,V9,English,,
    2027-01-05 18:03,call_back,Ann,V9,Spanish,2027-01-06 18:30,
    2027-01-05 18:03,asks,Ann,V5,English,,
    2027-01-05 18:10,talked,Ann,V5,,,
    2027-01-05 20:25,close,,,,,

    """

  expect output_of(run_on_files(contacts, log)) == """
    {replay_summary(differing: 0, requests: 2)}

    Calls made after a request not to be called:
      none

    Callbacks still owed:
      Rosa Diaz #V9, 202-555-0100, in Spanish, due 2027-01-06 18:30

    """
}

test "a call to a housemate's spelling of a stopped number is listed, and its callback isn't" {
  contacts = """
    id,first_name,last_name,phone,language
    V1,Rosa,Diaz,202-555-0100,English
    V2,Luis,Ortiz,+1 (202) 555.0100,English
    V3,Tom,Lee,202-555-0101,English

    """

  log = """
    time,event,volunteer,record,language,due,into
    2027-01-05 18:00,asks,Ann,V2,English,,
    2027-01-05 18:03,call_back,Ann,V2,English,2027-01-06 18:00,
    2027-01-05 19:00,write_in,,V1,,,
    2027-01-06 18:00,asks,Ann,V2,English,,
    2027-01-06 18:02,call_back,Ann,V2,English,2027-01-07 18:00,

    """

  summary = replay_summary(
    differing: 1,
    requests: 2,
    by_log: Faults { do_not_call: 1 },
    by_old: Faults { do_not_call: 1 },
  )
  expect output_of(run_on_files(contacts, log)) == """
    2027-01-06 18:00  Ann (English) asks for a number
      log: Luis Ortiz #V2
           WRONG: rings a household that asked not to be called (see Rosa Diaz #V1, 2027-01-05 19:00)
      old: Luis Ortiz #V2
           WRONG: rings a household that asked not to be called (see Rosa Diaz #V1, 2027-01-05 19:00)
      new: Tom Lee #V3
      household: Rosa Diaz #V1, 202-555-0100, English on file
                 Luis Ortiz #V2, +1 (202) 555.0100, English on file
        2027-01-05 18:00  Ann is given Luis Ortiz #V2
        2027-01-05 18:03  Ann promises Luis Ortiz #V2 a callback in English, due 2027-01-06 18:00
        2027-01-05 19:00  Rosa Diaz #V1 writes to the office, and asks not to be called
      household: Tom Lee #V3, 202-555-0101, English on file
        no history yet

    {summary}

    Calls made after a request not to be called:
      2027-01-06 18:00  Ann is given Luis Ortiz #V2

    Callbacks still owed:
      none

    """
}

test "a request follows a chain of merges, and a merged-away id is printed as the kept record" {
  contacts = """
    id,first_name,last_name,phone,language
    A,Kim,Park,202-555-0100,English
    B,Kim,Park,202-555-0101,English
    C,Kim,Park-Ali,202-555-0102,English
    D,Omar,Ali,202-555-0102,English

    """

  log = """
    time,event,volunteer,record,language,due,into
    2027-01-05 18:00,asks,Ben,A,English,,
    2027-01-05 18:02,do_not_call,Ben,A,,,
    2027-01-06 09:00,merge,,A,,,B
    2027-01-06 09:05,merge,,B,,,C
    2027-01-06 18:00,asks,Ben,D,English,,
    2027-01-06 18:02,no_answer,Ben,D,,,
    2027-01-06 19:30,asks,Ben,A,English,,

    """

  summary = replay_summary(
    differing: 2,
    requests: 3,
    by_log: Faults { do_not_call: 2 },
    by_old: Faults { do_not_call: 2 },
  )
  expect output_of(run_on_files(contacts, log)) == """
    2027-01-06 18:00  Ben (English) asks for a number
      log: Omar Ali #D
           WRONG: rings a household that asked not to be called (see Kim Park #A, 2027-01-05 18:02)
      old: Omar Ali #D
           WRONG: rings a household that asked not to be called (see Kim Park #A, 2027-01-05 18:02)
      new: nobody
      household: Kim Park #A, 202-555-0100, English on file
                 Kim Park #B, 202-555-0101, English on file
                 Kim Park-Ali #C, 202-555-0102, English on file
                 Omar Ali #D, 202-555-0102, English on file
        2027-01-05 18:00  Ben is given Kim Park #A
        2027-01-05 18:02  Kim Park #A asks Ben not to call again
        2027-01-06 09:00  Kim Park #A is merged into Kim Park #B
        2027-01-06 09:05  Kim Park #B is merged into Kim Park-Ali #C

    2027-01-06 19:30  Ben (English) asks for a number
      log: Kim Park-Ali #C
           WRONG: rings a household that asked not to be called (see Kim Park #A, 2027-01-05 18:02)
      old: Kim Park-Ali #C
           WRONG: rings a household that asked not to be called (see Kim Park #A, 2027-01-05 18:02)
      new: nobody
      household: Kim Park #A, 202-555-0100, English on file
                 Kim Park #B, 202-555-0101, English on file
                 Kim Park-Ali #C, 202-555-0102, English on file
                 Omar Ali #D, 202-555-0102, English on file
        2027-01-05 18:00  Ben is given Kim Park #A
        2027-01-05 18:02  Kim Park #A asks Ben not to call again
        2027-01-06 09:00  Kim Park #A is merged into Kim Park #B
        2027-01-06 09:05  Kim Park #B is merged into Kim Park-Ali #C
        2027-01-06 18:00  Ben is given Omar Ali #D
        2027-01-06 18:02  Ben gets no answer from Omar Ali #D

    {summary}

    Calls made after a request not to be called:
      2027-01-06 18:00  Ben is given Omar Ali #D
      2027-01-06 19:30  Ben is given Kim Park-Ali #C

    Callbacks still owed:
      none

    """
}

test "a logged merge of two households on a call is made at once, and both calls count" {
  contacts = """
    id,first_name,last_name,phone,language
    1,Nia,Lee,202-555-0100,English
    2,Nia,Lee,202-555-0199,English
    3,Sam,Shaw,202-555-0102,English

    """

  log = """
    time,event,volunteer,record,language,due,into
    2027-01-05 18:00,asks,Ann,1,English,,
    2027-01-05 18:00,asks,Cruz,2,English+Spanish,,
    2027-01-05 18:01,merge,,1,,,2
    2027-01-05 18:02,no_answer,Cruz,2,,,
    2027-01-05 18:02,asks,Cruz,2,English+Spanish,,
    2027-01-05 18:04,call_back,Ann,1,Spanish,2027-01-06 19:00,

    """

  summary =
    replay_summary(differing: 0, requests: 3, by_log: Faults { one_volunteer: 1, cooling_off: 1 })
  expect output_of(run_on_files(contacts, log)) == """
    2027-01-05 18:02  Cruz (English, Spanish) asks for a number
      log: Nia Lee #2
           WRONG: rings a household that's with another volunteer (see Nia Lee #1, 2027-01-05 18:00)
           WRONG: rings a household that's cooling off (see Nia Lee #2, 2027-01-05 18:02)
      old: Sam Shaw #3
      new: Sam Shaw #3
      household: Nia Lee #1, 202-555-0100, English on file
                 Nia Lee #2, 202-555-0199, English on file
        2027-01-05 18:00  Ann is given Nia Lee #1
        2027-01-05 18:00  Cruz is given Nia Lee #2
        2027-01-05 18:01  Nia Lee #1 is merged into Nia Lee #2
        2027-01-05 18:02  Cruz gets no answer from Nia Lee #2
      household: Sam Shaw #3, 202-555-0102, English on file
        no history yet

    {summary}

    Calls made after a request not to be called:
      none

    Callbacks still owed:
      Nia Lee #2, 202-555-0199, in Spanish, due 2027-01-06 19:00

    """
}

test "a callback is owed while its call is open, and a tie goes to the earlier promise" {
  contacts = """
    id,first_name,last_name,phone,language
    V1,Hodan,Ali,202-555-0100,English
    V2,Tom,Lee,202-555-0101,English
    V3,Ruth,Cohen,202-555-0102,English
    V4,Ivan,Novak,202-555-0103,English
    V5,Joy,Young,202-555-0104,English

    """

  log = """
    time,event,volunteer,record,language,due,into
    2027-01-05 18:00,asks,Ann,V1,English,,
    2027-01-05 18:02,call_back,Ann,V1,Somali,2027-01-05 18:30,
    2027-01-05 18:02,asks,Ann,V2,English,,
    2027-01-05 18:02,asks,Ben,V3,English,,
    2027-01-05 18:04,call_back,Ben,V3,English,2027-01-07 18:00,
    2027-01-05 18:05,call_back,Ann,V2,English,2027-01-07 18:00,
    2027-01-05 18:05,asks,Ann,V4,English,,
    2027-01-05 18:07,call_back,Ann,V4,English,2027-01-05 18:20,
    2027-01-05 18:20,asks,Ann,V4,English,,
    2027-01-05 18:22,no_answer,Ann,V4,,,
    2027-01-05 18:30,asks,Faduma,,Somali+English,,
    2027-01-05 18:45,asks,Faduma,V1,Somali+English,,

    """

  summary = replay_summary(
    differing: 2,
    requests: 7,
    by_log: Faults { callbacks_first: 1 },
    by_old: Faults { callbacks_first: 2 },
  )
  expect output_of(run_on_files(contacts, log)) == """
    2027-01-05 18:30  Faduma (Somali, English) asks for a number
      log: nobody
           WRONG: passes over a callback that's due (see Hodan Ali #V1, 2027-01-05 18:02)
      old: Joy Young #V5
           WRONG: passes over a callback that's due (see Hodan Ali #V1, 2027-01-05 18:02)
      new: Hodan Ali #V1, for a callback in Somali, due 2027-01-05 18:30
      household: Joy Young #V5, 202-555-0104, English on file
        no history yet
      household: Hodan Ali #V1, 202-555-0100, English on file
        2027-01-05 18:00  Ann is given Hodan Ali #V1
        2027-01-05 18:02  Ann promises Hodan Ali #V1 a callback in Somali, due 2027-01-05 18:30

    2027-01-05 18:45  Faduma (Somali, English) asks for a number
      log: Hodan Ali #V1
      old: Joy Young #V5
           WRONG: passes over a callback that's due (see Hodan Ali #V1, 2027-01-05 18:02)
      new: Hodan Ali #V1, for a callback in Somali, due 2027-01-05 18:30
      household: Hodan Ali #V1, 202-555-0100, English on file
        2027-01-05 18:00  Ann is given Hodan Ali #V1
        2027-01-05 18:02  Ann promises Hodan Ali #V1 a callback in Somali, due 2027-01-05 18:30
      household: Joy Young #V5, 202-555-0104, English on file
        no history yet

    {summary}

    Calls made after a request not to be called:
      none

    Callbacks still owed:
      Hodan Ali #V1, 202-555-0100, in Somali, due 2027-01-05 18:30
      Ruth Cohen #V3, 202-555-0102, in English, due 2027-01-07 18:00
      Tom Lee #V2, 202-555-0101, in English, due 2027-01-07 18:00

    """
}

fn as_saved_on_windows(file: Str) -> Text { "\u{feff}" + file.replace("\n", "\r\n") }

test "files are read as a spreadsheet saves them, and a replay runs into the new year" {
  contacts = """
    id,first_name,last_name,phone,language
    "T-7",José,"Reyes, Jr.","(202) 555-0100",Spanish

    """

  log = """
    time,event,volunteer,record,language,due,into
    2027-12-31 19:00,asks,Mary Ann,T-7,Spanish,,
    2027-12-31 20:25,close,,,,,
    2027-12-31 21:24,asks,Cruz,T-7,English,,
    "2027-12-31 21:30",talked,Cruz,T-7,,,
    2028-01-01 17:29,asks,Mary Ann,T-7,Spanish,,

    """

  summary =
    replay_summary(differing: 0, requests: 3, by_log: Faults { language: 1, cooling_off: 2 })
  expect output_of(run_on_files(as_saved_on_windows(contacts), as_saved_on_windows(log))) == """
    2027-12-31 21:24  Cruz (English) asks for a number
      log: José Reyes, Jr. #T-7
           WRONG: rings someone in a language they don't speak
           WRONG: rings a household that's cooling off (see José Reyes, Jr. #T-7, 2027-12-31 20:25)
      old: nobody
      new: nobody
      household: José Reyes, Jr. #T-7, (202) 555-0100, Spanish on file
        2027-12-31 19:00  Mary Ann is given José Reyes, Jr. #T-7
        2027-12-31 20:25  Mary Ann's call to José Reyes, Jr. #T-7 is closed with no report

    2028-01-01 17:29  Mary Ann (Spanish) asks for a number
      log: José Reyes, Jr. #T-7
           WRONG: rings a household that's cooling off (see José Reyes, Jr. #T-7, 2027-12-31 21:30)
      old: nobody
      new: nobody
      household: José Reyes, Jr. #T-7, (202) 555-0100, Spanish on file
        2027-12-31 19:00  Mary Ann is given José Reyes, Jr. #T-7
        2027-12-31 20:25  Mary Ann's call to José Reyes, Jr. #T-7 is closed with no report
        2027-12-31 21:24  Cruz is given José Reyes, Jr. #T-7
        2027-12-31 21:30  Cruz has talked with José Reyes, Jr. #T-7

    {summary}

    Calls made after a request not to be called:
      none

    Callbacks still owed:
      none

    """
}

test "every bad contact is reported" {
  contacts = """
    id,first_name,last_name,phone,language
    V1,Rosa,Diaz,202-555-0100,English
    V1,Luis,Diaz,202-555-0100,English
    V3,Tom,Lee,555-0100 x123,English

    """

  log = """
    time,event,volunteer,record,language,due,into

    """

  expect refusal_of(run_on_files(contacts, log)) == [
    `who-next: contacts.csv: line 3: the id "V1" is already used`,
    `who-next: contacts.csv: line 4: the phone "555-0100 x123" has to be ten digits, which may follow a 1, with only spaces and +-.()`,
  ]
}

test "a report of a call that was given up is a bad line, and nothing is printed" {
  contacts = """
    id,first_name,last_name,phone,language
    V1,Rosa,Diaz,202-555-0100,English
    V2,Tom,Lee,202-555-0101,English

    """

  log = """
    time,event,volunteer,record,language,due,into
    2027-01-05 17:00,write_in,,V1,,,
    2027-01-05 18:00,asks,Ann,V1,English,,
    2027-01-05 18:20,asks,Ann,V2,English,,
    2027-01-05 18:21,do_not_call,Ann,V1,,,

    """

  expect refusal_of(run_on_files(contacts, log))
    == [`who-next: log.csv: line 5: "Ann" has no open call to "V1"`]
}

test "the next calls are only added to the end, and the old queue hears nothing of them" {
  contacts = """
    id,first_name,last_name,phone,language
    V1,Rosa,Diaz,202-555-0100,English
    V2,Tom,Lee,202-555-0101,English
    V3,Joy,Young,(202) 555-0101,English
    V4,Kim,Park,202-555-0102,English
    V5,Omar,Ali,202-555-0103,English

    """

  log = """
    time,event,volunteer,record,language,due,into
    2027-01-05 18:00,write_in,,V4,,,
    2027-01-05 18:00,asks,Ann,V4,English,,
    2027-01-05 18:01,asks,Ann,V1,English,,
    2027-01-05 18:03,call_back,Ann,V1,Spanish,2027-01-05 18:30,
    2027-01-05 18:30,asks,Cruz,V1,Spanish,,

    """

  without = output_of(run_on_files(contacts, log))
  heard = (Legacy.choose.calls.size, Legacy.start_call.calls.size, Legacy.report.calls.size)

  tonight = next_options(
    ["Cruz:Spanish", "Ann:English", "Ben:English", "Dao:English+Spanish"],
    "2027-01-06 18:00",
  )
  expect output_of(run_on_files(contacts, log, tonight)) == without + """

    Who gets called next, at 2027-01-06 18:00:
      Cruz: Rosa Diaz #V1, 202-555-0100, for a callback in Spanish, due 2027-01-05 18:30
      Ann: Tom Lee #V2, 202-555-0101, in English
      Ben: Omar Ali #V5, 202-555-0103, in English
      Dao: nobody

    """
  expect (Legacy.choose.calls.size, Legacy.start_call.calls.size, Legacy.report.calls.size)
    == (heard.0 * 2, heard.1 * 2, heard.2 * 2)
}

test "--next and --at need each other" {
  var options: List<Text> = each(["--next", "Ann:English"], ["--at", "2027-01-06 18:00"])
  if each(true, false) { options += both_files }
  expect refusal_of(run_command(options))[0].contains("--next and --at need each other")
}

test "they need both files" {
  others = each("", "--contacts contacts.csv", "--log log.csv", "--seed 1")
  options = next_options(["Ann:English"], "2027-01-06 18:00") + words_of(others)
  errors = refusal_of(run_command(options))
  expect errors[0].contains("--next and --at go only with --contacts and --log")
}

test "they don't let in an invented evening's options" {
  option = each("--seed 1", "--evenings 3", "--households 120", "--volunteers 4", "--lead old")
  options = next_options(["Ann:English"], "2027-01-06 18:00") + both_files + words_of(option)
  expect refusal_of(run_command(options))[0].contains("go with no other option but --next and --at")
}

test "a bad volunteer or time is reported with its option" {
  (volunteer, time, option) =
    each(("Ann", "2027-01-06 18:00", "--next"), ("Ann:English", "2027-02-30 18:00", "--at"))
  errors = refusal_of(run_on_files(one_contact, call_log.header, next_options([volunteer], time)))
  expect errors[0].starts_with("who-next: {option} ")
}

test "the volunteers may ask in the calendar's last minute, even with a call to close" {
  log = "{call_log.header}\n0001-01-01 00:00,asks,Ann,V1,English,,"
  tonight = next_options(["Ann:English"], "9999-12-31 23:59")
  output = output_of(run_on_files(one_contact, log, tonight))
  expect output.ends_with("Who gets called next, at 9999-12-31 23:59:\n  Ann: nobody\n")
}

const three_contacts = """
  id,first_name,last_name,phone,language
  V9,Rosa,Diaz,202-555-0100,English
  V2,Tom,Lee,202-555-0101,English
  V5,Mai,Tran,202-555-0102,Vietnamese

  """

const one_promise = """
  time,event,volunteer,record,language,due,into
  2027-01-05 18:00,asks,Ann,V9,English,,
  2027-01-05 18:03,call_back,Ann,V9,Spanish,2027-01-06 18:30,
  2027-01-05 20:25,close,,,,,

  """

test "each volunteer gets a callback, a fresh call or nobody" {
  tonight = next_options(["Cruz:English+Spanish", "Ann:English", "Dao:Somali"], "2027-01-06 18:30")
  expect output_of(run_on_files(three_contacts, one_promise, tonight)) == """
    {replay_summary(differing: 0, requests: 1)}

    Calls made after a request not to be called:
      none

    Callbacks still owed:
      Rosa Diaz #V9, 202-555-0100, in Spanish, due 2027-01-06 18:30

    Who gets called next, at 2027-01-06 18:30:
      Cruz: Rosa Diaz #V9, 202-555-0100, for a callback in Spanish, due 2027-01-06 18:30
      Ann: Tom Lee #V2, 202-555-0101, in English
      Dao: nobody

    """
}

test "a callback isn't handed out a minute early" {
  tonight = next_options(["Cruz:Spanish", "Dao 2:Somali+Vietnamese"], "2027-01-06 18:29")
  expect output_of(run_on_files(three_contacts, one_promise, tonight)) == """
    {replay_summary(differing: 0, requests: 1)}

    Calls made after a request not to be called:
      none

    Callbacks still owed:
      Rosa Diaz #V9, 202-555-0100, in Spanish, due 2027-01-06 18:30

    Who gets called next, at 2027-01-06 18:29:
      Cruz: nobody
      Dao 2: Mai Tran #V5, 202-555-0102, in Vietnamese

    """
}

test "a next call is to the kept record, in the language asked for, and never to a stopped household" {
  contacts = """
    id,first_name,last_name,phone,language
    A,Kim,Park,202-555-0100,English
    B,Kim,Park,202-555-0101,English
    C,Omar,Ali,(202) 555-0101,English
    D,Ines,Reyes,202-555-0102,English
    E,Ines,Reyes,+1 202 555 0103,English

    """

  log = """
    time,event,volunteer,record,language,due,into
    2027-01-05 18:00,write_in,,A,,,
    2027-01-05 18:00,merge,,A,,,B
    2027-01-05 18:01,asks,Ann,D,English,,
    2027-01-05 18:04,call_back,Ann,D,Spanish,2027-01-05 18:30,
    2027-01-05 18:30,asks,Cruz,D,Spanish,,
    2027-01-05 18:32,no_answer,Cruz,D,,,
    2027-01-05 19:00,merge,,D,,,E

    """

  tonight = next_options(["Ann:English", "Cruz:Spanish"], "2027-01-06 18:00")
  summary =
    replay_summary(differing: 2, requests: 2, by_old: Faults { do_not_call: 1, callbacks_first: 1 })
  expect output_of(run_on_files(contacts, log, tonight)) == """
    2027-01-05 18:01  Ann (English) asks for a number
      log: Ines Reyes #D
      old: Kim Park #B
           WRONG: rings a household that asked not to be called (see Kim Park #A, 2027-01-05 18:00)
      new: Ines Reyes #D
      household: Ines Reyes #D, 202-555-0102, English on file
        no history yet
      household: Kim Park #A, 202-555-0100, English on file
                 Kim Park #B, 202-555-0101, English on file
                 Omar Ali #C, (202) 555-0101, English on file
        2027-01-05 18:00  Kim Park #A writes to the office, and asks not to be called
        2027-01-05 18:00  Kim Park #A is merged into Kim Park #B

    2027-01-05 18:30  Cruz (Spanish) asks for a number
      log: Ines Reyes #D
      old: nobody
           WRONG: passes over a callback that's due (see Ines Reyes #D, 2027-01-05 18:04)
      new: Ines Reyes #D, for a callback in Spanish, due 2027-01-05 18:30
      household: Ines Reyes #D, 202-555-0102, English on file
        2027-01-05 18:01  Ann is given Ines Reyes #D
        2027-01-05 18:04  Ann promises Ines Reyes #D a callback in Spanish, due 2027-01-05 18:30

    {summary}

    Calls made after a request not to be called:
      none

    Callbacks still owed:
      none

    Who gets called next, at 2027-01-06 18:00:
      Ann: nobody
      Cruz: Ines Reyes #E, +1 202 555 0103, in Spanish

    """
}

test "a callback that's given up by asking is handed out again, and is still owed" {
  contacts = """
    id,first_name,last_name,phone,language
    V9,Rosa,Diaz,202-555-0100,English
    V2,Tom,Lee,202-555-0101,English

    """

  log = """
    time,event,volunteer,record,language,due,into
    2027-01-05 18:00,asks,Ann,V9,English,,
    2027-01-05 18:03,call_back,Ann,V9,English,2027-01-05 18:30,
    2027-01-05 18:30,asks,Ann,V9,English,,

    """

  tonight = next_options(["Ann:English"], "2027-01-05 18:30")
  expect output_of(run_on_files(contacts, log, tonight)) == """
    {replay_summary(differing: 0, requests: 2)}

    Calls made after a request not to be called:
      none

    Callbacks still owed:
      Rosa Diaz #V9, 202-555-0100, in English, due 2027-01-05 18:30

    Who gets called next, at 2027-01-05 18:30:
      Ann: Rosa Diaz #V9, 202-555-0100, for a callback in English, due 2027-01-05 18:30

    """
}

test "with an empty log, the next calls go by the file" {
  tonight = next_options(["Dao:Vietnamese", "Ben:English"], "2027-01-05 18:00")
  expect output_of(run_on_files(three_contacts, "{call_log.header}\n", tonight)) == """
    {replay_summary(differing: 0, requests: 0)}

    Calls made after a request not to be called:
      none

    Callbacks still owed:
      none

    Who gets called next, at 2027-01-05 18:00:
      Dao: Mai Tran #V5, 202-555-0102, in Vietnamese
      Ben: Rosa Diaz #V9, 202-555-0100, in English

    """
}

test "a time before the log's last line is refused" {
  tonight = next_options(["Ann:English"], "2027-01-05 20:24")
  expect refusal_of(run_on_files(three_contacts, one_promise, tonight))[0].contains("--at")
}

test "so is a name that's repeated" {
  tonight = next_options(["Ann:English", "Ann:Spanish"], "2027-01-06 18:00")
  expect refusal_of(run_on_files(three_contacts, one_promise, tonight))[0].contains("--next")
}

test "a second log is refused, so a request in the first can't be lost" {
  files: List<(Text, Text)> = [
    ("contacts.csv", one_contact),
    ("monday.csv", "{call_log.header}\n2027-01-04 17:00,write_in,,V1,,,\n"),
    ("tuesday.csv", "{call_log.header}\n2027-01-05 20:25,close,,,,,\n"),
  ]

  options = words_of("--contacts contacts.csv --log monday.csv --log tuesday.csv")
    + next_options(["Ann:English"], "2027-01-06 18:00")
  expect refusal_of(run_command(options, files))[0].contains("--log was given twice")
}

test "no option but --next may be given twice, even with the same value" {
  invented: List<Text> = [
    "--seed=7", "--evenings=1", "--households=2", "--volunteers=1", "--lead=new",
  ]
  replayed: List<Text> = ["--contacts=contacts.csv", "--log=log.csv", "--at=2027-01-06 18:00"]
  files: List<(Text, Text)> = [("contacts.csv", one_contact), ("log.csv", call_log.header)]

  repeated = each(invented + replayed)
  (option, some(value)) = repeated.cut('=') else panic("each has a value")
  var options = if invented.has(repeated) { invented } else { replayed + ["--next=Ann:English"] }
  options.append([option, value])
  expect refusal_of(run_command(options, files))[0].contains("{option} was given twice")
}

test "a stand-in that can't be dialed is a bad contact, so it can't join strangers" {
  contacts = """
    id,first_name,last_name,phone,language
    V1,Rosa,Diaz,202-555-0100,English
    V2,Tom,Lee,202-555-0101,English
    V3,Rosa,Diaz,000-000-0000,English
    V4,Tom,Lee,000-000-0000,English

    """

  log = """
    time,event,volunteer,record,language,due,into
    2027-01-05 18:00,asks,Ann,V1,English,,
    2027-01-05 18:03,call_back,Ann,V1,Spanish,2027-01-06 18:30,
    2027-01-05 18:04,write_in,,V2,,,
    2027-01-05 19:00,merge,,V3,,,V1
    2027-01-05 19:00,merge,,V4,,,V2

    """

  expect refusal_of(run_on_files(contacts, log)) == [
    `who-next: contacts.csv: line 4: the phone "000-000-0000" can't be dialed, as its ten digits begin with 0 or 1`,
    `who-next: contacts.csv: line 5: the phone "000-000-0000" can't be dialed, as its ten digits begin with 0 or 1`,
  ]
}

test "so is a number that has the country code and is a digit short" {
  contacts = """
    id,first_name,last_name,phone,language
    V1,Rosa,Diaz,202-555-0100,English
    V2,Tom,Lee,202-555-0101,English
    V3,Luis,Diaz,+1 202 555 010,English

    """

  log = """
    time,event,volunteer,record,language,due,into
    2027-01-05 17:00,write_in,,V1,,,

    """

  expect refusal_of(run_on_files(contacts, log)) == [
    `who-next: contacts.csv: line 4: the phone "+1 202 555 010" can't be dialed, as its ten digits begin with 0 or 1`,
  ]
}

test "any other stand-in is one real household" {
  contacts = """
    id,first_name,last_name,phone,language
    V1,Rosa,Diaz,999-999-9999,English
    V2,Tom,Lee,+1 999 999 9999,English
    V3,Kim,Park,1-200-000-0000,English

    """

  log = """
    time,event,volunteer,record,language,due,into

    """

  tonight = next_options(["Ann:English", "Ben:English", "Eve:English"], "2027-01-06 18:00")
  expect output_of(run_on_files(contacts, log, tonight)) == """
    {replay_summary(differing: 0, requests: 0)}

    Calls made after a request not to be called:
      none

    Callbacks still owed:
      none

    Who gets called next, at 2027-01-06 18:00:
      Ann: Rosa Diaz #V1, 999-999-9999, in English
      Ben: Kim Park #V3, 1-200-000-0000, in English
      Eve: nobody

    """
}

test "last night's unreported call doesn't keep a due callback off the list" {
  contacts = """
    id,first_name,last_name,phone,language
    V1,Rosa,Diaz,202-555-0100,English
    V2,Tom,Lee,202-555-0101,English

    """

  log = """
    time,event,volunteer,record,language,due,into
    2027-01-05 18:00,asks,Ann,V1,English,,
    2027-01-05 18:03,call_back,Ann,V1,Spanish,2027-01-06 18:30,
    2027-01-06 18:30,asks,Ann,V1,English+Spanish,,

    """

  tonight = next_options(["Cruz:English+Spanish", "Ann:English"], "2027-01-07 18:00")
  expect output_of(run_on_files(contacts, log, tonight)) == """
    {replay_summary(differing: 0, requests: 2)}

    Calls made after a request not to be called:
      none

    Callbacks still owed:
      Rosa Diaz #V1, 202-555-0100, in Spanish, due 2027-01-06 18:30

    Who gets called next, at 2027-01-07 18:00:
      Cruz: Rosa Diaz #V1, 202-555-0100, for a callback in Spanish, due 2027-01-06 18:30
      Ann: Tom Lee #V2, 202-555-0101, in English

    """
}

test "the call of a volunteer who isn't named still holds its household" {
  contacts = """
    id,first_name,last_name,phone,language
    V1,Rosa,Diaz,202-555-0100,English
    V2,Tom,Lee,202-555-0101,English
    V3,Kim,Park,202-555-0102,English

    """

  log = """
    time,event,volunteer,record,language,due,into
    2027-01-05 18:00,asks,Ann,V1,English,,
    2027-01-05 18:03,call_back,Ann,V1,Spanish,2027-01-06 18:30,
    2027-01-06 18:30,asks,Eve,V1,Spanish,,
    2027-01-06 18:30,asks,Ann,V2,English,,

    """

  tonight = next_options(["Cruz:English+Spanish", "Ann:English"], "2027-01-07 18:00")
  summary = replay_summary(differing: 1, requests: 3, by_old: Faults { callbacks_first: 1 })
  expect output_of(run_on_files(contacts, log, tonight)) == """
    2027-01-06 18:30  Eve (Spanish) asks for a number
      log: Rosa Diaz #V1
      old: nobody
           WRONG: passes over a callback that's due (see Rosa Diaz #V1, 2027-01-05 18:03)
      new: Rosa Diaz #V1, for a callback in Spanish, due 2027-01-06 18:30
      household: Rosa Diaz #V1, 202-555-0100, English on file
        2027-01-05 18:00  Ann is given Rosa Diaz #V1
        2027-01-05 18:03  Ann promises Rosa Diaz #V1 a callback in Spanish, due 2027-01-06 18:30

    {summary}

    Calls made after a request not to be called:
      none

    Callbacks still owed:
      Rosa Diaz #V1, 202-555-0100, in Spanish, due 2027-01-06 18:30

    Who gets called next, at 2027-01-07 18:00:
      Cruz: Kim Park #V3, 202-555-0102, in English
      Ann: nobody

    """
}

fn warning(volunteer: Str, language: Str) -> Text {
  "who-next: warning: {volunteer}'s language \"{language}\" is on no contact and no call_back line"
}

test "a mistyped language gets a warning, and the list and the exit code stay the same" {
  contacts = """
    id,first_name,last_name,phone,language
    V1,Rosa,Diaz,202-555-0100,English
    V2,Tom,Lee,202-555-0101,English

    """

  log = """
    time,event,volunteer,record,language,due,into
    2027-01-05 18:00,asks,Ann,V1,English,,
    2027-01-05 18:03,call_back,Ann,V1,Spanish,2027-01-06 18:30,

    """

  tonight = next_options(["Cruz:English+spanish"], "2027-01-06 18:30")
  ending = run_on_files(contacts, log, tonight)
  expect output_of(ending) == """
    {replay_summary(differing: 0, requests: 1)}

    Calls made after a request not to be called:
      none

    Callbacks still owed:
      Rosa Diaz #V1, 202-555-0100, in Spanish, due 2027-01-06 18:30

    Who gets called next, at 2027-01-06 18:30:
      Cruz: Tom Lee #V2, 202-555-0101, in English

    """
  expect ending.errors == [warning("Cruz", "spanish")]
}

test "a warning shows a language's stray spaces" {
  tonight = next_options(["Cruz:English + Spanish"], "2027-01-06 18:30")
  ending = run_on_files(three_contacts, one_promise, tonight)
  expect output_of(ending).ends_with("  Cruz: nobody\n")
  expect ending.errors == [warning("Cruz", "English "), warning("Cruz", " Spanish")]
}

table Typed | text: Str {
  english   | "English"
  spanish   | "Spanish"
  lowercase | "spanish"
  padded    | " Spanish"
  cut_short | "Span"
}

// Ann's `asks` lines have every spelling, which doesn't count. Each callback settles the one
// before.
test "each volunteer is warned once of each language that nobody has needed, and of no other" (
  first_row: Typed,
  other_rows: List<Typed>,
  promised: List<Typed>,
  typed: List<(Typed, List<Typed>)>,
) {
  if typed.is_empty() { return }
  filed = [first_row] + other_rows
  var contacts = "{contact_file.header}\n", log = "{call_log.header}\n"
  for id, language in filed { contacts += "V{id},Al,Wu,202-555-0100,{language.text}\n" }
  for language in promised {
    log += "2027-01-05 18:00,asks,Ann,V0,{Typed.all.map(spoken => spoken.text).join("+")},,\n"
    log += "2027-01-05 18:00,call_back,Ann,V0,{language.text},2027-01-06 18:00,\n"
  }

  for id in 1..filed.size { log += "2027-01-05 19:00,merge,,V{id},,,V0\n" }

  var volunteers = List<Text>(), expected = List<Text>()
  for position, (first, others) in typed {
    languages = [first] + others
    volunteers.push("Eve {position}:{languages.map(language => language.text).join("+")}")
    for language in Set.of(languages) {
      if not (filed + promised).has(language) {
        expected.push(warning("Eve {position}", language.text))
      }
    }
  }

  ending = run_on_files(contacts, log, next_options(volunteers, "2027-01-06 18:00"))
  expect ending.exit_code == 0 and ending.errors == expected
}
