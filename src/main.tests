// These run the real main, with the real Python.
import glue { LibraryError }
import system { FakeDisk, FakeEnv, FakeLog, FakeStdout }
import ./helpers { ann, at, contacts_of, rosa, street }
import ./old_queue { Legacy }
import ./referee { Fault }
import ./shadow { Pick, Turn }

with Env = FakeEnv.new(), Log = FakeLog.new(), Stdout, Console = FakeStdout.new()
with Fs, Disk, FileInfo, FileControl = FakeDisk.new()

test "every differing choice is printed, and then the summary" {
  lead = each(Version.all)
  var differences = 0, requests = 0
  evenings.play(Plan { seed: 7, evenings: 2, households: 40, volunteers: 3, lead }, (_, turn) => {
    requests += 1
    if turn.old_pick.contact != turn.new_pick.contact { differences += 1 }
  })

  Env.arguments = "--seed 7 --evenings 2 --households 40 --volunteers 3 --lead {lead.name}".words()
    .map(word => Text(word))
  expect main() == 0 and differences > 0
  expect Stdout.out.utf8_lossy().count(" asks for a number\n") == differences
  expect Stdout.out.contains("differed on {differences} of {requests} requests")
}

test "the output is each request's description, in order, and then the summary of them all" {
  var expected = "", totals = Tally()
  plan = Plan { seed: 1, evenings: 3, households: 120, volunteers: 4, lead: :old }
  evenings.play(plan, (contacts, turn) => {
    expected += transcript.describe(Legend { contacts }, turn)
    totals.add(turn)
  })

  expect main() == 0
  expect Stdout.out.utf8_lossy() == expected + totals.summary()
}

test "a number that's out of range is refused" {
  (option, value) = each(
    ("--evenings", "0"),
    ("--evenings", "2900001"),
    ("--households", "0"),
    ("--households", "5000001"),
    ("--volunteers", "0"),
    ("--lead", "both"),
  )

  Env.arguments = [option, value]
  expect main() == 2 and Stdout.out == ""
}

test "a wrong answer from the old queue ends the run" {
  Legacy.choose.answer_next(1_000_000)
  expect main() == 3
  expect Log.lines
    == ["who-next: the old queue can't be followed: it chose a record that isn't on file"]
}

test "so does a record that has no number" {
  Legacy.contacts.answer_next(contacts_of([("Al", "Wu", "none")]))
  expect main() == 3 and Log.lines == ["who-next: record #0 has no ten-digit phone number"]
}

test "so do records that differ when an evening closes" {
  Env.arguments = ["--households", "1"]
  Legacy.contacts.answer_next(street()[..1])
  Legacy.contacts.answer_next([])
  expect main() == 3
  expect Log.lines == [
    "who-next: the old queue can't be followed: its records are no longer the ones that it began with",
  ]
}

test "so does an exception in Python" {
  Legacy.report.answer_next(LibraryError { message: "KeyError" })
  expect main() == 3 and Log.lines == ["who-next: the old queue failed: KeyError"]
}

test "a fault in the new selection would exit with 1" {
  wrong = Pick { contact: rosa, faults: [Fault { rule: :language, evidence: none }] }
  var totals = Tally()
  totals.add(Turn {
    at: at(0),
    volunteer: ann,
    old_pick: wrong,
    new_pick: wrong,
    callback: none,
    households: [],
    rung: rosa,
  })

  expect exit_code(totals) == 1 and Log.lines == ["who-next: the new selection broke a rule"]
}

fn output_of(arguments: Str) -> Text {
  Env.arguments = arguments.words().map(word => Text(word))
  expect main() == 0
  Stdout.out.utf8_lossy()
}

test "a person who is on a call isn't handed out on their second number once it's merged" {
  expect output_of("--seed 842 --evenings 1 --households 2 --volunteers 2 --lead new") == """
    day 1 18:02  Ann (English) asks for a number
      old: Nia Lee #2
           WRONG: rings a household that's with another volunteer (see Nia Lee #1, day 1 18:00)
      new: nobody
      household: Nia Lee #1, 555-000-0001, English on file
                 Nia Lee #2, 555-500-0001, English on file
        day 1 18:00  Cruz is given Nia Lee #1
        day 1 18:02  Nia Lee #1 is merged into Nia Lee #2

    The two versions differed on 1 of 19 requests for a number.
    How often each version                             old  new
      rings a household that asked not to be called      0    0
      rings a household that's with another volunteer    1    0
      passes over a callback that's due                  0    0
      rings someone in a language they don't speak       0    0
      rings a household that's waiting for a callback    0    0
      rings a household that's cooling off               0    0

    """
}

test "a merge within one household is made during its call" {
  expect output_of("--seed 249 --evenings 1 --households 3 --volunteers 2 --lead new") == """
    day 1 18:07  Ann (English) asks for a number
      old: Zoe Young #2
           WRONG: rings a household that's with another volunteer (see Zoe Young #1, day 1 18:00)
      new: nobody
      household: Zoe Young #1, 555-000-0001, English on file
                 Zoe Young #2, 555-000-0001, English on file
        day 1 18:00  Cruz is given Zoe Young #1
        day 1 18:02  Zoe Young #1 is merged into Zoe Young #2

    The two versions differed on 1 of 19 requests for a number.
    How often each version                             old  new
      rings a household that asked not to be called      0    0
      rings a household that's with another volunteer    1    0
      passes over a callback that's due                  0    0
      rings someone in a language they don't speak       0    0
      rings a household that's waiting for a callback    0    0
      rings a household that's cooling off               0    0

    """
}

test "a callback that's promised to a record that was merged away is owed to the one that's kept" {
  expect output_of("--seed 4359 --evenings 1 --households 3 --volunteers 2 --lead new") == """
    day 1 18:25  Cruz (English, Spanish) asks for a number
      old: nobody
           WRONG: passes over a callback that's due (see Omar Vu #5, day 1 18:05)
      new: Omar Vu #5, for a callback in English, due day 1 18:22
      household: Omar Vu #4, 555-000-0002, English on file
                 Omar Vu #5, 555-500-0002, English on file
        day 1 18:02  Ann is given Omar Vu #4
        day 1 18:04  Omar Vu #4 is merged into Omar Vu #5
        day 1 18:05  Ann promises Omar Vu #5 a callback in English, due day 1 18:22

    The two versions differed on 1 of 20 requests for a number.
    How often each version                             old  new
      rings a household that asked not to be called      0    0
      rings a household that's with another volunteer    0    0
      passes over a callback that's due                  1    0
      rings someone in a language they don't speak       0    0
      rings a household that's waiting for a callback    0    0
      rings a household that's cooling off               0    0

    """
}

test "a call that's closed with no report names the record that's kept" {
  expect output_of("--seed 2051 --evenings 1 --households 1 --volunteers 3 --lead new") == """
    day 1 18:15  Ben (English) asks for a number
      old: Luis Silva #0
           WRONG: rings a household that's with another volunteer (see Luis Silva #0, day 1 18:00)
      new: nobody
      household: Luis Silva #0, (555) 000-0000, English on file
        day 1 18:00  Ann is given Luis Silva #0

    day 1 18:18  Cruz (English, Spanish) asks for a number
      old: Luis Silva #0
           WRONG: rings a household that's with another volunteer (see Luis Silva #0, day 1 18:00)
      new: nobody
      household: Luis Silva #0, (555) 000-0000, English on file
        day 1 18:00  Ann is given Luis Silva #0

    day 1 19:00  Ben (English) asks for a number
      old: nobody
           WRONG: passes over a callback that's due (see Luis Silva #1, day 1 18:03)
      new: Luis Silva #1, for a callback in English, due day 1 19:00
      household: Luis Silva #0, (555) 000-0000, English on file
                 Luis Silva #1, 555-500-0000, English on file
        day 1 18:00  Ann is given Luis Silva #0
        day 1 18:00  Cruz is given Luis Silva #1
        day 1 18:03  Cruz promises Luis Silva #1 a callback in English, due day 1 19:00
        day 1 18:25  Luis Silva #0 is merged into Luis Silva #1
        day 1 18:53  Ann's call to Luis Silva #1 is closed with no report

    The two versions differed on 3 of 24 requests for a number.
    How often each version                             old  new
      rings a household that asked not to be called      0    0
      rings a household that's with another volunteer    2    0
      passes over a callback that's due                  1    0
      rings someone in a language they don't speak       0    0
      rings a household that's waiting for a callback    0    0
      rings a household that's cooling off               0    0

    """
}

test "a merge waits while both households are on a call, and is made when one is free" {
  expect output_of("--seed 1019 --evenings 1 --households 1 --volunteers 2 --lead new") == """
    day 1 18:27  Cruz (English, Spanish) asks for a number
      old: Sam Marsh #0
           WRONG: rings a household that's with another volunteer (see Sam Marsh #0, day 1 18:00)
           WRONG: rings a household that's cooling off (see Sam Marsh #1, day 1 18:12)
      new: nobody
      household: Sam Marsh #0, 555-000-0000, English on file
                 Sam Marsh #1, 555-500-0000, English on file
        day 1 18:00  Ann is given Sam Marsh #0
        day 1 18:00  Cruz is given Sam Marsh #1
        day 1 18:12  Cruz has talked with Sam Marsh #1
        day 1 18:12  Sam Marsh #1 is merged into Sam Marsh #0

    The two versions differed on 1 of 16 requests for a number.
    How often each version                             old  new
      rings a household that asked not to be called      0    0
      rings a household that's with another volunteer    1    0
      passes over a callback that's due                  0    0
      rings someone in a language they don't speak       0    0
      rings a household that's waiting for a callback    0    0
      rings a household that's cooling off               1    0

    """
}

test "a request on a call to a record that was merged away counts while the old queue leads" {
  expect output_of("--seed 5003 --evenings 1 --households 3 --volunteers 3 --lead old") == """
    day 1 18:02  Cruz (English, Spanish) asks for a number
      old: Sam Marsh #3
           WRONG: rings a household that's with another volunteer (see Ivan Diaz #2, day 1 18:00)
      new: nobody
      household: Ivan Diaz #2, 555-000-0002, English on file
                 Sam Marsh #3, 555-000-0002, English on file
                 Ivan Diaz #4, 555-500-0002, English on file
        day 1 18:00  Ben is given Ivan Diaz #2
        day 1 18:01  Ivan Diaz #2 is merged into Ivan Diaz #4

    day 1 19:06  Cruz (English, Spanish) asks for a number
      old: Sam Marsh #3
           WRONG: rings a household that asked not to be called (see Ivan Diaz #4, day 1 18:02)
           WRONG: rings a household that's cooling off (see Ivan Diaz #4, day 1 18:02)
      new: nobody
      household: Ivan Diaz #2, 555-000-0002, English on file
                 Sam Marsh #3, 555-000-0002, English on file
                 Ivan Diaz #4, 555-500-0002, English on file
        day 1 18:00  Ben is given Ivan Diaz #2
        day 1 18:01  Ivan Diaz #2 is merged into Ivan Diaz #4
        day 1 18:02  Cruz is given Sam Marsh #3
        day 1 18:02  Ivan Diaz #4 asks Ben not to call again
        day 1 18:04  Cruz gets no answer from Sam Marsh #3

    The two versions differed on 2 of 29 requests for a number.
    How often each version                             old  new
      rings a household that asked not to be called      1    0
      rings a household that's with another volunteer    1    0
      passes over a callback that's due                  0    0
      rings someone in a language they don't speak       0    0
      rings a household that's waiting for a callback    0    0
      rings a household that's cooling off               1    0

    """
}

test "a merge can join a household that an earlier merge made" {
  expect output_of("--seed 533 --evenings 1 --households 3 --volunteers 3 --lead old") == """
    day 1 19:11  Cruz (English, Spanish) asks for a number
      old: Minh Park #1
           WRONG: rings a household that's cooling off (see Nia Park #3, day 1 18:11)
      new: nobody
      household: Nia Park #0, 555-000-0000, English on file
                 Minh Park #1, 555-000-0000, English on file
                 Sam Park #2, 555-000-0000, English on file
                 Nia Park #3, 555-500-0000, English on file
                 Zoe Ali #4, 555-000-0001, English on file
                 Zoe Ali #5, 555-000-0000, English on file
        day 1 18:00  Ann is given Nia Park #0
        day 1 18:00  Cruz is given Nia Park #3
        day 1 18:00  Ben is given Zoe Ali #4
        day 1 18:07  Ben has talked with Zoe Ali #4
        day 1 18:07  Zoe Ali #5 is merged into Zoe Ali #4
        day 1 18:10  Ann has talked with Nia Park #0
        day 1 18:11  Cruz has talked with Nia Park #3
        day 1 18:17  Nia Park #3 is merged into Nia Park #0

    The two versions differed on 1 of 29 requests for a number.
    How often each version                             old  new
      rings a household that asked not to be called      0    0
      rings a household that's with another volunteer    0    0
      passes over a callback that's due                  0    0
      rings someone in a language they don't speak       0    0
      rings a household that's waiting for a callback    0    0
      rings a household that's cooling off               1    0

    """
}

test "a request to the office is shown at the minute that it came" {
  expect output_of("--seed 2385 --evenings 1 --households 2 --volunteers 1 --lead new") == """
    day 1 19:15  Ann (English) asks for a number
      old: Hugo Park #6
           WRONG: rings a household that asked not to be called (see Sam Okafor #5, day 1 18:02)
           WRONG: rings a household that's cooling off (see Luis Park #4, day 1 18:15)
      new: nobody
      household: Luis Park #4, 555-000-0001, English on file
                 Sam Okafor #5, 555-000-0001, English on file
                 Hugo Park #6, 555-000-0001, English on file
        day 1 18:00  Ann is given Luis Park #4
        day 1 18:02  Sam Okafor #5 writes to the office, and asks not to be called
        day 1 18:15  Ann has talked with Luis Park #4

    day 1 19:30  Ann (English) asks for a number
      old: Hugo Park #6
           WRONG: rings a household that asked not to be called (see Sam Okafor #5, day 1 18:02)
           WRONG: rings a household that's cooling off (see Luis Park #4, day 1 18:15)
      new: nobody
      household: Luis Park #4, 555-000-0001, English on file
                 Sam Okafor #5, 555-000-0001, English on file
                 Hugo Park #6, 555-000-0001, English on file
        day 1 18:00  Ann is given Luis Park #4
        day 1 18:02  Sam Okafor #5 writes to the office, and asks not to be called
        day 1 18:15  Ann has talked with Luis Park #4

    day 1 19:45  Ann (English) asks for a number
      old: Hugo Park #6
           WRONG: rings a household that asked not to be called (see Sam Okafor #5, day 1 18:02)
           WRONG: rings a household that's cooling off (see Luis Park #4, day 1 18:15)
      new: nobody
      household: Luis Park #4, 555-000-0001, English on file
                 Sam Okafor #5, 555-000-0001, English on file
                 Hugo Park #6, 555-000-0001, English on file
        day 1 18:00  Ann is given Luis Park #4
        day 1 18:02  Sam Okafor #5 writes to the office, and asks not to be called
        day 1 18:15  Ann has talked with Luis Park #4

    The two versions differed on 3 of 8 requests for a number.
    How often each version                             old  new
      rings a household that asked not to be called      3    0
      rings a household that's with another volunteer    0    0
      passes over a callback that's due                  0    0
      rings someone in a language they don't speak       0    0
      rings a household that's waiting for a callback    0    0
      rings a household that's cooling off               3    0

    """
}

const one_contact = "{contact_file.header}\nV1,Rosa,Diaz,202-555-0100,English\n"

fn replay_exit_code(contacts: Str, log: Str, other_options: Str = "") -> u8 {
  Fs.files["contacts.csv"] = copy contacts.bytes
  Fs.files["log.csv"] = copy log.bytes
  Env.arguments =
    "--contacts contacts.csv --log log.csv {other_options}".words().map(word => Text(word))
  main()
}

test "a log with no lines still has its column and both lists" {
  expect replay_exit_code(each(one_contact, contact_file.header), call_log.header) == 0
  expect Stdout.out.utf8_lossy() == """
    The two versions differed on 0 of 0 requests for a number.
    How often each version                             log  old  new
      rings a household that asked not to be called      0    0    0
      rings a household that's with another volunteer    0    0    0
      passes over a callback that's due                  0    0    0
      rings someone in a language they don't speak       0    0    0
      rings a household that's waiting for a callback    0    0    0
      rings a household that's cooling off               0    0    0

    Calls made after a request not to be called:
      none

    Callbacks still owed:
      none

    """
}

test "the two files need each other" {
  Env.arguments = [each("--contacts", "--log"), "file.csv"]
  expect main() == 2 and Stdout.out == ""
  expect Log.lines[0].contains("--contacts and --log need each other")
}

test "they go with no other option, even at its default" {
  option = each("--seed 1", "--evenings 3", "--households 120", "--volunteers 4", "--lead old")
  expect replay_exit_code(one_contact, call_log.header, option) == 2 and Stdout.out == ""
  expect Log.lines[0].contains("--contacts and --log go with no other option")
}

test "a file that can't be read is named" {
  name = each("contacts.csv", "log.csv")
  Fs.denied = [name]
  expect replay_exit_code(one_contact, call_log.header) == 2 and Stdout.out == ""
  expect Log.lines == ["who-next: {name}: access is denied"]
}

test "a wrong header is line 1, and the log isn't checked until the contacts are good" {
  expect replay_exit_code(call_log.header, contact_file.header) == 2 and Stdout.out == ""
  expect Log.lines == ["who-next: contacts.csv: line 1: the header has to be {contact_file.header}"]
}

test "an exception in Python ends a replay before its lists" {
  Legacy.stop_calling.answer_next(LibraryError { message: "KeyError" })
  expect replay_exit_code(one_contact, "{call_log.header}\n2027-01-05 18:00,write_in,,V1,,,") == 3
  expect Stdout.out == ""
}
