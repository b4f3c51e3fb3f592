// These run the real main, with the real Python.
import glue { LibraryError }
import system { FakeEnv, FakeLog, FakeStdout }
import ./helpers { ann, at, contacts_of, rosa, street }
import ./old_queue { Legacy }
import ./referee { Fault }
import ./shadow { Pick, Turn }

with Env = FakeEnv.new(), Log = FakeLog.new(), Stdout, Console = FakeStdout.new()

test "every differing choice is printed, and then the summary" {
  lead = each(Version.all)
  var differences = 0, requests = 0
  evenings.play(Plan { seed: 7, evenings: 2, households: 40, volunteers: 3, lead }, (_, turn) => {
    requests += 1
    if turn.old_pick.contact != turn.new_pick.contact { differences += 1 }
  })

  Env.arguments = "--seed 7 --evenings 2 --households 40 --volunteers 3 --lead {lead.name}".words()
    .map(word => Text(word))
  expect main() == 0 and differences > 0
  expect Stdout.out.utf8_lossy().count(" asks for a number\n") == differences
  expect Stdout.out.contains("differed on {differences} of {requests} requests")
}

test "the output is each request's description, in order, and then the summary of them all" {
  var expected = "", totals = Tally()
  plan = Plan { seed: 1, evenings: 3, households: 120, volunteers: 4, lead: :old }
  evenings.play(plan, (contacts, turn) => {
    expected += transcript.describe(contacts, turn)
    totals.add(turn)
  })

  expect main() == 0
  expect Stdout.out.utf8_lossy() == expected + totals.summary()
}

test "a number that's out of range is refused" {
  (option, value) = each(
    ("--evenings", "0"),
    ("--evenings", "2900001"),
    ("--households", "0"),
    ("--households", "5000001"),
    ("--volunteers", "0"),
    ("--lead", "both"),
  )

  Env.arguments = [option, value]
  expect main() == 2 and Stdout.out == ""
}

test "a wrong answer from the old queue ends the run" {
  Legacy.choose.answer_next(1_000_000)
  expect main() == 3
  expect Log.lines
    == ["who-next: the old queue can't be followed: it chose a record that isn't on file"]
}

test "so does a record that has no number" {
  Legacy.contacts.answer_next(contacts_of([("Al", "Wu", "none")]))
  expect main() == 3 and Log.lines == ["who-next: record #0 has no ten-digit phone number"]
}

test "so do records that differ when an evening closes" {
  Env.arguments = ["--households", "1"]
  Legacy.contacts.answer_next(street()[..1])
  Legacy.contacts.answer_next([])
  expect main() == 3
  expect Log.lines == [
    "who-next: the old queue can't be followed: its records are no longer the ones that it began with",
  ]
}

test "so does an exception in Python" {
  Legacy.report.answer_next(LibraryError { message: "KeyError" })
  expect main() == 3 and Log.lines == ["who-next: the old queue failed: KeyError"]
}

test "a fault in the new selection would exit with 1" {
  wrong = Pick { contact: rosa, faults: [Fault { rule: :language, evidence: none }] }
  var totals = Tally()
  totals.add(Turn {
    at: at(0),
    volunteer: ann,
    old_pick: wrong,
    new_pick: wrong,
    callback: none,
    households: [],
    rung: rosa,
  })

  expect exit_code(totals) == 1 and Log.lines == ["who-next: the new selection broke a rule"]
}

fn output_of(arguments: Str) -> Text {
  Env.arguments = arguments.words().map(word => Text(word))
  expect main() == 0
  Stdout.out.utf8_lossy()
}

test "a person who is on a call isn't handed out on their second number once it's merged" {
  expect output_of("--seed 842 --evenings 1 --households 2 --volunteers 2 --lead new") == """
    day 1 18:02  Ann (English) asks for a number
      old: Nia Lee #2
           WRONG: rings a household that's with another volunteer (see Nia Lee #1, day 1 18:00)
      new: nobody
      household: Nia Lee #1, 555-000-0001, English on file
                 Nia Lee #2, 555-500-0001, English on file
        day 1 18:00  Cruz is given Nia Lee #1
        day 1 18:02  Nia Lee #1 is merged into Nia Lee #2

    The two versions differed on 1 of 19 requests for a number.
    How often each version                             old  new
      rings a household that asked not to be called      0    0
      rings a household that's with another volunteer    1    0
      passes over a callback that's due                  0    0
      rings someone in a language they don't speak       0    0
      rings a household that's waiting for a callback    0    0
      rings a household that's cooling off               0    0

    """
}
