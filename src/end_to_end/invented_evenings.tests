// What's printed for invented evenings, and when their merges and requests take effect.
import /src/evenings { Plan }
import /src/main { run_command }
import /src/shadow { Version }
import /src/tally { Tally }
import /src/transcript { Legend }
import ./command { Faults, evenings_summary, output_of, words_of }

test "every differing choice is printed, and then the summary" {
  lead = each(Version.all)
  var differences = 0, requests = 0
  evenings.play(Plan { seed: 7, evenings: 2, households: 40, volunteers: 3, lead }, (_, turn) => {
    requests += 1
    if turn.old_pick.contact != turn.new_choice?.contact() { differences += 1 }
  })

  options = words_of("--seed 7 --evenings 2 --households 40 --volunteers 3 --lead {lead.name}")
  output = output_of(run_command(options))
  expect differences > 0
  expect output.count(" asks for a number\n") == differences
  expect output.contains("differed on {differences} of {requests} requests")
}

test "the output is each request's description, in order, and then the summary of them all" {
  var expected = "", totals = Tally.for_evenings()
  plan = Plan { seed: 1, evenings: 3, households: 120, volunteers: 4, lead: :old }
  evenings.play(plan, (contacts, turn) => {
    expected += transcript.describe(Legend.for_evenings(contacts), turn)
    totals.add(turn)
  })

  expect output_of(run_command([])) == expected + totals.summary()
}

test "a person who is on a call isn't handed out on their second number once it's merged" {
  options = words_of("--seed 842 --evenings 1 --households 2 --volunteers 2 --lead new")
  summary = evenings_summary(differing: 1, requests: 19, by_old: Faults { one_volunteer: 1 })
  expect output_of(run_command(options)) == """
    day 1 18:02  Ann (English) asks for a number
      old: Nia Lee #2
           WRONG: rings a household that's with another volunteer (see Nia Lee #1, day 1 18:00)
      new: nobody
      household: Nia Lee #1, 555-000-0001, English on file
                 Nia Lee #2, 555-500-0001, English on file
        day 1 18:00  Cruz is given Nia Lee #1
        day 1 18:02  Nia Lee #1 is merged into Nia Lee #2

    {summary}

    """
}

test "a merge within one household is made during its call" {
  options = words_of("--seed 249 --evenings 1 --households 3 --volunteers 2 --lead new")
  summary = evenings_summary(differing: 1, requests: 19, by_old: Faults { one_volunteer: 1 })
  expect output_of(run_command(options)) == """
    day 1 18:07  Ann (English) asks for a number
      old: Zoe Young #2
           WRONG: rings a household that's with another volunteer (see Zoe Young #1, day 1 18:00)
      new: nobody
      household: Zoe Young #1, 555-000-0001, English on file
                 Zoe Young #2, 555-000-0001, English on file
        day 1 18:00  Cruz is given Zoe Young #1
        day 1 18:02  Zoe Young #1 is merged into Zoe Young #2

    {summary}

    """
}

test "a callback that's promised to a record that was merged away is owed to the one that's kept" {
  options = words_of("--seed 4359 --evenings 1 --households 3 --volunteers 2 --lead new")
  summary = evenings_summary(differing: 1, requests: 20, by_old: Faults { callbacks_first: 1 })
  expect output_of(run_command(options)) == """
    day 1 18:25  Cruz (English, Spanish) asks for a number
      old: nobody
           WRONG: passes over a callback that's due (see Omar Vu #5, day 1 18:05)
      new: Omar Vu #5, for a callback in English, due day 1 18:22
      household: Omar Vu #4, 555-000-0002, English on file
                 Omar Vu #5, 555-500-0002, English on file
        day 1 18:02  Ann is given Omar Vu #4
        day 1 18:04  Omar Vu #4 is merged into Omar Vu #5
        day 1 18:05  Ann promises Omar Vu #5 a callback in English, due day 1 18:22

    {summary}

    """
}

test "a call that's closed with no report names the record that's kept" {
  options = words_of("--seed 2051 --evenings 1 --households 1 --volunteers 3 --lead new")
  summary = evenings_summary(differing: 3, requests: 24, by_old: Faults {
    one_volunteer: 2,
    callbacks_first: 1,
  })

  expect output_of(run_command(options)) == """
    day 1 18:15  Ben (English) asks for a number
      old: Luis Silva #0
           WRONG: rings a household that's with another volunteer (see Luis Silva #0, day 1 18:00)
      new: nobody
      household: Luis Silva #0, (555) 000-0000, English on file
        day 1 18:00  Ann is given Luis Silva #0

    day 1 18:18  Cruz (English, Spanish) asks for a number
      old: Luis Silva #0
           WRONG: rings a household that's with another volunteer (see Luis Silva #0, day 1 18:00)
      new: nobody
      household: Luis Silva #0, (555) 000-0000, English on file
        day 1 18:00  Ann is given Luis Silva #0

    day 1 19:00  Ben (English) asks for a number
      old: nobody
           WRONG: passes over a callback that's due (see Luis Silva #1, day 1 18:03)
      new: Luis Silva #1, for a callback in English, due day 1 19:00
      household: Luis Silva #0, (555) 000-0000, English on file
                 Luis Silva #1, 555-500-0000, English on file
        day 1 18:00  Ann is given Luis Silva #0
        day 1 18:00  Cruz is given Luis Silva #1
        day 1 18:03  Cruz promises Luis Silva #1 a callback in English, due day 1 19:00
        day 1 18:25  Luis Silva #0 is merged into Luis Silva #1
        day 1 18:53  Ann's call to Luis Silva #1 is closed with no report

    {summary}

    """
}

test "a merge waits while both households are on a call, and is made when one is free" {
  options = words_of("--seed 1019 --evenings 1 --households 1 --volunteers 2 --lead new")
  summary = evenings_summary(differing: 1, requests: 16, by_old: Faults {
    one_volunteer: 1,
    cooling_off: 1,
  })

  expect output_of(run_command(options)) == """
    day 1 18:27  Cruz (English, Spanish) asks for a number
      old: Sam Marsh #0
           WRONG: rings a household that's with another volunteer (see Sam Marsh #0, day 1 18:00)
           WRONG: rings a household that's cooling off (see Sam Marsh #1, day 1 18:12)
      new: nobody
      household: Sam Marsh #0, 555-000-0000, English on file
                 Sam Marsh #1, 555-500-0000, English on file
        day 1 18:00  Ann is given Sam Marsh #0
        day 1 18:00  Cruz is given Sam Marsh #1
        day 1 18:12  Cruz has talked with Sam Marsh #1
        day 1 18:12  Sam Marsh #1 is merged into Sam Marsh #0

    {summary}

    """
}

test "a request on a call to a record that was merged away counts while the old queue leads" {
  options = words_of("--seed 5003 --evenings 1 --households 3 --volunteers 3 --lead old")
  summary = evenings_summary(differing: 2, requests: 29, by_old: Faults {
    do_not_call: 1,
    one_volunteer: 1,
    cooling_off: 1,
  })

  expect output_of(run_command(options)) == """
    day 1 18:02  Cruz (English, Spanish) asks for a number
      old: Sam Marsh #3
           WRONG: rings a household that's with another volunteer (see Ivan Diaz #2, day 1 18:00)
      new: nobody
      household: Ivan Diaz #2, 555-000-0002, English on file
                 Sam Marsh #3, 555-000-0002, English on file
                 Ivan Diaz #4, 555-500-0002, English on file
        day 1 18:00  Ben is given Ivan Diaz #2
        day 1 18:01  Ivan Diaz #2 is merged into Ivan Diaz #4

    day 1 19:06  Cruz (English, Spanish) asks for a number
      old: Sam Marsh #3
           WRONG: rings a household that asked not to be called (see Ivan Diaz #4, day 1 18:02)
           WRONG: rings a household that's cooling off (see Ivan Diaz #4, day 1 18:02)
      new: nobody
      household: Ivan Diaz #2, 555-000-0002, English on file
                 Sam Marsh #3, 555-000-0002, English on file
                 Ivan Diaz #4, 555-500-0002, English on file
        day 1 18:00  Ben is given Ivan Diaz #2
        day 1 18:01  Ivan Diaz #2 is merged into Ivan Diaz #4
        day 1 18:02  Cruz is given Sam Marsh #3
        day 1 18:02  Ivan Diaz #4 asks Ben not to call again
        day 1 18:04  Cruz gets no answer from Sam Marsh #3

    {summary}

    """
}

test "a merge can join a household that an earlier merge made" {
  options = words_of("--seed 533 --evenings 1 --households 3 --volunteers 3 --lead old")
  summary = evenings_summary(differing: 1, requests: 29, by_old: Faults { cooling_off: 1 })
  expect output_of(run_command(options)) == """
    day 1 19:11  Cruz (English, Spanish) asks for a number
      old: Minh Park #1
           WRONG: rings a household that's cooling off (see Nia Park #3, day 1 18:11)
      new: nobody
      household: Nia Park #0, 555-000-0000, English on file
                 Minh Park #1, 555-000-0000, English on file
                 Sam Park #2, 555-000-0000, English on file
                 Nia Park #3, 555-500-0000, English on file
                 Zoe Ali #4, 555-000-0001, English on file
                 Zoe Ali #5, 555-000-0000, English on file
        day 1 18:00  Ann is given Nia Park #0
        day 1 18:00  Cruz is given Nia Park #3
        day 1 18:00  Ben is given Zoe Ali #4
        day 1 18:07  Ben has talked with Zoe Ali #4
        day 1 18:07  Zoe Ali #5 is merged into Zoe Ali #4
        day 1 18:10  Ann has talked with Nia Park #0
        day 1 18:11  Cruz has talked with Nia Park #3
        day 1 18:17  Nia Park #3 is merged into Nia Park #0

    {summary}

    """
}

test "a request to the office is shown at the minute that it came" {
  options = words_of("--seed 2385 --evenings 1 --households 2 --volunteers 1 --lead new")
  summary =
    evenings_summary(differing: 3, requests: 8, by_old: Faults { do_not_call: 3, cooling_off: 3 })
  expect output_of(run_command(options)) == """
    day 1 19:15  Ann (English) asks for a number
      old: Hugo Park #6
           WRONG: rings a household that asked not to be called (see Sam Okafor #5, day 1 18:02)
           WRONG: rings a household that's cooling off (see Luis Park #4, day 1 18:15)
      new: nobody
      household: Luis Park #4, 555-000-0001, English on file
                 Sam Okafor #5, 555-000-0001, English on file
                 Hugo Park #6, 555-000-0001, English on file
        day 1 18:00  Ann is given Luis Park #4
        day 1 18:02  Sam Okafor #5 writes to the office, and asks not to be called
        day 1 18:15  Ann has talked with Luis Park #4

    day 1 19:30  Ann (English) asks for a number
      old: Hugo Park #6
           WRONG: rings a household that asked not to be called (see Sam Okafor #5, day 1 18:02)
           WRONG: rings a household that's cooling off (see Luis Park #4, day 1 18:15)
      new: nobody
      household: Luis Park #4, 555-000-0001, English on file
                 Sam Okafor #5, 555-000-0001, English on file
                 Hugo Park #6, 555-000-0001, English on file
        day 1 18:00  Ann is given Luis Park #4
        day 1 18:02  Sam Okafor #5 writes to the office, and asks not to be called
        day 1 18:15  Ann has talked with Luis Park #4

    day 1 19:45  Ann (English) asks for a number
      old: Hugo Park #6
           WRONG: rings a household that asked not to be called (see Sam Okafor #5, day 1 18:02)
           WRONG: rings a household that's cooling off (see Luis Park #4, day 1 18:15)
      new: nobody
      household: Luis Park #4, 555-000-0001, English on file
                 Sam Okafor #5, 555-000-0001, English on file
                 Hugo Park #6, 555-000-0001, English on file
        day 1 18:00  Ann is given Luis Park #4
        day 1 18:02  Sam Okafor #5 writes to the office, and asks not to be called
        day 1 18:15  Ann has talked with Luis Park #4

    {summary}

    """
}

test "the old queue is caught making a callback in a language that the volunteer doesn't speak" {
  options = words_of("--seed 139 --evenings 2 --households 3 --volunteers 2")
  summary = evenings_summary(differing: 2, requests: 36, by_old: Faults {
    language: 2,
    promised_time: 2,
    cooling_off: 1,
  })

  expect output_of(run_command(options)) == """
    day 1 18:33  Ann (English) asks for a number
      old: Kim Shaw #0
           WRONG: rings someone in a language they don't speak (see Kim Shaw #0, day 1 18:03)
           WRONG: rings a household that's waiting for a callback (see Kim Shaw #0, day 1 18:03)
           WRONG: rings a household that's cooling off (see Kim Shaw #0, day 1 18:03)
      new: nobody
      household: Kim Shaw #0, 555-000-0000, English on file
        day 1 18:00  Ann is given Kim Shaw #0
        day 1 18:03  Ann promises Kim Shaw #0 a callback in Spanish, due day 1 18:30

    day 2 18:45  Ann (English) asks for a number
      old: Kim Shaw #0
           WRONG: rings someone in a language they don't speak (see Kim Shaw #0, day 1 18:36)
           WRONG: rings a household that's waiting for a callback (see Kim Shaw #0, day 1 18:36)
      new: nobody
      household: Kim Shaw #0, 555-000-0000, English on file
        day 1 18:00  Ann is given Kim Shaw #0
        day 1 18:03  Ann promises Kim Shaw #0 a callback in Spanish, due day 1 18:30
        day 1 18:33  Ann is given Kim Shaw #0
        day 1 18:36  Ann promises Kim Shaw #0 a callback in Spanish, due day 2 18:33

    {summary}

    """
}
