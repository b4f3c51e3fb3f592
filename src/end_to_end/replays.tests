// What's printed for a replay: its requests, the calls made after a request not to be called, and
// the callbacks still owed.
import /src/call_log
import /src/contact_file
import ./command { Faults, one_contact, output_of, replay_summary, run_on_files }

test "a log with no lines still has its column and both lists" {
  expect output_of(run_on_files(each(one_contact, contact_file.header), call_log.header)) == """
    The two versions differed on 0 of 0 requests for a number.
    How often each version                             log  old  new
      rings a household that asked not to be called      0    0    0
      rings a household that's with another volunteer    0    0    0
      passes over a callback that's due                  0    0    0
      rings someone in a language they don't speak       0    0    0
      rings a household that's waiting for a callback    0    0    0
      rings a household that's cooling off               0    0    0

    Calls made after a request not to be called:
      none

    Callbacks still owed:
      none

    """
}

test "a call to a housemate's spelling of a stopped number is listed, and its callback isn't" {
  contacts = """
    id,first_name,last_name,phone,language
    V1,Rosa,Diaz,202-555-0100,English
    V2,Luis,Ortiz,+1 (202) 555.0100,English
    V3,Tom,Lee,202-555-0101,English

    """

  log = """
    time,event,volunteer,record,language,due,into
    2027-01-05 18:00,asks,Ann,V2,English,,
    2027-01-05 18:03,call_back,Ann,V2,English,2027-01-06 18:00,
    2027-01-05 19:00,write_in,,V1,,,
    2027-01-06 18:00,asks,Ann,V2,English,,
    2027-01-06 18:02,call_back,Ann,V2,English,2027-01-07 18:00,

    """

  summary = replay_summary(
    differing: 1,
    requests: 2,
    by_log: Faults { do_not_call: 1 },
    by_old: Faults { do_not_call: 1 },
  )
  expect output_of(run_on_files(contacts, log)) == """
    2027-01-06 18:00  Ann (English) asks for a number
      log: Luis Ortiz #V2
           WRONG: rings a household that asked not to be called (see Rosa Diaz #V1, 2027-01-05 19:00)
      old: Luis Ortiz #V2
           WRONG: rings a household that asked not to be called (see Rosa Diaz #V1, 2027-01-05 19:00)
      new: Tom Lee #V3
      household: Rosa Diaz #V1, 202-555-0100, English on file
                 Luis Ortiz #V2, +1 (202) 555.0100, English on file
        2027-01-05 18:00  Ann is given Luis Ortiz #V2
        2027-01-05 18:03  Ann promises Luis Ortiz #V2 a callback in English, due 2027-01-06 18:00
        2027-01-05 19:00  Rosa Diaz #V1 writes to the office, and asks not to be called
      household: Tom Lee #V3, 202-555-0101, English on file
        no history yet

    {summary}

    Calls made after a request not to be called:
      2027-01-06 18:00  Ann is given Luis Ortiz #V2

    Callbacks still owed:
      none

    """
}

test "a request follows a chain of merges, and a merged-away id is printed as the kept record" {
  contacts = """
    id,first_name,last_name,phone,language
    A,Kim,Park,202-555-0100,English
    B,Kim,Park,202-555-0101,English
    C,Kim,Park-Ali,202-555-0102,English
    D,Omar,Ali,202-555-0102,English

    """

  log = """
    time,event,volunteer,record,language,due,into
    2027-01-05 18:00,asks,Ben,A,English,,
    2027-01-05 18:02,do_not_call,Ben,A,,,
    2027-01-06 09:00,merge,,A,,,B
    2027-01-06 09:05,merge,,B,,,C
    2027-01-06 18:00,asks,Ben,D,English,,
    2027-01-06 18:02,no_answer,Ben,D,,,
    2027-01-06 19:30,asks,Ben,A,English,,

    """

  summary = replay_summary(
    differing: 2,
    requests: 3,
    by_log: Faults { do_not_call: 2 },
    by_old: Faults { do_not_call: 2 },
  )
  expect output_of(run_on_files(contacts, log)) == """
    2027-01-06 18:00  Ben (English) asks for a number
      log: Omar Ali #D
           WRONG: rings a household that asked not to be called (see Kim Park #A, 2027-01-05 18:02)
      old: Omar Ali #D
           WRONG: rings a household that asked not to be called (see Kim Park #A, 2027-01-05 18:02)
      new: nobody
      household: Kim Park #A, 202-555-0100, English on file
                 Kim Park #B, 202-555-0101, English on file
                 Kim Park-Ali #C, 202-555-0102, English on file
                 Omar Ali #D, 202-555-0102, English on file
        2027-01-05 18:00  Ben is given Kim Park #A
        2027-01-05 18:02  Kim Park #A asks Ben not to call again
        2027-01-06 09:00  Kim Park #A is merged into Kim Park #B
        2027-01-06 09:05  Kim Park #B is merged into Kim Park-Ali #C

    2027-01-06 19:30  Ben (English) asks for a number
      log: Kim Park-Ali #C
           WRONG: rings a household that asked not to be called (see Kim Park #A, 2027-01-05 18:02)
      old: Kim Park-Ali #C
           WRONG: rings a household that asked not to be called (see Kim Park #A, 2027-01-05 18:02)
      new: nobody
      household: Kim Park #A, 202-555-0100, English on file
                 Kim Park #B, 202-555-0101, English on file
                 Kim Park-Ali #C, 202-555-0102, English on file
                 Omar Ali #D, 202-555-0102, English on file
        2027-01-05 18:00  Ben is given Kim Park #A
        2027-01-05 18:02  Kim Park #A asks Ben not to call again
        2027-01-06 09:00  Kim Park #A is merged into Kim Park #B
        2027-01-06 09:05  Kim Park #B is merged into Kim Park-Ali #C
        2027-01-06 18:00  Ben is given Omar Ali #D
        2027-01-06 18:02  Ben gets no answer from Omar Ali #D

    {summary}

    Calls made after a request not to be called:
      2027-01-06 18:00  Ben is given Omar Ali #D
      2027-01-06 19:30  Ben is given Kim Park-Ali #C

    Callbacks still owed:
      none

    """
}

test "a logged merge of two households on a call is made at once, and both calls count" {
  contacts = """
    id,first_name,last_name,phone,language
    1,Nia,Lee,202-555-0100,English
    2,Nia,Lee,202-555-0199,English
    3,Sam,Shaw,202-555-0102,English

    """

  log = """
    time,event,volunteer,record,language,due,into
    2027-01-05 18:00,asks,Ann,1,English,,
    2027-01-05 18:00,asks,Cruz,2,English+Spanish,,
    2027-01-05 18:01,merge,,1,,,2
    2027-01-05 18:02,no_answer,Cruz,2,,,
    2027-01-05 18:02,asks,Cruz,2,English+Spanish,,
    2027-01-05 18:04,call_back,Ann,1,Spanish,2027-01-06 19:00,

    """

  summary =
    replay_summary(differing: 0, requests: 3, by_log: Faults { one_volunteer: 1, cooling_off: 1 })
  expect output_of(run_on_files(contacts, log)) == """
    2027-01-05 18:02  Cruz (English, Spanish) asks for a number
      log: Nia Lee #2
           WRONG: rings a household that's with another volunteer (see Nia Lee #1, 2027-01-05 18:00)
           WRONG: rings a household that's cooling off (see Nia Lee #2, 2027-01-05 18:02)
      old: Sam Shaw #3
      new: Sam Shaw #3
      household: Nia Lee #1, 202-555-0100, English on file
                 Nia Lee #2, 202-555-0199, English on file
        2027-01-05 18:00  Ann is given Nia Lee #1
        2027-01-05 18:00  Cruz is given Nia Lee #2
        2027-01-05 18:01  Nia Lee #1 is merged into Nia Lee #2
        2027-01-05 18:02  Cruz gets no answer from Nia Lee #2
      household: Sam Shaw #3, 202-555-0102, English on file
        no history yet

    {summary}

    Calls made after a request not to be called:
      none

    Callbacks still owed:
      Nia Lee #2, 202-555-0199, in Spanish, due 2027-01-06 19:00

    """
}

test "a callback in any language is owed after the evening closes" {
  contacts = """
    id,first_name,last_name,phone,language
    V9,Rosa,Diaz,202-555-0100,English
    V2,Tom,Lee,202-555-0101,English
    V5,Mai,Tran,202-555-0102,English

    """

  log = """
    time,event,volunteer,record,language,due,into
    2027-01-05 18:00,asks,Ann,V9,English,,
    2027-01-05 18:03,call_back,Ann,V9,Spanish,2027-01-06 18:30,
    2027-01-05 18:03,asks,Ann,V5,English,,
    2027-01-05 18:10,talked,Ann,V5,,,
    2027-01-05 20:25,close,,,,,

    """

  expect output_of(run_on_files(contacts, log)) == """
    {replay_summary(differing: 0, requests: 2)}

    Calls made after a request not to be called:
      none

    Callbacks still owed:
      Rosa Diaz #V9, 202-555-0100, in Spanish, due 2027-01-06 18:30

    """
}

test "a callback is owed while its call is open, and a tie goes to the earlier promise" {
  contacts = """
    id,first_name,last_name,phone,language
    V1,Hodan,Ali,202-555-0100,English
    V2,Tom,Lee,202-555-0101,English
    V3,Ruth,Cohen,202-555-0102,English
    V4,Ivan,Novak,202-555-0103,English
    V5,Joy,Young,202-555-0104,English

    """

  log = """
    time,event,volunteer,record,language,due,into
    2027-01-05 18:00,asks,Ann,V1,English,,
    2027-01-05 18:02,call_back,Ann,V1,Somali,2027-01-05 18:30,
    2027-01-05 18:02,asks,Ann,V2,English,,
    2027-01-05 18:02,asks,Ben,V3,English,,
    2027-01-05 18:04,call_back,Ben,V3,English,2027-01-07 18:00,
    2027-01-05 18:05,call_back,Ann,V2,English,2027-01-07 18:00,
    2027-01-05 18:05,asks,Ann,V4,English,,
    2027-01-05 18:07,call_back,Ann,V4,English,2027-01-05 18:20,
    2027-01-05 18:20,asks,Ann,V4,English,,
    2027-01-05 18:22,no_answer,Ann,V4,,,
    2027-01-05 18:30,asks,Faduma,,Somali+English,,
    2027-01-05 18:45,asks,Faduma,V1,Somali+English,,

    """

  summary = replay_summary(
    differing: 2,
    requests: 7,
    by_log: Faults { callbacks_first: 1 },
    by_old: Faults { callbacks_first: 2 },
  )
  expect output_of(run_on_files(contacts, log)) == """
    2027-01-05 18:30  Faduma (Somali, English) asks for a number
      log: nobody
           WRONG: passes over a callback that's due (see Hodan Ali #V1, 2027-01-05 18:02)
      old: Joy Young #V5
           WRONG: passes over a callback that's due (see Hodan Ali #V1, 2027-01-05 18:02)
      new: Hodan Ali #V1, for a callback in Somali, due 2027-01-05 18:30
      household: Joy Young #V5, 202-555-0104, English on file
        no history yet
      household: Hodan Ali #V1, 202-555-0100, English on file
        2027-01-05 18:00  Ann is given Hodan Ali #V1
        2027-01-05 18:02  Ann promises Hodan Ali #V1 a callback in Somali, due 2027-01-05 18:30

    2027-01-05 18:45  Faduma (Somali, English) asks for a number
      log: Hodan Ali #V1
      old: Joy Young #V5
           WRONG: passes over a callback that's due (see Hodan Ali #V1, 2027-01-05 18:02)
      new: Hodan Ali #V1, for a callback in Somali, due 2027-01-05 18:30
      household: Hodan Ali #V1, 202-555-0100, English on file
        2027-01-05 18:00  Ann is given Hodan Ali #V1
        2027-01-05 18:02  Ann promises Hodan Ali #V1 a callback in Somali, due 2027-01-05 18:30
      household: Joy Young #V5, 202-555-0104, English on file
        no history yet

    {summary}

    Calls made after a request not to be called:
      none

    Callbacks still owed:
      Hodan Ali #V1, 202-555-0100, in Somali, due 2027-01-05 18:30
      Ruth Cohen #V3, 202-555-0102, in English, due 2027-01-07 18:00
      Tom Lee #V2, 202-555-0101, in English, due 2027-01-07 18:00

    """
}

fn as_saved_on_windows(file: Str) -> Text { "\u{feff}" + file.replace("\n", "\r\n") }

test "files are read as a spreadsheet saves them, and a replay runs into the new year" {
  contacts = """
    id,first_name,last_name,phone,language
    "T-7",José,"Reyes, Jr.","(202) 555-0100",Spanish

    """

  log = """
    time,event,volunteer,record,language,due,into
    2027-12-31 19:00,asks,Mary Ann,T-7,Spanish,,
    2027-12-31 20:25,close,,,,,
    2027-12-31 21:24,asks,Cruz,T-7,English,,
    "2027-12-31 21:30",talked,Cruz,T-7,,,
    2028-01-01 17:29,asks,Mary Ann,T-7,Spanish,,

    """

  summary =
    replay_summary(differing: 0, requests: 3, by_log: Faults { language: 1, cooling_off: 2 })
  expect output_of(run_on_files(as_saved_on_windows(contacts), as_saved_on_windows(log))) == """
    2027-12-31 21:24  Cruz (English) asks for a number
      log: José Reyes, Jr. #T-7
           WRONG: rings someone in a language they don't speak
           WRONG: rings a household that's cooling off (see José Reyes, Jr. #T-7, 2027-12-31 20:25)
      old: nobody
      new: nobody
      household: José Reyes, Jr. #T-7, (202) 555-0100, Spanish on file
        2027-12-31 19:00  Mary Ann is given José Reyes, Jr. #T-7
        2027-12-31 20:25  Mary Ann's call to José Reyes, Jr. #T-7 is closed with no report

    2028-01-01 17:29  Mary Ann (Spanish) asks for a number
      log: José Reyes, Jr. #T-7
           WRONG: rings a household that's cooling off (see José Reyes, Jr. #T-7, 2027-12-31 21:30)
      old: nobody
      new: nobody
      household: José Reyes, Jr. #T-7, (202) 555-0100, Spanish on file
        2027-12-31 19:00  Mary Ann is given José Reyes, Jr. #T-7
        2027-12-31 20:25  Mary Ann's call to José Reyes, Jr. #T-7 is closed with no report
        2027-12-31 21:24  Cruz is given José Reyes, Jr. #T-7
        2027-12-31 21:30  Cruz has talked with José Reyes, Jr. #T-7

    {summary}

    Calls made after a request not to be called:
      none

    Callbacks still owed:
      none

    """
}
