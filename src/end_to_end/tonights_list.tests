// The list of who gets called next.
import /src/call_log
import /src/old_queue { Legacy }
import ./command {
  Faults, next_options, one_contact, one_promise, output_of, replay_summary, run_on_files,
  three_contacts,
}

test "each volunteer gets a callback, a fresh call or nobody" {
  tonight = next_options(["Cruz:English+Spanish", "Ann:English", "Dao:Somali"], "2027-01-06 18:30")
  expect output_of(run_on_files(three_contacts, one_promise, tonight)) == """
    {replay_summary(differing: 0, requests: 1)}

    Calls made after a request not to be called:
      none

    Callbacks still owed:
      Rosa Diaz #V9, 202-555-0100, in Spanish, due 2027-01-06 18:30

    Who gets called next, at 2027-01-06 18:30:
      Cruz: Rosa Diaz #V9, 202-555-0100, for a callback in Spanish, due 2027-01-06 18:30
      Ann: Tom Lee #V2, 202-555-0101, in English
      Dao: nobody

    """
}

test "with an empty log, the next calls go by the file" {
  tonight = next_options(["Dao:Vietnamese", "Ben:English"], "2027-01-05 18:00")
  expect output_of(run_on_files(three_contacts, "{call_log.header}\n", tonight)) == """
    {replay_summary(differing: 0, requests: 0)}

    Calls made after a request not to be called:
      none

    Callbacks still owed:
      none

    Who gets called next, at 2027-01-05 18:00:
      Dao: Mai Tran #V5, 202-555-0102, in Vietnamese
      Ben: Rosa Diaz #V9, 202-555-0100, in English

    """
}

test "the next calls are only added to the end, and the old queue hears nothing of them" {
  contacts = """
    id,first_name,last_name,phone,language
    V1,Rosa,Diaz,202-555-0100,English
    V2,Tom,Lee,202-555-0101,English
    V3,Joy,Young,(202) 555-0101,English
    V4,Kim,Park,202-555-0102,English
    V5,Omar,Ali,202-555-0103,English

    """

  log = """
    time,event,volunteer,record,language,due,into
    2027-01-05 18:00,write_in,,V4,,,
    2027-01-05 18:00,asks,Ann,V4,English,,
    2027-01-05 18:01,asks,Ann,V1,English,,
    2027-01-05 18:03,call_back,Ann,V1,Spanish,2027-01-05 18:30,
    2027-01-05 18:30,asks,Cruz,V1,Spanish,,

    """

  without = output_of(run_on_files(contacts, log))
  heard = (Legacy.choose.calls.size, Legacy.start_call.calls.size, Legacy.report.calls.size)

  tonight = next_options(
    ["Cruz:Spanish", "Ann:English", "Ben:English", "Dao:English+Spanish"],
    "2027-01-06 18:00",
  )
  expect output_of(run_on_files(contacts, log, tonight)) == without + """

    Who gets called next, at 2027-01-06 18:00:
      Cruz: Rosa Diaz #V1, 202-555-0100, for a callback in Spanish, due 2027-01-05 18:30
      Ann: Tom Lee #V2, 202-555-0101, in English
      Ben: Omar Ali #V5, 202-555-0103, in English
      Dao: nobody

    """
  expect (Legacy.choose.calls.size, Legacy.start_call.calls.size, Legacy.report.calls.size)
    == (heard.0 * 2, heard.1 * 2, heard.2 * 2)
}

test "a next call is to the kept record, in the language asked for, and never to a stopped household" {
  contacts = """
    id,first_name,last_name,phone,language
    A,Kim,Park,202-555-0100,English
    B,Kim,Park,202-555-0101,English
    C,Omar,Ali,(202) 555-0101,English
    D,Ines,Reyes,202-555-0102,English
    E,Ines,Reyes,+1 202 555 0103,English

    """

  log = """
    time,event,volunteer,record,language,due,into
    2027-01-05 18:00,write_in,,A,,,
    2027-01-05 18:00,merge,,A,,,B
    2027-01-05 18:01,asks,Ann,D,English,,
    2027-01-05 18:04,call_back,Ann,D,Spanish,2027-01-05 18:30,
    2027-01-05 18:30,asks,Cruz,D,Spanish,,
    2027-01-05 18:32,no_answer,Cruz,D,,,
    2027-01-05 19:00,merge,,D,,,E

    """

  tonight = next_options(["Ann:English", "Cruz:Spanish"], "2027-01-06 18:00")
  summary =
    replay_summary(differing: 2, requests: 2, by_old: Faults { do_not_call: 1, callbacks_first: 1 })
  expect output_of(run_on_files(contacts, log, tonight)) == """
    2027-01-05 18:01  Ann (English) asks for a number
      log: Ines Reyes #D
      old: Kim Park #B
           WRONG: rings a household that asked not to be called (see Kim Park #A, 2027-01-05 18:00)
      new: Ines Reyes #D
      household: Ines Reyes #D, 202-555-0102, English on file
        no history yet
      household: Kim Park #A, 202-555-0100, English on file
                 Kim Park #B, 202-555-0101, English on file
                 Omar Ali #C, (202) 555-0101, English on file
        2027-01-05 18:00  Kim Park #A writes to the office, and asks not to be called
        2027-01-05 18:00  Kim Park #A is merged into Kim Park #B

    2027-01-05 18:30  Cruz (Spanish) asks for a number
      log: Ines Reyes #D
      old: nobody
           WRONG: passes over a callback that's due (see Ines Reyes #D, 2027-01-05 18:04)
      new: Ines Reyes #D, for a callback in Spanish, due 2027-01-05 18:30
      household: Ines Reyes #D, 202-555-0102, English on file
        2027-01-05 18:01  Ann is given Ines Reyes #D
        2027-01-05 18:04  Ann promises Ines Reyes #D a callback in Spanish, due 2027-01-05 18:30

    {summary}

    Calls made after a request not to be called:
      none

    Callbacks still owed:
      none

    Who gets called next, at 2027-01-06 18:00:
      Ann: nobody
      Cruz: Ines Reyes #E, +1 202 555 0103, in Spanish

    """
}

test "fresh calls go to whoever has been tried least, and not after a talk or three attempts" {
  contacts = """
    id,first_name,last_name,phone,language
    V1,Rosa,Diaz,202-555-0100,English
    V2,Tom,Lee,202-555-0101,English
    V3,Kim,Park,202-555-0102,English
    V4,Omar,Ali,202-555-0103,English

    """

  log = """
    time,event,volunteer,record,language,due,into
    2027-01-04 18:00,asks,Ann,V1,English,,
    2027-01-04 18:02,no_answer,Ann,V1,,,
    2027-01-04 18:02,asks,Ann,V2,English,,
    2027-01-04 18:10,talked,Ann,V2,,,
    2027-01-04 18:10,asks,Ann,V3,English,,
    2027-01-04 18:12,no_answer,Ann,V3,,,
    2027-01-04 19:02,asks,Ann,V1,English,,
    2027-01-04 20:25,close,,,,,
    2027-01-05 18:00,asks,Ann,V1,English,,
    2027-01-05 18:02,no_answer,Ann,V1,,,

    """

  tonight = next_options(["Ann:English", "Ben:English", "Eve:English"], "2027-01-06 18:00")
  expect output_of(run_on_files(contacts, log, tonight)) == """
    {replay_summary(differing: 0, requests: 5)}

    Calls made after a request not to be called:
      none

    Callbacks still owed:
      none

    Who gets called next, at 2027-01-06 18:00:
      Ann: Omar Ali #V4, 202-555-0103, in English
      Ben: Kim Park #V3, 202-555-0102, in English
      Eve: nobody

    """
}

test "a household is free again exactly 20 hours after a talk, or an hour after no answer" {
  contacts = """
    id,first_name,last_name,phone,language
    V1,Rosa,Diaz,202-555-0100,English
    V2,Luis,Diaz,202-555-0100,English
    V3,Tom,Lee,202-555-0101,English
    V4,Joy,Lee,202-555-0101,English
    V5,Kim,Park,202-555-0102,English
    V6,Omar,Ali,202-555-0103,English

    """

  log = """
    time,event,volunteer,record,language,due,into
    2027-01-05 19:50,asks,Ann,V1,English,,
    2027-01-05 19:50,asks,Ben,V3,English,,
    2027-01-05 20:00,talked,Ann,V1,,,
    2027-01-05 20:01,talked,Ben,V3,,,
    2027-01-06 14:58,asks,Ann,V5,English,,
    2027-01-06 14:58,asks,Ben,V6,English,,
    2027-01-06 15:00,no_answer,Ben,V6,,,
    2027-01-06 15:01,no_answer,Ann,V5,,,

    """

  tonight = next_options(["Ann:English", "Ben:English", "Eve:English"], "2027-01-06 16:00")
  summary = replay_summary(differing: 2, requests: 4, by_old: Faults { cooling_off: 2 })
  expect output_of(run_on_files(contacts, log, tonight)) == """
    2027-01-06 14:58  Ann (English) asks for a number
      log: Kim Park #V5
      old: Luis Diaz #V2
           WRONG: rings a household that's cooling off (see Rosa Diaz #V1, 2027-01-05 20:00)
      new: Kim Park #V5
      household: Kim Park #V5, 202-555-0102, English on file
        no history yet
      household: Rosa Diaz #V1, 202-555-0100, English on file
                 Luis Diaz #V2, 202-555-0100, English on file
        2027-01-05 19:50  Ann is given Rosa Diaz #V1
        2027-01-05 20:00  Ann has talked with Rosa Diaz #V1

    2027-01-06 14:58  Ben (English) asks for a number
      log: Omar Ali #V6
      old: Luis Diaz #V2
           WRONG: rings a household that's cooling off (see Rosa Diaz #V1, 2027-01-05 20:00)
      new: Omar Ali #V6
      household: Omar Ali #V6, 202-555-0103, English on file
        no history yet
      household: Rosa Diaz #V1, 202-555-0100, English on file
                 Luis Diaz #V2, 202-555-0100, English on file
        2027-01-05 19:50  Ann is given Rosa Diaz #V1
        2027-01-05 20:00  Ann has talked with Rosa Diaz #V1

    {summary}

    Calls made after a request not to be called:
      none

    Callbacks still owed:
      none

    Who gets called next, at 2027-01-06 16:00:
      Ann: Luis Diaz #V2, 202-555-0100, in English
      Ben: Omar Ali #V6, 202-555-0103, in English
      Eve: nobody

    """
}

test "a stand-in number that can be dialed is one real household" {
  contacts = """
    id,first_name,last_name,phone,language
    V1,Rosa,Diaz,999-999-9999,English
    V2,Tom,Lee,+1 999 999 9999,English
    V3,Kim,Park,1-200-000-0000,English

    """

  log = """
    time,event,volunteer,record,language,due,into

    """

  tonight = next_options(["Ann:English", "Ben:English", "Eve:English"], "2027-01-06 18:00")
  expect output_of(run_on_files(contacts, log, tonight)) == """
    {replay_summary(differing: 0, requests: 0)}

    Calls made after a request not to be called:
      none

    Callbacks still owed:
      none

    Who gets called next, at 2027-01-06 18:00:
      Ann: Rosa Diaz #V1, 999-999-9999, in English
      Ben: Kim Park #V3, 1-200-000-0000, in English
      Eve: nobody

    """
}

test "a callback isn't handed out a minute early" {
  tonight = next_options(["Cruz:Spanish", "Dao 2:Somali+Vietnamese"], "2027-01-06 18:29")
  expect output_of(run_on_files(three_contacts, one_promise, tonight)) == """
    {replay_summary(differing: 0, requests: 1)}

    Calls made after a request not to be called:
      none

    Callbacks still owed:
      Rosa Diaz #V9, 202-555-0100, in Spanish, due 2027-01-06 18:30

    Who gets called next, at 2027-01-06 18:29:
      Cruz: nobody
      Dao 2: Mai Tran #V5, 202-555-0102, in Vietnamese

    """
}

test "a callback that's given up by asking is handed out again, and is still owed" {
  contacts = """
    id,first_name,last_name,phone,language
    V9,Rosa,Diaz,202-555-0100,English
    V2,Tom,Lee,202-555-0101,English

    """

  log = """
    time,event,volunteer,record,language,due,into
    2027-01-05 18:00,asks,Ann,V9,English,,
    2027-01-05 18:03,call_back,Ann,V9,English,2027-01-05 18:30,
    2027-01-05 18:30,asks,Ann,V9,English,,

    """

  tonight = next_options(["Ann:English"], "2027-01-05 18:30")
  expect output_of(run_on_files(contacts, log, tonight)) == """
    {replay_summary(differing: 0, requests: 2)}

    Calls made after a request not to be called:
      none

    Callbacks still owed:
      Rosa Diaz #V9, 202-555-0100, in English, due 2027-01-05 18:30

    Who gets called next, at 2027-01-05 18:30:
      Ann: Rosa Diaz #V9, 202-555-0100, for a callback in English, due 2027-01-05 18:30

    """
}

test "someone who is owed two callbacks after a merge is listed once, for the longer overdue" {
  contacts = """
    id,first_name,last_name,phone,language
    A,Ines,Reyes,202-555-0100,English
    B,Ines,Reyes,202-555-0101,English
    C,Tom,Lee,202-555-0102,English

    """

  log = """
    time,event,volunteer,record,language,due,into
    2027-01-05 18:00,asks,Ann,A,English,,
    2027-01-05 18:02,call_back,Ann,A,English,2027-01-06 18:00,
    2027-01-05 18:02,asks,Ann,B,English,,
    2027-01-05 18:04,call_back,Ann,B,Spanish,2027-01-06 17:30,
    2027-01-05 19:00,merge,,B,,,A

    """

  tonight = next_options(["Cruz:English+Spanish", "Ann:English"], "2027-01-06 18:00")
  expect output_of(run_on_files(contacts, log, tonight)) == """
    {replay_summary(differing: 0, requests: 2)}

    Calls made after a request not to be called:
      none

    Callbacks still owed:
      Ines Reyes #A, 202-555-0100, in Spanish, due 2027-01-06 17:30
      Ines Reyes #A, 202-555-0100, in English, due 2027-01-06 18:00

    Who gets called next, at 2027-01-06 18:00:
      Cruz: Ines Reyes #A, 202-555-0100, for a callback in Spanish, due 2027-01-06 17:30
      Ann: Tom Lee #C, 202-555-0102, in English

    """
}

test "a request that a merge brings to a call outranks the callback promised on that call" {
  contacts = """
    id,first_name,last_name,phone,language
    V1,Rosa,Diaz,202-555-0100,English
    V2,Rosa,Diaz,202-555-0101,English
    V3,Mai,Tran,202-555-0102,English

    """

  log = """
    time,event,volunteer,record,language,due,into
    2027-01-05 17:00,write_in,,V1,,,
    2027-01-05 18:00,asks,Dao,V2,English+Vietnamese,,
    2027-01-05 18:01,merge,,V1,,,V2
    2027-01-05 18:03,call_back,Dao,V2,English,2027-01-06 18:00,

    """

  tonight = next_options(["Dao:English+Vietnamese", "Ann:English"], "2027-01-06 18:00")
  ending = run_on_files(contacts, log, tonight)
  expect output_of(ending) == """
    {replay_summary(differing: 0, requests: 1)}

    Calls made after a request not to be called:
      none

    Callbacks still owed:
      none

    Who gets called next, at 2027-01-06 18:00:
      Dao: Mai Tran #V3, 202-555-0102, in English
      Ann: nobody

    """
  expect ending.errors.size == 1 and ending.errors[0].contains(`Dao's language "Vietnamese"`)
}

test "last night's unreported call doesn't keep a due callback off the list" {
  contacts = """
    id,first_name,last_name,phone,language
    V1,Rosa,Diaz,202-555-0100,English
    V2,Tom,Lee,202-555-0101,English

    """

  log = """
    time,event,volunteer,record,language,due,into
    2027-01-05 18:00,asks,Ann,V1,English,,
    2027-01-05 18:03,call_back,Ann,V1,Spanish,2027-01-06 18:30,
    2027-01-06 18:30,asks,Ann,V1,English+Spanish,,

    """

  tonight = next_options(["Cruz:English+Spanish", "Ann:English"], "2027-01-07 18:00")
  expect output_of(run_on_files(contacts, log, tonight)) == """
    {replay_summary(differing: 0, requests: 2)}

    Calls made after a request not to be called:
      none

    Callbacks still owed:
      Rosa Diaz #V1, 202-555-0100, in Spanish, due 2027-01-06 18:30

    Who gets called next, at 2027-01-07 18:00:
      Cruz: Rosa Diaz #V1, 202-555-0100, for a callback in Spanish, due 2027-01-06 18:30
      Ann: Tom Lee #V2, 202-555-0101, in English

    """
}

test "the call of a volunteer who isn't named still holds its household" {
  contacts = """
    id,first_name,last_name,phone,language
    V1,Rosa,Diaz,202-555-0100,English
    V2,Tom,Lee,202-555-0101,English
    V3,Kim,Park,202-555-0102,English

    """

  log = """
    time,event,volunteer,record,language,due,into
    2027-01-05 18:00,asks,Ann,V1,English,,
    2027-01-05 18:03,call_back,Ann,V1,Spanish,2027-01-06 18:30,
    2027-01-06 18:30,asks,Eve,V1,Spanish,,
    2027-01-06 18:30,asks,Ann,V2,English,,

    """

  tonight = next_options(["Cruz:English+Spanish", "Ann:English"], "2027-01-07 18:00")
  summary = replay_summary(differing: 1, requests: 3, by_old: Faults { callbacks_first: 1 })
  expect output_of(run_on_files(contacts, log, tonight)) == """
    2027-01-06 18:30  Eve (Spanish) asks for a number
      log: Rosa Diaz #V1
      old: nobody
           WRONG: passes over a callback that's due (see Rosa Diaz #V1, 2027-01-05 18:03)
      new: Rosa Diaz #V1, for a callback in Spanish, due 2027-01-06 18:30
      household: Rosa Diaz #V1, 202-555-0100, English on file
        2027-01-05 18:00  Ann is given Rosa Diaz #V1
        2027-01-05 18:03  Ann promises Rosa Diaz #V1 a callback in Spanish, due 2027-01-06 18:30

    {summary}

    Calls made after a request not to be called:
      none

    Callbacks still owed:
      Rosa Diaz #V1, 202-555-0100, in Spanish, due 2027-01-06 18:30

    Who gets called next, at 2027-01-07 18:00:
      Cruz: Kim Park #V3, 202-555-0102, in English
      Ann: nobody

    """
}

test "the volunteers may ask in the calendar's last minute, even with a call to close" {
  log = "{call_log.header}\n0001-01-01 00:00,asks,Ann,V1,English,,"
  tonight = next_options(["Ann:English"], "9999-12-31 23:59")
  output = output_of(run_on_files(one_contact, log, tonight))
  expect output.ends_with("Who gets called next, at 9999-12-31 23:59:\n  Ann: nobody\n")
}
