// The warnings about a volunteer's languages, which follow tonight's list.
import /src/call_log
import /src/contact_file
import ./command {
  next_options, one_promise, output_of, replay_summary, run_on_files, three_contacts,
}

fn warning(volunteer: Str, language: Str) -> Text {
  "who-next: warning: {volunteer}'s language \"{language}\" is on no contact and no call_back line"
}

test "a mistyped language gets a warning, and the list and the exit code stay the same" {
  contacts = """
    id,first_name,last_name,phone,language
    V1,Rosa,Diaz,202-555-0100,English
    V2,Tom,Lee,202-555-0101,English

    """

  log = """
    time,event,volunteer,record,language,due,into
    2027-01-05 18:00,asks,Ann,V1,English,,
    2027-01-05 18:03,call_back,Ann,V1,Spanish,2027-01-06 18:30,

    """

  tonight = next_options(["Cruz:English+spanish"], "2027-01-06 18:30")
  ending = run_on_files(contacts, log, tonight)
  expect output_of(ending) == """
    {replay_summary(differing: 0, requests: 1)}

    Calls made after a request not to be called:
      none

    Callbacks still owed:
      Rosa Diaz #V1, 202-555-0100, in Spanish, due 2027-01-06 18:30

    Who gets called next, at 2027-01-06 18:30:
      Cruz: Tom Lee #V2, 202-555-0101, in English

    """
  expect ending.errors == [warning("Cruz", "spanish")]
}

test "a warning shows a language's stray spaces" {
  tonight = next_options(["Cruz:English + Spanish"], "2027-01-06 18:30")
  ending = run_on_files(three_contacts, one_promise, tonight)
  expect output_of(ending).ends_with("  Cruz: nobody\n")
  expect ending.errors == [warning("Cruz", "English "), warning("Cruz", " Spanish")]
}

table Typed | text: Str {
  english   | "English"
  spanish   | "Spanish"
  lowercase | "spanish"
  padded    | " Spanish"
  cut_short | "Span"
}

// Ann's `asks` lines have every spelling, which doesn't count. Each callback settles the one
// before.
test "each volunteer is warned once of each language that nobody has needed, and of no other" (
  first_row: Typed,
  other_rows: List<Typed>,
  promised: List<Typed>,
  typed: List<(Typed, List<Typed>)>,
) {
  if typed.is_empty() { return }
  filed = [first_row] + other_rows
  var contacts = "{contact_file.header}\n", log = "{call_log.header}\n"
  for id, language in filed { contacts += "V{id},Al,Wu,202-555-0100,{language.text}\n" }
  for language in promised {
    log += "2027-01-05 18:00,asks,Ann,V0,{Typed.all.map(spoken => spoken.text).join("+")},,\n"
    log += "2027-01-05 18:00,call_back,Ann,V0,{language.text},2027-01-06 18:00,\n"
  }

  for id in 1..filed.size { log += "2027-01-05 19:00,merge,,V{id},,,V0\n" }

  var volunteers = List<Text>(), expected = List<Text>()
  for position, (first, others) in typed {
    languages = [first] + others
    volunteers.push("Eve {position}:{languages.map(language => language.text).join("+")}")
    for language in Set.of(languages) {
      if not (filed + promised).has(language) {
        expected.push(warning("Eve {position}", language.text))
      }
    }
  }

  ending = run_on_files(contacts, log, next_options(volunteers, "2027-01-06 18:00"))
  expect ending.exit_code == 0 and ending.errors == expected
}
