// The command lines that are refused.
import /src/call_log
import /src/main { run_command }
import ./command {
  both_files, next_options, one_contact, one_promise, refusal_of, run_on_files, three_contacts,
  words_of,
}

test "an option's value that's out of range is refused" {
  (option, value) = each(
    ("--evenings", "0"),
    ("--evenings", "2900001"),
    ("--households", "0"),
    ("--households", "5000001"),
    ("--volunteers", "0"),
    ("--lead", "both"),
  )

  expect refusal_of(run_command([option, value]))[0].contains(option)
}

test "--contacts and --log need each other" {
  errors = refusal_of(run_command([each("--contacts", "--log"), "file.csv"]))
  expect errors[0].contains("--contacts and --log need each other")
}

test "--contacts and --log refuse an invented evening's option, even at its default" {
  option = each("--seed 1", "--evenings 3", "--households 120", "--volunteers 4", "--lead old")
  errors = refusal_of(run_on_files(one_contact, call_log.header, words_of(option)))
  expect errors[0].contains("--contacts and --log go with no other option")
}

test "--next and --at need each other" {
  var options: List<Text> = each(["--next", "Ann:English"], ["--at", "2027-01-06 18:00"])
  if each(true, false) { options += both_files }
  expect refusal_of(run_command(options))[0].contains("--next and --at need each other")
}

test "--next and --at need both files" {
  others = each("", "--contacts contacts.csv", "--log log.csv", "--seed 1")
  options = next_options(["Ann:English"], "2027-01-06 18:00") + words_of(others)
  errors = refusal_of(run_command(options))
  expect errors[0].contains("--next and --at go only with --contacts and --log")
}

test "--next and --at don't let in an invented evening's options" {
  option = each("--seed 1", "--evenings 3", "--households 120", "--volunteers 4", "--lead old")
  options = next_options(["Ann:English"], "2027-01-06 18:00") + both_files + words_of(option)
  expect refusal_of(run_command(options))[0].contains("go with no other option but --next and --at")
}

test "a bad volunteer or time is reported with its option" {
  (volunteer, time, option) =
    each(("Ann", "2027-01-06 18:00", "--next"), ("Ann:English", "2027-02-30 18:00", "--at"))
  errors = refusal_of(run_on_files(one_contact, call_log.header, next_options([volunteer], time)))
  expect errors[0].starts_with("who-next: {option} ")
}

test "an --at before the log's last line is refused" {
  tonight = next_options(["Ann:English"], "2027-01-05 20:24")
  expect refusal_of(run_on_files(three_contacts, one_promise, tonight))[0].contains("--at")
}

test "a name that's in two --next options is refused" {
  tonight = next_options(["Ann:English", "Ann:Spanish"], "2027-01-06 18:00")
  expect refusal_of(run_on_files(three_contacts, one_promise, tonight))[0].contains("--next")
}

test "a second log is refused, so a request in the first can't be lost" {
  files: List<(Text, Text)> = [
    ("contacts.csv", one_contact),
    ("monday.csv", "{call_log.header}\n2027-01-04 17:00,write_in,,V1,,,\n"),
    ("tuesday.csv", "{call_log.header}\n2027-01-05 20:25,close,,,,,\n"),
  ]

  options = words_of("--contacts contacts.csv --log monday.csv --log tuesday.csv")
    + next_options(["Ann:English"], "2027-01-06 18:00")
  expect refusal_of(run_command(options, files))[0].contains("--log was given twice")
}

test "no option but --next may be given twice, even with the same value" {
  invented: List<Text> = [
    "--seed=7", "--evenings=1", "--households=2", "--volunteers=1", "--lead=new",
  ]
  replayed: List<Text> = ["--contacts=contacts.csv", "--log=log.csv", "--at=2027-01-06 18:00"]
  files: List<(Text, Text)> = [("contacts.csv", one_contact), ("log.csv", call_log.header)]

  repeated = each(invented + replayed)
  (option, some(value)) = repeated.cut('=') else panic("each has a value")
  var options = if invented.has(repeated) { invented } else { replayed + ["--next=Ann:English"] }
  options.append([option, value])
  expect refusal_of(run_command(options, files))[0].contains("{option} was given twice")
}
