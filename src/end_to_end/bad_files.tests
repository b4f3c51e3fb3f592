// The contact files and logs that are refused, before anything is printed.
import /src/call_log
import /src/contact_file
import ./command { one_contact, refusal_of, run_on_files }

test "a file that can't be read is named" {
  name = each("contacts.csv", "log.csv")
  expect refusal_of(run_on_files(one_contact, call_log.header, denied: [name]))
    == ["who-next: {name}: access is denied"]
}

test "a wrong header is line 1, and the log isn't checked until the contacts are good" {
  expect refusal_of(run_on_files(call_log.header, contact_file.header))
    == ["who-next: contacts.csv: line 1: the header has to be {contact_file.header}"]
}

test "every bad contact is reported" {
  contacts = """
    id,first_name,last_name,phone,language
    V1,Rosa,Diaz,202-555-0100,English
    V1,Luis,Diaz,202-555-0100,English
    V3,Tom,Lee,555-0100 x123,English

    """

  log = """
    time,event,volunteer,record,language,due,into

    """

  expect refusal_of(run_on_files(contacts, log)) == [
    `who-next: contacts.csv: line 3: the id "V1" is already used`,
    `who-next: contacts.csv: line 4: the phone "555-0100 x123" has to be ten digits, which may follow a 1, with only spaces and +-.()`,
  ]
}

test "a stand-in that can't be dialed is a bad contact, so it can't join strangers" {
  contacts = """
    id,first_name,last_name,phone,language
    V1,Rosa,Diaz,202-555-0100,English
    V2,Tom,Lee,202-555-0101,English
    V3,Rosa,Diaz,000-000-0000,English
    V4,Tom,Lee,000-000-0000,English

    """

  log = """
    time,event,volunteer,record,language,due,into
    2027-01-05 18:00,asks,Ann,V1,English,,
    2027-01-05 18:03,call_back,Ann,V1,Spanish,2027-01-06 18:30,
    2027-01-05 18:04,write_in,,V2,,,
    2027-01-05 19:00,merge,,V3,,,V1
    2027-01-05 19:00,merge,,V4,,,V2

    """

  expect refusal_of(run_on_files(contacts, log)) == [
    `who-next: contacts.csv: line 4: the phone "000-000-0000" can't be dialed, as its ten digits begin with 0 or 1`,
    `who-next: contacts.csv: line 5: the phone "000-000-0000" can't be dialed, as its ten digits begin with 0 or 1`,
  ]
}

test "a number that has the country code and is a digit short is a bad contact" {
  contacts = """
    id,first_name,last_name,phone,language
    V1,Rosa,Diaz,202-555-0100,English
    V2,Tom,Lee,202-555-0101,English
    V3,Luis,Diaz,+1 202 555 010,English

    """

  log = """
    time,event,volunteer,record,language,due,into
    2027-01-05 17:00,write_in,,V1,,,

    """

  expect refusal_of(run_on_files(contacts, log)) == [
    `who-next: contacts.csv: line 4: the phone "+1 202 555 010" can't be dialed, as its ten digits begin with 0 or 1`,
  ]
}

test "a report of a call that was given up is a bad line, and nothing is printed" {
  contacts = """
    id,first_name,last_name,phone,language
    V1,Rosa,Diaz,202-555-0100,English
    V2,Tom,Lee,202-555-0101,English

    """

  log = """
    time,event,volunteer,record,language,due,into
    2027-01-05 17:00,write_in,,V1,,,
    2027-01-05 18:00,asks,Ann,V1,English,,
    2027-01-05 18:20,asks,Ann,V2,English,,
    2027-01-05 18:21,do_not_call,Ann,V1,,,

    """

  expect refusal_of(run_on_files(contacts, log))
    == [`who-next: log.csv: line 5: "Ann" has no open call to "V1"`]
}

const two_records = """
  id,first_name,last_name,phone,language
  V1,Rosa,Diaz,202-555-0100,English
  V2,Rosa,Diaz,202-555-0101,English

  """

test "a time that goes back is a bad line" {
  log = """
    time,event,volunteer,record,language,due,into
    2027-01-05 18:00,asks,Ann,V1,English,,
    2027-01-05 20:25,close,,,,,
    2027-01-04 17:00,write_in,,V1,,,

    """

  expect refusal_of(run_on_files(two_records, log))
    == [`who-next: log.csv: line 4: the time goes back from 2027-01-05 20:25`]
}

test "merging the same two records again is a bad line" {
  log = """
    time,event,volunteer,record,language,due,into
    2027-01-05 18:00,merge,,V1,,,V2
    2027-01-05 18:01,merge,,V2,,,V1

    """

  expect refusal_of(run_on_files(two_records, log))
    == [`who-next: log.csv: line 3: a record can't be merged with itself, and "V2" is "V1"`]
}
