# Who Gets Called Next

Shadows a campaign's older Python calling queue with a new way to choose who is called. It plays
invented evenings through both, checks whether either would ring someone it shouldn't, and prints
each differing or wrong choice with the history of that household. It can also replay your own
contact file and call log, and say whom each volunteer rings first after it.

    stet release -o out/who-next    # builds it, which needs Python 3.11 or later and cc
    out/who-next
    out/who-next --lead new --seed 7 --evenings 2 --households 40 --volunteers 3
    out/who-next --contacts contacts.csv --log log.csv
    out/who-next --contacts contacts.csv --log log.csv --next Ann:English --at '2027-01-06 18:30'

Keep out/who-next.foreign beside the program. The first run's output includes this:

    day 1 18:00  Ben (English) asks for a number
      old: Joy Young #2
           WRONG: rings a household that's with another volunteer (see Walt Lee #1, day 1 18:00)
      new: Ines Reyes #5
      household: Walt Lee #1, 555-000-0001, English on file
                 Joy Young #2, 555-000-0001, English on file
                 Hugo Young #3, 555-000-0001, English on file
        day 1 18:00  Cruz is given Walt Lee #1

Both versions choose on every request, from the same past. Only the leader's choice is rung, which is
the old queue's unless you say `--lead new`. A summary at the end counts each version's wrong choices.
The version that isn't leading can make the same one again and again, and each is counted.

It exits with 1 if the new selection breaks one of rules 1 to 4 in NOTES.md, with 2 for a wrong option
or a bad file, or if who-next.foreign is missing, and with 3 if the old queue raises an exception or
the output fails. If Python is killed or runs out of memory, it may exit with 101 instead. The old
queue's faults and a log's wrong calls are expected, and don't change the exit code.

Only `--next` may be given more than once. Any other option that's repeated is wrong, even with the
same value, and is named on standard error.

## Replaying your own calls
`--contacts` and `--log` need each other, and go with no other option but `--next` and `--at`. Both
files are CSV in UTF-8, and may have quoted cells, CRLF and a byte order mark.

    id,first_name,last_name,phone,language
    V9,Rosa,Diaz,202-555-0100,English

An id is any unique text, and the rows give the file's order. Only first and last names may be empty.
A phone has ten digits, which may follow a 1, and otherwise only spaces and `+-.()`. The ten can't begin
with 0 or 1, since such a number can't be dialed. A language is any name, matched exactly.

Leave out contacts who have no number. The stand-in `000-000-0000` is refused, but any other, such as
`999-999-9999`, counts as one real household: it's handed out to dial, and a merge joins it to others.

    time,event,volunteer,record,language,due,into
    2027-01-05 18:00,asks,Ann,V9,English,,
    2027-01-05 18:03,call_back,Ann,V9,Spanish,2027-01-06 18:30,

Times have no time zone, and never go back. Each event fills in its time and just these cells:

| Event | Cells |
|-|-|
| `asks` | volunteer, language (all that they speak, joined by `+`) and record (whom they were given, or empty if they were sent away). It first closes their unreported call. |
| `talked`, `no_answer`, `do_not_call` | volunteer and record, which must be that volunteer's open call |
| `call_back` | the same, with language and due |
| `write_in` | record, who asks the office not to call |
| `merge` | record, which is merged away, and into, which is kept |
| `close` | none. It closes the evening's unreported calls. |

A replay takes one log. To join several, list them oldest first, and keep only the first one's header:

    awk 'NR == 1 || FNR > 1' monday.csv tuesday.csv > log.csv

If their times overlap, sort the joined rows by time, and keep the order of rows that have the same one.

Both versions choose at each `asks`, but the logged call is the one that's rung, and it's judged by the
same rules. A request is printed, with a `log:` choice, if the versions differ or any of the three
breaks a rule. The summary gains a `log` column, and two lists follow it:

    Calls made after a request not to be called:
      none

    Callbacks still owed:
      Rosa Diaz #V9, 202-555-0100, in Spanish, due 2027-01-06 18:30

The first is in the log's order. The second has each promise that's unsettled when the log ends, even
if it isn't due yet or its call is still open. The earliest due comes first, and in a tie the earlier
promise. It leaves out households that have asked not to be called.

If a file is bad, nothing is printed on standard output. Standard error has the file, the line and
what's wrong, for every bad contact or else for the log's first bad line.

## Tonight's first calls
Give a replay `--next NAME:LANGUAGES` once for each volunteer, and `--at TIME`. The name ends at the
first colon, and the languages and the time are written as in the log. With
`--next Cruz:English+Spanish --next Ann:English --next Dao:Somali --at '2027-01-06 18:30'`, a third
list follows the other two:

    Who gets called next, at 2027-01-06 18:30:
      Cruz: Rosa Diaz #V9, 202-555-0100, for a callback in Spanish, due 2027-01-06 18:30
      Ann: Tom Lee #V2, 202-555-0101, in English
      Dao: nobody

First, everyone named has their unreported call closed, at that time. Then they ask the new selection
one after another, in the order given, so no two get the same household and all can dial at once. The
call of a volunteer who isn't named still holds its household, so end the log with `close` if the
evening is over. A fresh call shows the language that the person last asked for, or else the one on
file. The old queue isn't asked, and the rest of standard output doesn't change.

Languages match exactly. For each of a volunteer's languages that's on no row of the contact file and
no `call_back` line, a warning follows the list, on standard error. It changes neither the list nor the
exit code, since a volunteer may really speak a language that nobody needs.

    who-next: warning: Dao's language "Somali" is on no contact and no call_back line

It exits with 2 and names the option if one of the two comes without the other or without both files,
if a `--next` has no colon, an empty name or language or a name that's already used, or if the time
isn't a real one or is before the log's last line.

## The two versions
The old queue is legacy/callqueue.py. It keeps the contact records, which the new selection
(src/selection.stet and src/book.stet) reads from it.

| | Old | New |
|-|-|-|
| A household | has one surname, and one number spelled the same way | is everyone on a number, and on any number joined to it by a merge |
| A request not to be called | is lost if its record is merged away | covers the household for good |
| A call whose record is merged away | no longer holds anyone | holds the whole joined household |
| An unreported call | is handed to someone else after 15 minutes | holds the household until it's closed |
| A due callback | is saved for whoever promised it for 30 minutes, and goes by the language on file | goes to the next volunteer who speaks the language that was asked for |
| While a callback is pending | housemates may be rung | they aren't |
| Cooling off | an hour | an hour, or 20 hours if someone answered |

## What's proved
Nothing is proved about the Python, or about the referee (src/referee.stet), which judges both
versions from the history alone. Nor is it proved that the program never crashes. Reading the files
and options, handing what was read to the proved code, and printing its answers are only tested.

**The new selection's choice,** on each request that an evening or a log makes, whoever leads:
- It's never anyone in a household that has asked not to be called, or that's with another
  volunteer. While it leads, no household is ever with two volunteers, through any calls, reports and
  merges.
- If a callback is due in a language that the volunteer speaks, and those two rules allow it, the
  volunteer gets a callback: the longest overdue, and in a tie the earlier promise.
- A fresh call is in a language that the volunteer speaks, to a household that isn't cooling off or
  waiting for a callback, and to someone who hasn't talked or had three attempts. It goes to whoever
  has been tried least, and then in the file's order.
- A volunteer is only sent away if these rules leave nobody to ring.

**What it remembers:**
- A phone number that's accepted is read as its last ten digits, which don't begin with 0 or 1.
  Everyone on a number is in one household, a merge joins two and no others, and nothing splits one.
- A request not to be called, on a call or to the office, covers that person's household and no
  other, and is never taken back. If a merge joins that household to another, it covers both.
- A report ends that volunteer's call and no other. It counts one attempt, cools the household off
  for the periods above, and settles or adds only that person's callbacks, as NOTES.md says.
- A merge loses no callback, attempt, talk or cooling off, and the kept record's requested language
  stands. It ends no call, and a call to the dropped record becomes one to the kept record, so its
  report counts there in full. It's only refused if it doesn't name two records that are on file,
  or, on an invented evening, if it's of two households that are both on a call.
- Closing an evening ends every call, and loses no callback.

**A run of invented evenings that finishes:**
- Every evening is closed, and every report that a volunteer makes is recorded before then.
- Each request not to be called that comes to the office, and each merge that needn't wait, takes
  effect in the minute that it comes, even if nobody asks for a number then. That the history shows
  that time is only tested.
- Before anyone is chosen, and once an evening has closed, every request not to be called and every
  merge that has come to the office has taken effect. The one exception is a merge of two households
  that are both with other volunteers.
- Once a merge has come, made or not, the new selection chooses neither of its numbers while another
  volunteer has either, or after anyone on either has asked not to be called.

**A replay that finishes:**
- Every line is followed, in order. The logged call is the one that's rung, each report and merge is
  remembered as above, and whoever writes to the office is covered from then on.
- A logged call is among the calls made after a request not to be called if, and only if, someone in
  its household had asked by then. Its household is the one at the time of the call.
- A promised callback is kept until a volunteer's report on a call to that person settles it, and
  follows them through merges. Those that are left at the end are the callbacks still owed, earliest
  due first, except for households that have asked not to be called.
- Only tested: that each choice is made for its line's time and languages, that no line marks a
  household as not to be called when it didn't ask, the order of the calls made after a request, ties
  among the callbacks owed, and that two entries which are exactly alike are both listed.

**The list of who gets called next,** from what's remembered after the log's last line:
- Nobody is on it whose household has asked not to be called, and nor is a record that's merged away.
- No household is on it twice, and none is on it while a volunteer who isn't named has an unreported
  call to it.
- Each volunteer has one line, in the order given, and it names a language that they speak.
- A due callback comes first: if one is due in a volunteer's language, their line is marked as a
  callback that's at least as overdue, unless the household has asked not to be called, is on an
  earlier line, or is with a volunteer who isn't named. That the person on the line is really owed that
  callback is only tested.
- Asking changes nothing else on standard output. It's proved that the list is worked out last and
  without the old queue, but that the rest of the output stays the same is only tested.
- Only tested, against the model on generated logs: that a line's language and due time are that
  person's, who gets a fresh call (so that nobody gets one while cooling off or waiting for a callback),
  and that no volunteer is sent away needlessly.

**Any run that finishes:**
- The exit code is 1 if the referee found a fault in any of the new selection's choices, and
  otherwise 0.
- A description is written for every request where the two versions differ, or where the referee
  finds the new choice wrong.
- Only tested: what a description says, and that a wrong old choice or logged call always gets one.

## What's only tested
- The referee. It judges rules 1 to 4 of NOTES.md, and not rule 5, the order of calls or the limits
  on repeat calls. Its verdicts, and each new choice, are compared with a plain model
  (src/model.tests) on generated steps and on whole evenings. The model does cover those three.
- Reading and checking the two files, including which record a merged-away id stands for. Generated
  logs are written as CSV and replayed, and both lists are compared with the model's.
- That a repeated option is refused, and which of a volunteer's languages get a warning.
- That each household is shown with its whole history, the summary's counts, and all that's printed.
- That every number that can be dialed is accepted, and that no two invented volunteers have the same
  name.
- The old queue, reading the contact records from it, and passing each event to it and the referee.
- The invented town and evenings, and their hours.

## What's checked as it runs
The run ends with 3 unless the old queue's records are numbered in order and have phone numbers that
can be dialed, it only chooses records that are on file, and both versions have the same records at the
end of each evening, or at each `close` in a log.

## Size
Each request looks through the whole file, and nearly all of the time is Python's. Two evenings of
5,000 households and 20 volunteers take about 3 seconds, and of 20,000 and 50 about 20. One evening of
a million households and one volunteer takes 25 seconds, and of five million 3 minutes and 7.5 GB.

Replaying a week's 10,500 requests against 20,000 contacts takes about 70 seconds. Thirty requests
against a million contacts take 17 seconds and 1 GB. Each `--next` adds about 0.04 seconds at that size.

A replay takes about as long when many contacts share a number, such as a third of 200,000.
test/shared_number.py checks that it's at most twice as long as without the sharing. But a
household is printed in full each time it's shown, and each merge of a record on such a number adds a
little: with 60,000 on it, 2,000 merges add about 4 seconds.
