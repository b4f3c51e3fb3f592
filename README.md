# Who Gets Called Next

This command is for whoever runs the phone bank of a mayoral campaign. Volunteers there ask for one
number at a time and report what happened, and an older Python queue has been choosing whom they ring.
That queue sometimes rings people it shouldn't, so this program has a new way to choose, which is
called the new selection.

Give it your contact file and your call log, and it tells you which past calls broke a rule, which
callbacks you still owe, and whom each volunteer should ring first tonight. It can also play invented
evenings, to show where the old queue and the new selection differ. It dials nobody and changes no file.

## From two files to tonight's list
Build the program first, which needs Stet, Python 3.11 or later and cc. If you move it, keep the folder
out/who-next.foreign beside it.

    stet release -o out/who-next

Then write a contact file and a log, and name tonight's volunteers with the languages that they speak.
In this log, Ann rang Rosa last night and promised her a callback in Spanish.

```sh
cat > contacts.csv <<'END'
id,first_name,last_name,phone,language
V9,Rosa,Diaz,202-555-0100,English
V2,Tom,Lee,202-555-0101,English
V5,Mai,Tran,202-555-0102,Vietnamese
END

cat > log.csv <<'END'
time,event,volunteer,record,language,due,into
2027-01-05 18:00,asks,Ann,V9,English,,
2027-01-05 18:03,call_back,Ann,V9,Spanish,2027-01-06 18:30,
2027-01-05 20:25,close,,,,,
END

out/who-next --contacts contacts.csv --log log.csv \
  --next Cruz:English+Spanish --next Ann:English --next Ben:English --at '2027-01-06 18:30'
```

It prints this:

```text
The two versions differed on 0 of 1 requests for a number.
How often each version                             log  old  new
  rings a household that asked not to be called      0    0    0
  rings a household that's with another volunteer    0    0    0
  passes over a callback that's due                  0    0    0
  rings someone in a language they don't speak       0    0    0
  rings a household that's waiting for a callback    0    0    0
  rings a household that's cooling off               0    0    0

Calls made after a request not to be called:
  none

Callbacks still owed:
  Rosa Diaz #V9, 202-555-0100, in Spanish, due 2027-01-06 18:30

Who gets called next, at 2027-01-06 18:30:
  Cruz: Rosa Diaz #V9, 202-555-0100, for a callback in Spanish, due 2027-01-06 18:30
  Ann: Tom Lee #V2, 202-555-0101, in English
  Ben: nobody
```

Cruz gets Rosa's callback, which is due and is in Spanish. Ann gets a fresh call to Tom. Only Mai is
left, and Ben doesn't speak Vietnamese, so Ben gets nobody.

## The rules
A household is everyone on a phone number, however the number is spelled. When the office merges two
records of one person, the households on both numbers become one. The new selection keeps four rules:

1. If anyone in a household asks not to be called, nobody in it is called again, even after a merge.
2. A household is never with two volunteers at once.
3. A callback that's due comes before any fresh call, if the volunteer speaks its language and the
   first two rules allow it. The longest overdue comes first, and in a tie the earlier promise.
4. A fresh call never goes to a household that's cooling off or waiting for a callback, or to a person
   whose language the volunteer doesn't speak.

Fresh calls go to whoever has been tried least, and then in the file's order. Nobody gets one after
they've talked with a volunteer, or after three attempts. NOTES.md has the finer points.

The old queue (legacy/callqueue.py) breaks all four rules, and its weak spots are kept on purpose. It
still holds the contact records, which the new selection (src/selection.stet and src/book.stet) reads
from it.

| | Old queue | New selection |
|-|-|-|
| A household | has one surname, and one number spelled the same way | is everyone on a number, and on any number joined to it by a merge |
| A request not to be called | is lost if its record is merged away | covers the household for good |
| A call whose record is merged away | no longer holds anyone | holds the whole joined household |
| An unreported call | is handed to someone else after 15 minutes | holds the household until its volunteer asks again or the evening closes |
| A due callback | is saved for whoever promised it for 30 minutes, and goes by the language on file | goes to the next volunteer who speaks the language that was asked for |
| While a callback is pending | housemates may be rung | they aren't |
| Cooling off | lasts an hour | lasts an hour, or 20 hours if someone answered |

## The two files
Both files are CSV in UTF-8, with the headers shown above. They may have quoted cells, CRLF and a byte
order mark. If a file is bad, nothing is printed on standard output. Standard error then gives the file,
the line and what's wrong, for every bad contact or else for the log's first bad line.

### The contact file
An id is any unique text, and the rows give the file's order. Only first and last names may be empty.
A phone has ten digits, which may follow a 1, and otherwise only spaces and `+-.()`. The ten can't begin
with 0 or 1, since such a number can't be dialed. A language is any name, and is matched exactly.

Leave out contacts who have no number. The stand-in `000-000-0000` is refused, but any other, such as
`999-999-9999`, counts as one real household: it's handed out to dial, and a merge joins it to others.

### The log
Times have no time zone, and never go back. Each event fills in its time and just these cells:

| Event | Cells |
|-|-|
| `asks` | volunteer, language (all that they speak, joined by `+`) and record (whom they were given, or empty if they were sent away). It first closes their unreported call. |
| `talked`, `no_answer`, `do_not_call` | volunteer and record, which must be that volunteer's open call |
| `call_back` | the same, with language and due |
| `write_in` | record, who asks the office not to call |
| `merge` | record, which is merged away, and into, which is kept |
| `close` | none. It closes the evening's unreported calls. |

A replay takes one log. To join several, list them oldest first, and keep only the first one's header:

    awk 'NR == 1 || FNR > 1' monday.csv tuesday.csv > log.csv

If their times overlap, sort the joined rows by time, and keep the order of rows that have the same one.

## What a replay prints
`--contacts` and `--log` replay the log. They need each other, and go with no other option but `--next`
and `--at`. Both versions choose at each `asks`, but the logged call is the one that's rung, even if
it's wrong. A referee judges all three choices by the four rules. If the versions differ or any of the
three breaks a rule, the request is printed with its `log:`, `old:` and `new:` choices and the history
of their households. A summary then counts the wrong choices, and two lists follow it.

The calls made after a request not to be called are in the log's order. A call is judged by the
households as they were when it was made, so a later merge never puts it on this list.

The callbacks still owed are the promises that are unsettled when the log ends, even if one isn't due
yet or its call is still open. The earliest due comes first, and in a tie the earlier promise. The list
leaves out households that have asked not to be called.

## Tonight's list
To add tonight's list to a replay, give `--next NAME:LANGUAGES` once for each volunteer, and
`--at TIME`. The name ends at the first colon, and the languages and the time are written as in the log.

First, everyone named has their unreported call closed, at that time. Then they ask the new selection
one after another, in the order given, so no two get the same household and all can dial at once. The
call of a volunteer who isn't named still holds its household, however long ago it began, so end the
log with `close` if the evening is over. A fresh call shows the language that the person last asked for,
or else the one on file. The old queue isn't asked, and the rest of standard output doesn't change.

Languages match exactly. For each of a volunteer's languages that's on no row of the contact file and
no `call_back` line, a warning follows the list, on standard error. It changes neither the list nor the
exit code, since a volunteer may really speak a language that nobody needs. With `--next Dao:Somali`,
the example above would add this:

    who-next: warning: Dao's language "Somali" is on no contact and no call_back line

## Invented evenings
Without the two files, the command invents a town and plays evenings of calls through both versions.

    out/who-next
    out/who-next --lead new --seed 7 --evenings 2 --households 40 --volunteers 3

The first run's output includes this:

    day 1 18:00  Ben (English) asks for a number
      old: Joy Young #2
           WRONG: rings a household that's with another volunteer (see Walt Lee #1, day 1 18:00)
      new: Ines Reyes #5
      household: Walt Lee #1, 555-000-0001, English on file
                 Joy Young #2, 555-000-0001, English on file
                 Hugo Young #3, 555-000-0001, English on file
        day 1 18:00  Cruz is given Walt Lee #1

Both versions choose on every request, from the same past. Only the leader's choice is rung, which is
the old queue's unless you say `--lead new`. A summary at the end counts each version's wrong choices.
The version that isn't leading can make the same one again and again, and each is counted.

## Exit codes
| Code | Meaning |
|-|-|
| 0 | The run finished. The old queue's faults and a log's wrong calls are expected, and don't change the code. |
| 1 | The new selection broke one of the four rules. |
| 2 | An option is wrong, a file is bad, or who-next.foreign is missing. |
| 3 | The old queue raised an exception or gave an answer that can't be followed, or the output failed. |
| 101 | The run may end with this instead if Python is killed or runs out of memory. |

A wrong option is named on standard error. Only `--next` may be given more than once, and any other
option that's repeated is wrong, even with the same value. `--next` and `--at` need each other and both
files. A `--next` is wrong if it has no colon, an empty name or language, or a name that's already used.
An `--at` is wrong if it isn't a real time, or is before the log's last line.

## What's proved
Stet's prover has shown that the statements in this section hold for every input. They're about runs
that finish, since it isn't proved that the program never crashes. They begin once the files and options
have been read, and end before the answers are put into words.

**The new selection keeps the four rules** on every request that an evening or a log makes, whoever
leads. Its callbacks and its fresh calls come in the order given above, and nobody gets a fresh call
after a talk or three attempts. It only sends a volunteer away if the rules leave nobody to ring. While
it leads, no household is ever with two volunteers, through any calls, reports and merges.

**It remembers what happened.**
- A phone number that's accepted is read as its last ten digits, which don't begin with 0 or 1.
- Everyone on a number is in one household. A merge joins two households and no others, and nothing
  ever splits one.
- A request not to be called covers that person's household and no other, whether it's made on a call
  or to the office. It's never taken back, and after a merge it covers the whole joined household.
- A report ends that volunteer's call and no other. It counts one attempt, cools the household off for
  the time given above, and settles or adds only that person's callbacks.
- A merge loses no callback, attempt, talk or cooling off, and the language that the kept record asked
  for stands. It ends no call, and a report on the dropped record counts in full for the kept one.
- A merge is only refused if it doesn't name two records that are on file. On an invented evening, it
  also has to wait if it's of two households that are both on a call.
- Closing an evening ends every call, and loses no callback.

**A replay follows every line of the log, in order.**
- The logged call is the one that's rung, and each report, merge and request is remembered as above.
- The list of calls made after a request has every call to a household that had asked by then not to be
  called, and no other call.
- A promised callback follows the person through merges, and is kept until a report on a call to them
  settles it. Those that are left at the end are listed as owed, earliest due first, unless the
  household has asked not to be called.

**Tonight's list is safe to dial all at once.**
- Each volunteer has one line, in the order given, and any call on it is in a language that they speak.
- Nobody is on the list whose household has asked not to be called, and nor is a merged-away record.
- No household is on it twice, or while a volunteer who isn't named has an unreported call to it.
- If a callback is due in a volunteer's language, their line is a callback that's at least as overdue.
  The exceptions are a household that has asked not to be called, is on an earlier line, or is with a
  volunteer who isn't named.
- The list is worked out last, from what the log's last line leaves, and without the old queue.

**An invented evening loses nothing.**
- Every evening is closed, and every report that a volunteer makes is recorded before then.
- Each request not to be called that comes to the office, and each merge that needn't wait, takes
  effect in the minute that it comes, even if nobody asks for a number then.
- Every request and merge that has come takes effect before anyone else is chosen, and by the time the
  evening has closed. The one exception is a merge of two households that are both with other volunteers.
- Once a merge has come, even if it's waiting, the new selection chooses neither of its numbers while
  another volunteer has either, or after anyone on either has asked not to be called.

**A fault in the new selection isn't hidden.** The exit code is 1 if the referee found a fault in any of
its choices, and otherwise 0. A description is written for every request where the referee finds its
choice wrong, or where the two versions differ.

## What's only tested
Nothing is proved about the following. Much of it is compared, on generated evenings and logs, with a
slow, plain model of the rules (src/model.tests).

- **The old queue** is only tested, and so is reading the contact records from it, and passing each
  event to it and to the referee.
- **The referee** (src/referee.stet) judges each choice from the history alone, and its verdicts are
  compared with the model's. It doesn't judge the order of calls, the limits on repeat calls, or whether
  a volunteer was sent away needlessly. The model covers those three.
- **Reading the files and options** is only tested, and so is handing what was read to the proved code.
  That includes which record a merged-away id stands for, that every number that can be dialed is
  accepted, and that a repeated option is refused.
- **All that's printed** is only tested. That includes the summary's counts, the warnings, each
  household's history and its times, and that a wrong old choice or logged call is always described.
- **In a replay,** tests check that each choice is made for its line's time and languages, and that no
  line stops a household that didn't ask. They also check the order of the calls made after a request,
  ties among the callbacks owed, and that two entries which are exactly alike are both listed.
- **On tonight's list,** tests check that a callback is really owed to that person, and that a fresh
  call is in their language and keeps the fourth rule and the order of calls. They also check that no
  volunteer is sent away needlessly, and that asking for the list changes nothing else on standard output.
- **The invented town and evenings** are only tested, including their hours and that no two of their
  volunteers have the same name.

Three things about the old queue are checked on every run, which ends with 3 if one fails. Its records
have to be numbered in order, with phone numbers that can be dialed. It may only choose records that are
on file. And it has to have the same records as the new selection whenever an evening closes.

The tests of the whole command are in src/end_to_end/, with a file for each subject, and the scripts in
test/ run the built program. To check everything, run `stet prove --thorough` and then
`stet test --thorough --scripts`.

## How long it takes
Each request looks through the whole file, and nearly all of the time is Python's. Two evenings of
5,000 households and 20 volunteers take about 3 seconds, and of 20,000 and 50 about 20. One evening of
a million households and one volunteer takes 25 seconds, and of five million 3 minutes and 7.5 GB.

Replaying a week's 10,500 requests against 20,000 contacts takes about 70 seconds. Thirty requests
against a million contacts take 17 seconds and 1 GB. Each `--next` adds about 0.04 seconds at that size.

A replay takes about as long when many contacts share a number, such as a third of 200,000.
test/shared_number.py checks that it's at most twice as long as without the sharing. But a
household is printed in full each time it's shown, and each merge of a record on such a number adds a
little: with 60,000 on it, 2,000 merges add about 4 seconds.
