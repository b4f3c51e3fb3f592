# Who Gets Called Next

Shadows a campaign's older Python calling queue with a new way to choose who is called. It plays
invented evenings through both, checks whether either would ring someone it shouldn't, and prints
each differing or wrong choice with the history of that household.

    stet release -o out/who-next    # builds it, which needs Python 3.11 or later and cc
    out/who-next
    out/who-next --lead new --seed 7 --evenings 2 --households 40 --volunteers 3

Keep out/who-next.foreign beside the program. The first run's output includes this:

    day 1 18:00  Ben (English) asks for a number
      old: Joy Young #2
           WRONG: rings a household that's with another volunteer (see Walt Lee #1, day 1 18:00)
      new: Ines Reyes #5
      household: Walt Lee #1, 555-000-0001, English on file
                 Joy Young #2, 555-000-0001, English on file
                 Hugo Young #3, 555-000-0001, English on file
        day 1 18:00  Cruz is given Walt Lee #1

Both versions choose on every request, from the same past. Only the leader's choice is rung, which is
the old queue's unless you say `--lead new`. A summary at the end counts each version's wrong choices.
The version that isn't leading can make the same one again and again, and each is counted.

It exits with 1 if the new selection breaks a rule, with 2 for a wrong option, and with 3 if Python
or the output fails. The old queue's faults are expected, and don't change the exit code.

## The two versions
The old queue is legacy/callqueue.py. It keeps the contact records, which the new selection
(src/selection.stet and src/book.stet) reads from it.

| | Old | New |
|-|-|-|
| A household | has one surname, and one number spelled the same way | is everyone on a number, and on any number joined to it by a merge |
| A request not to be called | is lost if its record is merged away | covers the household for good |
| An unreported call | is handed to someone else after 15 minutes | holds the household until it's closed |
| A due callback | is saved for whoever promised it for 30 minutes, and goes by the language on file | goes to the next volunteer who speaks the language that was asked for |
| While a callback is pending | housemates may be rung | they aren't |
| Cooling off | an hour | an hour, or 20 hours if someone answered |

## What's proved
These are about the new selection. Nothing is proved about the Python.
- It never chooses anyone in a household that has asked not to be called. Everyone on a number is in
  one household, a merge joins two, and nothing splits one or takes a request back.
- It never chooses a household that's on a call. While it leads, no household is ever with two
  volunteers, through any calls, reports and merges.
- If a callback is due in a language that the volunteer speaks, and those two rules allow it, the
  volunteer gets a callback, the longest overdue first. A merge loses no callback, and nor does a call
  to someone else.
- A fresh call is in a language that the volunteer speaks, to a household that isn't cooling off or
  waiting for a callback. A volunteer is only sent away if these rules, and the limits on repeat calls
  in NOTES.md, leave nobody to ring.

## What's only tested
- Reading a phone number's digits, the lengths of cooling off, counting attempts, remembering who has
  talked and in what language, and when a call settles that person's own callback.
- Passing each event to both versions, the old queue, the invented evenings and all that's printed.
- The referee (src/referee.stet), which judges both versions from the history alone, with its own
  statement of the rules. On generated evenings it has to find no fault in the new selection.

Each run also checks that the old queue only chooses records that are on file, and that both versions
have the same records at the end of each evening.

## Size
Each request looks through the whole file, and nearly all of the time is Python's. Two evenings of
5,000 households and 20 volunteers take about 5 seconds, and of 20,000 and 50 about 50. One evening of
a million households and one volunteer takes 35 seconds, and of five million 4 minutes and 6 GB.
