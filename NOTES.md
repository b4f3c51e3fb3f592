# Notes

## Rules that must always hold
Rules 1 to 5 and 7 are for the new selection, whether it chooses on an invented evening, in a replay or for tonight's list. The old queue breaks the first four, and the command is there to show where. Rules 8 to 11 are for a replay.
1. If anyone on my number asks not to be called, none of us is called again or put on tonight's list, even after records are merged.
2. My household is never with two volunteers at once, and is never on tonight's list twice.
3. When my callback is due, a volunteer who speaks its language gets it before any fresh call. Only rules 1 and 2 outrank it. It's never made if my household has asked not to be called, and it waits while another volunteer has my household. On tonight's list, that's a volunteer who is on an earlier line or who isn't named.
4. Apart from a callback that's due, we aren't rung while we're cooling off or waiting for a callback, and nobody is rung by a volunteer who doesn't speak their language.
5. A volunteer is never sent away while there's someone they could ring.
6. Every choice that differs, and every choice or logged call that breaks one of the first four rules, is printed with the history of its household.
7. Once the office has asked to merge my records, neither of my numbers is handed out while a volunteer has the other, or after anyone on either has asked not to be called. What I tell a volunteer is never lost because my record was merged during the call.
8. Every logged call to my household after one of us asked not to be called is listed, whichever record, number or spelling it used.
9. Every callback that I'm still owed is listed, unless my household has asked not to be called.
10. Asking who's next changes nothing else on standard output, such as the counts or the callbacks still owed.
11. No log that I name is silently ignored.

## Other rules

### Calls and callbacks
- A due callback is made even while its household is cooling off, and even if the person has talked with a volunteer or had three attempts.
- A callback is settled when the person is reached, or when they don't answer once it's due. A call that's closed with no report leaves it due, and counts as an attempt with no answer.
- A callback that no volunteer can make keeps its household from fresh calls for as long as it's owed.
- The language that someone last asked for replaces the one on file, in the new selection only.
- A request not to be called can come to the office at any time. It doesn't end a call that's under way.
- An invented evening hands out numbers from 18:00 to 20:00, and closes at 20:25. A volunteer who is sent away asks again in 15 minutes.

### Merges
- The record that's kept gains the other's attempts and callbacks, and is rung on its own number. If it then has two promises, each is listed as owed. If both records had asked for a language, its own stands for fresh calls, even if the other's came later.
- A call that's under way goes on through a merge. If its record is merged away, its report or its closing counts in full for the record that's kept, and names that one in the history, so no answer settles a due callback that either was promised. A WRONG line cites the call by the record that was given out.
- On an invented evening, a merge of two households that are both on a call is made once either is free: before anyone else is chosen, at the start of the next minute or as the evening closes, whichever is first. Both versions hear of it at the same moment, whichever leads.
- A logged merge is made at once, even if both households are on a call. Both reports then count, so the second can settle or replace a callback that the first has just promised. In later lines a merged-away id stands for the record that's kept, so merging the same two again is a merge of a record with itself, which is refused.

### The two files
- Blank lines are skipped, but not a row of empty cells. A row that spans lines is reported by its first.
- Cells aren't trimmed, and are matched and printed exactly as they are. Only an `asks` line splits its language at `+`, and none of the parts may be empty.
- A time is in the years 0001 to 9999. A callback may already be due when it's promised.
- Lines that have the same time happen in the log's order, and the end of the log closes no call.

### Tonight's list
- A `--next` name is matched exactly with the log's volunteers, and needn't be one of them.
- Closing a `--next` volunteer's unreported call cools its household off from `--at`, so on that list it can only get a due callback.
- The warnings about languages are in the order given. A language that one volunteer repeats gets one warning. A merged-away row or a settled callback is enough to avoid one, but an `asks` line isn't.
- If the log has no lines, `--at` may be any real time.
