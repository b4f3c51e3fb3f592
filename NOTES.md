# Notes

## Open questions
None.

## Rules that must always hold
Rules 1 to 8 are for the new selection, and 9 to 15 for a replay. Rules 1 to 5 also hold for the list of who gets called next. The old queue breaks the first four, and the command is there to show where.
1. If anyone on my number asks not to be called, none of us is called again, even after records are merged.
2. My household is never with two volunteers at once.
3. When my callback is due, a volunteer who speaks its language gets it before any fresh call.
4. Apart from a callback that's due, we aren't rung while we're cooling off or waiting for a callback, and nobody is rung by a volunteer who doesn't speak their language.
5. A volunteer is never sent away while there's someone they could ring.
6. Every choice that differs, and every choice or logged call that breaks one of the first four rules, is printed with the history of its household.
7. Once the office has asked to merge my records, neither of my numbers is handed out while a volunteer has the other, or after anyone on either has asked not to be called.
8. What I tell a volunteer is never lost because my record was merged during the call.
9. Every logged call to my household after one of us asked not to be called is listed, whichever record, number or spelling it used.
10. Every callback that I'm still owed is listed, unless my household has asked not to be called.
11. Asking who's next changes nothing else on standard output, so the counts and the callbacks still owed stay the same.
12. I'm never on the list of who gets called next after anyone in my household has asked not to be called.
13. No log that I name is silently ignored.
14. While my callback is due, no volunteer who speaks its language is listed for a fresh call, unless my household has asked not to be called, is on an earlier line, or is with a volunteer who isn't named.
15. No household is on the list twice.

## Other rules
- Fresh calls go to whoever has been tried least, and then in the file's order. Nobody gets one after they've talked with a volunteer, or after three attempts. A callback has neither limit.
- A request not to be called and an open call both outrank a due callback. The callback is never made in the first case, and waits in the second.
- A due callback is made even while its household is cooling off. Of two that are due at the same time, the earlier promise is kept first.
- A callback is settled when the person is reached, or when they don't answer once it's due. A call that's closed with no report leaves it due, and counts as an attempt with no answer.
- A callback that no volunteer can make keeps its household from fresh calls for as long as it's owed.
- The language that someone last asked for replaces the one on file, in the new selection only.
- On an invented evening, a merge is made in the minute that it comes, unless it's of two households that are both on a call. Then it's made once either is free: before anyone else is chosen, at the start of the next minute or as the evening closes, whichever is first. Both versions hear of it at the same moment, whichever leads.
- A logged merge is made at once, even if both households are on a call. Both calls go on, and both count. In later lines a merged-away id stands for the record that's kept, so merging the same two again is a merge of a record with itself.
- If a logged merge leaves someone on two calls, the second report counts like any other. So it can settle or replace a callback that the first has just promised.
- A call is judged by the households as they were when it was made, so a later merge never puts it among the calls made after a request.
- A merge joins the households on both numbers, and a request not to be called from either covers both for good.
- In a merge, the record that's kept gains the other's attempts and callbacks, and is rung on its own number. If both had asked for a language, its own stands for fresh calls, even if the other's came later.
- A call that's under way goes on through a merge, and holds the whole joined household until it ends. If its record is merged away, its report or its closing with no report counts in full for the record that's kept, and names that one in the history. So no answer settles a due callback that either record was promised. The earlier "is given" line stays as it was, and is what a WRONG line cites for the call.
- A request not to be called can also come to the office at any time. It doesn't end a call that's under way.
- An unreported call holds its household until its volunteer asks again or the evening closes.
- A phone number has ten digits, which may follow a 1, and can't themselves begin with 0 or 1. A record with any other number ends the run. In a contact file it may otherwise have only spaces and `+-.()`.
- An invented evening hands out numbers from 18:00 to 20:00, and closes at 20:25. A volunteer who is sent away asks again in 15 minutes.
- In a replay the logged call is the one that's rung, even if it's wrong. Lines that have the same time happen in the log's order, and the end of the log closes no call.
- A file has to be UTF-8. Blank lines are skipped, but not a row of empty cells. A row that spans lines is reported by its first.
- Cells aren't trimmed, and are matched and printed exactly as they are. Only an `asks` line splits its language at `+`, and none of the parts may be empty.
- A time is in the years 0001 to 9999. A callback may already be due when it's promised.
- A record that has two promises after a merge is listed once for each.
- Closing a `--next` volunteer's unreported call cools its household off from `--at`, so on that list it can only get a due callback.
- A `--next` name is matched exactly with the log's volunteers, and needn't be one of them. An unreported call of someone who isn't named still holds its household, however much later `--at` is.
- The warnings about languages are in the order given. A language that one volunteer repeats gets one warning. A merged-away row or a settled callback is enough to avoid one, but an `asks` line isn't.
- If the log has no lines, `--at` may be any real time.
