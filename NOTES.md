# Notes

## Open questions about the spec
- **How far does a request not to be called reach after a merge?** One person can have records on two numbers. Here, merging them joins the two households, and a request from either covers everyone on both numbers, for good. That can silence a housemate who never asked, which seemed the smaller harm.
- **What if a due callback's household has asked not to be called, or is with another volunteer?** Here, those two rules win. The callback is never made in the first case, and waits in the second.
- **What if two households are each on a call when their records are merged?** The joined household would be with two volunteers. Here, a merge waits until neither is on a call, for both queues.
- **When is an unreported call over?** Here, only when its volunteer asks for another number or the evening closes, since a long talk looks just like a volunteer who has gone home.

## Rules that must always hold
These are for the new selection. The old queue breaks the first four, and the command is there to show where.
1. If anyone on my number asks not to be called, none of us is called again, even after records are merged.
2. My household is never with two volunteers at once.
3. When my callback is due, a volunteer who speaks its language gets it before any fresh call.
4. Apart from a callback that's due, we aren't rung while we're cooling off or waiting for a callback, and nobody is rung by a volunteer who doesn't speak their language.
5. A volunteer is never sent away while there's someone they could ring.
6. Every choice that differs, and every choice that breaks one of the first four rules, is printed with the history of its household.
