# Reviews

## 2027-01-07, at 5af01cd
One bug, of speed. I found no wrong answer, lost request or panic.

### Bug: a replay takes minutes when many contacts share one number
An empty phone is refused, so a voter file would have a stand-in such as `000-000-0000` for everyone
whose number isn't known. Here that's a third of 200,000 contacts. The log has 100 calls, and none is
to that number.

    awk 'BEGIN { print "id,first_name,last_name,phone,language"
      for (i = 0; i < 200000; i++) printf "V%d,Al,Wu%d,%s,English\n", i, i,
        i % 3 == 2 ? "000-000-0000" : sprintf("202%07d", i) }' > contacts.csv
    awk 'BEGIN { print "time,event,volunteer,record,language,due,into"
      for (i = 0; i < 150; i++) if (i % 3 != 2) printf "2027-01-05 18:00,asks,Ann,V%d,English,,\n" \
        "2027-01-05 18:00,talked,Ann,V%d,,,\n", i, i }' > log.csv
    tmp/main --contacts contacts.csv --log log.csv

- **Right:** about 13 seconds, which is what 100 calls take when the 200,000 each have their own
  number. README.md gives the time by requests and contacts alone, and no household is printed here.
- **Seen:** 103 seconds, for the same 14 lines of output.
- It gets worse with size. README.md's 30 requests against a million contacts took 318 seconds with a
  fifth of them on that number, against 30 without (both on a busy machine). With 2,000 of 20,000 on
  it, the difference was small.

### For the owner to decide
README.md or NOTES.md allows each of these, but each could hurt someone. I saw them all, with the
contacts V1 (Rosa) and V2 (Tom), both English on file.
1. **A second `--log` silently replaces the first.** With `--log monday.csv --log tuesday.csv`, where
   Rosa wrote in on Monday, she's on the list of who gets called next, and the exit code is 0.
   Likewise `--at junk --at '2027-01-06 18:00'` is accepted. Should a repeated option be refused?
2. **A callback can stop being owed though nobody rang at the promised time.** Rosa is promised 18:30
   in Spanish. Ben, who only speaks English, is wrongly given her at 18:28, and reports `no_answer` at
   18:30. "Callbacks still owed" says `none`. Should only a call that began once it was due settle it?
3. **Last night's unreported call can keep a due callback off tonight's list.** The log ends with Ann
   on Rosa's Spanish callback, and no `close`. A day later, `--next Cruz:English+Spanish --next
   Ann:English` gives Cruz a fresh call to Tom, and Ann nobody. Rosa is still listed as owed, but
   nothing says why she was passed over. Should everyone named close their calls before anyone chooses?
4. **A `call_back` in `English+Spanish` is accepted, and nobody can ever make it.** It's read as one
   language, which no volunteer can have. `--next Cruz:English+Spanish` gets a fresh call when it's due,
   and the household gets no fresh calls either. Should such a line be refused?
5. **Names are printed with their line breaks and control characters.** A quoted first name with a line
   break splits a line of the list, and its second half can read as another volunteer's line.

The second open question in NOTES.md seems unable to arise on the list. If both merged records had
asked for a language, it takes three attempts in all to leave nothing owed, so there's no fresh call.

### What I tried
- 4,000 random logs against a model of my own in Python, with merges in chains, shared numbers, ties,
  odd ids, quoted cells, CRLF, byte order marks, three time zones and years from 0001 to 9999. Every
  printed choice, every count and all three lists agreed. On 1,000 of them I also checked that `--next`
  changes nothing else that's printed.
- Wrong and odd `--next` and `--at` values, and wrong mixes of options.
- Files that are empty, cut short, swapped, linked or piped, or have stray quotes, bare CRs, NULs, bad
  UTF-8 or a second header. Output to a full disk, and a decoy callqueue.py in the working folder.
- 300 runs of invented evenings under both leads, and 2,000 volunteers for one household.
- A week's log with 2,100 callbacks owed, which cost little more than the requests themselves.

## 2027-01-07, at 049b828
One more bug of speed. I found no wrong answer, lost request or panic. The code hasn't changed since
the review above, so its bug and its questions are still open.

### Bug: a replay takes minutes once a nameless contact on a shared number has written in
This is like the bug above, but it shows at 2,000 of 20,000, where that one didn't. So check a cure
against both inputs. The file is sorted by phone, and begins with 2,000 contacts that have no name and
the stand-in `000-000-0000`. The office logs a `write_in` for the last of them, which keeps that number
off the lists. Then come 500 calls to other people.

    awk 'BEGIN { print "id,first_name,last_name,phone,language"
      for (i = 0; i < 20000; i++) printf "V%d,%s,English\n", i,
        i < 2000 ? ",,000-000-0000" : sprintf("Al,Wu%d,202%07d", i, i) }' > contacts.csv
    awk 'BEGIN { print "time,event,volunteer,record,language,due,into"
      print "2027-01-05 17:00,write_in,,V1999,,,"
      for (i = 2000; i < 2500; i++) printf "2027-01-05 18:00,asks,Ann,V%d,English,,\n" \
        "2027-01-05 18:00,talked,Ann,V%d,,,\n", i, i }' > log.csv
    tmp/main --contacts contacts.csv --log log.csv

- **Right:** about 9 seconds, which is what it takes if the `write_in` names V0. That stops the same
  household, and README.md gives the time by requests and contacts alone.
- **Seen:** 172 seconds, for the same 14 lines of output.
- With the 2,000 spread evenly through the file, 2,700 calls took 146 seconds, against 42 when all have
  their own numbers and names. It's also slow if they share a surname, such as `Resident`.

### For the owner to decide
README.md or NOTES.md allows each of these, but each could hurt someone. I saw them all, with no warning.
1. **Merging away records on a stand-in number makes strangers one household.** Rosa (V1) and Tom (V2)
   have their own numbers, and each has a duplicate on `000-000-0000`. Rosa is promised a callback, and
   Tom asks not to be called. Once both duplicates are merged away, "Callbacks still owed" says `none`,
   and Rosa is never rung again. Should a contact be allowed to have no number?
2. **A mistyped language in `--next` passes over a due callback.** With Rosa's Spanish callback due,
   `Cruz:English+spanish` gets a fresh call to Tom. `Cruz:English + Spanish`, `Cruz:English,Spanish` and
   `Cruz: Spanish` get `nobody`. Likewise a contact whose language is `English ` gets no fresh call from
   an English speaker. Should it warn of a volunteer's language that's in neither file?
3. **A volunteer who doesn't speak a callback's language can settle it.** Rosa is promised Spanish
   tomorrow. Ben, who only speaks English, is wrongly given her seven minutes later, and reports
   `talked`. She's no longer owed the callback, and gets no fresh call either. Should it still be owed?
4. **A due time in last year has someone rung again at once.** On 2027-01-05 at 18:03, Rosa's callback is
   logged as due `2026-01-06 18:30`, an easy slip in January. She heads the list at 18:04, while she's
   cooling off. Should a callback that's due before its own call began be refused?
5. **A number that's a digit short is accepted if it has the country code.** `+1 202 555 010` is read as
   ten digits. So Luis, with that slip, is on the list after Rosa on `202-555-0100` has written in.
   Should ten digits that begin with 1 be refused?

### What I tried
- 2,000 random logs against a model of my own, for what the last review didn't compare: each WRONG line
  and what it cites, and each household's members and history. All 59,849 printed requests agreed.
- The same logs with one line dropped, repeated or swapped, or one cell changed. The 842 that became bad
  were each refused at the right line with nothing printed, and the rest were accepted.
- 200,000 contacts with 20,000 merges, with 20,000 requests to the office, with a quote that's never
  closed, and with every row bad. Each took under 3 seconds.
- A season of 180 evenings and 36,000 calls, 5,000 invented evenings, and 500 volunteers for 3,000
  households. Each took under two minutes, for 12,000 to 160,000 requests.
- Interrupting, killing and pausing a replay, killing its Python, and replacing both files while it
  runs. No process was left behind.
- The released program after moving its folder, and the built one through a link, with an empty or
  misleading environment, with closed standard streams, with odd file names and with extreme seeds.
