# Reviews

## 2027-01-07, at 5af01cd
One bug, of speed. I found no wrong answer, lost request or panic.

### Bug: a replay takes minutes when many contacts share one number
An empty phone is refused, so a voter file would have a stand-in such as `000-000-0000` for everyone
whose number isn't known. Here that's a third of 200,000 contacts. The log has 100 calls, and none is
to that number.

    awk 'BEGIN { print "id,first_name,last_name,phone,language"
      for (i = 0; i < 200000; i++) printf "V%d,Al,Wu%d,%s,English\n", i, i,
        i % 3 == 2 ? "000-000-0000" : sprintf("202%07d", i) }' > contacts.csv
    awk 'BEGIN { print "time,event,volunteer,record,language,due,into"
      for (i = 0; i < 150; i++) if (i % 3 != 2) printf "2027-01-05 18:00,asks,Ann,V%d,English,,\n" \
        "2027-01-05 18:00,talked,Ann,V%d,,,\n", i, i }' > log.csv
    tmp/main --contacts contacts.csv --log log.csv

- **Right:** about 13 seconds, which is what 100 calls take when the 200,000 each have their own
  number. README.md gives the time by requests and contacts alone, and no household is printed here.
- **Seen:** 103 seconds, for the same 14 lines of output.
- It gets worse with size. README.md's 30 requests against a million contacts took 318 seconds with a
  fifth of them on that number, against 30 without (both on a busy machine). With 2,000 of 20,000 on
  it, the difference was small.

### For the owner to decide
README.md or NOTES.md allows each of these, but each could hurt someone. I saw them all, with the
contacts V1 (Rosa) and V2 (Tom), both English on file.
1. **A second `--log` silently replaces the first.** With `--log monday.csv --log tuesday.csv`, where
   Rosa wrote in on Monday, she's on the list of who gets called next, and the exit code is 0.
   Likewise `--at junk --at '2027-01-06 18:00'` is accepted. Should a repeated option be refused?
2. **A callback can stop being owed though nobody rang at the promised time.** Rosa is promised 18:30
   in Spanish. Ben, who only speaks English, is wrongly given her at 18:28, and reports `no_answer` at
   18:30. "Callbacks still owed" says `none`. Should only a call that began once it was due settle it?
3. **Last night's unreported call can keep a due callback off tonight's list.** The log ends with Ann
   on Rosa's Spanish callback, and no `close`. A day later, `--next Cruz:English+Spanish --next
   Ann:English` gives Cruz a fresh call to Tom, and Ann nobody. Rosa is still listed as owed, but
   nothing says why she was passed over. Should everyone named close their calls before anyone chooses?
4. **A `call_back` in `English+Spanish` is accepted, and nobody can ever make it.** It's read as one
   language, which no volunteer can have. `--next Cruz:English+Spanish` gets a fresh call when it's due,
   and the household gets no fresh calls either. Should such a line be refused?
5. **Names are printed with their line breaks and control characters.** A quoted first name with a line
   break splits a line of the list, and its second half can read as another volunteer's line.

The second open question in NOTES.md seems unable to arise on the list. If both merged records had
asked for a language, it takes three attempts in all to leave nothing owed, so there's no fresh call.

### What I tried
- 4,000 random logs against a model of my own in Python, with merges in chains, shared numbers, ties,
  odd ids, quoted cells, CRLF, byte order marks, three time zones and years from 0001 to 9999. Every
  printed choice, every count and all three lists agreed. On 1,000 of them I also checked that `--next`
  changes nothing else that's printed.
- Wrong and odd `--next` and `--at` values, and wrong mixes of options.
- Files that are empty, cut short, swapped, linked or piped, or have stray quotes, bare CRs, NULs, bad
  UTF-8 or a second header. Output to a full disk, and a decoy callqueue.py in the working folder.
- 300 runs of invented evenings under both leads, and 2,000 volunteers for one household.
- A week's log with 2,100 callbacks owed, which cost little more than the requests themselves.
