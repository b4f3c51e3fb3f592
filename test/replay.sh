#!/bin/sh
# Replays real files through the built program, $PROGRAM. It runs in an empty folder.
set -eu

# There are 10,000 contacts, two to a number. The first 2,000 are rung in order, 1,000 an evening.
# In each ten, the first asks not to be called before their housemate is rung, and the third is
# promised a callback.
awk 'BEGIN {
  print "id,first_name,last_name,phone,language"
  for (i = 0; i < 10000; i++) printf "V%d,Al,Wu,202-555-%04d,English\n", i, i / 2
}' > contacts.csv
awk 'BEGIN {
  print "time,event,volunteer,record,language,due,into"
  for (i = 0; i < 2000; i++) {
    at = sprintf("2027-01-%02d 18:%02d", 5 + i / 1000, i % 1000 / 20)
    printf "%s,asks,Ann %d,V%d,English,,\n", at, i % 20, i
    if (i % 10 == 0) printf "%s,do_not_call,Ann %d,V%d,,,\n", at, i % 20, i
    if (i % 10 == 2) printf "%s,call_back,Ann %d,V%d,Somali,2027-02-01 18:00,\n", at, i % 20, i
    if (i % 1000 == 999) printf "%s,close,,,,,\n", at
  }
}' > log.csv

# It's replayed with and without --next, side by side to save time.
set --
for i in $(seq 300); do set -- "$@" --next "Ann $i:English+Somali"; done
"$PROGRAM" --contacts contacts.csv --log log.csv "$@" --at '2027-02-01 18:00' > with_next &
"$PROGRAM" --contacts contacts.csv --log log.csv > out
wait $!
grep -qE 'asked not to be called +200 +[0-9]+ +0$' out
test "$(sed -n '/^Calls made after/,/^$/p' out | grep -c ' is given Al Wu #V[0-9]*1$')" = 200
test "$(sed -n '/^Callbacks still owed/,$p' out | grep -c '^  Al Wu #V[0-9]*2, ')" = 200

# Asking who's next only adds a list. Its 300 volunteers get the 200 callbacks and then 100 fresh
# calls, each on a number of its own.
head -n -302 with_next | cmp - out
tail -n 300 with_next > next
test "$(head -n 200 next | grep -c '#V[0-9]*2, .*, for a callback in Somali, ')" = 200
test "$(tail -n 100 next | grep -c ', in English$')" = 100
test "$(cut -d , -f 2 next | sort -u | wc -l)" = 300

# A warning is one line, and comes after the list.
head -n 1 log.csv > empty.csv
"$PROGRAM" --contacts contacts.csv --log empty.csv --next "$(printf 'Ann:English+Eng\nlish')" \
  --at '2027-02-01 18:00' > both 2>&1
tail -n 2 both | head -n 1 | grep -q '^  Ann: Al Wu #V0, '
tail -n 1 both | grep -q "^who-next: warning: Ann's language \"Eng.*lish\" "

expect_refusal() {
  code=0
  "$PROGRAM" "$@" > out 2> err || code=$?
  test "$code" = 2
  test ! -s out
}

expect_refusal --contacts contacts.csv --log log.csv --next Ann:English --at '2027-01-06 18:48'
grep -q '^who-next: --at ' err

# A bad last line stops all of the output.
echo '2027-01-07 18:00,write_in,,nobody,,,' >> log.csv
expect_refusal --contacts contacts.csv --log log.csv
grep -q '^who-next: log.csv: line 2404: ' err

# However many contacts are bad, each is reported.
sed 's/202-555/555/' contacts.csv > short.csv
expect_refusal --contacts short.csv --log log.csv
test "$(grep -c '^who-next: short.csv: line ' err)" = 10000

expect_refusal --contacts contacts.csv --log missing.csv
grep -q 'missing.csv' err
