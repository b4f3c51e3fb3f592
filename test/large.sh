#!/bin/sh
# Plays a town of 5,000 households with 20 volunteers, with each version leading. Exit code 0 says
# that the referee found no fault in the new selection.
set -eu

for lead in old new; do
  "$PROGRAM" --households 5000 --volunteers 20 --evenings 2 --lead "$lead" > out
  grep -q "differed on $(grep -c 'asks for a number$' out) of" out
done
