#!/bin/sh
# Runs the example in README.md on the built program, $PROGRAM, and checks that it prints what's
# shown there. It runs in an empty folder.
set -eu

# Prints the README's block that's marked with this language.
block() { sed -n "/^\`\`\`$1\$/,/^\`\`\`\$/p" "$(dirname "$0")/../README.md" | sed '1d;$d'; }

block sh | sed 's|^out/who-next|"$PROGRAM"|' > example.sh
block text > expected
grep -q '^Who gets called next' expected
sh -e example.sh > printed 2>&1
diff expected printed
