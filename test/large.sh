#!/bin/sh
# Tries 10 names against 1,000 options and 50,000 collected commands, far more than a real tool has.
set -eu

awk 'BEGIN { for (i = 1000; i < 2000; i++) print "m" i, "required", "--x" i "-long-name" }' > old
{ cat old; echo 'new none --?'; } > proposed
awk 'BEGIN { for (i = 0; i < 50000; i++) print "tool --x" 1000 + i % 1000, "value", "file" i }' > commands

"$PROGRAM" old proposed x1000 x1001-low a b c d e f g h --commands commands > report

cat > expected <<'END'
9     --x1001-low  none                      50 collected, 4 spellings
10    --x1000      50 collected, 1 spelling  1 spelling
END
tail -n 2 report | diff expected -

"$PROGRAM" old proposed x1000 x1001-low a b c d e f g h --commands commands --brief > report
tail -n 2 report | diff expected -
[ "$(grep -c '^    tool --x100[01] value  # 50 collected$' report)" -eq 2 ]
