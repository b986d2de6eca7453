#!/bin/sh
# Finds 100,000 calls in 2,000 scripts, beside some that are very long or very deeply nested.
set -eu

echo 'verbose none --verbose' > old
{ cat old; echo 'version none --?'; } > proposed
repeat() { awk -v text="$1" -v count="$2" 'BEGIN { while (count--) printf "%s", text }'; }

mkdir jobs
awk 'BEGIN {
  for (i = 0; i < 2000; i++) {
    file = "jobs/" i ".sh"
    for (j = 0; j < 25; j++) print "x=$(backup --ver " i "." j ") || backup --ver" > file
    close(file)
  }
}'
{ repeat 'true && ' 200000; echo 'backup --ver long'; } > jobs/long.sh
{ repeat '( ' 200000; echo 'backup --ver groups'; repeat ') ' 200000; } > jobs/groups.sh
{ repeat 'a=("$(' 4000; echo 'backup --ver deep'; repeat ')")' 4000; } > jobs/deep.sh
repeat 'case a in @("$(' 200000 > jobs/too_deep.sh
mkfifo jobs/pipe.sh

"$PROGRAM" old proposed version quiet --tool backup --scripts jobs > report

cat > expected <<'END'
Places in scripts that weren't checked

    jobs/too_deep.sh: can't be read as a script

Scripts read: 2003. Calls checked: 100003.

Rank  Name       Silent changes  Failures
1     --quiet    none            none
2     --version  none            50004 collected, 3 spellings
END
tail -n 9 report | diff expected -
[ "$(grep -o '\.sh:[0-9]' report | wc -l)" -eq 100003 ]

"$PROGRAM" old proposed version quiet --tool backup --scripts jobs --brief > report
tail -n 9 report | diff expected -
[ "$(grep collected$ report)" = '    backup --ver  # 50004 collected' ]

# Each line in the 2,000 scripts has two calls, which now share a place.
[ "$(grep -o '\.sh:[0-9]' report | wc -l)" -eq 50003 ]
