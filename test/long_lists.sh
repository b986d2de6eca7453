#!/bin/sh
# Nothing is cut short, however long it is: a table, a list of names, an also: or a section.
set -eu

long=$(printf '%0300d' 0 | tr 0 v)
{ seq 3000 | sed 's/.*/# Line &/'; echo "verbose none --$long"; } > old
echo 'new none --?' > proposed
{ seq 500 | sed 's/.*/tool --v &/'; seq 500 | sed 's/.*/tool --bad&/'; } > commands
names=$(seq 40 | sed 's/.*/n&/')

status=0
"$PROGRAM" old proposed $names --commands commands > report || status=$?

expect() { [ "$2" -eq "$3" ] || { echo "$1: expected $2, but found $3"; exit 1; }; }
expect 'exit code' 1 "$status"
expect 'collected commands' 500 "$(grep -c '^    tool --v [0-9]*  # collected$' report)"
expect 'similar spellings' 299 "$(grep '^      also: ' report | grep -o -- '--v' | wc -l)"
expect 'invalid commands' 500 "$(grep -c '^    tool --bad' report)"
expect 'ranked names' 40 "$(grep -c '^1  *--n[0-9]*  *none  *500 collected, 300 spellings$' report)"
