# flagcheck: will this flag break anything?

Adding `--version` to a tool that has `--verbose` breaks every script that got by with `--ver`.
flagcheck shows which commands would fail or change meaning if you added an option, and which of
your candidate names does the least harm. The GNU C library's own `getopt_long` parses every command.

## Running it

It needs Linux with glibc, and a C compiler. `stet build` writes tmp/main, and tmp/main.foreign,
which has to stay beside it.

    tmp/main example/old.txt example/proposed.txt version ver show-version \
      --commands example/commands.txt --tool backup

The report begins with the commands that silently change meaning, and ends with the ranking:

    Commands that silently change meaning

      With --ver:
        backup --ver --out 'last night.tar' /home  # collected
          before: verbose, output='last night.tar', operand /home
          after:  version, output='last night.tar', operand /home
    ...
    Rank  Name            Silent changes           Failures
    1     --show-version  none                     none
    2     --version       none                     1 collected, 3 spellings
    3     --ver           1 collected, 1 spelling  2 spellings

The exit code is 0 if some name breaks nothing that was tried, 1 if they all break something, 2 for
bad input or lost output, and 3 if the C wrapper gave an impossible answer, such as an index outside
the table.

A name with a dot or a slash is refused, since it looks like a file whose `-c` was left out. A file
with a plain name, such as `weekly`, isn't caught, and is ranked as a name. To try a name that does
have a dot or a slash, write it with its two dashes, after `--`, as in `-- --http1.1`.

A long name with a comma, an en dash (`–`) or an em dash (`—`) is refused, whether it's a candidate
or in either table, since those come from pasting. The letter `-,` is allowed, and collected
commands may have any of them.

## Option tables

    # MEANING  ARGUMENT  SPELLINGS
    verbose    none      -v --verbose
    version    none      --?
    output     required  -o --output
    color      optional  --color --colour

- MEANING is your own word for what the option does. Use the same word in both tables, since that's
  what is compared. Several lines may share one. List long names in the order of your C table.
- In the proposed table, each candidate takes the place of the `?` in `--?` or `--no-?`. To compare
  two finished tables, leave it out and give no names.
- Options with different meanings are taken to have different `val`s. If yours share one, as when
  they all return 0 and you switch on the index, end those lines with the same word, such as
  `val=0`. It matters: glibc then picks the first match, instead of calling it ambiguous. Options
  that set different `flag` variables don't share one, though they return 0 too.
- Add the line `stop-at-operand` if your optstring begins with `+`.
- An old table with nothing but blank lines and comments is refused, since every name would look
  safe. The proposed table may be empty.

## Commands

`--commands` takes a file with one command on each line, quoted as for a shell, and beginning with
the tool's name. That's the name given to `--tool`, ignoring anything up to the last slash in
either. The first line that differs is refused, so take off `sudo`, and leave out other programs'
lines. Without `--tool`, every command has to match the file's first in that way, and the report
says `tool`. So a file that's all `sudo` lines is only caught if you give `--tool`. The tool's
folder may have an equals sign, as in `/ws/label=linux/backup`, but an assignment such as
`DIR=/opt/backup` is refused. Quotes make no difference, so `'label=mac/backup' --ver` isn't a call,
though bash would run it.

A pipe or a redirection is refused, since what follows isn't the tool's. Variables and globs aren't
expanded, so options inside a variable are never seen. Here and in scripts, `$"..."` is read just as
`"..."` is, with no translation, and `${...}` and `$[...]` stay in one word as they were written.

If the old table has `stop-at-operand`, `backup $OPTS --ver` is refused until you write the variable
out, since it would be taken for the operand that ends the options. That's only when the command
works under the old table, no word before its first operand is `--`, its operands begin with one or
more words that begin with `$`, however they're quoted, and the very next word begins with `-` and
isn't `-` or `--`. So `backup --out $DIR --ver` and `backup --ver "$T" rsync -a` are checked.

flagcheck also generates every *spelling* in the old table: each letter, each long name and each
abbreviation of one. It tries each alone, with a separate or an attached value, after an operand,
and for a letter in a run such as `-vv`. No value is attached to a letter that takes none in the old
table, since `-vVALUE` would be read as more letters. Those that break alike are listed after
`also:`.

Names are ranked by collected commands that change silently, then spellings that do, then collected
commands that fail, and then spellings that do.

## Scripts

`-s` or `--scripts` finds the tool's calls in shell scripts, without running them. It may be
repeated, works with or without `-c`, and needs `--tool`. A file is read whatever its name. A folder
is searched at every depth, skipping links, for files that end in `.sh` or whose `#!` line runs
`sh`, `bash` or `dash`, directly or by `env`.

    tmp/main example/old.txt example/proposed.txt version --tool backup --scripts example/jobs

Each call is then a collected command, and its entry ends with all its places:

        backup --ver /home  # collected
          before: verbose, operand /home
          after:  option '--ver' is ambiguous; possibilities: '--verbose' '--version'
          at:     example/jobs/nightly.sh:2, example/jobs/nightly.sh:3
    ...
    Places in scripts that weren't checked

        example/jobs/nightly.sh:6: may be run by another program

    Scripts read: 1. Calls checked: 2.

Calls are found wherever bash could run them, including inside `$(...)`, `<(...)` and backquotes.
Redirections and leading assignments are dropped. So are `sudo`, `env`, `exec`, `command`, `nohup`
and `time`, unless the next word begins with `-`. Expansions stay as they were written. **Calls
through a variable, an alias or a string, as in `sh -c 'backup --ver'`, aren't seen.**

A PATH that can't be opened is refused. These are only listed, and don't affect the ranking or the
exit code:

- `may be run by another program`: the tool is another program's argument, and a later one begins
  with `-`.
- `a variable may hide options`: `-c` would refuse the call under `stop-at-operand`, as above.
- `a word can't be read`: the call has a `$'...'` that `-c` would refuse.
- `can't be read as a script`: the file isn't UTF-8, leaves a quote or an expansion open, or was
  found in a folder and can't be opened. Nothing else is taken from it.

## A shorter report

`--brief` shortens the collected commands that change silently or fail. Each is shown without the
words that the old table reads as operands, and without the `--` that ends its options. `before:`
and `after:` leave operands out too. Commands under one heading that are then the same share an
entry, which says how many different ones there were, and has all their places:

        backup --ver  # 3 collected
          before: verbose
          after:  option '--ver' is ambiguous; possibilities: '--verbose' '--version'
          at:     jobs/a.sh:2, jobs/a.sh:10, jobs/b.sh:1

**A command keeps its operands if its break depends on them.** If `-v` starts to take a value,
`backup -v /home` changes silently, but `backup -v` fails, so the first is shown in full. To tell,
glibc parses each shortened command too.

The rest of the report is the same as without `--brief`, and so is the exit code.

## What's proved, and what's tested

The proofs begin once each line has been read into a table or split into words, and hold for
whatever the C code answers. They cover how the report's entries, counts, places and ranks are
worked out. Printing them is only tested, apart from what's under "The report" below.

- **Slips that look safe.** No name is judged against an old table that has neither an option nor
  `stop-at-operand`. No table that's tried has a long name with a comma or a long dash, since each
  name is checked as it goes in. The explanations, and that nothing else is refused for these
  reasons, are only tested.
- **Whose commands.** A file of commands is accepted exactly when every line can be split, no first
  word looks like an option or an assignment, and all name one program, which is `--tool` if that's
  given. Each command from `-c` comes from one of those lines. What looks like an option or an
  assignment, and which line a refusal points to, are only tested.
- **Calls in scripts.** Each call that was found is either tried or listed as not checked. If it's
  tried, its places are exactly where it was found. Those places, and the list of what wasn't
  checked, are sorted and have no repeats. Which calls are left unchecked, and the counts of scripts
  and calls, are only tested.
- **What's tried.** Unless the input is refused, every name is tried, and only the placeholders of
  its table change. Every collected command is tried, and so is every letter and abbreviation, in
  each placement, except that a letter which takes no value never gets an attached one. The words
  that make up a placement are only tested.
- **What a command means.** glibc is given the table's options at their own indexes. A meaning is
  exactly the options, values and operands that it returned, in order and with any repeats. Telling
  glibc whether a long option takes a value is only tested.
- **What breaks.** The breaks are exactly the commands that worked before and now have another
  outcome. So one that was already invalid is never a break.
- **Wrong answers.** An index or a letter outside the table, or the wrong number of answers, ends
  the run with exit code 3 and no report. No other answer is refused. The explanation is only
  tested.
- **Condensing.** Each collected command and each spelling that counts against a name has an entry
  with that name, or is in one's `also:`. A name only gets entries that are true of it. What's in an
  `also:` was read as the same options before, and now becomes the same options or fails too.
  That no break is shown twice is only tested.
- **Ranking.** The four counts are exact, and names are in the order described above. Two share a
  rank only if all four are equal, and then stay in the order they were given in.
- **The report.** Silent changes come first, then failures, and no entry is left out of either. The
  exit code is 0 only if some name breaks nothing, or for `--help`.
- **`--brief`.** It doesn't change the ranking or the exit code. Every collected command that breaks
  is still in an entry with the same names, and those entries are sorted by their words. An entry is
  only shortened if the shorter command breaks in the same way, operands aside, under each of those
  names. Which words are left out, and that commands are shortened and merged whenever they can be,
  are only tested. So are an entry's count, and that its `at:` has all its commands' places.
- **Order.** Reordering or repeating the collected lines gives the same list of commands to try, or
  else they're refused in every order. That each parse starts fresh is up to the C code, and is only
  tested.
- Apart from a few explicit panics, the program's own Stet code never indexes out of range.

Only tested:
- The C wrapper, and that reordering the collected commands doesn't change a byte of the report.
- That every name and file on the command line is passed on, and each file is used for its own job.
- Reading a line of a table, or splitting a command. test/real_words.py has bash run randomly quoted
  calls, and checks that `-c` and `-s` show the words that it passed.
- Printing: how an entry is written, which heading it's under and in what order, and all that
  follows the failures, including the ranking's table.
- Finding scripts, and the calls in them and their lines. test/real_bash.py has bash run random
  scripts, and checks that the report has just the calls that it made.
- That a line which `-c` accepts has the same words and verdict as that call in a script. One reader
  splits both.
- That reordering or repeating `-s` doesn't change a byte of the report.
- Refusing a name that looks like a file, or a command with a variable before an option.
- That generation is enough: in small random tables, whenever a command of one or two sample words
  breaks, a generated one does too. The known exception is `--=VALUE`, which NOTES.md describes.
- That a letter counts just if its own meaning or argument changed, or it's gone, so long as both
  tables agree on `stop-at-operand`.
- That the report is true of real tools. test/real_tools.py compiles random tables into C programs,
  and checks each command, meaning, count and rank against them, with and without `--brief`.
