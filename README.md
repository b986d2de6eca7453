# flagcheck: will this flag break anything?

Adding `--version` to a tool that has `--verbose` breaks every script that got by with `--ver`.
flagcheck shows which commands would fail or change meaning if you added an option, and which of
your candidate names does the least harm. The GNU C library's own `getopt_long` parses every command.

## Running it

It needs Linux with glibc, and a C compiler. `stet build` writes tmp/main, and tmp/main.foreign,
which has to stay beside it.

    tmp/main example/old.txt example/proposed.txt version ver show-version \
      --commands example/commands.txt --tool backup

The report begins with the commands that silently change meaning, and ends with the ranking:

    Commands that silently change meaning

      With --ver:
        backup --ver --out 'last night.tar' /home  # collected
          before: verbose, output='last night.tar', operand /home
          after:  version, output='last night.tar', operand /home
    ...
    Rank  Name            Silent changes           Failures
    1     --show-version  none                     none
    2     --version       none                     1 collected, 3 spellings
    3     --ver           1 collected, 1 spelling  2 spellings

The exit code is 0 if some name breaks nothing, 1 if they all break something, 2 for bad input or
lost output, and 3 if the C wrapper gave an impossible answer, such as an index outside the table.

## Option tables

    # MEANING  ARGUMENT  SPELLINGS
    verbose    none      -v --verbose
    version    none      --?
    output     required  -o --output
    color      optional  --color --colour

- MEANING is your own word for what the option does. Use the same word in both tables, since that's
  what is compared. Several lines may share one. List long names in the order of your C table.
- In the proposed table, each candidate takes the place of the `?` in `--?` or `--no-?`. To compare
  two finished tables, leave it out and give no names.
- Options with different meanings are taken to have different `val`s. If yours share one, as when
  they all return 0 and you switch on the index, end those lines with the same word, such as
  `val=0`. It matters: glibc then picks the first match, instead of calling it ambiguous.
- Add the line `stop-at-operand` if your optstring begins with `+`.

## Commands

`--commands` takes a file with one command on each line, quoted as for a shell, and beginning with
the tool's name (so leave out `sudo`). Variables and globs aren't expanded. A pipe or a redirection
is refused, so that another program's options can't be taken for yours.

flagcheck also generates every *spelling* in the old table: each letter, each long name and each
abbreviation of one. It tries each alone, with a separate or an attached value, after an operand,
and for a letter in a run such as `-vv`. Those that break alike are listed after `also:`.

Names are ranked by collected commands that change silently, then spellings that do, then collected
commands that fail, and then spellings that do.

## What's proved, and what's tested

Proved, for whatever the C code answers:
- Given each command's outcome under both tables, the breaks that are found are exactly the commands
  that worked before and now have another outcome. So one that was already invalid is never a break.
- An accepted command with an index or a letter outside the table is always refused, and no report
  is printed after that.
- Ranking keeps every name. It never puts one with a silent change above one that has none, and if
  any name breaks nothing, the first one doesn't.
- Apart from a few explicit panics, the program's own Stet code never indexes out of range.

Only tested:
- The C wrapper, including that each parse starts fresh, and that reordering the collected commands
  doesn't change a byte of the report.
- Reading the files, looking up meanings, the exact counts and the order that they give, condensing
  and printing. One script checks the reports for random tables against real compiled tools.
- That generation is enough: in small random tables, whenever any command of up to two words breaks,
  a generated one does too.
