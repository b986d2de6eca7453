# flagcheck: will this flag break anything?

Adding `--version` to a tool that has `--verbose` breaks every script that got by with `--ver`.
flagcheck is for a tool's maintainer, before a release. It shows which commands would fail or change
meaning if you added an option, and which of your candidate names does the least harm. The GNU C
library's own `getopt_long` parses every command.

## Comparing names

You need Linux with glibc, and a C compiler. `stet build` writes tmp/main, and tmp/main.foreign,
which has to stay beside it.

Give the program a table of your tool's options as they are, a table of them as they would be, and
the names to try. You can add a file of real commands too. This example tries three names for a new
option of a tool called `backup`:

    stet build
    tmp/main example/old.txt example/proposed.txt version ver show-version \
      --commands example/commands.txt --tool backup

It prints this report:

    Commands that silently change meaning

      With --ver:
        backup --ver --out 'last night.tar' /home  # collected
          before: verbose, output='last night.tar', operand /home
          after:  version, output='last night.tar', operand /home
        backup --ver
          before: verbose
          after:  version

    Commands that now fail

      With --version:
        backup --ver --out 'last night.tar' /home  # collected
          before: verbose, output='last night.tar', operand /home
          after:  option '--ver' is ambiguous; possibilities: '--verbose' '--version'
        backup --ver
          before: verbose
          after:  option '--ver' is ambiguous; possibilities: '--verbose' '--version'
          also:   --ve, --v

      With --ver:
        backup --ve
          before: verbose
          after:  option '--ve' is ambiguous; possibilities: '--verbose' '--ver'
          also:   --v

    Collected commands that were already invalid, and don't count

        backup --verbos --colr /home
          before: unrecognized option '--colr'

    Rank  Name            Silent changes           Failures
    1     --show-version  none                     none
    2     --version       none                     1 collected, 3 spellings
    3     --ver           1 collected, 1 spelling  2 spellings

So `--show-version` is safe, and `--ver` is the worst, since the nightly job would do something else
without any error.

A *collected* command is one of your own. flagcheck generates the others from every *spelling* in
the old table, which is each letter, each long name and each abbreviation of one. It tries a
spelling alone, with a separate or an attached value, after an operand, and for a letter in a run
such as `-vv`. Spellings that break alike are listed after `also:`.

Names are ranked by the collected commands that change silently, then by the spellings that do, then
by the collected commands that fail, and then by the spellings that do. Names that tie share a rank,
and stay in the order that you gave them in.

The exit code is 0 if some name breaks nothing that was tried, and 1 if they all break something. It
is 2 for bad input or lost output, and 3 if the C wrapper gave an impossible answer.

## Writing the tables

This is example/proposed.txt. The old table is the same, without the line for `version`.

    # MEANING  ARGUMENT  SPELLINGS
    verbose    none      -v --verbose
    version    none      --?
    output     required  -o --output
    color      optional  --color --colour

- MEANING is your own word for what the option does. Use the same word in both tables, since that's
  what is compared. Several lines may share one. List long names in the order of your C table.
- Each candidate takes the place of the `?` in `--?` or `--no-?`. To compare two finished tables,
  leave it out and give no names.
- Options with different meanings are taken to have different `val`s. If yours share one, as when
  they all return 0 and you switch on the index, end those lines with the same word, such as
  `val=0`. glibc then picks the first match, instead of calling it ambiguous. Options that set
  different `flag` variables don't share one, though they return 0 too.
- Add the line `stop-at-operand` if your optstring begins with `+`.

## Adding your own commands

`-c` or `--commands` takes a file with one command on each line, quoted as for a shell. Each line
has to begin with the tool's name, in any folder, so take off `sudo`, pipes and redirections.

`-s` or `--scripts` finds the tool's calls in a shell script or a folder of them, without running
anything. It needs `--tool`, may be repeated, and works with or without `-c`.

    tmp/main example/old.txt example/proposed.txt version --tool backup --scripts example/jobs

Each call is then a collected command, and its entry says where it was found:

        backup --ver /home  # collected
          before: verbose, operand /home
          after:  option '--ver' is ambiguous; possibilities: '--verbose' '--version'
          at:     example/jobs/nightly.sh:2, example/jobs/nightly.sh:3

The report also lists places that it couldn't check, such as `xargs backup --ver`. They don't affect
the ranking or the exit code, so look at them yourself.

If the report is long, add `--brief`. It leaves the operands out of the collected commands that
break, and merges those that are then the same, as in `backup --ver  # 3 collected`. A command keeps
its operands if its break depends on them.

NOTES.md has the exact rules for all of this, including what is refused.

## Limits

- **A slip can look safe.** A second folder needs its own `-s`, or it's ranked as a name, and so is
  a stray file with a plain name such as `weekly`. With `-s`, a mistyped `--tool` just gives
  `Calls checked: 0`. Without `--tool`, a file of commands that all begin with `sudo` isn't caught.
- **The tool is taken to call `getopt_long`,** and not `getopt_long_only`, without POSIXLY_CORRECT
  or `W;`. The empty abbreviation, as in `--=VALUE`, is only checked in a collected command.
- **Variables, globs and braces aren't expanded,** so options inside a variable are never seen, and
  `backup -$V --ver` is called already invalid. Under `stop-at-operand`, `backup $OPTS --ver` is
  refused or listed as not checked, but a break can still hide behind a backquote, or in
  `backup --out -- $OPTS --ver`.
- **Some calls aren't seen.** They are those in a shell's here-document, in `eval` or `trap`, or in
  a string such as `sh -c 'backup --ver'`, and those through a variable, an alias, a wrapper
  function or `"$(command -v backup)"`. `'label=mac/backup' --ver` is taken for an assignment and
  not a call, though bash would run it.
- **Some calls count though they never reach the tool.** Calls of a script's own function `backup`
  count, and so does `nohup A=1 backup`.
- **A folder's search skips some scripts,** such as `lib.bash` with no `#!` line, other shells'
  scripts, and one whose `#!` line has quotes after `env -S`. An `sh` script is read as bash.
- **Some rare shell is misread,** which can lose a call or one of its words, or add a call:
  - A subscript is misread in `time a[1<<2]=1`, `{fd[1]}>log` and `declare -A m=([c #d]=2)`.
  - A comment that ends with a backslash doesn't take in the next line, as it should inside
    backquotes or a here-document's `$(...)`.
  - A function with a name like `g++` or `ok?` hides a call on its first line.
  - A redirection swallows the argument in `20270106153000>log` and in `<&---ver`.
  - A `<<-` document runs on if the line before its delimiter is only a tab and a backslash.
- **Crafted nests of here-documents can stall a run,** so take care with strangers' scripts.

## What's proved, and what's only tested

The proofs begin once each line has been read into a table or split into words, and they hold for
whatever the C code answers. These things are proved:

- **Everything is tried.** Unless the input is refused, every name is tried in a table where only
  the placeholders change. Every collected command is tried, and so is every spelling, in each
  placement that suits it.
- **The breaks are exact.** A command's meaning is just the options, values and operands that glibc
  returned. The breaks are just the commands that worked before and now have another outcome, so one
  that was already invalid is never a break.
- **An impossible answer stops the run.** An index or a letter outside the table, or the wrong
  number of answers, gives exit code 3 and no report. No other answer is refused.
- **No break is left out of the report.** Each collected command and each spelling that counts
  against a name has an entry with that name, or is in the `also:` of one that it breaks like. A
  name only gets entries that are true of it. Silent changes are printed first, and then failures.
- **The ranking is right.** Its four counts are exact, and the order and the ties are as described
  above. The exit code is 0 only if some name breaks nothing, or for `--help`.
- **A file of commands is all the tool's.** It's accepted exactly when every line can be split, no
  first word looks like an option or an assignment, and all name one program, which is `--tool` if
  that's given. Reordering or repeating its lines gives the same commands to try, or else they're
  refused in every order.
- **No call that was found in a script goes missing.** It's either listed as not checked, or is
  tried, and then its places are exactly where it was found. Places are sorted and have no repeats.
- **`--brief` loses no command,** and doesn't change the ranking or the exit code. Its entries are
  sorted, and one is only shortened if the shorter command breaks in the same way, operands aside,
  under each of its names.
- **Two slips are always caught.** No name is judged against an empty old table, and no table that's
  tried has a long name with a comma or a long dash.
- **The Stet code never indexes out of range,** and can only panic in a few places that say so.

The rest is only tested:

- The C wrapper is tested, including that each parse starts fresh, and so is telling it which long
  options take a value. test/real_tools.py compiles random tables into C programs, and checks each
  command, meaning, count and rank against them, with and without `--brief`.
- Reading the command line, tables, commands and scripts is tested. That covers what looks like an
  option or an assignment, which calls are left unchecked, and that `-c` and `-s` agree on a call.
  test/real_words.py and test/real_bash.py compare the words and the calls with real bash's.
- Every other refusal is tested, as is the wording of each, and the line that it points to.
- The words of each placement are tested, and so is whether generation is enough. In small random
  tables, whenever a command of one or two sample words breaks, a generated one does too, and a
  letter is only blamed for a change of its own.
- Printing is tested: how an entry is written, which heading it's under, that no break is shown
  twice, and all that follows the failures, including the ranking's table.
- For `--brief`, the tests cover which words are left out, that commands are merged whenever they
  can be, and each entry's count and places.
- The tests check that reordering the commands or the `-s` options doesn't change a byte of the
  report.
