# Reviews

## 2027-01-06, at cb55639

Four small bugs, all in reading unusual shell. Each loses a real call, and with it a count that the
ranking uses. I found none in the verdicts or in `--brief`, and no panic.

### What I tried
- 1,200 random pairs of tables, with 80 calls each, against a separate model of `getopt_long`. The
  collected breaks matched. With `--brief`, every command shown really broke, and the places,
  ranking and exit code were those of the full report.
- 800 real system scripts, each with a call added at its end, which was always found on its line.
  123 odd scripts, compared with the calls that bash made.
- 9,000 random lines by `-c`, and the 3,185 that it accepted by `-s` too.
- Links, pipes, odd file names, twelve `#!` lines, one folder given twice or inside another, a full
  disk, and a report read as a script. I didn't try files that the user may not read, or one that's
  replaced during a run.
- A script of 54 MB, a call of 400,000 words, and a folder of 200,000 files each took under 3 s.
  500 names took 8 s, and a table of 3,000 long options took 19 s.

### Bugs, worst first
Each runs `tmp/main example/old.txt example/proposed.txt version --tool backup`, with `-s FILE` or
`-c FILE`. Bash 5.2 passes `--ver` to the tool in every one, so the right answer is an entry for
that call, and `1 collected, 3 spellings` under Failures. The program gave `3 spellings`.

1. **`$"..."` keeps its dollar sign.** FILE is `backup $"--ver" /home`, by `-s` or `-c`. Bash drops
   the `$`, and NOTES.md says that a script is read as bash reads it. The call counts as checked,
   but has no entry and no warning. `$"backup" --ver` isn't found at all, and
   `backup --out $"Nightly log" --ver` is shown with `'$Nightly log'`, which nobody passed.
2. **`-c` splits `$[...]`, and `-s` doesn't.** FILE is `backup --out $[n -1] --ver`. Rule 10 says
   that both give the same verdict. `-s` reports the break, but `-c` calls it already invalid, with
   `invalid option -- '1'`. With `stop-at-operand` in both tables, `-c` passes
   `backup --out $[n + 1] --ver` without a word.
3. **A script is skipped if `env -S` has quotes.** A folder given to `-s` has a file `job`, with the
   lines `#!/usr/bin/env -S A="a b" bash` and `backup --ver`. README.md says that a file is read if
   its `#!` line runs bash by `env`, and this one does. The report says `Scripts read: 0`, and lists
   nothing. A file that begins `#!/usr/bin/env -S "bash" -e` is skipped too.
4. **A subscript is misread in three places,** by `-s`, though a script is to be read as bash does.
   - `time a[1<<2]=1`, with `backup --ver` on the next line, gives `Calls checked: 0`, and no
     warning.
   - `backup {fd[1]}>/dev/null --ver` gets the operand `{fd[1]}`, though redirections are dropped.
     With `stop-at-operand` in both tables, that hides the break.
   - `declare -A m=([c #d]=2)`, with `backup --ver` on the next line, is listed as
     `can't be read as a script`, though nothing is left open.

### Gaps for the owner to decide
The program does what README.md or NOTES.md says in each of these, but they could hurt.

1. **A second folder wins the ranking.** `version -s nightly weekly` never reads `weekly`, ranks
   `--weekly` first, and exits with 0, though the only real name breaks both folders' calls. You
   accepted this for a file with a plain name, but most folders have one. Should a name be refused
   if a file or a folder has it?
2. **Some calls are neither tried nor listed:** one in a here-document for `bash` or `ssh`,
   `"$(command -v backup)" --ver`, `${B:-backup} --ver`, `eval "backup --ver"` and
   `trap 'backup --ver' EXIT`. After `run() { backup "$@"; }`, the line `run --ver` is missed while
   the report counts a call as checked. Should these be listed as not checked?
3. **Under `stop-at-operand`, a break can still hide.** ``backup `cat opts` --ver`` and
   `backup --out -- $OPTS --ver` count as checked and harmless. So does a long call that has a
   `` `# comment` `` before `--ver`. Should a backquote count as a variable?
4. **`--brief` doesn't show that a value becomes an operand.** If `--out` stops taking a value,
   `backup --out a /home` has just `after:  output`, though the tool would now act on `a`. This is
   the second open question in NOTES.md.
5. **An empty old table makes every name safe.** If the step that writes it fails and leaves no
   bytes, the report says `none found`, and the exit code is 0. Should it be refused?
6. **A folder's other shell files are skipped without a word,** such as `lib.bash` with no `#!`
   line, or a script for `zsh` or `busybox sh`. Should those that name the tool be listed?

## 2027-01-06, a second look, at 73809c4

Five more small bugs, all in reading unusual commands. I saw no panic, and no wrong verdict on a
command that was read correctly. The code is the same as in the review above, so its findings stand.

### What I tried
- Files and folders that may not be read, and 900 runs while files were being replaced, rewritten,
  deleted, or swapped for a link or a pipe. Only a script caught in the middle of being rewritten
  lost its calls. Folders 1,500 deep, paths of 6,000 bytes, and names that aren't UTF-8.
- Input from slow and named pipes, closed streams, few descriptors, POSIXLY_CORRECT, a missing
  main.foreign, and slips on the command line.
- 18,245 commands with odd characters, by `-c` and `-s`. Pasted from the report into bash, each gave
  its original words.
- The calls of 20 tools in 700 real scripts, against those in bash's own reprint of each script.
  None of the few differences was the program's fault.
- About 150 odd scripts against the calls that bash made, and 32,000 random mixes of quotes and
  expansions, each followed by a call. No mix lost its call without a warning, but 132 were listed
  as unreadable. The 22 of those that I read left something open inside backquotes.
- A million different calls took 9 s and 2.5 GB. 200 names that each break 20,000 calls took 51 s
  and 11 GB, with `--brief`.

### Bugs, worst first
Each runs `tmp/main example/old.txt example/proposed.txt version --tool backup -s FILE`, unless it
says `-c`. The ticket for `-s` asked for the calls that bash could make, and NOTES.md says that a
script is read as bash reads it. I ran the scripts of 1, 3, 4 and 5 in bash 5.2.

1. **A call in a comment is reported as a break.** FILE is:

       x=`
       # nice \
       backup --ver
       `

   Inside backquotes, bash joins the two lines first, so the call is part of the comment and never
   runs. The right count is `3 spellings`. The program shows a collected break at line 3, and counts
   `1 collected, 3 spellings`. It does the same for a `$(...)` in a here-document.
2. **`-c` refuses the tool if its folder has an equals sign.** FILE is
   `/ws/label=linux/backup --ver`, as a build server's log might have it. README.md says that
   anything up to the last slash is ignored, and this is no assignment, so the break should be
   reported. `-s` does report it (rule 10). `-c` exits with 2 and says `a command has to begin with
   the tool's name`, even if `--tool` is that very path.
3. **A function named like `g++` or `ok?` hides a call on its first line.** FILE is
   `g++() { backup --ver; }; g++`. Bash makes the call, so it should count. The program gives
   `Calls checked: 0`, and lists it as `may be run by another program`. With a space before `()`,
   it's found.
4. **A redirection swallows an argument beside it.**
   - In `backup --ver --out 20270106153000>/dev/null`, bash passes the number, since it's too large
     for a descriptor, so the call breaks. The program calls it already invalid, as
     `backup --ver --out`.
   - In `backup <&---ver`, bash closes the input and passes `--ver`. The program counts the call as
     checked, with no entry and no warning.
5. **A here-document can swallow the rest of a script.** FILE is what
   `printf 'cat <<-E\n\t\\\n\tE\nbackup --ver\n'` writes. Bash ends the document at line 3 and makes
   the call, so it should count. The program gives `Calls checked: 0`, and no warning.

### Gaps for the owner to decide
1. **A variable inside an option makes a working call "already invalid".** With `V=v`,
   `backup -$V --ver` works, and `--version` breaks it. The report says that it never worked, and
   doesn't count it. So it goes for `--$MODE` too. Should these be listed as not checked instead?
2. **An apostrophe can hide the calls in an `sh` script.** Put `backup --ver` on a line between
   `: "${HOME:?isn't set}"` and `: "${PATH:?isn't set}"`. Dash makes the call, but bash takes all
   between the apostrophes as quoted. So does the program, even after `#!/bin/sh`, and it gives
   `Calls checked: 0` with no warning. Should such a script be read as `sh` reads it?
3. **A mistyped name looks safer than the real one.** The names `version, ver, show-version` keep
   their commas, so the silent change that `ver` causes is never shown. `—version`, pasted with a
   long dash, is ranked first with exit code 0. Should such names be refused?
4. **A mistyped `--tool` just finds nothing.** With `-s`, each of `--tool ""`, `--tool backup/` and
   `--tool "git backup"` gives a report with `Calls checked: 0`. Should they be refused?
5. **Some calls count though they never reach the tool:** `backup --ver` after the script has
   defined its own function `backup`, and `nohup A=1 backup --ver`, which fails today. The same goes
   for `exec` and `command` in place of `nohup`. Should these be listed as not checked instead?
6. **A crafted script can stall the run,** despite rule 12. Wrap `$(backup --ver)` 30 times in
   `$((cat <<En`, a line break, the text so far, a line `En`, and `) )`, with a new `n` each time.
   With `echo` before it, that's 631 bytes, which bash runs in 0.1 s. I stopped the program after
   two minutes, and each level about doubles its time. Nobody would write this by accident, so it
   only matters if you search strangers' scripts.
