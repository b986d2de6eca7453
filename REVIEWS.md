# Reviews

## 2027-01-06, at cb55639

Four small bugs, all in reading unusual shell. Each loses a real call, and with it a count that the
ranking uses. I found none in the verdicts or in `--brief`, and no panic.

### What I tried
- 1,200 random pairs of tables, with 80 calls each, against a separate model of `getopt_long`. The
  collected breaks matched. With `--brief`, every command shown really broke, and the places,
  ranking and exit code were those of the full report.
- 800 real system scripts, each with a call added at its end, which was always found on its line.
  123 odd scripts, compared with the calls that bash made.
- 9,000 random lines by `-c`, and the 3,185 that it accepted by `-s` too.
- Links, pipes, odd file names, twelve `#!` lines, one folder given twice or inside another, a full
  disk, and a report read as a script. I didn't try files that the user may not read, or one that's
  replaced during a run.
- A script of 54 MB, a call of 400,000 words, and a folder of 200,000 files each took under 3 s.
  500 names took 8 s, and a table of 3,000 long options took 19 s.

### Bugs, worst first
Each runs `tmp/main example/old.txt example/proposed.txt version --tool backup`, with `-s FILE` or
`-c FILE`. Bash 5.2 passes `--ver` to the tool in every one, so the right answer is an entry for
that call, and `1 collected, 3 spellings` under Failures. The program gave `3 spellings`.

1. **`$"..."` keeps its dollar sign.** FILE is `backup $"--ver" /home`, by `-s` or `-c`. Bash drops
   the `$`, and NOTES.md says that a script is read as bash reads it. The call counts as checked,
   but has no entry and no warning. `$"backup" --ver` isn't found at all, and
   `backup --out $"Nightly log" --ver` is shown with `'$Nightly log'`, which nobody passed.
2. **`-c` splits `$[...]`, and `-s` doesn't.** FILE is `backup --out $[n -1] --ver`. Rule 10 says
   that both give the same verdict. `-s` reports the break, but `-c` calls it already invalid, with
   `invalid option -- '1'`. With `stop-at-operand` in both tables, `-c` passes
   `backup --out $[n + 1] --ver` without a word.
3. **A script is skipped if `env -S` has quotes.** A folder given to `-s` has a file `job`, with the
   lines `#!/usr/bin/env -S A="a b" bash` and `backup --ver`. README.md says that a file is read if
   its `#!` line runs bash by `env`, and this one does. The report says `Scripts read: 0`, and lists
   nothing. A file that begins `#!/usr/bin/env -S "bash" -e` is skipped too.
4. **A subscript is misread in three places,** by `-s`, though a script is to be read as bash does.
   - `time a[1<<2]=1`, with `backup --ver` on the next line, gives `Calls checked: 0`, and no
     warning.
   - `backup {fd[1]}>/dev/null --ver` gets the operand `{fd[1]}`, though redirections are dropped.
     With `stop-at-operand` in both tables, that hides the break.
   - `declare -A m=([c #d]=2)`, with `backup --ver` on the next line, is listed as
     `can't be read as a script`, though nothing is left open.

### Gaps for the owner to decide
The program does what README.md or NOTES.md says in each of these, but they could hurt.

1. **A second folder wins the ranking.** `version -s nightly weekly` never reads `weekly`, ranks
   `--weekly` first, and exits with 0, though the only real name breaks both folders' calls. You
   accepted this for a file with a plain name, but most folders have one. Should a name be refused
   if a file or a folder has it?
2. **Some calls are neither tried nor listed:** one in a here-document for `bash` or `ssh`,
   `"$(command -v backup)" --ver`, `${B:-backup} --ver`, `eval "backup --ver"` and
   `trap 'backup --ver' EXIT`. After `run() { backup "$@"; }`, the line `run --ver` is missed while
   the report counts a call as checked. Should these be listed as not checked?
3. **Under `stop-at-operand`, a break can still hide.** ``backup `cat opts` --ver`` and
   `backup --out -- $OPTS --ver` count as checked and harmless. So does a long call that has a
   `` `# comment` `` before `--ver`. Should a backquote count as a variable?
4. **`--brief` doesn't show that a value becomes an operand.** If `--out` stops taking a value,
   `backup --out a /home` has just `after:  output`, though the tool would now act on `a`. This is
   the second open question in NOTES.md.
5. **An empty old table makes every name safe.** If the step that writes it fails and leaves no
   bytes, the report says `none found`, and the exit code is 0. Should it be refused?
6. **A folder's other shell files are skipped without a word,** such as `lib.bash` with no `#!`
   line, or a script for `zsh` or `busybox sh`. Should those that name the tool be listed?
