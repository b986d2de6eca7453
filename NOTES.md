# Notes

## Rules that must always hold
1. Every break that I'm shown comes with a command that worked before, and now fails or does
   something else.
2. A command that was already invalid never counts against a name.
3. If a command that was tried does break, I'm told.
4. Reordering my lines never changes the exit code or the report. Only the line that a refusal
   points to may differ.
5. An index outside the table stops the run with an explanation, and I get no report.
6. Silent changes lead the report, and no name is ranked above one that does less damage.
7. Every collected command that I'm shown, or that's counted, came from a line or a script's call
   that names the one tool.
8. If a flag starts to take a value, and that breaks a command, I'm told.
9. Every call that's found in a script is either tried or listed as not checked.
10. A line that `-c` accepts has the same words, and gets the same verdict, as that call in a
    script. A call's places are exactly where it was found.
11. Reordering or repeating my `-s` options never changes the report or the exit code.
12. No script is ever run, and nothing that's in one stops the run.
13. `--brief` never changes the ranking or the exit code.
14. Every place in the full report is in the brief one, under the same heading.
15. I never get a report from an empty old table, or one that tries a long name with a comma or a
    long dash.

## Other rules
- A command's meaning is its options, in order and with their values, and its operands.
- The tool is taken to call `getopt_long`, and not `getopt_long_only`, without POSIXLY_CORRECT or
  `W;`. So `-:` and `-;` can't be options.
- Candidates are long names. One that's already in the proposed table stops the run with exit code
  2, as does a spelling that's in a table twice. A candidate that's given twice is tried once.
- `--commands` or `--tool` given twice stops the run with exit code 2.
- Files are UTF-8, and their lines end with LF or CR LF. Any other CR stops the run with exit code
  2, unless it's quoted in a command, or is in a script, where it's an ordinary character. A byte
  order mark at the start of a line is ignored.
- A line with `val=` never shares its `val` with a line that has none, even if they mean the same.
- Any silent change outweighs all failures, since it's the harm that nobody notices. That holds even
  if the change is only in a generated command, and the failures are in collected ones.
- Names that tie share a rank, and stay in the order they were given in.
- Collected commands with the same arguments count once, and are sorted under each heading. Those
  that were already invalid are listed, so that a mistake in the old table gets noticed.
- In a line from `-c`, `${...}`, `$[...]`, and `$(...)` or backquotes within double quotes, stay in
  one word as they were written. One that's left open stops the run with exit code 2, and so does a
  line that couldn't be read as a script, such as `backup "$(a #)"`.
- In deciding whether such a line has an unquoted operator or an open quote, a `$(...)` ends at its
  first unmatched `)`, even in a `case`.
- There, a `$'...'` stops the run with exit code 2, and says why, if its escapes don't spell UTF-8
  by themselves, or one of them is a zero byte, is `\c`, has no digits or is above `\377`.
- Braces stay literal, so `--{a,b}` is one word.
- Of the commands that are refused for a variable, the first in sorted order is shown. A `--` before
  the operands rules that refusal out even if it's an option's value, so
  `backup --out -- $OPTS --ver` is checked with `$OPTS` as an operand.
- A spelling counts at most once as a silent change and once as a failure, however many of its
  placements break.
- A break that comes from another difference between the tables counts against every name that has
  it. It's shown once, unless the names give it different outcomes or glibc's messages differ.
- The empty abbreviation, as in `--=VALUE`, isn't generated, though glibc accepts it when no two
  long options differ. In a collected command, it's checked like anything else.
- A PATH given to `-s` is followed if it's a link. In a folder, pipes and devices are skipped.
- In a folder, whatever can't be opened is listed as `can't be read as a script`, even a subfolder
  or a file that doesn't end in `.sh`, since nothing can tell that it holds no calls.
- Places that weren't checked are sorted by file, by line, and then by their reasons' words.
- `sudo`, `env`, `exec`, `command`, `nohup` and `time` are skipped whatever their folder.
- A script is read as bash reads it, but its grammar isn't checked: a missing `fi` or `)`, or a
  here-document that runs to the end, does no harm. A `[[`, an array or a pattern's `(` that's left
  open counts as an open quote, since it hides all that follows.
- A script whose expansions nest over 4,000 deep can't be read. Bash itself crashes before that.
- A call with a zero byte in a word is listed as `a word can't be read`.
- For `-c` and `-s` alike, an option or an assignment is never the tool's name, even if it's quoted
  or ends in `/TOOL`. An assignment is a variable's name, any subscript, and then `=` or `+=`. So
  `ws/label=mac/backup` is the tool, and `label=mac/backup` isn't.
- With `--brief`, collected entries still come before generated ones, and are sorted by the words
  that are shown. An entry's count is of different commands, however many places each has.
- With `--brief`, a command whose break depends on its operands is shown whole. It's only shortened
  if the shorter command breaks too, with the same `before:` and `after:`, under each name in the
  heading.
- A shortened `after:` leaves out a value that has become an operand. So if `--out` stops taking a
  value, `backup --out a` has `before: output=a` and `after:  output`.
