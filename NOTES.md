# Notes

## Rules that must always hold
Rules 1, 2, 6 and 7 are about commands as they were read. "Limits", in README.md, says where that
differs from what a shell would run.

1. Every break that I'm shown, or that counts against a name, comes with a command that worked
   before, and now fails or does something else. So one that was already invalid never counts.
2. If a command that was tried does break, I'm told. If a flag starts to take a value, and that
   breaks a command, I'm told even if I collected none.
3. Reordering my lines, or reordering or repeating my `-s` options, never changes the report or the
   exit code. Only the line that a refusal points to may differ.
4. An index outside the table stops the run with an explanation, and I get no report.
5. Silent changes lead the report, and no name is ranked above one that does less damage.
6. Every collected command that I'm shown, or that's counted, came from a line or a script's call
   that names the one tool.
7. Every call that's found in a script is either tried or listed as not checked, and its places are
   exactly where it was found.
8. A line that `-c` accepts has the same words, and gets the same verdict, as that call in a script.
9. No script is ever run, and nothing that's in one stops the run, apart from the stall that's in
   README.md's limits.
10. `--brief` never changes the ranking or the exit code, and every place in the full report is in
    the brief one, under the same heading.
11. I never get a report from an empty old table, or one that tries a long name with a comma or a
    long dash.

## Other rules
Whatever is refused stops the run with an explanation and exit code 2.

### Files, tables and names
- Files are UTF-8, and their lines end with LF or CR LF. Any other CR is refused, unless it's quoted
  in a command, or is in a script, where it's an ordinary character. A byte order mark at the start
  of a line is ignored.
- `--commands` or `--tool` is refused if it's given twice.
- An old table is empty if it has only blank lines and comments. The proposed table may be empty.
- A spelling that's in a table twice is refused, and so are `-:` and `-;`.
- A line with `val=` never shares its `val` with a line that has none, even if they mean the same.
- Candidates are long names. One that's already in the proposed table is refused, and one that's
  given twice is tried once.
- A candidate with a dot or a slash is refused, since it looks like a file, unless it has its two
  dashes, as in `-- --http1.1`.
- A long name with a comma, an en dash (`–`) or an em dash (`—`) is refused, as a candidate or in
  either table. The letter `-,` is allowed, and collected commands may have any of them.

### Words, in `-c` and `-s` alike
- A word names the tool if the two are the same after their last slashes. But an option or an
  assignment never does, even if it's quoted. An assignment is a variable's name, any subscript, and
  then `=` or `+=`. So `ws/label=mac/backup` is the tool, and `label=mac/backup` isn't.
- `$"..."` is read just as `"..."` is. An expansion stays in one word, as it was written.
- A word can't be read if it has a zero byte, or a `$'...'` whose escapes don't spell UTF-8 by
  themselves, or include a zero byte, a `\c`, one with no digits or one above `\377`.
- A variable may hide options if the old table has `stop-at-operand`, the command works under it, no
  word before its first operand is `--` (even as a value), its operands begin with one or more words
  that begin with `$`, however they're quoted, and the very next word begins with `-` and isn't `-`
  or `--`. So `backup --out $DIR --ver` and `backup --ver "$T" rsync -a` are checked.

### A file of commands
- The first line that doesn't name the tool is refused. Without `--tool`, the file's first command
  gives the name to match, and the report says `tool`.
- A line is refused if it has an unquoted `|`, `&`, `;`, `<`, `>`, `(`, `)` or backquote, or leaves
  a quote or an expansion open. In deciding that, a `$(...)` ends at its first unmatched `)`, even
  in a `case`.
- A line is refused too if it couldn't be read as a script, as with `backup "$(a #)"`, or has a word
  that can't be read.
- A command whose variable may hide options is refused. The first in sorted order is shown.

### Scripts
- A PATH is followed if it's a link, and refused if it can't be opened. A file is read whatever its
  name.
- A folder is searched at every depth for files that end in `.sh`, or whose `#!` line runs `sh`,
  `bash` or `dash`, directly or by `env`. Links, pipes and devices in it are skipped.
- Within README.md's limits, a script is read as bash reads it, and calls are found wherever bash
  could run them, including inside `$(...)`, `<(...)` and backquotes. Its grammar isn't checked, so
  a missing `fi` or `)`, or a here-document that runs to the end, does no harm.
- Redirections and leading assignments are dropped. So are `sudo`, `env`, `exec`, `command`, `nohup`
  and `time`, whatever their folder, unless the next word begins with `-`.
- A call isn't checked if `a variable may hide options` or `a word can't be read`. The tool
  `may be run by another program` if it's that program's argument, and a later one begins with `-`.
- A file `can't be read as a script` if it isn't UTF-8, nests expansions over 4,000 deep, or leaves
  open a quote, an expansion, a `[[`, an array or a pattern's `(`. Nothing else is taken from it.
  Whatever can't be opened in a folder is listed that way too, even a subfolder or a file that
  doesn't end in `.sh`.
- Places that weren't checked are sorted by file, by line, and then by their reasons' words.

### The report
- A command's meaning is its options, in order and with their values, and its operands.
- No value is attached to a letter that takes none in the old table, since `-vVALUE` would be read
  as more letters.
- A spelling counts at most once as a silent change and once as a failure, however many of its
  placements break.
- Collected commands with the same arguments count once. Under each heading they come before the
  generated ones, and are sorted by the words that are shown. Those that were already invalid are
  listed, so that a mistake in the old table gets noticed.
- A break that comes from another difference between the tables counts against every name that has
  it. It's shown once, unless the names give it different outcomes or glibc's messages differ.
- `--brief` changes only the collected commands that break. Each loses the words that the old table
  reads as operands, and the `--` that ends its options. It's only shortened if the shorter command
  breaks too, with the same `before:` and `after:`, under each name in the heading.
- A shortened `before:` and `after:` have no operands, not even a value that has become one. So if
  `--out` stops taking a value, `backup --out a` has `before: output=a` and `after:  output`.
- Brief commands under one heading that are the same share an entry, which has all their places. Its
  count is of different commands, however many places each has.
