# Notes

## Open questions
None.

## Rules that must always hold
1. Every break that I'm shown comes with a command that worked before, and now fails or does
   something else.
2. A command that was already invalid never counts against a name.
3. If a command that was tried does break, I'm told.
4. Reordering my lines never changes the exit code or the report. Only the line that a refusal
   points to may differ.
5. An index outside the table stops the run with an explanation, and I get no report.
6. Silent changes lead the report, and no name is ranked above one that does less damage.
7. Every collected command that I'm shown, or that's counted, came from a line that names the one
   tool.
8. If a flag starts to take a value, and that breaks a command, I'm told.

## Other rules
- A command's meaning is its options, in order and with their values, and its operands.
- The tool is taken to call `getopt_long`, and not `getopt_long_only`, without POSIXLY_CORRECT or
  `W;`. So `-:` and `-;` can't be options.
- Candidates are long names. One that's already in the proposed table stops the run with exit code
  2, as does a spelling that's in a table twice. A candidate that's given twice is tried once.
- `--commands` or `--tool` given twice stops the run with exit code 2.
- Files are UTF-8, and their lines end with LF or CR LF. Any other CR stops the run with exit code
  2, unless it's quoted in a command. A byte order mark at the start of a line is ignored.
- A line with `val=` never shares its `val` with a line that has none, even if they mean the same.
- Any silent change outweighs all failures, since it's the harm that nobody notices. That holds even
  if the change is only in a generated command, and the failures are in collected ones.
- Names that tie share a rank, and stay in the order they were given in.
- Collected commands with the same arguments count once, and are sorted under each heading. Those
  that were already invalid are listed, so that a mistake in the old table gets noticed.
- In a collected command, `${...}`, and `$(...)` or backquotes within double quotes, stay in one
  word as they were written, whatever is inside. One that's left open stops the run with exit code
  2. A `$(...)` ends at its first unmatched `)`, even in a `case`.
- A `$'...'` stops the run with exit code 2, and says why, if its escapes don't spell UTF-8 by
  themselves, or one of them is a zero byte, is `\c`, has no digits or is above `\377`.
- Braces stay literal, so `--{a,b}` is one word.
- Of the commands that are refused for a variable, the first in sorted order is shown. A `--` before
  the operands rules that refusal out even if it's an option's value, so
  `backup --out -- $OPTS --ver` is checked with `$OPTS` as an operand.
- A spelling counts at most once as a silent change and once as a failure, however many of its
  placements break.
- A break that comes from another difference between the tables counts against every name that has
  it. It's shown once, unless the names give it different outcomes or glibc's messages differ.
- The empty abbreviation, as in `--=VALUE`, isn't generated, though glibc accepts it when no two
  long options differ. In a collected command, it's checked like anything else.
