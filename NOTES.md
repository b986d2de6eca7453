# Notes

## Open questions
- SPEC.md doesn't say how a silent change weighs against a failure. Here any silent change is worse
  than any number of failures, even if the first is only generated and the others were collected.

## Rules that must always hold
1. Every break that I'm shown comes with a command that worked before, and now fails or does
   something else.
2. A command that was already invalid never counts against a name.
3. If a command that was tried does break, I'm told.
4. Reordering my examples never changes a verdict.
5. An index outside the table stops the run with an explanation, and I get no report.
6. Silent changes lead the report, and no name is ranked above one that does less damage.
