import ./breaks { Baseline }
import ./options
import ./samples { verdicts_on }

fn report_on(old_text: Str, proposed: Str, names: [Str], collected: [Command]) -> Text {
  verdicts = verdicts_on(old_text, proposed, names, collected)
  invalid = Baseline(options.parse(old_text), collected).already_invalid()
  write("tool", ranking.rank(verdicts), invalid, none, none)
}

test "silent changes lead, and the ranking comes last" {
  old_text = "output required --output\n"
  collected: List<Command> = [["--ou", "my file"], ["--ou"]]
  names: List<Str> = ["--ou", "--old", "--a", "--b"]
  expect report_on(old_text, old_text + "new none --?", names, collected) == """
    Commands that silently change meaning

      With --ou:
        tool --ou 'my file'  # collected
          before: output='my file'
          after:  new, operand 'my file'
        tool --ou VALUE
          before: output=VALUE
          after:  new, operand VALUE

    Commands that now fail

      With --old:
        tool --o VALUE
          before: output=VALUE
          after:  option '--o' is ambiguous; possibilities: '--output' '--old'

      With --ou:
        tool --ou=VALUE
          before: output=VALUE
          after:  option '--ou' doesn't allow an argument
        tool --o VALUE
          before: output=VALUE
          after:  option '--o' is ambiguous; possibilities: '--output' '--ou'

    Collected commands that were already invalid, and don't count

        tool --ou
          before: option '--output' requires an argument

    Rank  Name   Silent changes           Failures
    1     --a    none                     none
    1     --b    none                     none
    3     --old  none                     1 spelling
    4     --ou   1 collected, 1 spelling  2 spellings

    """
}

test "a break that no name avoids is shown once" {
  expect report_on("all none -a --a", "new none --?", ["--x", "--y"], []) == """
    Commands that silently change meaning: none found

    Commands that now fail

      With any of the names:
        tool --a
          before: all
          after:  unrecognized option '--a'
          also:   -a

    Rank  Name  Silent changes  Failures
    1     --x   none            2 spellings
    1     --y   none            2 spellings

    """
}

test "names don't share a rank if only their collected failures differ" {
  old_text = "verbose none --verbose\noutput none --output\n"
  expect report_on(old_text, old_text + "new none --?", ["--vim", "--old", "--odd"], [["--v"]])
    .ends_with("""
      Rank  Name   Silent changes  Failures
      1     --old  none            1 spelling
      1     --odd  none            1 spelling
      3     --vim  none            1 collected, 1 spelling

      """)
}

test "a heading names just the candidates that cause what's under it" {
  old_text = "all none --all\n"
  expect report_on(old_text, "new none --?", ["--b"], []).contains("\n  With --b:\n")

  // With --all gone, its abbreviations fail alike under every name but --a.
  expect report_on(old_text, "new none --?", ["--b", "--c", "--d", "--e", "--a"], [])
    .contains("\n  With --b or --c or --d or --e:\n")
}

expect command_line("my tool", []) == "'my tool'"
expect describe(:works(Meaning {})) == "no options or operands"
expect not describe(:rejected("unrecognized option '--\u{1b}[2J'")).has('\u{1b}')

expect quote("it's\n\u{1b}[2J") == `$'it\x27s\x0a\x1b[2J'`

expect quote("\u{10fee9}") == `$'\xf4\x8f\xbb\xa9'`
expect describe_place(Place { file: concat(["é", [0xe9]]), line: 3 }) == `$'é\xe9':3`

test "a quoted word reads back, and is safe to print" (word: glibc.Word) {
  expect shlex.split(quote(word)) == [word]
  expect not quote(word).chars.any(c => c.is_unsafe_to_print())
}
