// What every run has: its exit code, its report and its refusals. Each other subject that needs the
// whole program has a file in end_to_end/.
with main

test "the exit code says whether any name is safe" {
  expect flagcheck("old new version about") == 0
  expect flagcheck("old new version ver") == 1
}

test "a report has the tool's name, and tells capitals apart" {
  Fs.write_file("old", "Out required -O --Out\nout none -o --out\n")
  Fs.write_file("new", "Out required -O --Out\nout none -o --out\nnew none --?\n")
  Fs.write_file("commands", "./backup --Ou 'A b' -o\nbackup --ou\nbackup -O\n")
  expect flagcheck("old new Ou -c commands --tool backup") == 1
  expect Stdout.out == """
    Commands that silently change meaning

      With --Ou:
        backup --Ou 'A b' -o  # collected
          before: Out='A b', out
          after:  new, out, operand 'A b'
        backup --Ou VALUE
          before: Out=VALUE
          after:  new, operand VALUE

    Commands that now fail

      With --Ou:
        backup --Ou=VALUE
          before: Out=VALUE
          after:  option '--Ou' doesn't allow an argument
        backup --O VALUE
          before: Out=VALUE
          after:  option '--O' is ambiguous; possibilities: '--Out' '--Ou'

    Collected commands that were already invalid, and don't count

        backup -O
          before: option requires an argument -- 'O'

    Rank  Name  Silent changes           Failures
    1     --Ou  1 collected, 1 spelling  2 spellings

    """
}

table Mistake  | line: Str           | message: Str {
  no_file      | "old gone a"        | `"gone": no such file or folder`
  bad_table    | "bad new a"         | "bad:2: expected none, required or optional, but found 'flag"
  bad_commands | "old new a -c bad"  | "bad:2: a quote is left open, or the line ends with a backslash"
  swapped      | "new old a"         | "only the proposed table can have --?, and the old one comes first"
  no_names     | "old new"           | "give at least one name to try for --?"
  no_place     | "old old a"         | "the proposed table has no --? for the names to take the place of"
  taken        | "old new a verbose" | "can't try --verbose: --verbose is in the table already"
  letter       | "old new -- -V"     | "can't try -V: it isn't a long name"
}

test "a mistake in the input is explained" {
  mistake = each(Mistake.all)
  expect refusal(mistake.line) == mistake.message
}

test "a wrong command line isn't taken for a verdict" {
  _ = refusal(each("", "old", "old new a --bogus"))
}

test "a file whose lines end with a lone CR isn't taken for one comment" {
  Fs.write_file("old", "# The options\rverbose none -v --verbose\r")
  expect refusal("old new ver").ends_with("a CR by itself")

  Fs.write_file("old", "verbose none -v --verbose\n")
  Fs.write_file("commands", "# Nightly\rtool --ver\r")
  expect refusal("old new ver -c commands").ends_with("a CR by itself")
}
