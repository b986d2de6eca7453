// Reading the two tables, and comparing them.
import ../main { flagcheck, refusal, write_tables }

with main

test "two finished tables are compared without names" {
  expect flagcheck("old old") == 0
  expect Stdout.out.ends_with("1     the proposed table  none            none\n")
}

test "letters that didn't change aren't blamed for one that did" {
  Fs.write_file("old", "all none -a\nbrief none -b\nvolume required -V\n")
  Fs.write_file("new", "all none -a\nbrief none -b\nvariant required -V\nquiet none --?\n")
  Fs.write_file("jobs", "tool -aVALUE\n")
  expect flagcheck("old new quiet -c jobs") == 1
  expect Stdout.out == """
    Commands that silently change meaning

      With --quiet:
        tool -aVALUE  # collected
          before: all, volume=ALUE
          after:  all, variant=ALUE
        tool -V VALUE
          before: volume=VALUE
          after:  variant=VALUE

    Commands that now fail: none found

    Rank  Name     Silent changes           Failures
    1     --quiet  1 collected, 1 spelling  none

    """
}

test "a byte order mark where two files were joined isn't part of a meaning" {
  Fs.write_file("new", "version none --?\n\u{feff}verbose none -v --verbose\n")
  expect flagcheck("old new about") == 0
}

test "an empty old table doesn't make every name safe" {
  write_tables()
  Fs.write_file(
    "released",
    each("", "# MEANING  ARGUMENT  SPELLINGS\n\n", "\u{feff}", " \t\r\n  # stop-at-operand\r\n"),
  )
  expect refusal("released {each("new version", "old", "released")}")
    == "released: the old table is empty, so every name would look safe"
}

test "an old table may have only stop-at-operand, and a proposed one may be empty" {
  Fs.write_file("stops", "stop-at-operand\n")
  Fs.write_file("empty", "")
  expect flagcheck("stops stops") == 0
  expect flagcheck("old empty") == 1
  expect Stdout.out.ends_with("1     the proposed table  none            8 spellings\n")
}
