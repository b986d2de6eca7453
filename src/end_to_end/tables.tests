// Reading the two tables, and comparing them.
import ../main { flagcheck, refusal, write_tables }

with main

test "two finished tables are compared without names" {
  expect flagcheck("old old") == 0
  expect Stdout.out.ends_with("1     the proposed table  none            none\n")
}

test "a name that shares a val and comes first takes abbreviations silently" {
  Fs.write_file("old", "verbose none --verbose val=0\n")
  Fs.write_file("new", "version none --? val=0\nverbose none --verbose val=0\n")
  Fs.write_file("cmds", "\u{feff}backup --ver /home\r\n")
  expect flagcheck("old new version quiet json --tool backup -c cmds") == 0
  expect Stdout.out == """
    Commands that silently change meaning

      With --version:
        backup --ver /home  # collected
          before: verbose, operand /home
          after:  version, operand /home
        backup --ver
          before: verbose
          after:  version
          also:   --ve, --v

    Commands that now fail: none found

    Rank  Name       Silent changes            Failures
    1     --quiet    none                      none
    1     --json     none                      none
    3     --version  1 collected, 3 spellings  none

    """
}

test "a name fills every placeholder, and shares the blame for an option that's gone" {
  Fs.write_file("old", "quiet none -q\nnocache none --no-cache\n")
  Fs.write_file("new", "nocache none --no-cache\non none --?\noff none --no-?\n")
  expect flagcheck("old new color wait") == 1
  expect Stdout.out == """
    Commands that silently change meaning: none found

    Commands that now fail

      With any of the names:
        tool -q
          before: quiet
          after:  invalid option -- 'q'

      With --wait:
        tool --no-
          before: nocache
          after:  option '--no-' is ambiguous; possibilities: '--no-cache' '--no-wait'
          also:   --no, --n

      With --color:
        tool --no-c
          before: nocache
          after:  option '--no-c' is ambiguous; possibilities: '--no-cache' '--no-color'
          also:   --no-, --no, --n

    Rank  Name     Silent changes  Failures
    1     --wait   none            4 spellings
    2     --color  none            5 spellings

    """
}

test "letters that didn't change aren't blamed for one that did" {
  Fs.write_file("old", "all none -a\nbrief none -b\nvolume required -V\n")
  Fs.write_file("new", "all none -a\nbrief none -b\nvariant required -V\nquiet none --?\n")
  Fs.write_file("jobs", "tool -aVALUE\n")
  expect flagcheck("old new quiet -c jobs") == 1
  expect Stdout.out == """
    Commands that silently change meaning

      With --quiet:
        tool -aVALUE  # collected
          before: all, volume=ALUE
          after:  all, variant=ALUE
        tool -V VALUE
          before: volume=VALUE
          after:  variant=VALUE

    Commands that now fail: none found

    Rank  Name     Silent changes           Failures
    1     --quiet  1 collected, 1 spelling  none

    """
}

test "a byte order mark where two files were joined isn't part of a meaning" {
  Fs.write_file("new", "version none --?\n\u{feff}verbose none -v --verbose\n")
  expect flagcheck("old new about") == 0
}

test "an empty old table doesn't make every name safe" {
  write_tables()
  Fs.write_file(
    "released",
    each("", "# MEANING  ARGUMENT  SPELLINGS\n\n", "\u{feff}", " \t\r\n  # stop-at-operand\r\n"),
  )
  expect refusal("released {each("new version", "old", "released")}")
    == "released: the old table is empty, so every name would look safe"
}

test "an old table may have only stop-at-operand, and a proposed one may be empty" {
  Fs.write_file("stops", "stop-at-operand\n")
  Fs.write_file("empty", "")
  expect flagcheck("stops stops") == 0
  expect flagcheck("old empty") == 1
  expect Stdout.out.ends_with("1     the proposed table  none            8 spellings\n")
}
