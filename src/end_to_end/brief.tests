// The shorter report that --brief asks for.
import ../main { flagcheck, refusal, write_tables }
import ./pieces { Piece }

with main

test "--brief takes no value" {
  _ = refusal("old new version --brief=yes")
  expect flagcheck("old new --brief about") == 0
}

test "commands that are the same without operands share an entry, with all their places" {
  write_tables()
  Fs.write_file(
    "jobs/a.sh",
    "#!/bin/sh\nbackup --ver /srv\n\n\n\n\n\n\n\nbackup /etc --ver; backup --ver /srv\n",
  )
  Fs.write_file("jobs/b.sh", "backup --ver \"$HOME\" /var\nbackup -v /home\n")
  expect flagcheck("old new version -s jobs --tool backup --brief") == 1
  expect Stdout.out == """
    Commands that silently change meaning: none found

    Commands that now fail

      With --version:
        backup --ver  # 3 collected
          before: verbose
          after:  option '--ver' is ambiguous; possibilities: '--verbose' '--version'
          at:     jobs/a.sh:2, jobs/a.sh:10, jobs/b.sh:1
        backup --ver
          before: verbose
          after:  option '--ver' is ambiguous; possibilities: '--verbose' '--version'
          also:   --ve, --v

    Scripts read: 2. Calls checked: 5.

    Rank  Name       Silent changes  Failures
    1     --version  none            3 collected, 3 spellings

    """
}

test "a brief entry keeps its options and their values as they were written" {
  write_tables()
  Fs.write_file(
    "cmds",
    """
      backup /a --output z.tar --ver
      backup --output 'last night.tar' --ver /home
      backup --output 'last night.tar' /srv --ver
      backup x --ver -o x x
      backup --ver --color always
      backup --ver --color=always /home

      """,
  )
  expect flagcheck("old new ver -c cmds --tool backup --brief") == 1
  expect Stdout.out == """
    Commands that silently change meaning

      With --ver:
        backup --output 'last night.tar' --ver  # 2 collected
          before: output='last night.tar', verbose
          after:  output='last night.tar', new
        backup --output z.tar --ver  # collected
          before: output=z.tar, verbose
          after:  output=z.tar, new
        backup --ver --color  # collected
          before: verbose, color
          after:  new, color
        backup --ver --color=always  # collected
          before: verbose, color=always
          after:  new, color=always
        backup --ver -o x  # collected
          before: verbose, output=x
          after:  new, output=x
        backup --ver
          before: verbose
          after:  new

    Commands that now fail

      With --ver:
        backup --ve
          before: verbose
          after:  option '--ve' is ambiguous; possibilities: '--verbose' '--ver'
          also:   --v

    Rank  Name   Silent changes           Failures
    1     --ver  6 collected, 1 spelling  2 spellings

    """
}

test "a brief entry leaves out the -- that ends the options, and not one that's a value" {
  write_tables()
  Fs.write_file(
    "cmds",
    """
      backup --ver -- -v --color
      backup --ver - ''
      backup --ver
      backup --ver --
      backup -o -- /home --ver
      backup --ver -vo - /home

      """,
  )
  expect flagcheck("old new version -c cmds --tool backup --brief") == 1
  expect Stdout.out == """
    Commands that silently change meaning: none found

    Commands that now fail

      With --version:
        backup --ver  # 4 collected
          before: verbose
          after:  option '--ver' is ambiguous; possibilities: '--verbose' '--version'
        backup --ver -vo -  # collected
          before: verbose, verbose, output=-
          after:  option '--ver' is ambiguous; possibilities: '--verbose' '--version'
        backup -o -- --ver  # collected
          before: output=--, verbose
          after:  option '--ver' is ambiguous; possibilities: '--verbose' '--version'
        backup --ver
          before: verbose
          after:  option '--ver' is ambiguous; possibilities: '--verbose' '--version'
          also:   --ve, --v

    Rank  Name       Silent changes  Failures
    1     --version  none            6 collected, 3 spellings

    """
}

test "a brief report counts different commands, from -c and from scripts" {
  write_tables()
  Fs.write_file(
    "cmds",
    """
      backup --ver /home
      backup --ver /opt
      backup --out=a /home
      backup --out a /home
      backup -v --ver /home

      """,
  )
  Fs.write_file("run.sh", "backup --ver /home\nbackup --out a /srv\nbackup --ver -v /home\n")
  expect flagcheck("old new version outline json -c cmds -s run.sh --tool backup --brief") == 0
  expect Stdout.out == """
    Commands that silently change meaning: none found

    Commands that now fail

      With --outline:
        backup --out a  # 2 collected
          before: output=a
          after:  option '--out' is ambiguous; possibilities: '--output' '--outline'
          at:     run.sh:2
        backup --out=a  # collected
          before: output=a
          after:  option '--out=a' is ambiguous; possibilities: '--output' '--outline'
        backup --out VALUE
          before: output=VALUE
          after:  option '--out' is ambiguous; possibilities: '--output' '--outline'
          also:   --ou VALUE, --o VALUE

      With --version:
        backup --ver  # 2 collected
          before: verbose
          after:  option '--ver' is ambiguous; possibilities: '--verbose' '--version'
          at:     run.sh:1
        backup --ver -v  # collected
          before: verbose, verbose
          after:  option '--ver' is ambiguous; possibilities: '--verbose' '--version'
          at:     run.sh:3
        backup -v --ver  # collected
          before: verbose, verbose
          after:  option '--ver' is ambiguous; possibilities: '--verbose' '--version'
        backup --ver
          before: verbose
          after:  option '--ver' is ambiguous; possibilities: '--verbose' '--version'
          also:   --ve, --v

    Scripts read: 1. Calls checked: 3.

    Rank  Name       Silent changes  Failures
    1     --json     none            none
    2     --outline  none            3 collected, 3 spellings
    3     --version  none            4 collected, 3 spellings

    """
}

test "a brief report keeps the operands that a break depends on" {
  write_tables(new_stops: true)
  Fs.write_file("a.sh", "backup /home -v\nbackup --ver /home\nbackup --ver /srv\n")
  expect flagcheck("old new ver --tool backup -s a.sh --brief") == 1
  expect Stdout.out.starts_with("""
    Commands that silently change meaning

      With --ver:
        backup --ver  # 2 collected
          before: verbose
          after:  new
          at:     a.sh:2, a.sh:3
        backup /home -v  # collected
          before: verbose, operand /home
          after:  operand /home, operand -v
          at:     a.sh:1

    """)
}

test "if a flag starts to take a value, only the commands that fail are shortened" {
  Fs.write_file("old", "verbose none -v\n")
  Fs.write_file("new", "verbose required -v\n")
  Fs.write_file("run.sh", "backup -v /home\nbackup -v /srv\nbackup /etc -v\nbackup /opt -v\n")
  expect flagcheck("old new --tool backup -s run.sh --brief") == 1
  expect Stdout.out == """
    Commands that silently change meaning

      With the proposed table:
        backup -v /home  # collected
          before: verbose, operand /home
          after:  verbose=/home
          at:     run.sh:1
        backup -v /srv  # collected
          before: verbose, operand /srv
          after:  verbose=/srv
          at:     run.sh:2
        backup -v VALUE
          before: verbose, operand VALUE
          after:  verbose=VALUE

    Commands that now fail

      With the proposed table:
        backup -v  # 2 collected
          before: verbose
          after:  option requires an argument -- 'v'
          at:     run.sh:3, run.sh:4
        backup -v
          before: verbose
          after:  option requires an argument -- 'v'

    Scripts read: 1. Calls checked: 4.

    Rank  Name                Silent changes           Failures
    1     the proposed table  2 collected, 1 spelling  2 collected, 1 spelling

    """
}

test "a value that becomes an operand is left out of a brief after:" {
  write_tables()
  Fs.write_file("jobs", "backup --out a /home\n")
  expect flagcheck("old new out --tool backup -c jobs --brief") == 1
  expect Stdout.out.contains(
    "    backup --out a  # collected\n      before: output=a\n      after:  new\n"
  )
}

test "--brief leaves invalid commands, unchecked places and the counts as they are" {
  write_tables(old_stops: true, new_stops: true)
  Fs.write_file(
    "run.sh",
    """
      backup --ver rsync -a --delete
      backup --ver ls -v -- /home
      backup $OPTS --ver /home
      backup --bad /home
      backup --bad /srv
      backup ls --ver

      """,
  )
  expect flagcheck("old new version -s run.sh --tool backup --brief") == 1
  expect Stdout.out == """
    Commands that silently change meaning: none found

    Commands that now fail

      With --version:
        backup --ver  # 2 collected
          before: verbose
          after:  option '--ver' is ambiguous; possibilities: '--verbose' '--version'
          at:     run.sh:1, run.sh:2
        backup --ver
          before: verbose
          after:  option '--ver' is ambiguous; possibilities: '--verbose' '--version'
          also:   --ve, --v

    Collected commands that were already invalid, and don't count

        backup --bad /home
          before: unrecognized option '--bad'
          at:     run.sh:4
        backup --bad /srv
          before: unrecognized option '--bad'
          at:     run.sh:5

    Places in scripts that weren't checked

        run.sh:3: a variable may hide options

    Scripts read: 1. Calls checked: 5.

    Rank  Name       Silent changes  Failures
    1     --version  none            2 collected, 3 spellings

    """
}

test "--brief changes nothing if no command breaks" {
  write_tables()
  Fs.write_file("cmds", "backup --ver /home\nbackup /srv --colour\n")
  expect flagcheck("old new json -c cmds --tool backup --brief") == 0
  expect Stdout.out == """
    Commands that silently change meaning: none found

    Commands that now fail: none found

    Collected commands that were already invalid, and don't count

        backup /srv --colour
          before: unrecognized option '--colour'

    Rank  Name    Silent changes  Failures
    1     --json  none            none

    """
}

// Returns each place in the report with its section and heading, and the lines that aren't part of
// a collected command's break.
fn read_report() -> (Set<Text>, List<Text>) {
  var places = Set<Text>(), others = List<Text>(), section = "", heading = "", is_collected = false
  for line in Stdout.out.utf8_lossy().lines() {
    if not line.starts_with(" ") and not line.is_empty() { section = line }
    if line.starts_with("  With ") { heading = line }
    if not line.starts_with("      ") { is_collected = line.contains("  # ") }
    if not is_collected { others.push(line) }
    if line.strip_prefix("      at:     ") is some(all) {
      for place in all.split_text(", ") { places.add("{section} {heading} {place}") }
    }
  }

  (places, others)
}

test "--brief keeps each place under its heading, and changes only collected breaks" (
  calls: List<List<Piece>>,
  old_stops: Bool,
  new_stops: Bool,
) {
  write_tables(old_stops, new_stops)
  lines = calls.map(pieces => "backup {pieces.first_items(4).map(piece => piece.text).join(" ")}")
  Fs.write_file("a.sh", lines.join("\n"))
  arguments = "old new ver version out quiet --tool backup -s a.sh"
  full = (flagcheck(arguments), read_report())
  expect (flagcheck("{arguments} --brief"), read_report()) == full
}
