// The calls that -s finds in a script, and the places that it lists as not checked.
import ../main { flagcheck, write_tables }
import ./pieces { Piece }

with main

test "calls are found in pipelines, loops, cases and functions" {
  write_tables()
  Fs.write_file(
    "nightly",
    """
      #!/bin/bash
      if ! backup --ver a >/dev/null 2>&1; then exit 1; fi
      ls -l | LC_ALL=C sudo /usr/bin/backup 2>>log --ver b | sort -r
      for backup in x y; do backup --ver c & done
      case $1 in
        backup) echo -n ;;
        all|full) (cd / && exec backup --ver d) ;;
      esac
      run() \{
        env TZ=UTC \\
          backup --ver \\
          e < list
      }
      while read -r x; do backup -v "$x"; done < <(backup --ver a)

      """,
  )
  expect flagcheck("old new version --tool backup -s nightly") == 1
  expect Stdout.out == """
    Commands that silently change meaning: none found

    Commands that now fail

      With --version:
        backup --ver a  # collected
          before: verbose, operand a
          after:  option '--ver' is ambiguous; possibilities: '--verbose' '--version'
          at:     nightly:2, nightly:14
        backup --ver b  # collected
          before: verbose, operand b
          after:  option '--ver' is ambiguous; possibilities: '--verbose' '--version'
          at:     nightly:3
        backup --ver c  # collected
          before: verbose, operand c
          after:  option '--ver' is ambiguous; possibilities: '--verbose' '--version'
          at:     nightly:4
        backup --ver d  # collected
          before: verbose, operand d
          after:  option '--ver' is ambiguous; possibilities: '--verbose' '--version'
          at:     nightly:7
        backup --ver e  # collected
          before: verbose, operand e
          after:  option '--ver' is ambiguous; possibilities: '--verbose' '--version'
          at:     nightly:11
        backup --ver
          before: verbose
          after:  option '--ver' is ambiguous; possibilities: '--verbose' '--version'
          also:   --ve, --v

    Scripts read: 1. Calls checked: 7.

    Rank  Name       Silent changes  Failures
    1     --version  none            5 collected, 3 spellings

    """
}

test "calls are found in expansions, and not in literal text" {
  write_tables()
  Fs.write_file(
    "a.sh",
    """
      # don't run backup --ver no
      echo 'one
      backup --ver no' "two; backup --ver no" '$(backup --ver no)'
      cat <<'END'
      it's $(backup --ver no)
      END
      cat <<END | backup --ver a
      backup --ver no
      it's $(backup --ver b)
      END
      size="$(echo "$(backup --ver c)" | wc -c)" # backup --ver no
      echo $((1 << 2)) $\{#size} `backup --ver d`
      backup --out $(date +%F).tar --ver

      """,
  )
  expect flagcheck("old new version --tool backup --scripts a.sh") == 1
  expect Stdout.out == """
    Commands that silently change meaning: none found

    Commands that now fail

      With --version:
        backup --out '$(date +%F).tar' --ver  # collected
          before: output='$(date +%F).tar', verbose
          after:  option '--ver' is ambiguous; possibilities: '--verbose' '--version'
          at:     a.sh:13
        backup --ver a  # collected
          before: verbose, operand a
          after:  option '--ver' is ambiguous; possibilities: '--verbose' '--version'
          at:     a.sh:7
        backup --ver b  # collected
          before: verbose, operand b
          after:  option '--ver' is ambiguous; possibilities: '--verbose' '--version'
          at:     a.sh:9
        backup --ver c  # collected
          before: verbose, operand c
          after:  option '--ver' is ambiguous; possibilities: '--verbose' '--version'
          at:     a.sh:11
        backup --ver d  # collected
          before: verbose, operand d
          after:  option '--ver' is ambiguous; possibilities: '--verbose' '--version'
          at:     a.sh:12
        backup --ver
          before: verbose
          after:  option '--ver' is ambiguous; possibilities: '--verbose' '--version'
          also:   --ve, --v

    Scripts read: 1. Calls checked: 5.

    Rank  Name       Silent changes  Failures
    1     --version  none            5 collected, 3 spellings

    """
}

test "a dollar sign that opens a string isn't part of the word" {
  write_tables()
  Fs.write_file(
    "job.sh",
    """
      backup $"--ver" /home
      $"backup" --out $"Nightly log" --ver
      backup --out \\$"x" --ver "5$"

      """,
  )
  expect flagcheck("old new version --tool backup -s job.sh") == 1
  expect Stdout.out == """
    Commands that silently change meaning: none found

    Commands that now fail

      With --version:
        backup --out '$x' --ver '5$'  # collected
          before: output='$x', verbose, operand '5$'
          after:  option '--ver' is ambiguous; possibilities: '--verbose' '--version'
          at:     job.sh:3
        backup --out 'Nightly log' --ver  # collected
          before: output='Nightly log', verbose
          after:  option '--ver' is ambiguous; possibilities: '--verbose' '--version'
          at:     job.sh:2
        backup --ver /home  # collected
          before: verbose, operand /home
          after:  option '--ver' is ambiguous; possibilities: '--verbose' '--version'
          at:     job.sh:1
        backup --ver
          before: verbose
          after:  option '--ver' is ambiguous; possibilities: '--verbose' '--version'
          also:   --ve, --v

    Scripts read: 1. Calls checked: 3.

    Rank  Name       Silent changes  Failures
    1     --version  none            3 collected, 3 spellings

    """
}

test "a quoted assignment isn't a call, and nor is a string for eval or trap" {
  write_tables()
  Fs.write_file(
    "run.sh",
    """
      'label=mac/backup' --ver /a
      ./label=mac/backup --ver /b
      eval "backup --ver /c"
      trap 'backup --ver /d' EXIT

      """,
  )
  expect flagcheck("old new version --tool backup -s run.sh") == 1
  expect Stdout.out == """
    Commands that silently change meaning: none found

    Commands that now fail

      With --version:
        backup --ver /b  # collected
          before: verbose, operand /b
          after:  option '--ver' is ambiguous; possibilities: '--verbose' '--version'
          at:     run.sh:2
        backup --ver
          before: verbose
          after:  option '--ver' is ambiguous; possibilities: '--verbose' '--version'
          also:   --ve, --v

    Scripts read: 1. Calls checked: 1.

    Rank  Name       Silent changes  Failures
    1     --version  none            1 collected, 3 spellings

    """
}

test "a call in a script counts against each name that breaks it" {
  write_tables()
  Fs.write_file("a.sh", "set -e\ntime backup --ver 2 > log || echo failed\n")
  expect flagcheck("old new ver version quiet --tool backup -s a.sh") == 0
  expect Stdout.out == """
    Commands that silently change meaning

      With --ver:
        backup --ver 2  # collected
          before: verbose, operand 2
          after:  new, operand 2
          at:     a.sh:2
        backup --ver
          before: verbose
          after:  new

    Commands that now fail

      With --version:
        backup --ver 2  # collected
          before: verbose, operand 2
          after:  option '--ver' is ambiguous; possibilities: '--verbose' '--version'
          at:     a.sh:2
        backup --ver
          before: verbose
          after:  option '--ver' is ambiguous; possibilities: '--verbose' '--version'
          also:   --ve, --v

      With --ver:
        backup --ve
          before: verbose
          after:  option '--ve' is ambiguous; possibilities: '--verbose' '--ver'
          also:   --v

    Scripts read: 1. Calls checked: 1.

    Rank  Name       Silent changes           Failures
    1     --quiet    none                     none
    2     --version  none                     1 collected, 3 spellings
    3     --ver      1 collected, 1 spelling  2 spellings

    """
}

test "a call gets the same verdict from a script as from a file of commands" (pieces: List<Piece>) {
  write_tables(each(true, false), each(true, false))
  Fs.write_file("jobs", "backup {pieces.map(piece => piece.text).join(" ")}")
  code = flagcheck("old new ver version quiet --tool backup -c jobs")
  listed = Stdout.out.utf8_lossy()

  script_code = flagcheck("old new ver version quiet --tool backup -s jobs")
  found = Stdout.out.utf8_lossy()
  if code == 2 {
    expect script_code != 2 and not found.contains("collected")
    expect found.contains(
      "jobs:1: a variable may hide options\n\nScripts read: 1. Calls checked: 0."
    )
  } else {
    expect script_code == code
    expect found
        .replace("      at:     jobs:1\n", "")
        .replace("Scripts read: 1. Calls checked: 1.\n\n", "")
      == listed
  }

  expect flagcheck("old new ver version quiet --tool backup -s jobs -c jobs") == code
  expect Stdout.out == if code == 2 { "" } else { found }
}

test "a place that isn't checked doesn't count against a name" {
  write_tables()
  Fs.write_file("a.sh", "xargs backup --ver < list\nsh -c 'backup --ver'\nmybackup --ver\n")
  expect flagcheck("old new quiet --tool backup -s a.sh") == 0
  expect Stdout.out == """
    Commands that silently change meaning: none found

    Commands that now fail: none found

    Places in scripts that weren't checked

        a.sh:1: may be run by another program

    Scripts read: 1. Calls checked: 0.

    Rank  Name     Silent changes  Failures
    1     --quiet  none            none

    """
}

test "what can't be checked is listed, and doesn't stop the run" {
  write_tables(old_stops: true, new_stops: true)
  Fs.write_file(
    "jobs/a.sh",
    """
      command -v backup >/dev/null || exit
      sudo -u bob backup --ver no
      backup $OPTS --ver
      backup --ver $'caf\\xe9'
      read -d $'\\0' x; backup --ver a
      ls | xargs /usr/bin/backup x --ver
      cd /var/backup

      """,
  )
  Fs.write_file("jobs/b.sh", "backup --ver no\necho \"oops\n")
  expect flagcheck("old new version --tool backup -s jobs") == 1
  expect Stdout.out == """
    Commands that silently change meaning: none found

    Commands that now fail

      With --version:
        backup --ver a  # collected
          before: verbose, operand a
          after:  option '--ver' is ambiguous; possibilities: '--verbose' '--version'
          at:     jobs/a.sh:5
        backup --ver
          before: verbose
          after:  option '--ver' is ambiguous; possibilities: '--verbose' '--version'
          also:   --ve, --v

    Places in scripts that weren't checked

        jobs/a.sh:2: may be run by another program
        jobs/a.sh:3: a variable may hide options
        jobs/a.sh:4: a word can't be read
        jobs/a.sh:6: may be run by another program
        jobs/b.sh: can't be read as a script

    Scripts read: 1. Calls checked: 1.

    Rank  Name       Silent changes  Failures
    1     --version  none            1 collected, 3 spellings

    """
}
