// The paths that -s takes, and the scripts that it finds in a folder.
import file_details
import random
import ../main { flagcheck, refusal, write_tables }

with main

test "scripts need --tool, and paths that can be opened" {
  Fs.write_file("a.sh", "backup --ver\n")
  (options, message) = each(
    ("-s a.sh", "--scripts needs --tool, to know whose calls to find"),
    ("--tool backup -s a.sh -s missing", `"missing": no such file or folder`),
  )

  expect refusal("old new version {options}") == message
}

test "a folder is searched for scripts, and their calls join those from -c" {
  write_tables()
  Fs.write_file("list", "backup --ver a\nbackup --ver b\n")
  Fs.write_file("jobs/z.sh", "backup --ver a; backup --ver 'a'\nbackup --colr\n")
  Fs.write_file("jobs/sub/weekly", "#!/usr/bin/env bash\n./backup --ver a\n")
  Fs.write_file("jobs/my job", "#!/bin/sh -e\nbackup --ver c\n")
  Fs.write_file("jobs/quiet.sh", "echo hello\n")
  Fs.write_file("jobs/notes.txt", "backup --ver no\n")
  Fs.write_file("jobs/other", "#!/usr/bin/fish\nbackup --ver no\n")
  expect flagcheck("old new version --tool backup -s jobs/z.sh -c list -s jobs/") == 1
  expect Stdout.out == """
    Commands that silently change meaning: none found

    Commands that now fail

      With --version:
        backup --ver a  # collected
          before: verbose, operand a
          after:  option '--ver' is ambiguous; possibilities: '--verbose' '--version'
          at:     jobs/sub/weekly:2, jobs/z.sh:1
        backup --ver b  # collected
          before: verbose, operand b
          after:  option '--ver' is ambiguous; possibilities: '--verbose' '--version'
        backup --ver c  # collected
          before: verbose, operand c
          after:  option '--ver' is ambiguous; possibilities: '--verbose' '--version'
          at:     'jobs/my job':2
        backup --ver
          before: verbose
          after:  option '--ver' is ambiguous; possibilities: '--verbose' '--version'
          also:   --ve, --v

    Collected commands that were already invalid, and don't count

        backup --colr
          before: unrecognized option '--colr'
          at:     jobs/z.sh:2

    Scripts read: 4. Calls checked: 5.

    Rank  Name       Silent changes  Failures
    1     --version  none            3 collected, 3 spellings

    """
}

const ambiguous = "option '--ver' is ambiguous; possibilities: '--verbose' '--version'"

test "a link is skipped in a folder, and followed if it's given" {
  Fs.write_file("jobs/sub/a", "\u{feff}#!/bin/sh\r\nbackup \\\r\n--ver\r\n")
  file_details.make_symlink("sub/a", "jobs/link.sh")
  file_details.make_symlink("sub", "jobs/again")
  (path, place) =
    each(("jobs//", "jobs/sub/a"), ("jobs/link.sh", "jobs/link.sh"), ("jobs/again", "jobs/again/a"))
  expect flagcheck("old new version --tool backup -s {path}") == 1
  expect Stdout.out.contains("{ambiguous}\n      at:     {place}:2\n")
  expect Stdout.out.contains("--v\n\nScripts read: 1. Calls checked: 1.\n")
}

fn write_odd_scripts() {
  Fs.write_file("jobs/a.sh", "backup --ver\nxargs backup -v\n")
  Fs.write_file("jobs/sub/b.sh", "backup --ver; backup -x\n")
  Fs.write_file("jobs/plain", "backup --ve\n")
  Fs.write_file("jobs/empty", "")
  Fs.write_file("jobs/latin1", concat(["#!/bin/sh\nbackup --ver # caf", [0xe9]]))
  Fs.write_file("jobs/picture", [0xff; 9])
  Fs.write_file("jobs/secret.sh", "backup --ver\n")
  Fs.write_file("jobs/shut/c.sh", "backup --ver\n")
  file_details.chmod("jobs/secret.sh", 0)
  file_details.chmod("jobs/shut", 0)
}

test "what can't be opened is listed if it's in a folder, and refused if it's given" {
  write_odd_scripts()
  expect flagcheck("old new quiet --tool backup -s jobs") == 0
  expect Stdout.out.contains("""
    Places in scripts that weren't checked

        jobs/a.sh:2: may be run by another program
        jobs/latin1: can't be read as a script
        jobs/secret.sh: can't be read as a script
        jobs/shut: can't be read as a script

    Scripts read: 2. Calls checked: 3.
    """)

  _ = refusal("old new quiet --tool backup -s jobs -s jobs/{each("secret.sh", "shut")}")
}

table ScriptPath | text: Str {
  folder         | "jobs"
  with_slash     | "jobs/"
  other_name     | "./jobs"
  subfolder      | "jobs/sub"
  script         | "jobs/a.sh"
  plain          | "jobs/plain"
  picture        | "jobs/picture"
}

test "reordering or repeating -s doesn't change a byte" (paths: List<ScriptPath>, seed: u64) {
  write_odd_scripts()
  given = Set.of(paths).map(path => "-s {path.text}") + [each("", "-s jobs/secret.sh")]
  start = "old new ver version --tool backup {each("", "--brief")}"
  in_order = (flagcheck("{start} {given.join(" ")}"), copy Stdout.out)

  var rng = random.new(seed), shuffled = given + paths.map(path => "--scripts {path.text}")
  rng.shuffle(edit shuffled)
  expect (flagcheck("{start} {shuffled.join(" ")}"), copy Stdout.out) == in_order
}
