// Under stop-at-operand, a variable may hide the options that follow it.
import ../main { flagcheck, refusal, write_tables }
import ./pieces { Piece }

with main

test "a variable that's taken for an operand can't hide a break" {
  write_tables(old_stops: true, new_stops: true)
  Fs.write_file("jobs", "backup -v /srv\nbackup -v $OPTS \"$@\" --ver /home\n")
  expect refusal("old new version -c jobs --tool backup")
    == "can't check backup -v '$OPTS' '$@' --ver /home: a variable is taken for the "
      + "operand that ends the options, but nothing can tell what it holds, so write it out"
}

test "the same command is refused for its variable, whichever line comes first" {
  write_tables(old_stops: true, new_stops: true)
  Fs.write_file("jobs", each("t $A --ver -- x\nt $B -v\n", "t $B -v\nt $A --ver -- x\n"))
  expect refusal("old new version -c jobs").starts_with("can't check tool '$A' --ver -- x: ")
}

test "other commands with variables are checked" {
  write_tables(old_stops: true, new_stops: true)
  Fs.write_file(
    "jobs",
    """
      /usr/bin/backup --out $DIR --ver
      ./backup --out $DIR --ver
      backup --ver "$T" rsync -a
      backup -v -- $FILE -x
      backup $OPTS -- x
      backup $OPTS - x
      """,
  )
  expect flagcheck("old new version -c jobs --tool backup") == 1
  expect Stdout.out == """
    Commands that silently change meaning: none found

    Commands that now fail

      With --version:
        backup --out '$DIR' --ver  # collected
          before: output='$DIR', verbose
          after:  option '--ver' is ambiguous; possibilities: '--verbose' '--version'
        backup --ver '$T' rsync -a  # collected
          before: verbose, operand '$T', operand rsync, operand -a
          after:  option '--ver' is ambiguous; possibilities: '--verbose' '--version'
        backup --ver
          before: verbose
          after:  option '--ver' is ambiguous; possibilities: '--verbose' '--version'
          also:   --ve, --v

    Rank  Name       Silent changes  Failures
    1     --version  none            2 collected, 3 spellings

    """
}

// Whether NOTES.md says that the line is refused, if the old table stops at an operand.
fn has_variable_before_option(pieces: [Piece]) -> Bool {
  var is_after_variable = false
  for piece in pieces {
    match piece.role {
      :variable => is_after_variable = true
      :option | :unknown_option if is_after_variable => return true
      :option if piece is not :dashes_as_value => {}
      else => return false
    }
  }

  false
}

fn flagcheck_line(words: [Str]) -> u8 {
  Fs.write_file("jobs", "backup -v\nbackup {words.join(" ")}\n")
  flagcheck("old new version -c jobs")
}

test "a variable before an option is refused, and any other can't hide a break" (
  start: Piece?,
  middle: Piece,
  end: List<Piece>,
) {
  old_stops = each(true, false)
  write_tables(old_stops, each(true, false))
  pieces = [start, middle, each(Piece.unquoted, none)].filter_map(piece => piece) + end
  is_refused = old_stops and has_variable_before_option(pieces)
  expect flagcheck_line(pieces.map(piece => piece.text)) == if is_refused { 2 } else { 1 }
  expect Stdout.out.is_empty() == is_refused

  // If the line breaks when its variables hold -v, it has to be counted or refused as it stands.
  write_tables(old_stops: true, new_stops: true)
  if pieces.has(:dashes_as_value) { return }  // This is one of README.md's limits.
  _ = flagcheck_line(pieces.map(piece => if piece.role is :variable { "-v" } else { piece.text }))
  if Stdout.out.contains("1 collected") {
    expect flagcheck_line(pieces.map(piece => piece.text)) == 2
      or Stdout.out.contains("1 collected")
  }
}
