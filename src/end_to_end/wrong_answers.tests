// An impossible answer from the C wrapper stops the run, whenever it comes.
import ../glibc { Glibc }
import ../main { flagcheck, write_tables }
import ../options
import ../probes

with main

test "an index outside the table stops the run with an explanation" {
  count = probes.generate(options.parse("verbose none -v --verbose")).size
  Glibc.parse.answer_next(List.filled(count, glibc.Answer.accepted([:long(1, none)])))
  expect flagcheck("old new version") == 3
  expect Stdout.out == ""
  expect Log.lines == [
    "flagcheck: stopped, since the getopt_long wrapper can't be trusted: "
      + "it returned index 1, which is outside a table of 1 long option",
  ]
}

test "a wrong answer about the last name stops the run too" {
  count = probes.generate(options.parse("verbose none -v --verbose")).size
  honest = List.filled(count, glibc.Answer.accepted([:long(0, none)]))
  (wrong, message) = each(
    (
      honest[1..] + [glibc.Answer.accepted([:long(2, none)])],
      "index 2, which is outside a table of 2 long options",
    ),
    (
      honest[1..] + [glibc.Answer.accepted([:short('x', none)])],
      "the letter with code 120, which isn't in the table",
    ),
    (copy honest[..1], "1 answer for {count} commands"),
  )

  for answers in [honest, honest, wrong] { Glibc.parse.answer_next(answers) }
  expect flagcheck("old new about version") == 3
  expect Stdout.out == ""
  expect Log.lines
    == ["flagcheck: stopped, since the getopt_long wrapper can't be trusted: it returned {message}"]
}

test "a wrong answer about a script's call stops the run too" {
  write_tables(old_stops: true, new_stops: true)
  Fs.write_file("a.sh", "backup --ver\n")
  Glibc.parse.answer_next([glibc.Answer.accepted([:long(3, none)])])
  expect flagcheck("old new version --tool backup -s a.sh") == 3
  expect Stdout.out == ""
}

test "a wrong answer about a shortened command stops the run too" {
  Fs.write_file("jobs", "tool --ver x\n")
  expect flagcheck("old new version -c jobs") == 1

  // The same answers are given again, and the next one is about `tool --ver`.
  for call in copy Glibc.parse.calls {
    Glibc.parse.answer_next(call.result else panic("it was answered"))
  }

  Glibc.parse.answer_next([glibc.Answer.accepted([:long(2, none)])])
  expect flagcheck("old new version -c jobs --brief") == 3
  expect Stdout.out == ""
}
