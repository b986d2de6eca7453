// The file of commands that -c takes.
import random
import shlex
import ../main { flagcheck, refusal, write_tables }

with main

test "a second file of commands can't push out the first" {
  Fs.write_file("nightly", "tool --ver\n")
  Fs.write_file("weekly", "tool -v\n")
  expect refusal("old new version -c nightly {each("-c", "--commands")} weekly")
    == "--commands was given twice (see --help)"
}

table Sample | line: Str {
  breaks     | "tool --ver"
  works      | "tool -vv a"
  mid_run    | "tool -xvv"
  ambiguous  | "tool a --v --v"
  ended      | "tool -- --ver"
}

test "reordering the collected commands doesn't change a byte" (samples: List<Sample>, seed: u64) {
  var lines = samples.map(sample => sample.line)
  Fs.write_file("commands", lines.join("\n"))
  arguments = "old new ver version -c commands {each("", "--brief")}"
  expect flagcheck(arguments) == 1
  first_report = copy Stdout.out

  var rng = random.new(seed)
  rng.shuffle(edit lines)
  Fs.write_file("commands", lines.join("\n"))
  expect flagcheck(arguments) == 1
  expect Stdout.out == first_report
}

const wrong_first_word = "a command has to begin with the tool's name, but this one begins with"

test "another program's line isn't counted as the tool's" {
  (line, program) = each(
    ("rsync --ver a b", "rsync"),
    ("sudo -u bob backup --ver /home", "sudo"),
    ("LANG=C backup --ver", "LANG=C"),
  )

  Fs.write_file("jobs", "# nightly\n{line}\n")
  expect refusal("old new version -c jobs --tool backup")
    == "jobs:2: {wrong_first_word} {program}, and --tool is backup"
}

test "without --tool, every line has to name what the first command does" {
  Fs.write_file("jobs", "backup -v /home\n/usr/bin/backup -v /srv\n\nrsync --ver a b\n")
  expect refusal("old new version -c jobs")
    == "jobs:4: {wrong_first_word} rsync, and the first command with backup"
}

test "the tool's folder may have an equals sign" {
  write_tables()
  Fs.write_file("cmds", "/ws/label=linux/backup --ver /home\nws/label=mac/backup --ver /srv\n")
  expect flagcheck("old new version --tool backup -c cmds") == 1
  expect Stdout.out == """
    Commands that silently change meaning: none found

    Commands that now fail

      With --version:
        backup --ver /home  # collected
          before: verbose, operand /home
          after:  option '--ver' is ambiguous; possibilities: '--verbose' '--version'
        backup --ver /srv  # collected
          before: verbose, operand /srv
          after:  option '--ver' is ambiguous; possibilities: '--verbose' '--version'
        backup --ver
          before: verbose
          after:  option '--ver' is ambiguous; possibilities: '--verbose' '--version'
          also:   --ve, --v

    Rank  Name       Silent changes  Failures
    1     --version  none            2 collected, 3 spellings

    """
}

test "an assignment that ends with the tool's name is refused" {
  Fs.write_file("cmds", "/ws/label=linux/backup --ver\nDIR=/opt/backup --ver\n")
  expect refusal("old new version {each("--tool backup", "")} -c cmds")
    == "cmds:2: a command has to begin with the tool's name"
}

// Only the first four are the same program.
table FirstWord | text: Str         | program: Str {
  bare          | "backup"          | "backup"
  relative      | "./backup"        | "backup"
  absolute      | "/usr/bin/backup" | "backup"
  in_variable   | "$BIN/backup"     | "backup"
  longer_start  | "mybackup"        | "mybackup"
  longer_end    | "backup.sh"       | "backup.sh"
  capital       | "Backup"          | "Backup"
  folder        | "backup/sudo"     | "sudo"
  default_name  | "tool"            | "tool"
}

// A line without a first word is a comment.
data Job { first_word: FirstWord?, arguments: Sample }

fn Job.line(self) -> Text {
  "{@first_word?.text else "# rsync"}{@arguments.line.trim_prefix("tool")}"
}

fn Job.differs_from(self, other: FirstWord) -> Bool {
  @first_word is some(word) and word.program != other.program
}

// Returns the command line that checks them.
fn write_jobs(jobs: [Job], tool: FirstWord?) -> Text {
  Fs.write_file("jobs", jobs.map(job => job.line()).join("\n"))
  "old new version -c jobs {tool.map(given => "--tool {given.text}") else ""}"
}

test "there's a report just if every line names the one tool, in any order" (
  jobs: List<Job>,
  tool: FirstWord?,
  seed: u64,
) {
  expected = tool else jobs.filter_map(job => job.first_word).first() else FirstWord.bare
  if jobs.find_where(job => job.differs_from(expected)) is some(at) {
    found = jobs[at].first_word else panic("a comment never differs")
    explanation = refusal(write_jobs(jobs, tool))
    expect explanation.starts_with("jobs:{at + 1}: {wrong_first_word} {found.text}, ")
    expect explanation.ends_with(" {expected.text}")
  }

  own = jobs.filter(job => not job.differs_from(expected))
  expect flagcheck(write_jobs(own, tool)) == 1
  expect Stdout.out.contains("    {shlex.quote(tool?.text else "tool")} --ver  # collected\n")
    == own.any(job => job.first_word is not none and job.arguments is :breaks)

  var rng = random.new(seed)
  for given in [jobs, own] {
    in_order = (flagcheck(write_jobs(given, tool)), copy Stdout.out)
    var shuffled = copy given
    rng.shuffle(edit shuffled)
    expect (flagcheck(write_jobs(shuffled, tool)), copy Stdout.out) == in_order
  }
}

test "a redirection is refused, and a quoted operator isn't" {
  Fs.write_file("cmds", "backup --ver 'a|b'\nbackup --ver /home > log\n")
  expect refusal("old new version --tool backup -c cmds")
    == "cmds:2: there's an unquoted | & ; < > ( ) or `, so keep only the tool's own words"
}

test "a line that couldn't be read in a script is refused" {
  Fs.write_file("cmds", "backup --ver \"$(a)\"\nbackup \"$(a #)\"\n")
  expect refusal("old new version --tool backup -c cmds")
    == "cmds:2: this isn't one call: it has more commands, leaves something open or nests too deep"
}

test "a word that isn't UTF-8 isn't blamed on a quote" {
  Fs.write_file("jobs", `backup --ver $'caf\xe9'`)
  expect refusal("old new version -c jobs --tool backup")
    == "jobs:1: a word isn't UTF-8: the escapes in each $'...' have to spell whole characters"
}

test "arithmetic in brackets doesn't make a collected command invalid" {
  write_tables()
  Fs.write_file(
    "cmds",
    """
      backup $"--ver" /home
      backup --out $[n -1] --ver
      backup --out $$"x" --ver

      """,
  )
  expect flagcheck("old new version --tool backup -c cmds") == 1
  expect Stdout.out == """
    Commands that silently change meaning: none found

    Commands that now fail

      With --version:
        backup --out '$$x' --ver  # collected
          before: output='$$x', verbose
          after:  option '--ver' is ambiguous; possibilities: '--verbose' '--version'
        backup --out '$[n -1]' --ver  # collected
          before: output='$[n -1]', verbose
          after:  option '--ver' is ambiguous; possibilities: '--verbose' '--version'
        backup --ver /home  # collected
          before: verbose, operand /home
          after:  option '--ver' is ambiguous; possibilities: '--verbose' '--version'
        backup --ver
          before: verbose
          after:  option '--ver' is ambiguous; possibilities: '--verbose' '--version'
          also:   --ve, --v

    Rank  Name       Silent changes  Failures
    1     --version  none            3 collected, 3 spellings

    """
}

test "arithmetic in brackets doesn't end the options, and can't be left open" {
  write_tables(old_stops: true, new_stops: true)
  Fs.write_file("cmds", "backup --out $[n + 1] --ver\n")
  expect flagcheck("old new version -c cmds") == 1
  expect Stdout.out.contains("    tool --out '$[n + 1]' --ver  # collected\n")

  Fs.write_file("cmds", "backup -v\nbackup --out $[n + 1 --ver\n")
  expect refusal("old new version -c cmds") == "cmds:2: a $[ $\{ $( or ` is left open"
}
