must only panic explicitly

import cli
import io
import system
import ./breaks { Baseline }
import ./brief { Brief }
import ./collected
import ./glibc { Command }
import ./meanings { WrongAnswer }
import ./options { Table }
import ./ranking { Verdict }
import ./report
import ./scripts
import ./survey { Survey }
import ./variables

// Shows which commands would fail or change meaning if a tool gained an option, and which name for
// it does the least harm. Each NAME, such as version, takes the place of --? in the PROPOSED table.
data Arguments {
  old_table: cli.File,
  proposed_table: cli.File,
  names: List<Text>,
  commands: cli.File?,  // real command lines, one on each line
  // a shell script, or a folder of them, in which to find the tool's calls
  scripts: List<cli.File>,
  tool: Text?,  // the tool's name, which every command has to begin with
  // leave operands out of the collected commands, and merge those that are then the same
  brief: Bool,
}

Arguments is cli.Cli {
  old_table as "OLD",
  proposed_table as "PROPOSED",
  names as "NAME",
  commands as "-c --commands FILE",
  scripts as "-s --scripts PATH",
  tool as "--tool TOOL"
}

type BadInput { message: Text }

data Candidate { label: Text, named_table: Table }

fn read_table(file: cli.File) -> Table {
  options.parse(io.read_text(file.path())) catch options.BadLine(bad) {
    fail BadInput { message: "{file.text()}:{bad.number}: {bad.problem.message()}" }
  }
}

fn read_old_table(file: cli.File) -> Table {
  old_table = read_table(file)
  if old_table.is_empty() {
    name = file.text()
    fail BadInput { message: "{name}: the old table is empty, so every name would look safe" }
  }

  if old_table.has_placeholder() {
    fail BadInput { message: "only the proposed table can have --?, and the old one comes first" }
  }

  old_table
}

fn read_commands(file: cli.File, tool: Str?) -> List<Command> {
  claim if succeeds {
    any collected.parse(_, named) returned all { named == tool and all == result }
  }

  text = io.read_text(file.path())
  collected.parse(text, tool) catch e {
    (number, reason) = match e {
      collected.BadLine(bad) => (bad.number, Text(bad.problem.message))
      collected.OtherProgram(other) => (other.number, other.message(tool is not none))
    }

    fail BadInput { message: "{file.text()}:{number}: {reason}" }
  }
}

// Returns none if no scripts were given.
fn survey_scripts(arguments: Arguments, old_table: Table) -> Survey? {
  claim if succeeds { (result is none) == arguments.scripts.is_empty() }
  claim if meanings.outcomes failed _ { fails WrongAnswer }
  claim if succeeds and result is some(surveyed) {
    any scripts.read_all returned all {
      any Survey.new(_, given) returned made { given == all and made == surveyed }
    }
  }

  if arguments.scripts.is_empty() { return none }

  tool = arguments.tool
    else fail BadInput { message: "--scripts needs --tool, to know whose calls to find" }
  Survey(old_table, scripts.read_all(arguments.scripts, tool))
}

// A file that was taken for a name would break nothing, and so win the ranking.
fn looks_like_file(name: Str) -> Bool {
  not name.starts_with("--") and (name.has('.') or name.has('/'))
}

// A table with no placeholder is the only candidate.
fn candidates(proposed: Table, names: [Text]) -> List<Candidate> {
  // Every name is tried, in a table that has that name.
  claim if succeeds {
    every given in names {
      any candidate in result {
        candidate.label == "--{given.trim_prefix("--")}"
          and proposed.with_name(given.trim_prefix("--")) returns named
          and candidate.named_table == named
      }
    }
  }

  // With no names, the proposed table is tried as it is.
  claim if succeeds and names.is_empty() { result.size == 1 and result[0].named_table == proposed }

  if names.first_where(name => looks_like_file(name)) is some(file) {
    fail BadInput {
      message: "can't try {file}: it looks like a file. -c takes one file of commands, "
        + "and a name with a dot or a slash needs its dashes, as in: -- --{file}",
    }
  }

  if not proposed.has_placeholder() {
    if names.is_empty() {
      return [Candidate { label: "the proposed table", named_table: proposed }]
    }

    fail BadInput { message: "the proposed table has no --? for the names to take the place of" }
  }

  if names.is_empty() {
    fail BadInput { message: "give at least one name to try for --?" }
  }

  Set.of(names.map(name => Text(name.trim_prefix("--")))).keys().map(name => {
    if name.starts_with("-") {
      fail BadInput { message: "can't try {name}: it isn't a long name" }
    }

    named_table = proposed.with_name(name) catch problem {
      fail BadInput { message: "can't try --{name}: {problem.message()}" }
    }

    Candidate { label: "--{name}", named_table }
  })
}

// Only a line from -c can be refused here, since the survey sets such calls in scripts aside.
fn refuse_hidden_options(tool: Str, old_table: Table, baseline: Baseline) {
  for at, example in baseline.examples {
    :collected(command) = example else continue
    if variables.may_hide_options(old_table, command, baseline.before[at]) {
      fail BadInput {
        message: "can't check {report.command_line(tool, command)}: a variable is taken for the "
          + "operand that ends the options, but nothing can tell what it holds, so write it out",
      }
    }
  }
}

spec fn is_verdict_on(candidate: Candidate, verdict: Verdict) -> Bool {
  verdict.label == candidate.label
    and any Baseline.breaks(_, tried) returned all {
      tried == candidate.named_table and all == verdict.breaks
    }
}

// Gives each candidate all that its own table breaks.
fn judge(baseline: Baseline, to_try: [Candidate]) -> List<Verdict> {
  claim if succeeds {
    result.size == to_try.size
      and every at, verdict in result { is_verdict_on(to_try[at], verdict) }
  }

  claim if succeeds {
    meanings.interpret never failed and meanings.outcomes never failed
  }

  var verdicts = List<Verdict>()
  for at, candidate in to_try {
    invariant verdicts.size == at
      and every done, verdict in verdicts { is_verdict_on(to_try[done], verdict) }

    verdicts.push(Verdict(candidate.label, baseline.breaks(candidate.named_table)))
  }

  verdicts
}

fn try_shortened(old_table: Table, to_try: [Candidate], verdicts: [Verdict]) -> Brief {
  require verdicts.size == to_try.size

  claim if succeeds {
    meanings.interpret never failed and meanings.outcomes never failed
  }

  // Each name's shortened commands are tried against its own table.
  claim before Brief.try_shortened(_, given, known, tried) {
    known == old_table
      and any at, candidate in to_try { given == verdicts[at] and tried == candidate.named_table }
  }

  var shortened = Brief()
  for at, verdict in verdicts {
    shortened.try_shortened(verdict, old_table, to_try[at].named_table)
  }

  shortened
}

// Prints the report, and returns whether some candidate breaks nothing.
fn run(arguments: Arguments) -> Bool {
  // There's no report once an answer from the C code has been refused.
  claim before io.write_stdout(_) { not meanings.interpret failed _ }
  claim before io.write_stdout(_) { not meanings.outcomes failed _ }
  claim if meanings.outcomes failed _ { fails WrongAnswer }

  // No name is judged against an old table that says nothing.
  claim before Baseline.new(known, _) {
    known.longs.size > 0 or known.shorts.size > 0 or known.stops_at_operand
  }

  // Every collected command and every candidate is tried, and what's printed is the report on them.
  claim before Baseline.new(_, tried) {
    arguments.commands is none or any read_commands(_, tool) returned all {
      tool == arguments.tool
        and if arguments.scripts.is_empty() {
          tried == all
        } else {
          any Survey.commands_with(_, given) returned joined { given == all and tried == joined }
        }
    }
  }

  claim before Baseline.new(known, tried) {
    any survey_scripts(_, its_table) returned surveyed {
      its_table == known
        and (surveyed is none
          or any Survey.commands_with(source, _) returned joined {
            surveyed == source and tried == joined
          })
    }
  }

  claim before judge(_, tried) {
    any candidates returned all { tried == all }
  }

  claim before try_shortened(known, tried, given) {
    (any Baseline.new(first, _) returned _ { known == first })
      and any judge(_, judged) returned all { tried == judged and given == all }
  }

  claim before ranking.rank(verdicts) {
    any judge returned all { verdicts == all }
  }

  claim before report.write(_, ranked, invalid, shown, brief_form) {
    (brief_form is not none) == arguments.brief
      and (any ranking.rank returned all { ranked == all })
      and (any survey_scripts returned surveyed { shown == surveyed })
      and any Baseline.already_invalid returned all { invalid == all }
  }

  claim if succeeds {
    any report.write returned text { io.printed() == text.bytes }
  }

  claim if succeeds {
    any ranking.rank(verdicts) returned _ {
      result == any verdict in verdicts { verdict.breaks.is_empty() }
    }
  }

  old_table = read_old_table(arguments.old_table)
  to_try = candidates(read_table(arguments.proposed_table), arguments.names)
  listed = if arguments.commands is some(file) { read_commands(file, arguments.tool) } else { [] }
  surveyed = survey_scripts(arguments, old_table)
  commands = if surveyed is some(found) { found.commands_with(listed) } else { listed }

  tool = arguments.tool else "tool"
  baseline = Baseline(old_table, commands)
  refuse_hidden_options(tool, old_table, baseline)

  verdicts = judge(baseline, to_try)
  shortened = if arguments.brief { try_shortened(old_table, to_try, verdicts) } else { none }
  io.write_stdout(
    report.write(tool, ranking.rank(verdicts), baseline.already_invalid(), surveyed, shortened)
  )
  verdicts.any(verdict => verdict.breaks.is_empty())
}

fn main() -> u8 {
  claim (result == 0) == (run returned true or cli.report returned 0)
  claim if meanings.outcomes failed _ { result == 3 }

  arguments = cli.read<Arguments>("flagcheck", reject_repeats: true) catch e {
    return cli.report(e)
  }

  has_safe_name = run(arguments) catch e {
    return match e {
      BadInput(bad) => io.report(2, "flagcheck: {system.unquoted_line(bad.message)}")
      io.Error(reason) => io.report(2, "flagcheck: {reason}")
      WrongAnswer(wrong) => io.report(
        3,
        "flagcheck: stopped, since the getopt_long wrapper can't be trusted: {system.unquoted_line(wrong.message())}",
      )
    }
  }

  if has_safe_name { 0 } else { 1 }
}
