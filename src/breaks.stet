// Decides which commands a new table breaks.
import ./glibc { Command }
import ./meanings { Meaning, Outcome }
import ./options { Table }
import ./probes { Probe }

pub type Example = collected(Command) | generated(Probe)

pub fn Example.command(self) -> Command {
  match self {
    :collected(command) => command
    :generated(probe) => probe.command()
  }
}

pub type Harm = silent | failure

// A command that worked before, and now fails or does something else.
pub type Break {
  pub readonly example: Example,
  pub readonly before: Meaning,
  pub readonly after: Outcome,
}
  claim @after != :works(@before)

pub fn Break.harm(self) -> Harm {
  claim (result is :failure) == (@after is :rejected(_))

  if @after is :works(_) { :silent } else { :failure }
}

pub fn Break.into_parts(take self) -> (Example, Meaning, Outcome) {
  (take @example, take @before, take @after)
}

// The examples to try, and what each does under the old table.
pub type Baseline { pub readonly examples: List<Example>, pub readonly before: List<Outcome> }
  claim @before.size == @examples.size

pub fn Baseline.new(old_table: Table, collected: [Command]) -> Baseline {
  // Each collected command is tried once, and so is each generated one.
  claim if succeeds {
    any probes.generate(known) returned generated {
      known == old_table
        and result.examples
          == collected.map(command => Example.collected(command))
            + generated.map(probe => Example.generated(probe))
    }
  }

  claim if succeeds { were_parsed(old_table, result.examples, result.before) }

  examples = collected.map(command => Example.collected(command))
    + probes.generate(old_table).map(probe => Example.generated(probe))
  Baseline { before: outcomes(old_table, examples), examples }
}

pub fn Baseline.breaks(self, new_table: Table) -> List<Break> {
  claim if succeeds {
    any outcomes(known, tried) returned after {
      known == new_table and tried == @examples and are_breaks(@examples, @before, after, result)
    }
  }

  compare(@examples, @before, outcomes(new_table, @examples))
}

// Whether glibc was asked about the break's own command under both tables, and gave its outcomes.
pub spec fn is_real(found: Break, old_table: Table, new_table: Table) -> Bool {
  was_answered(old_table, found.example, :works(found.before))
    and was_answered(new_table, found.example, found.after)
}

spec fn was_answered(known: Table, example: Example, outcome: Outcome) -> Bool {
  any outcomes(asked, examples) returned all {
    asked == known and any at, tried in examples { tried == example and all.get(at) == outcome }
  }
}

// Returns the breaks among just these commands, with no generated ones.
pub fn among(commands: [Command], old_table: Table, new_table: Table) -> List<Break> {
  claim if succeeds {
    every found in result { is_real(found, old_table, new_table) }
  }

  examples = commands.map(command => Example.collected(command))
  compare(examples, outcomes(old_table, examples), outcomes(new_table, examples))
}

// Returns the collected commands that the old table rejects, each with glibc's reason.
pub fn Baseline.already_invalid(self) -> List<(Command, Text)> {
  claim every command: Command, reason: Text {
    result.has((command, reason)) == any at, example in @examples {
      example == :collected(command) and @before[at] == :rejected(reason)
    }
  }

  var invalid = List<(Command, Text)>()
  for at, example in @examples {
    if example is :collected(command) and @before[at] is :rejected(reason) {
      invalid.push((command, reason))
    }
  }

  invalid
}

spec fn were_parsed(known: Table, examples: [Example], all: [Outcome]) -> Bool {
  any meanings.outcomes(asked, commands) returned answered {
    asked == known
      and answered == all
      and commands.size == examples.size
      and every at, example in examples { commands[at] == example.command() }
  }
}

fn outcomes(known: Table, examples: [Example]) -> List<Outcome> {
  claim if succeeds { were_parsed(known, examples, result) }

  meanings.outcomes(known, examples.map(example => example.command()))
}

spec fn shows(found: Break, example: Example, before: Outcome, after: Outcome) -> Bool {
  found.example == example and before == :works(found.before) and found.after == after
}

// Whether `all` has each example that worked and now has another outcome, once, and nothing else.
spec fn are_breaks(examples: [Example], before: [Outcome], after: [Outcome], all: [Break]) -> Bool {
  if before.size != examples.size or after.size != examples.size { return false }
  broken =
    range_list(0, examples.size).filter(at => before[at] is :works(_) and after[at] != before[at])
  all.size == broken.size
    and every i, at in broken { shows(all[i], examples[at], before[at], after[at]) }
}

fn compare(examples: [Example], before: [Outcome], after: [Outcome]) -> List<Break> {
  require before.size == examples.size and after.size == examples.size

  claim are_breaks(examples, before, after, result)

  // Each break is one of the examples, with the outcomes that it really had.
  claim every found in result {
    any at in 0..examples.size { shows(found, examples[at], before[at], after[at]) }
  }

  // No break is missed.
  claim every at in 0..examples.size {
    if before[at] is :works(_) and after[at] != before[at] {
      any found in result { shows(found, examples[at], before[at], after[at]) }
    }
  }

  var found = List<Break>()
  for at, example in examples {
    if before[at] is :works(meaning) and after[at] != before[at] {
      found.push(Break { example, before: meaning, after: after[at] })
    }
  }

  found
}
