// Shortens a report's collected commands for --brief, by leaving their operands out.
import ./breaks { Break }
import ./findings { Group }
import ./glibc { Command }
import ./meanings { Meaning, Outcome, Use }
import ./options { Table }
import ./ranking { Verdict }

// What an entry says about a command.
pub data Display { command: Command, before: Meaning, after: Outcome }

// `commands` has the collected commands that share the entry, as they were written.
pub data Entry { shown: Display, commands: List<Command> }

// A break may depend on an operand, so each shortened command is tried too. This has what glibc
// said of those that break, with the candidates that it was said of.
pub type Brief { confirmed: Map<Display, Set<Text>> }

pub fn Brief.new() -> Brief { Brief { confirmed: Map() } }

// Tries the collected commands that a candidate breaks again, without their operands.
pub fn Brief.try_shortened(edit self, verdict: Verdict, old_table: Table, named_table: Table) {
  collected = verdict.breaks.filter(found => found.example is :collected(_))
  commands = Set.of(collected.map(found => shortened(found).command)).keys()
  for found in breaks.among(commands, old_table, named_table) {
    @confirmed.get_or_insert(summary(found.example.command(), found), Set()).add(verdict.label)
  }
}

// Returns the entries for a group's collected commands, sorted by the words that are shown.
pub fn Brief.entries(self, group: Group) -> List<Entry> {
  var commands_by_shown = Map<Display, List<Command>>()
  for finding in group.findings {
    :collected(command) = finding.shown.example else continue
    commands_by_shown.get_or_insert(@show(finding.shown, group.labels), []).push(command)
  }

  commands_by_shown
    .map((shown, commands) => Entry { shown, commands })
    .sorted_by(entry => entry.shown.command)
}

// A command keeps its operands, unless it breaks in the same way without them under each name.
fn Brief.show(self, found: Break, labels: [Text]) -> Display {
  short = shortened(found)
  if @confirmed.get(short) is some(its) and labels.all(label => its.has(label)) { return short }
  Display { command: found.example.command(), before: found.before, after: found.after }
}

fn shortened(found: Break) -> Display {
  summary(without_operands(found.example.command(), found.before.options), found)
}

// Shows `command` with the break's outcomes, but for their operands.
fn summary(take command: Command, found: Break) -> Display {
  after: Outcome = match found.after {
    :works(meaning) => :works(Meaning { options: meaning.options })
    :rejected(reason) => :rejected(reason)
  }

  Display { command, before: Meaning { options: found.before.options }, after }
}

// Returns just the words that hold the command's options and their values. `uses` is what glibc
// read in it, in order, and tells a value from an operand that's spelled the same.
fn without_operands(command: Command, uses: [Use]) -> Command {
  var kept: Command = [], left = uses, is_value = false
  for word in command {
    if is_value {
      kept.push(word)
      is_value = false
    } else if not left.is_empty() and word.starts_with("-") and word != "-" {
      kept.push(word)
      (count, takes_next_word) = options_in(word, left)
      left = left[count..]
      is_value = takes_next_word
    }
  }

  kept
}

// Returns how many of `uses` are in the word, and whether the last one's value is the next word.
fn options_in(word: Str, uses: [Use]) -> (Size, Bool) {
  require word.size > 1 and not uses.is_empty()

  if word.starts_with("--") { return (1, uses[0].value is not none and not word.has('=')) }

  // A run of letters ends at the first that has a value.
  letters = uses.first_items(word.size - 1)
  at = letters.find_where(use => use.value is not none) else return (letters.size, false)
  (at + 1, at + 1 == word.size - 1)
}
