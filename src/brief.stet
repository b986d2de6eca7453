// Shortens a report's collected commands for --brief, by leaving their operands out.
import ./breaks { Break }
import ./entries { Display, Entry }
import ./findings { Group }
import ./glibc { Command }
import ./meanings { Meaning, Outcome, Use }
import ./options { Table }
import ./ranking { Verdict }

// A break may depend on an operand, so each shortened command is tried too. This has what glibc
// said of those that break, with the candidates that it was said of.
pub type Brief { confirmed: Map<Display, Set<Text>> }

pub fn Brief.new() -> Brief {
  claim every shown: Display, label: Text { not result.confirms(shown, label) }

  Brief { confirmed: Map() }
}

pub spec fn Brief.confirms(self, shown: Display, label: Text) -> Bool {
  @confirmed.get(shown) is some(labels) and labels.has(label)
}

spec fn is_summary_of(found: Break, shown: Display) -> Bool {
  shown.command == found.example.command() and has_outcomes_of(found, shown)
}

// Whether `shown` has the break's options and any message, with no operands.
spec fn has_outcomes_of(found: Break, shown: Display) -> Bool {
  shown.before.options == found.before.options
    and shown.before.operands.is_empty()
    and match found.after {
      :works(meaning) =>
        shown.after is :works(its) and its.options == meaning.options and its.operands.is_empty()
      :rejected(_) => shown.after == found.after
    }
}

// Whether `shown` is the whole break, or a shorter one with its outcomes that each name has too.
spec fn Brief.may_show(self, found: Break, labels: [Text], shown: Display) -> Bool {
  shown.command == found.example.command()
      and shown.before == found.before
      and shown.after == found.after
    or has_outcomes_of(found, shown) and every label in labels { @confirms(shown, label) }
}

spec fn Brief.may_merge(self, group: Group, commands: [Command], shown: Display) -> Bool {
  not commands.is_empty() and every command in commands {
    any finding in group.findings {
      finding.shown.example == :collected(command) and @may_show(finding.shown, group.labels, shown)
    }
  }
}

// Tries the collected commands that a candidate breaks again, without their operands.
pub fn Brief.try_shortened(edit self, verdict: Verdict, old_table: Table, named_table: Table) {
  // Only a command that really breaks is confirmed, and only for this candidate.
  claim every shown: Display, label: Text {
    if @confirms(shown, label) and not (old self).confirms(shown, label) {
      label == verdict.label and any breaks.among(_, known, tried) returned all {
        known == old_table
          and tried == named_table
          and any found in all { is_summary_of(found, shown) }
      }
    }
  }

  collected = verdict.breaks.filter(found => found.example is :collected(_))
  commands = Set.of(collected.map(found => shortened(found).command)).keys()
  for found in breaks.among(commands, old_table, named_table) {
    @confirmed.get_or_insert(summary(found.example.command(), found), Set()).add(verdict.label)
  }
}

// Returns the entries for a group's collected commands, sorted by the words that are shown.
pub fn Brief.entries(self, group: Group) -> List<Entry> {
  // No collected command is lost, so neither are its places.
  claim every finding in group.findings {
    if finding.shown.example is :collected(command) {
      any entry in result { entry.commands.has(command) }
    }
  }

  // An entry has only this group's commands, and is true of each.
  claim every entry in result { @may_merge(group, entry.commands, entry.shown) }

  claim every low in 0..result.size {
    every high in 0..low { result[high].shown.command <= result[low].shown.command }
  }

  var commands_by_shown = Map<Display, List<Command>>()
  for at, finding in group.findings {
    invariant every done in group.findings[..at] {
      if done.shown.example is :collected(its) {
        any _, commands in commands_by_shown { commands.has(its) }
      }
    }

    invariant every shown, commands in commands_by_shown { @may_merge(group, commands, shown) }

    :collected(command) = finding.shown.example else continue
    commands_by_shown.get_or_insert(@show(finding.shown, group.labels), []).push(command)
  }

  in_order(commands_by_shown.map((shown, commands) => Entry { shown, commands }))
}

fn in_order(entries: [Entry]) -> List<Entry> {
  claim every entry in entries { result.has(entry) }
  claim every entry in result { entries.has(entry) }
  claim every low in 0..result.size {
    every high in 0..low { result[high].shown.command <= result[low].shown.command }
  }

  entries.sorted_by(entry => entry.shown.command)
}

// A command keeps its operands, unless it breaks in the same way without them under each name.
fn Brief.show(self, found: Break, labels: [Text]) -> Display {
  claim @may_show(found, labels, result)

  short = shortened(found)
  if @confirmed.get(short) is some(its) and labels.all(label => its.has(label)) { return short }
  Display { command: found.example.command(), before: found.before, after: found.after }
}

fn shortened(found: Break) -> Display {
  summary(without_operands(found.example.command(), found.before.options), found)
}

// Shows `command` with the break's outcomes, but for their operands.
fn summary(take command: Command, found: Break) -> Display {
  after: Outcome = match found.after {
    :works(meaning) => :works(Meaning { options: meaning.options })
    :rejected(reason) => :rejected(reason)
  }

  Display { command, before: Meaning { options: found.before.options }, after }
}

// Returns just the words that hold the command's options and their values. `uses` is what glibc
// read in it, in order, and tells a value from an operand that's spelled the same.
fn without_operands(command: Command, uses: [Use]) -> Command {
  var kept: Command = [], left = uses, is_value = false
  for word in command {
    if is_value {
      kept.push(word)
      is_value = false
    } else if not left.is_empty() and word.starts_with("-") and word != "-" {
      kept.push(word)
      (count, takes_next_word) = options_in(word, left)
      left = left[count..]
      is_value = takes_next_word
    }
  }

  kept
}

// Returns how many of `uses` are in the word, and whether the last one's value is the next word.
fn options_in(word: Str, uses: [Use]) -> (Size, Bool) {
  require word.size > 1 and not uses.is_empty()

  if word.starts_with("--") { return (1, uses[0].value is not none and not word.has('=')) }

  // A run of letters ends at the first that has a value.
  letters = uses.first_items(word.size - 1)
  at = letters.find_where(use => use.value is not none) else return (letters.size, false)
  (at + 1, at + 1 == word.size - 1)
}
