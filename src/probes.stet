// Generates commands from a table. Many are invalid, and it's left to glibc to say which.
import ./glibc { Command, Word }
import ./options { Table }

// The simplest come first, since a report shows the first one that breaks.
pub type Placement =
  | alone                      // --out
  | before_value               // --out VALUE
  | joined_to_value            // --out=VALUE or -oVALUE
  | in_a_run                   // -vv, which changes if -v starts to take a value
  | after_operand              // FILE --out
  | between_operand_and_value  // FILE --out VALUE

// A spelling is a letter, a long name or an abbreviation of one, with its dashes.
pub data Probe { spelling: Word, placement: Placement }

pub fn Probe.command(self) -> Command {
  match @placement {
    :alone => [@spelling]
    :before_value => [@spelling, "VALUE"]
    :joined_to_value => [if is_long(@spelling) { "{@spelling}=VALUE" } else { "{@spelling}VALUE" }]
    :in_a_run => ["{@spelling}{@spelling.trim_prefix("-")}"]
    :after_operand => ["FILE", @spelling]
    :between_operand_and_value => ["FILE", @spelling, "VALUE"]
  }
}

fn is_long(spelling: Str) -> Bool { spelling.starts_with("--") }

// Returns every spelling in every placement that suits it.
pub fn generate(known: Table) -> List<Probe> {
  var probes = List<Probe>()
  for spelling in spellings(known) {
    for placement in Placement.all {
      if placement is :in_a_run and is_long(spelling) { continue }
      probes.push(Probe { spelling, placement })
    }
  }

  // This shows a change in where options stop, even if the table is empty.
  probes.push(Probe { spelling: "--", placement: :after_operand })
  probes
}

// Each name comes before its abbreviations, since people are likelier to use a longer one.
fn spellings(known: Table) -> List<Word> {
  var all = Set<Word>()
  for long in known.longs {
    var name: Text = long.name
    while not name.is_empty() {
      all.add("--{name}")
      _ = name.pop()
    }
  }

  for short in known.shorts { all.add("-{Char(short.letter)}") }
  all.keys()
}
