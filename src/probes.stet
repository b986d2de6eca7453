// Generates commands from a table. Many are invalid, and it's left to glibc to say which.
import ./glibc { Command, Word }
import ./options { Table }

// The simplest come first, since a report shows the first one that breaks.
pub type Placement =
  | alone                      // --out
  | before_value               // --out VALUE
  | joined_to_value            // --out=VALUE or -oVALUE
  | in_a_run                   // -vv, which changes if -v starts to take a value
  | after_operand              // FILE --out
  | between_operand_and_value  // FILE --out VALUE

// A spelling is a letter, a long name or an abbreviation of one, with its dashes.
pub data Probe { spelling: Word, placement: Placement }

pub fn Probe.command(self) -> Command {
  match @placement {
    :alone => [@spelling]
    :before_value => [@spelling, "VALUE"]
    :joined_to_value => [if is_long(@spelling) { "{@spelling}=VALUE" } else { "{@spelling}VALUE" }]
    :in_a_run => ["{@spelling}{@spelling.trim_prefix("-")}"]
    :after_operand => ["FILE", @spelling]
    :between_operand_and_value => ["FILE", @spelling, "VALUE"]
  }
}

fn is_long(spelling: Str) -> Bool { spelling.starts_with("--") }

// A value that's attached to such a letter would be read as more letters, as -aVALUE is -a -V ALUE.
fn is_flag_letter(known: Table, spelling: Str) -> Bool {
  known.shorts.any(
    short => short.argument is :absent and spelling.bytes is ['-', byte] and byte == short.letter
  )
}

spec fn suits(known: Table, placement: Placement, spelling: Word) -> Bool {
  match placement {
    :in_a_run => not spelling.starts_with("--")
    :joined_to_value => every short in known.shorts {
      if spelling == "-{Char(short.letter)}" { short.argument is not :absent }
    }
    else => true
  }
}

spec fn is_tried(known: Table, spelling: Word, all: [Probe]) -> Bool {
  every placement in Placement.all {
    if suits(known, placement, spelling) { all.has(Probe { spelling, placement }) }
  }
}

// Returns every spelling in every placement that suits it, and in no other.
pub fn generate(known: Table) -> List<Probe> {
  claim every spelling in spellings(known) { is_tried(known, spelling, result) }
  claim every probe in result { suits(known, probe.placement, probe.spelling) }

  var probes = List<Probe>()
  all = spellings(known)
  for at, spelling in all {
    invariant every done in all[..at] { is_tried(known, done, probes) }

    for next, placement in Placement.all {
      invariant every done in all[..at] { is_tried(known, done, probes) }
      invariant every done in Placement.all[..next] {
        if suits(known, done, spelling) { probes.has(Probe { spelling, placement: done }) }
      }

      if placement is :in_a_run and is_long(spelling) { continue }
      if placement is :joined_to_value and is_flag_letter(known, spelling) { continue }
      probes.push(Probe { spelling, placement })
    }
  }

  // This shows a change in where options stop, even if the table is empty.
  probes.push(Probe { spelling: "--", placement: :after_operand })
  probes
}

// Each name comes before its abbreviations, since people are likelier to use a longer one.
fn spellings(known: Table) -> List<Word> {
  claim every short in known.shorts { result.has("-{Char(short.letter)}") }
  claim every long in known.longs {
    every size in 1..=long.name.size {
      if long.name.is_boundary(size) {
        any word in result { word == "--{long.name[..size]}" }
      }
    }
  }

  var all = Set<Word>()
  for long in known.longs {
    for size in reverse 1..=long.name.size {
      if long.name.is_boundary(size) { all.add("--{long.name[..size]}") }
    }
  }

  for short in known.shorts { all.add("-{Char(short.letter)}") }
  all.keys()
}
