// The entries of a report, which have the same shape whether it's full or brief.
import ./breaks { Break }
import ./findings { Finding }
import ./glibc { Command }
import ./meanings { Meaning, Outcome }
import ./probes { Probe }

// What an entry says about a command.
pub data Display { command: Command, before: Meaning, after: Outcome }

pub fn Display.of(found: Break) -> Display {
  Display { command: found.example.command(), before: found.before, after: found.after }
}

// `commands` has the collected commands that share the entry, as they were written. It's empty for
// a generated command, and `similar` then has any others that break in the same way.
pub data Entry { shown: Display, commands: List<Command>, similar: List<Probe> = [] }

// Shows a finding in full.
pub fn Entry.of(finding: Finding) -> Entry {
  Entry {
    shown: Display.of(finding.shown),
    commands: if finding.shown.example is :collected(command) { [command] } else { [] },
    similar: finding.similar,
  }
}
