// The entries of a report, which have the same shape whether it's full or brief.
import ./findings { Finding }
import ./glibc { Command }
import ./meanings { Meaning, Outcome }
import ./probes { Probe }

// What an entry says about a command.
pub data Display { command: Command, before: Meaning, after: Outcome }

// `commands` has the collected commands that share the entry, as they were written. It's empty for
// a generated command, and `similar` then has any others that break in the same way.
pub data Entry { shown: Display, commands: List<Command>, similar: List<Probe> = [] }

// Shows a finding in full. It's taken apart and not copied, since a report may have millions.
pub fn Entry.of(take finding: Finding) -> Entry {
  Finding { shown, similar } = take finding
  (example, before, after) = shown.into_parts()
  command = example.command()
  commands: List<Command> = if take example is :collected(written) { [written] } else { [] }
  Entry { shown: Display { command, before, after }, commands, similar }
}
