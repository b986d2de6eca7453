// Builds commands and verdicts from text, for the tests of several modules.
import ./breaks { Baseline }
import ./glibc { Command, Word }
import ./options
import ./ranking { Verdict }

pub fn command_of(line: Str) -> Command { line.words().map(word => Word(word)) }

// Tries each name in the `proposed` table. A name is its verdict's label, with or without dashes.
pub fn verdicts_on(
  old_text: Str,
  proposed: Str,
  names: [Str],
  collected: [Command],
) -> List<Verdict> {
  baseline = Baseline(options.parse(old_text), collected)
  names.map(name => {
    Verdict(name, baseline.breaks(options.parse(proposed).with_name(name.trim_prefix("--"))))
  })
}
