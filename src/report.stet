// Writes the report: silent changes, then failures, then what wasn't counted, then the ranking.
import printf
import shlex
import system
import unicode
import ./breaks { Harm }
import ./brief { Brief }
import ./entries { Entry }
import ./findings { Group }
import ./glibc { Command }
import ./meanings { Meaning, Outcome }
import ./ranking { Verdict }
import ./survey { Place, Survey }

// What stays the same all through a report.
type Writer { tool: Str, survey: read Survey?, brief: read Brief? }

// `ranked` has the least damage first. `invalid` has the commands that the old table rejects.
// `survey` is none if no scripts were given, and `brief` is none for the full report.
pub fn write(
  tool: Str,
  ranked: [Verdict],
  invalid: [(Command, Text)],
  survey: Survey?,
  brief: Brief?,
) -> Text {
  // The whole section on silent changes leads, and the one on failures comes next.
  claim any Writer.breaks_section(_, _, first_ranked, first_harm) returned first {
    any Writer.breaks_section(_, _, second_ranked, second_harm) returned second {
      first_ranked == ranked
        and first_harm is :silent
        and second_ranked == ranked
        and second_harm is :failure
        and result.bytes.starts_with(first.bytes + ['\n'] + second.bytes)
    }
  }

  writer = Writer { tool, survey, brief }
  var sections: List<Text> = [
    writer.breaks_section("Commands that silently change meaning", ranked, :silent),
    writer.breaks_section("Commands that now fail", ranked, :failure),
  ]
  if not invalid.is_empty() { sections.push(writer.invalid_section(invalid)) }
  if survey is some(found) {
    if not found.unchecked.is_empty() { sections.push(unchecked_section(found.unchecked)) }
    sections.push("Scripts read: {found.scripts_read}. Calls checked: {found.calls_checked}.\n")
  }

  sections.push(ranking_section(ranked))
  sections.join("\n")
}

fn Writer.breaks_section(self, title: Str, ranked: [Verdict], harm: Harm) -> Text {
  // No finding is left out, however many there are.
  claim every group in findings.groups(ranked, harm) {
    every finding in group.findings {
      if @brief is none or finding.shown.example is :generated(_) {
        result.contains(@entry_lines(Entry.of(finding)))
      }
    }
  }

  // In a brief report, the collected commands have these entries instead.
  claim if @brief is some(shortened) {
    every group in findings.groups(ranked, harm) {
      every entry in shortened.entries(group) { result.contains(@entry_lines(entry)) }
    }
  }

  groups = findings.groups(ranked, harm)
  if groups.is_empty() { return "{title}: none found\n" }

  var text = "{title}\n"
  for group in take groups {
    is_shared_by_all = ranked.size > 1 and group.labels.size == ranked.size
    names: Text = if is_shared_by_all { "any of the names" } else { group.labels.join(" or ") }
    text.add("\n  With {names}:\n")
    for entry in @entries(group) { text.add(@entry_lines(entry)) }
  }

  text
}

// In a brief report, the collected commands' findings give way to shorter entries.
fn Writer.entries(self, take group: Group) -> List<Entry> {
  claim every finding in (old group).findings {
    if @brief is none or finding.shown.example is :generated(_) { result.has(Entry.of(finding)) }
  }

  claim if @brief is some(shortened) {
    every entry in shortened.entries(old group) { result.has(entry) }
  }

  var all = @brief?.entries(group) else []
  for finding in take group.findings {
    if @brief is none or finding.shown.example is :generated(_) { all.push(Entry.of(finding)) }
  }

  all
}

fn Writer.entry_lines(self, entry: Entry) -> Text {
  note: Text = match entry.commands.size {
    0 => ""
    1 => "  # collected"
    count => "  # {count} collected"
  }

  var text = "    {command_line(@tool, entry.shown.command)}{note}\n"
  text.add("      before: {describe_meaning(entry.shown.before)}\n")
  text.add("      after:  {describe(entry.shown.after)}\n")
  if not entry.similar.is_empty() {
    similar = entry.similar.map(probe => quote_all(probe.command()))
    text.add("      also:   {similar.join(", ")}\n")
  }

  text.add(@places_line(entry.commands))
  text
}

fn Writer.invalid_section(self, invalid: [(Command, Text)]) -> Text {
  var text = "Collected commands that were already invalid, and don't count\n\n"
  for (command, reason) in invalid {
    text.add("    {command_line(@tool, command)}\n      before: {describe(:rejected(reason))}\n")
    text.add(@places_line([command]))
  }

  text
}

// It's empty unless one of the commands is in a script.
fn Writer.places_line(self, commands: [Command]) -> Text {
  places = @survey?.places_of(commands) else []
  if places.is_empty() { return "" }
  "      at:     {places.map(place => describe_place(place)).join(", ")}\n"
}

fn unchecked_section(unchecked: [(Place, Text)]) -> Text {
  claim every (place, reason) in unchecked { result.contains(unchecked_line(place, reason)) }

  var text = "Places in scripts that weren't checked\n\n"
  for (place, reason) in unchecked { text.add(unchecked_line(place, reason)) }
  text
}

fn unchecked_line(place: Place, reason: Str) -> Text { "    {describe_place(place)}: {reason}\n" }

fn describe_place(place: Place) -> Text {
  file = if place.file.utf8() is some(name) { quote(name) } else { quote_with_escapes(place.file) }
  if place.line == survey.whole_file { file } else { "{file}:{place.line}" }
}

fn ranking_section(ranked: [Verdict]) -> Text {
  claim before unicode.format_table(rows) {
    rows.size == ranked.size + 1 and every at, verdict in ranked {
      rows[at + 1].size == 4
        and rows[at + 1][0] == "{ranking.place(verdict, ranked)}"
        and rows[at + 1][1] == verdict.label
    }
  }

  var rows: List<List<Text>> = [["Rank", "Name", "Silent changes", "Failures"]]
  for verdict in ranked {
    damage = verdict.damage
    rows.push([
      "{ranking.place(verdict, ranked)}",
      verdict.label,
      describe_counts(damage.silent_commands, damage.silent_spellings),
      describe_counts(damage.failed_commands, damage.failed_spellings),
    ])
  }

  unicode.format_table(rows, [])
}

fn describe_counts(commands: Size, spellings: Size) -> Text {
  var parts = List<Text>()
  if commands > 0 { parts.push("{commands} collected") }
  if spellings > 0 { parts.push(spellings.with_noun("spelling", "spellings")) }
  if parts.is_empty() { "none" } else { parts.join(", ") }
}

fn describe(outcome: Outcome) -> Text {
  match outcome {
    :works(meaning) => describe_meaning(meaning)
    :rejected(reason) => printf.replace_control_chars(reason)
  }
}

fn describe_meaning(meaning: Meaning) -> Text {
  options = meaning.options.map(use => match use.value {
    some(value) => "{quote(use.meaning)}={quote(value)}"
    none => quote(use.meaning)
  })

  parts = options + meaning.operands.map(operand => "operand {quote(operand)}")
  if parts.is_empty() { "no options or operands" } else { parts.join(", ") }
}

pub fn command_line(tool: Str, command: Command) -> Text {
  if command.is_empty() { quote(tool) } else { "{quote(tool)} {quote_all(command)}" }
}

fn quote_all(command: Command) -> Text { command.map(word => quote(word)).join(" ") }

// Quotes a word so that it can be pasted into a shell, and can't disturb a terminal.
fn quote(word: Str) -> Text {
  if word.chars.any(c => c.is_unsafe_to_print()) { return quote_with_escapes(word) }

  // shlex quotes every equals sign, which --out=FILE doesn't need.
  without_equals = word.replace("=", "")
  if word.starts_with("-") and shlex.quote(without_equals) == without_equals { return word }
  shlex.quote(word)
}

fn quote_with_escapes(word: [u8]) -> Text {
  var text = "$'"
  for c in system.decode_file_name(word).chars {
    if c.is_unsafe_to_print() or c is '\'' | '\\' {
      for byte in system.raw_name_bytes("{c}") { text.add("\\x{Int(byte).hex(2)}") }
    } else {
      text.push_char(c)
    }
  }

  text + "'"
}
