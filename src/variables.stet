// Decides whether a variable may hide options. A table that stops at an operand takes $OPTS for
// one, so `tool $OPTS --ver` would look harmless, though the tool may well get to read --ver.
import ./glibc { Command }
import ./meanings { Outcome }
import ./options { Table }

// `before` is the command's outcome under the old table.
pub fn may_hide_options(old_table: Table, command: Command, before: Outcome) -> Bool {
  if not old_table.stops_at_operand { return false }
  :works(meaning) = before else return false

  // The operands are the command's last words, so any other -- comes before them.
  operands = meaning.operands
  command.count(word => word == "--") <= operands.count(word => word == "--")
    and has_option_after_variables(operands)
}

fn has_option_after_variables(operands: [Text]) -> Bool {
  next = operands.find_where(word => not word.starts_with("$")) else return false
  next > 0 and operands[next].starts_with("-") and operands[next] is not "-" | "--"
}

// Applies that rule to commands that glibc hasn't parsed yet.
pub fn that_may_hide_options(old_table: Table, commands: [read Command]) -> Set<Command> {
  var found = Set<Command>()
  if not old_table.stops_at_operand { return found }  // This only saves parsing them.

  for at, before in meanings.outcomes(old_table, commands.map(command => copy command)) {
    if may_hide_options(old_table, commands[at], before) { found.add(commands[at]) }
  }

  found
}
