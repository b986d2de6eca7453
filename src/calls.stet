// Decides which of a script's commands are calls of the tool.
import ./glibc { Command, Word }
import ./programs { is_tool, without_folder }
import ./shell { Token }

// Why something in a script isn't checked.
pub table Reason    | message: Str {
  other_program     | "may be run by another program"
  variable          | "a variable may hide options"
  unreadable_word   | "a word can't be read"
  unreadable_script | "can't be read as a script"
}

pub type Sighting = call(Command) | unchecked(Reason)

// Returns each sighting of the tool, after the line on which its name begins, or none if the script
// can't be read.
pub fn find(script: Str, tool: Str) -> List<(Size, Sighting)>? {
  commands = shell.commands(script, without_folder(tool)) catch _ { return none }
  commands.flat_map(words => sightings(words, tool))
}

fn sightings(words: [Token], tool: Str) -> List<(Size, Sighting)> {
  start = find_program(words, tool) else return []
  (program, arguments) = (words[start], words[start + 1..])
  if is_tool(program.text, tool) {
    command = if program.is_readable { command_of(arguments) } else { none }
    return [(program.line, command.map(it => Sighting.call(it)) else :unchecked(:unreadable_word))]
  }

  last_option = arguments.find_last_where(word => word.text.starts_with("-")) else return []
  arguments[..last_option]
    .filter(word => is_tool(word.text, tool))
    .map(word => (word.line, Sighting.unchecked(:other_program)))
}

// Returns the position of the first word that isn't an assignment or a wrapper without options.
fn find_program(words: [Token], tool: Str) -> Size? {
  claim if result is some(at) { at < words.size }

  var is_wrapped = false
  for at, word in words {
    // Unlike the shell, env and sudo take an assignment even if its name is quoted.
    if word.is_assignment or (is_wrapped and shell.is_assignment(word.text)) { continue }

    is_wrapper = without_folder(word.text) is "sudo" | "env" | "exec" | "command" | "nohup" | "time"
    has_option = words.get(at + 1) is some(next) and next.text.starts_with("-")
    if not is_wrapper or has_option or is_tool(word.text, tool) { return at }
    is_wrapped = true
  }

  none
}

fn command_of(arguments: [Token]) -> Command? {
  var command: Command = []
  for word in arguments {
    if not word.is_readable { return none }
    command.push(try Word.of(word.text))
  }

  command
}
