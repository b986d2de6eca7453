// Reads the real command lines that a maintainer has collected, one on each line.
import shlex
import ./glibc { Command, Word }

pub table Problem | message: Str {
  open_quote      | "a quote is left open, or the line ends with a backslash"
  shell_syntax    | "there's an unquoted | & ; < > ( ) or `, so keep only the tool's own words"
  no_program      | "a command has to begin with the tool's name"
  zero_byte       | "a command can't have a zero byte"
}

pub data BadLine { number: Int, problem: Problem }

// Returns the distinct commands, sorted so that the order of the lines can't affect anything.
pub fn parse(text: Str) -> List<Command> {
  claim if succeeds { result.strictly_sorted((a, b) => a < b) }
  claim if succeeds {
    every command in result {
      any line in text.lines() { gives(line, command) }
    }
  }

  claim if succeeds {
    every line in text.lines() {
      parse_line(line) returns given
        and (given is none or any command in result { given == command })
    }
  }

  var commands = List<Command>()
  for index, line in text.lines() {
    command = parse_line(line) catch problem { fail BadLine { number: index + 1, problem } }
    if command is some(arguments) { commands.push(arguments) }
  }

  distinct_in_order(commands)
}

fn distinct_in_order(take commands: List<Command>) -> List<Command> {
  claim result.strictly_sorted((a, b) => a < b)
  claim every command: Command { result.has(command) == (old commands).has(command) }

  // Commands are totally ordered, so sorting puts any repeats side by side.
  prove every a in commands {
    every b in commands { not (a < b and b < a) }
  }

  prove every a in commands {
    every b in commands { a < b or b < a or a == b }
  }

  prove every a in commands {
    every b in commands {
      every c in commands { not (a < c) or a < b or b < c }
    }
  }

  commands.sort()
  commands.dedup()
  commands
}

spec fn gives(line: Str, command: Command) -> Bool {
  parse_line(line) returns given and given == command
}

// Reordering or repeating the lines changes nothing that the rest of the program sees.
pub proof fn order_is_ignored(a: Str, b: Str) {
  require parse(a) returns _, parse(b) returns _
  require every line in a.lines() { b.lines().has(line) }
  require every line in b.lines() { a.lines().has(line) }

  claim parse(a) == parse(b) by { same_members_sorted(parse(a), parse(b), (x, y) => x < y) }
}

// Returns none for a blank line or a comment.
fn parse_line(line: Str) -> Command? {
  words = shlex.split(line, skip_comments: true) else fail Problem.open_quote
  program = try words.first()
  if program.starts_with("-") or program.has('=') { fail Problem.no_program }
  if has_shell_syntax(line) { fail Problem.shell_syntax }
  words[1..].map(word => Word.of(word) else fail Problem.zero_byte)
}

type Quoting = unquoted | single | double | dollar_single

// shlex takes `tool | sort -r` for one command. If that were let through, sort's option could make
// the command look already invalid, and hide a break.
fn has_shell_syntax(line: Str) -> Bool {
  var quoting = Quoting.unquoted, is_escaped = false

  // The byte before this one, unless it was escaped.
  var previous: u8? = ' '
  for byte in line.bytes {
    if is_escaped {
      is_escaped = false
      previous = none
      continue
    }

    match (quoting, byte) {
      (:single | :dollar_single, '\'') | (:double, '"') => quoting = :unquoted
      (:unquoted | :double | :dollar_single, '\\') => is_escaped = true
      (:unquoted, '\'') => quoting = if previous == '$' { :dollar_single } else { :single }
      (:unquoted, '"') => quoting = :double
      (:unquoted, '#') if previous is some(' ' | '\t') => return false
      (:unquoted, '|' | '&' | ';' | '<' | '>' | '(' | ')' | '`') => return true
      else => {}
    }

    previous = byte
  }

  false
}
