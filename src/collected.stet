// Reads the real command lines that a maintainer has collected, one on each line.
import shlex
import ./glibc { Command, Word }

pub table Problem | message: Str {
  open_quote      | "a quote is left open, or the line ends with a backslash"
  open_expansion  | "a $\{ $( or ` is left open"
  shell_syntax    | "there's an unquoted | & ; < > ( ) or `, so keep only the tool's own words"
  no_program      | "a command has to begin with the tool's name"
  lone_cr         | "a line has to end with LF or CR LF, but there's a CR by itself"
  zero_byte       | "a command can't have a zero byte"
}

pub data BadLine { number: Int, problem: Problem }

// Returns the distinct commands, sorted so that the order of the lines can't affect anything.
pub fn parse(text: Str) -> List<Command> {
  claim if succeeds { result.strictly_sorted((a, b) => a < b) }
  claim if succeeds {
    every command in result {
      any line in text.lines() { gives(line, command) }
    }
  }

  claim if succeeds {
    every line in text.lines() {
      parse_line(line) returns given
        and (given is none or any command in result { given == command })
    }
  }

  var commands = List<Command>()
  for index, line in text.lines() {
    command = parse_line(line) catch problem { fail BadLine { number: index + 1, problem } }
    if command is some(arguments) { commands.push(arguments) }
  }

  distinct_in_order(commands)
}

fn distinct_in_order(take commands: List<Command>) -> List<Command> {
  claim result.strictly_sorted((a, b) => a < b)
  claim every command: Command { result.has(command) == (old commands).has(command) }

  // Commands are totally ordered, so sorting puts any repeats side by side.
  prove every a in commands {
    every b in commands { not (a < b and b < a) }
  }

  prove every a in commands {
    every b in commands { a < b or b < a or a == b }
  }

  prove every a in commands {
    every b in commands {
      every c in commands { not (a < c) or a < b or b < c }
    }
  }

  commands.sort()
  commands.dedup()
  commands
}

spec fn gives(line: Str, command: Command) -> Bool {
  parse_line(line) returns given and given == command
}

// Reordering or repeating the lines changes nothing that the rest of the program sees.
pub proof fn order_is_ignored(a: Str, b: Str) {
  require parse(a) returns _, parse(b) returns _
  require every line in a.lines() { b.lines().has(line) }
  require every line in b.lines() { a.lines().has(line) }

  claim parse(a) == parse(b) by { same_members_sorted(parse(a), parse(b), (x, y) => x < y) }
}

// Returns none for a blank line or a comment.
fn parse_line(line: Str) -> Command? {
  // Any line can have a byte order mark, since files may have been joined.
  words = shlex.split(prepare_for_shlex(line.trim_prefix("\u{feff}"))) else fail Problem.open_quote
  program = try words.first()
  if program.starts_with("-") or program.has('=') { fail Problem.no_program }
  words[1..].map(word => Word.of(word) else fail Problem.zero_byte)
}

// What a character of a line can be inside.
table Enclosure | closer: Char | is_expansion: Bool {
  single        | '\''         | false
  dollar_single | '\''         | false
  double        | '"'          | false
  braces        | '}'          | true
  parentheses   | ')'          | true
  backquotes    | '`'          | true
}

// Returns the enclosure that `c` begins, if any. `inside` is the innermost one that's open.
fn opened_by(c: Char, inside: Enclosure?, is_after_dollar: Bool) -> Enclosure? {
  if inside is some(:single | :dollar_single | :backquotes) { return none }

  is_in_double = inside is some(:double)
  match c {
    '{' if is_after_dollar => :braces
    '(' if is_after_dollar or inside is some(:parentheses) => :parentheses
    '`' => :backquotes
    '\'' if not is_in_double => if is_after_dollar { :dollar_single } else { :single }
    '"' if not is_in_double => :double
    else => none
  }
}

// shlex only knows about quotes. So this drops the comment, and escapes what's inside an expansion,
// which then stays in its word as it was written. It refuses `tool | sort -r`, where sort's option
// could make the command look already invalid, and hide a break.
fn prepare_for_shlex(line: Str) -> Text {
  var prepared = "", open = List<Enclosure>(), is_escaped = false, is_comment = false

  // The character before this one, unless it was escaped.
  var previous: Char? = ' '
  for c in line.chars {
    if open.is_empty() and c == '\r' { fail Problem.lone_cr }
    if open.is_empty() and not is_escaped {
      if c == '#' and previous is some(' ' | '\t') { is_comment = true }
      if is_comment { continue }
      if c is '|' | '&' | ';' | '<' | '>' | '(' | ')' | '`' { fail Problem.shell_syntax }
    }

    inside = open.last()

    // The second half of $$ doesn't begin anything.
    ends_process_id = c == '$' and previous == '$' and inside is not some(:single | :dollar_single)
    needs_escape = match open {
      [:double, _, ..] => c is '"' | '\\'
      [first, ..] if first.is_expansion => true
      else => ends_process_id
    }

    if needs_escape { prepared.push('\\') }
    prepared.push_char(c)

    if is_escaped or ends_process_id {
      is_escaped = false
      previous = none
      continue
    }

    if c == inside?.closer {
      _ = open.pop()
    } else if opened_by(c, inside, previous == '$') is some(enclosure) {
      open.push(enclosure)
    } else {
      is_escaped = c == '\\' and inside is not some(:single)
    }

    previous = c
  }

  if open.any(enclosure => enclosure.is_expansion) { fail Problem.open_expansion }
  prepared
}
