// Reads the real command lines that a maintainer has collected, one on each line.
import unicode
import ./glibc { Command, Word }
import ./lists { distinct_in_order }
import ./programs { can_be_program, without_folder }
import ./shell

pub table Problem | message: Str {
  open_quote      | "a quote is left open, or the line ends with a backslash"
  open_expansion  | "a $[ $\{ $( or ` is left open"
  shell_syntax    | "there's an unquoted | & ; < > ( ) or `, so keep only the tool's own words"
  not_one_call    | "this isn't one call: it has more commands, leaves something open or nests too deep"
  no_program      | "a command has to begin with the tool's name"
  lone_cr         | "a line has to end with LF or CR LF, but there's a CR by itself"
  zero_byte       | "a command can't have a zero byte"
  bad_escape      | "an escape in $'...' can't be read: it's \\c, has no digits, or is above \\377"
  not_utf8        | "a word isn't UTF-8: the escapes in each $'...' have to spell whole characters"
}

pub data BadLine { number: Int, problem: Problem }

// A line whose first word isn't the tool's name. Both are as they were written.
pub data OtherProgram { number: Int, found: Text, expected: Text }

pub fn OtherProgram.message(self, is_tool_given: Bool) -> Text {
  source = if is_tool_given { "--tool is" } else { "the first command with" }
  "{Problem.no_program.message}, but this one begins with {@found}, and {source} {@expected}"
}

// What's on a line that isn't blank or a comment.
data Call { program: Text, arguments: Command }

// Returns the distinct commands, sorted so that the order of the lines can't affect anything.
// If no `tool` is given, it's the program of the first command.
pub fn parse(text: Str, tool: Str? = none) -> List<Command> {
  claim succeeds == name_one_tool(text.lines(), tool)
  claim if succeeds { result.strictly_sorted((a, b) => a < b) }
  claim if succeeds {
    every command in result {
      any line in text.lines() { gives(line, command) }
    }
  }

  claim if succeeds {
    every line in text.lines() {
      parse_line(line) returns given
        and (given is none or any command in result { given?.arguments == command })
    }
  }

  var commands = List<Command>(), name: Text? = tool
  lines = text.lines()
  for index, line in lines {
    invariant tool is none or name == tool
    invariant match name {
      none => every done in lines[..index] { is_blank(done) }
      some(program) => every done in lines[..index] { only_runs(done, program) }
    }

    invariant name == tool or any done in lines[..index] {
      parse_line(done) returns its and its is not none and its?.program == name
    }

    invariant every done in lines[..index] {
      parse_line(done) returns its
        and (its is none or any command in commands { its?.arguments == command })
    }

    number = index + 1
    given = parse_line(line) catch problem { fail BadLine { number, problem } }
    call = given else continue
    expected = name else call.program
    match programs.naming(call.program, expected) {
      :the_tool => commands.push(call.arguments)
      :another_name => fail OtherProgram { number, found: call.program, expected }
      :not_a_program => fail BadLine { number, problem: :no_program }
    }

    name = expected
  }

  distinct_in_order(commands)
}

spec fn is_blank(line: Str) -> Bool { parse_line(line) returns given and given is none }

// Whether the line can be read, and either has no command or runs `program`.
spec fn only_runs(line: Str, program: Str) -> Bool {
  parse_line(line) returns given
    and if given is some(call) {
      can_be_program(call.program) and without_folder(call.program) == without_folder(program)
    }
}

// Whether all the commands run the same program, which is `tool` if that's given.
spec fn name_one_tool(lines: [Str], tool: Str?) -> Bool {
  every line in lines {
    parse_line(line) returns given
      and if given is some(call) {
        every other in lines { only_runs(other, tool else call.program) }
      }
  }
}

spec fn gives(line: Str, command: Command) -> Bool {
  parse_line(line) returns given and given?.arguments == command
}

// Reordering or repeating the lines changes nothing that the rest of the program sees.
pub proof fn order_is_ignored(a: Str, b: Str, tool: Str?) {
  require parse(a, tool) returns _, parse(b, tool) returns _
  require every line in a.lines() { b.lines().has(line) }
  require every line in b.lines() { a.lines().has(line) }

  claim parse(a, tool) == parse(b, tool) by {
    same_members_sorted(parse(a, tool), parse(b, tool), (x, y) => x < y)
  }
}

// Nor does it change whether they're refused, whichever command comes first.
pub proof fn order_never_refuses(a: Str, b: Str, tool: Str?) {
  require every line in a.lines() { b.lines().has(line) }
  require every line in b.lines() { a.lines().has(line) }

  claim name_one_tool(a.lines(), tool) == name_one_tool(b.lines(), tool)
}

// Returns none for a blank line or a comment. The words come from the reader of scripts, so that a
// call is the same wherever it's found.
fn parse_line(line: Str) -> Call? {
  text = line.trim_prefix("\u{feff}")  // Any line can have this mark, if files were joined.
  check_line(text)
  tokens = shell.split(text) else fail Problem.not_one_call
  if tokens.any(token => not token.is_readable) { fail Problem.not_utf8 }

  program = try tokens.first()
  arguments = tokens[1..].map(token => Word.of(token.text) else fail Problem.zero_byte)
  Call { program: program.text, arguments }
}

// What a character of a line can be inside.
table Enclosure | closer: Char | is_expansion: Bool {
  single        | '\''         | false
  dollar_single | '\''         | false
  double        | '"'          | false
  braces        | '}'          | true
  parentheses   | ')'          | true
  brackets      | ']'          | true
  backquotes    | '`'          | true
}

// Returns the enclosure that `c` begins, if any. `inside` is the innermost one that's open.
fn opened_by(c: Char, inside: Enclosure?, is_after_dollar: Bool) -> Enclosure? {
  if inside is some(:single | :dollar_single | :backquotes) { return none }

  is_in_double = inside is some(:double)
  match c {
    '{' if is_after_dollar => :braces
    '(' if is_after_dollar or inside is some(:parentheses) => :parentheses
    '[' if is_after_dollar or inside is some(:brackets) => :brackets
    '`' => :backquotes
    '\'' if not is_in_double => if is_after_dollar { :dollar_single } else { :single }
    '"' if not is_in_double => :double
    else => none
  }
}

// Refuses what a script may have and a collected line may not, such as `tool | sort -r`, where only
// some of the words are the tool's. It also says what's wrong with a quote or an escape.
fn check_line(line: Str) {
  var open = List<Enclosure>(), is_escaped = false, is_comment = false

  // The character before this one, unless it was escaped.
  var previous: Char? = ' '
  for (at, c) in unicode.char_indices(line) {
    if open.is_empty() and c == '\r' { fail Problem.lone_cr }
    if open.is_empty() and not is_escaped {
      if c == '#' and previous is some(' ' | '\t') { is_comment = true }
      if is_comment { continue }
      if c is '|' | '&' | ';' | '<' | '>' | '(' | ')' | '`' { fail Problem.shell_syntax }
    }

    if is_escaped and open is [:dollar_single] { check_escape(line.bytes[at..]) }
    inside = open.last()

    // The second half of $$ doesn't begin anything.
    ends_process_id = c == '$' and previous == '$' and inside is not some(:single | :dollar_single)
    if is_escaped or ends_process_id {
      is_escaped = false
      previous = none
      continue
    }

    if c == inside?.closer {
      _ = open.pop()
    } else if opened_by(c, inside, previous == '$') is some(enclosure) {
      open.push(enclosure)
    } else {
      is_escaped = c == '\\' and inside is not some(:single)
    }

    previous = c
  }

  if open.any(enclosure => enclosure.is_expansion) { fail Problem.open_expansion }
  if is_escaped or not open.is_empty() { fail Problem.open_quote }
}

// `rest` is what follows a backslash in $'...'.
fn check_escape(rest: [u8]) {
  (field, radix) = match rest {
    ['c', ..] => fail Problem.bad_escape
    ['0'..='7', ..] => (rest.first_items(3), 8)
    ['x', ..] => (rest[1..].first_items(2), 16)
    ['u', ..] => (rest[1..].first_items(4), 16)
    ['U', ..] => (rest[1..].first_items(8), 16)
    else => return
  }

  size = field.find_where(byte => byte.to_digit(radix) is none) else field.size
  code = field[..size].parse_digits(radix) else fail Problem.bad_escape
  if code == 0 { fail Problem.zero_byte }
  if radix == 8 and code > 255 { fail Problem.bad_escape }
}
