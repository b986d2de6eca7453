// Reads the real command lines that a maintainer has collected, one on each line.
import ./glibc { Command, Word }
import ./line_check { Problem }
import ./lists { distinct_in_order }
import ./programs { can_be_program, without_folder }
import ./shell

pub data BadLine { number: Int, problem: Problem }

// A line whose first word isn't the tool's name. Both are as they were written.
pub data OtherProgram { number: Int, found: Text, expected: Text }

pub fn OtherProgram.message(self, is_tool_given: Bool) -> Text {
  source = if is_tool_given { "--tool is" } else { "the first command with" }
  "{Problem.no_program.message}, but this one begins with {@found}, and {source} {@expected}"
}

// What's on a line that isn't blank or a comment.
data Call { program: Text, arguments: Command }

// Returns the distinct commands, sorted so that the order of the lines can't affect anything.
// If no `tool` is given, it's the program of the first command.
pub fn parse(text: Str, tool: Str? = none) -> List<Command> {
  claim succeeds == name_one_tool(text.lines(), tool)
  claim if succeeds { result.strictly_sorted((a, b) => a < b) }
  claim if succeeds {
    every command in result {
      any line in text.lines() { gives(line, command) }
    }
  }

  claim if succeeds {
    every line in text.lines() {
      parse_line(line) returns given
        and (given is none or any command in result { given?.arguments == command })
    }
  }

  var commands = List<Command>(), name: Text? = tool
  lines = text.lines()
  for index, line in lines {
    invariant tool is none or name == tool
    invariant match name {
      none => every done in lines[..index] { is_blank(done) }
      some(program) => every done in lines[..index] { only_runs(done, program) }
    }

    invariant name == tool or any done in lines[..index] {
      parse_line(done) returns its and its is not none and its?.program == name
    }

    invariant every done in lines[..index] {
      parse_line(done) returns its
        and (its is none or any command in commands { its?.arguments == command })
    }

    number = index + 1
    given = parse_line(line) catch problem { fail BadLine { number, problem } }
    call = given else continue
    expected = name else call.program
    match programs.naming(call.program, expected) {
      :the_tool => commands.push(call.arguments)
      :another_name => fail OtherProgram { number, found: call.program, expected }
      :not_a_program => fail BadLine { number, problem: :no_program }
    }

    name = expected
  }

  distinct_in_order(commands)
}

spec fn is_blank(line: Str) -> Bool { parse_line(line) returns given and given is none }

// Whether the line can be read, and either has no command or runs `program`.
spec fn only_runs(line: Str, program: Str) -> Bool {
  parse_line(line) returns given
    and if given is some(call) {
      can_be_program(call.program) and without_folder(call.program) == without_folder(program)
    }
}

// Whether all the commands run the same program, which is `tool` if that's given.
spec fn name_one_tool(lines: [Str], tool: Str?) -> Bool {
  every line in lines {
    parse_line(line) returns given
      and if given is some(call) {
        every other in lines { only_runs(other, tool else call.program) }
      }
  }
}

spec fn gives(line: Str, command: Command) -> Bool {
  parse_line(line) returns given and given?.arguments == command
}

// Reordering or repeating the lines changes nothing that the rest of the program sees.
pub proof fn order_is_ignored(a: Str, b: Str, tool: Str?) {
  require parse(a, tool) returns _, parse(b, tool) returns _
  require every line in a.lines() { b.lines().has(line) }
  require every line in b.lines() { a.lines().has(line) }

  claim parse(a, tool) == parse(b, tool) by {
    same_members_sorted(parse(a, tool), parse(b, tool), (x, y) => x < y)
  }
}

// Nor does it change whether they're refused, whichever command comes first.
pub proof fn order_never_refuses(a: Str, b: Str, tool: Str?) {
  require every line in a.lines() { b.lines().has(line) }
  require every line in b.lines() { a.lines().has(line) }

  claim name_one_tool(a.lines(), tool) == name_one_tool(b.lines(), tool)
}

// Returns none for a blank line or a comment. The words come from the reader of scripts, so that a
// call is the same wherever it's found.
fn parse_line(line: Str) -> Call? {
  text = line.trim_prefix("\u{feff}")  // Any line can have this mark, if files were joined.
  line_check.check(text)
  tokens = shell.split(text) else fail Problem.not_one_call
  if tokens.any(token => not token.is_readable) { fail Problem.not_utf8 }

  program = try tokens.first()
  arguments = tokens[1..].map(token => Word.of(token.text) else fail Problem.zero_byte)
  Call { program: program.text, arguments }
}
