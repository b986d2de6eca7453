// Decides whether a word names the tool, for collected lines and for scripts alike.
import ./shell

// What a word is to the tool. `not_a_program` has its name, but is an option or an assignment.
pub type Naming = the_tool | another_name | not_a_program

pub fn naming(word: Str, tool: Str) -> Naming {
  if without_folder(word) != without_folder(tool) { return :another_name }
  if can_be_program(word) { :the_tool } else { :not_a_program }
}

pub fn is_tool(word: Str, tool: Str) -> Bool { naming(word, tool) is :the_tool }

pub fn can_be_program(word: Str) -> Bool {
  not word.starts_with("-") and not shell.is_assignment(word)
}

pub fn without_folder(program: Str) -> Str {
  claim not result.has('/')
  claim result == program or program.bytes.ends_with(['/'] + result.bytes)

  program.cut_last('/').1 else program
}
