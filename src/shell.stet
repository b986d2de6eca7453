// Finds the simple commands in a shell script, wherever bash could run them. It follows bash's
// grammar only as far as it takes to tell a command from other text, and doesn't check it.
// This file moves the reader through the text, and each part reads one kind of syntax.
import shlex

part shell/grammar, shell/here_documents, shell/words, shell/expansions

// A word without its quotes, and with its expansions as they were written.
pub data Token {
  text: Text = "",
  line: Size,
  is_quoted: Bool = false,
  is_assignment: Bool = false,
  // If it isn't, `text` has the escapes of a $'...' as they were written.
  is_readable: Bool = true,
}

pub type LeftOpen {}

// Returns the commands that have a word which ends with `wanted`, without their redirections.
pub fn commands(script: Str, wanted: Str) -> List<List<Token>> {
  var text = ""
  for line in script.lines() { text.add("{line.trim_prefix("\u{feff}")}\n") }

  var reader = Reader { text: text.bytes, line: 1, wanted }
  reader.read_commands(is_substitution: false)
  take reader.found
}

// Returns the words of a line, or none if it can't be read, or has more than a simple command.
pub fn split(line: Str) -> List<Token>? {
  text = "{line}\n"
  var reader = Reader { text: text.bytes, line: 1 }
  words = reader.read_command_words() catch _ { return none }
  if reader.sees("\n") { words } else { none }
}

const word_enders = ascii_set(" \t\n|&;()<>")
const name_bytes = ascii_set_where(c => c is 'a'..='z' | 'A'..='Z' | '0'..='9' | '_')

type Reader {
  text: [u8],
  at: Size = 0,
  line: Size,
  wanted: Str? = none,  // A command goes in `found` if one of its words ends with this.
  found: List<List<Token>> = [],
  pending: List<HereDocument> = [],  // Their text begins on the next line.
  not_arithmetic: Set<Int> = Set(),  // Trying a (( twice would double the time at each depth.
}

// How far a reader has got, and how many commands and here-documents it has met on the way.
data Mark { at: Size, line: Size, found_count: Size, pending_count: Size }

fn Reader.mark(self) -> Mark {
  Mark { at: @at, line: @line, found_count: @found.size, pending_count: @pending.size }
}

// Undoes a wrong guess, which mustn't have begun the text of a here-document that was pending.
// `not_arithmetic` is kept, since it's true however the text is read.
fn Reader.rewind(edit self, mark: Mark) {
  @at = mark.at
  @line = mark.line
  @found.truncate(mark.found_count)
  @pending.truncate(mark.pending_count)
}

fn Reader.peek(self) -> u8? { @text.get(@at) }

fn Reader.next(edit self) -> u8 {
  byte = @peek() else fail LeftOpen {}
  @at += 1
  if byte == '\n' { @line += 1 }
  byte
}

fn Reader.since(self, start: Size) -> [u8] {
  @text.slice(start, @at) else panic("the reader has passed `start`")
}

// Returns the first position from `start` on that isn't in a backslash and line break.
fn Reader.past_continuations(self, start: Size) -> Size {
  var at = start
  while @text.get(at) == '\\' and @text.get(at + 1) == '\n' { at += 2 }
  at
}

// Returns where `expected` ends, if it comes next. Even an operator may be split over two lines.
fn Reader.end_of(self, expected: [u8]) -> Size? {
  var at = @at
  for byte in expected {
    at = @past_continuations(at)
    if @text.get(at) != byte { return none }
    at += 1
  }

  at
}

fn Reader.sees(self, expected: [u8]) -> Bool { @end_of(expected) is not none }

fn Reader.advance_to(edit self, end: Size) {
  while @at < end { _ = @next() }
}

fn Reader.eat(edit self, expected: [u8]) -> Bool {
  end = @end_of(expected) else return false
  @advance_to(end)
  true
}

fn Reader.skip_all(edit self, set: AsciiSet) {
  while @peek() is some(byte) and set.has(byte) { _ = @next() }
}
