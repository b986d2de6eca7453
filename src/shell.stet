// Finds the simple commands in a shell script, wherever bash could run them. It follows bash's
// grammar only as far as it takes to tell a command from other text, and doesn't check it.
import ./collected

// A word without its quotes, and with its expansions as they were written.
pub data Token {
  text: Text = "",
  line: Size,
  is_quoted: Bool = false,
  is_assignment: Bool = false,
  // If it isn't, `text` has the escapes of a $'...' as they were written.
  is_readable: Bool = true,
}

pub type LeftOpen {}

// Returns the commands that have a word which ends with `wanted`, without their redirections.
pub fn commands(script: Str, wanted: Str) -> List<List<Token>> {
  var text = ""
  for line in script.lines() { text.add("{line.trim_prefix("\u{feff}")}\n") }

  var reader = Reader { text: text.bytes, line: 1, wanted }
  reader.read_commands(is_substitution: false)
  take reader.found
}

const word_enders = ascii_set(" \t\n|&;()<>")
const name_bytes = ascii_set_where(c => c is 'a'..='z' | 'A'..='Z' | '0'..='9' | '_')

// Returns the size of the variable's name that `word` begins with, or 0.
fn name_size(word: [u8]) -> Size {
  claim result <= word.size

  if word is ['0'..='9', ..] { 0 } else { word.skip(0, name_bytes) }
}

fn is_name(word: [u8]) -> Bool { not word.is_empty() and name_size(word) == word.size }

pub fn is_assignment(word: [u8]) -> Bool {
  size = name_size(word)
  rest = word[size..]
  size > 0 and match rest {
    ['=', ..] | ['+', '=', ..] => true
    ['[', ..] => rest.contains("]=") or rest.contains("]+=")
    else => false
  }
}

// Whether the word is part of a redirection that follows at once, as in 2>log or {fd}>log.
fn Token.is_descriptor(self) -> Bool {
  if @is_quoted { return false }
  if @text.strip_prefix("\{")?.strip_suffix("}") is some(name) { return is_name(name) }
  @text.bytes.all(byte => byte.is_digit())
}

type Reader { text: [u8], at: Size = 0, line: Size, wanted: Str, found: List<List<Token>> = [] }

fn Reader.peek(self) -> u8? { @text.get(@at) }

fn Reader.next(edit self) -> u8 {
  byte = @peek() else fail LeftOpen {}
  @at += 1
  if byte == '\n' { @line += 1 }
  byte
}

fn Reader.since(self, start: Size) -> [u8] {
  @text.slice(start, @at) else panic("the reader has passed `start`")
}

// Returns the first position from `start` on that isn't in a backslash and line break.
fn Reader.past_continuations(self, start: Size) -> Size {
  var at = start
  while @text.get(at) == '\\' and @text.get(at + 1) == '\n' { at += 2 }
  at
}

// Returns where `expected` ends, if it comes next. Even an operator may be split over two lines.
fn Reader.end_of(self, expected: [u8]) -> Size? {
  var at = @at
  for byte in expected {
    at = @past_continuations(at)
    if @text.get(at) != byte { return none }
    at += 1
  }

  at
}

fn Reader.sees(self, expected: [u8]) -> Bool { @end_of(expected) is not none }

fn Reader.advance_to(edit self, end: Size) {
  while @at < end { _ = @next() }
}

fn Reader.eat(edit self, expected: [u8]) -> Bool {
  end = @end_of(expected) else return false
  @advance_to(end)
  true
}

// Skips blanks and any comment, as far as the end of the line.
fn Reader.skip_blanks(edit self) {
  while @eat(" ") or @eat("\t") {}
  @advance_to(@past_continuations(@at))
  if @peek() == '#' {
    while @peek() is some(byte) and byte != '\n' { _ = @next() }
  }
}

// Reads to the end of the text, or else past the ) that ends a substitution.
fn Reader.read_commands(edit self, is_substitution: Bool) {
  var subshells = 0
  loop {
    @skip_blanks()
    if @peek() is none and not is_substitution { return }

    if @eat("(") {
      subshells += 1
    } else if @eat(")") {
      if subshells > 0 { subshells -= 1 } else if is_substitution { return }
    } else if @sees_word() or @redirection() is not none {
      @read_simple_command()
    } else {
      _ = @next()
    }
  }
}

fn Reader.read_simple_command(edit self) {
  var words = List<Token>()
  loop {
    @skip_blanks()
    if @sees_word() {
      word = @read_word()
      if not (@peek() is some('<' | '>') and word.is_descriptor()) { words.push(word) }
    } else if @redirection() is some(end) {
      @advance_to(end)
      @skip_blanks()
      _ = @read_word()
    } else {
      break
    }
  }

  if words.any(word => word.text.ends_with(@wanted)) { @found.push(words) }
}

// Each comes before any that it begins with.
const redirections: List<Text> = ["<<<", "<&", "<>", "<", ">>", ">&", ">|", ">", "&>>", "&>"]

// Returns where a redirection's operator ends, if one comes next.
fn Reader.redirection(self) -> Size? {
  for operator in redirections {
    if @end_of(operator) is some(end) { return end }
  }

  none
}

fn Reader.sees_word(self) -> Bool {
  @peek() is some(byte) and (not word_enders.has(byte) or @sees("<(") or @sees(">("))
}

fn Reader.read_word(edit self) -> Token {
  start = @at
  var word = Token { line: @line }, bytes = List<u8>()
  loop {
    @advance_to(@past_continuations(@at))
    if not @sees_word() { break }

    part_start = @at
    if @peek() is some('\'' | '"' | '\\') or @sees("$'") { word.is_quoted = true }
    if @eat("$'") {
      escaped = text_of(@read_single_quoted(has_escapes: true))
      unescaped = collected.unescape(escaped)
      if unescaped is none { word.is_readable = false }
      bytes.extend(unescaped else escaped)
    } else if @eat("'") {
      bytes.append(@read_single_quoted(has_escapes: false))
    } else if @eat("\"") {
      bytes.append(@read_double_quoted('"'))
    } else if @eat("\\") {
      bytes.push(if @peek() is none { '\\' } else { @next() })
    } else if @eat_expansion(:unquoted) {
      bytes.extend(@since(part_start))
    } else {
      bytes.push(@next())
    }
  }

  word.text = text_of(bytes)
  word.is_assignment = word.text.has('=') and is_assignment(@since(start).replace("\\\n", ""))
  word
}

fn text_of(take bytes: List<u8>) -> Text {
  bytes.into_text() else panic("a script is UTF-8, and is only cut beside ASCII")
}

fn Reader.read_single_quoted(edit self, has_escapes: Bool) -> List<u8> {
  var bytes = List<u8>()
  loop {
    byte = @next()
    if byte == '\'' { return bytes }
    bytes.push(byte)
    if has_escapes and byte == '\\' { bytes.push(@next()) }
  }
}

fn Reader.read_double_quoted(edit self, closer: u8) -> List<u8> {
  var bytes = List<u8>()
  loop {
    @advance_to(@past_continuations(@at))
    start = @at
    if @eat_expansion(:double_quotes) {
      bytes.extend(@since(start))
      continue
    }

    byte = @next()
    if byte == closer { return bytes }
    is_escape = byte == '\\' and @peek() is some('$' | '`' | '"' | '\\')
    bytes.push(if is_escape { @next() } else { byte })
  }
}

// What an expansion is in. Arithmetic, a here-document and the inside of a quoted ${...} are
// expanded as if they had double quotes.
type Context = unquoted | double_quotes | as_if_quoted

// Passes over an expansion, if one comes next, and finds the commands in it.
fn Reader.eat_expansion(edit self, context: Context) -> Bool {
  max_depth 4001  // Running out of stack would stop the whole run. The last call finds nothing.

  if @peek() is not some('$' | '`' | '<' | '>') { return false }

  if @eat("$(") or (context is :unquoted and (@eat("<(") or @eat(">("))) {
    @read_commands(is_substitution: true)
  } else if @eat("$\{") {
    @read_parameter(context)
  } else if @eat("`") {
    @read_backquoted(context)
  } else {
    return @eat("$$")  // Its second half doesn't begin anything.
  }

  true
}

fn Reader.read_parameter(edit self, context: Context) {
  if context is :unquoted { return @read_enclosed('}', :unquoted) }

  // In "${a:-'$(b)'}", b is run, but in "${a#'$(b)'}" it isn't.
  _ = @eat("!") or @eat("@") or @eat("*")
  while @peek() is some(byte) and name_bytes.has(byte) { _ = @next() }
  has_default = ["-", "=", "+", ":-", ":=", ":+"].any(operator => @sees(operator))
  @read_enclosed('}', :as_if_quoted, expands_single_quotes: has_default)
}

// Reads past the bracket that matches one which was just read.
fn Reader.read_enclosed(
  edit self,
  closer: u8,
  context: Context,
  expands_single_quotes: Bool = false,
) {
  var depth = 1
  while depth > 0 {
    if @eat_expansion(context) { continue }

    match @next() {
      '$' if @peek() == '\'' => {
        _ = @next()
        _ = @read_single_quoted(has_escapes: true)
      }
      '\'' if expands_single_quotes => _ = @read_double_quoted('\'')
      '\'' => _ = @read_single_quoted(has_escapes: false)
      '"' => _ = @read_double_quoted('"')
      '\\' => _ = @next()
      '(' if closer == ')' => depth += 1
      '[' if closer == ']' => depth += 1
      byte => if byte == closer { depth -= 1 }
    }
  }
}

// Backquotes lose one level of backslashes, and what's left is a script.
fn Reader.read_backquoted(edit self, context: Context) {
  line = @line
  var script = List<u8>()
  loop {
    byte = @next()
    if byte == '`' { break }
    is_escape = byte == '\\'
      and (@peek() is some('$' | '`' | '\\') or (@peek() == '"' and context is :double_quotes))
    script.push(if is_escape { @next() } else { byte })
  }

  var inner = Reader { text: script, line, wanted: @wanted }
  inner.read_commands(is_substitution: false)
  @found.append(take inner.found)
}
