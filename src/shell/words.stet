// Reads one word, and takes its quotes off.
part of shell

// These are most of the bytes in a word, and can't begin a quote or an expansion, or end the word.
const plain_bytes = ascii_set_where(c => name_bytes.has(c) or c is '-' | '.' | '/')

// Returns the size of the variable's name that `word` begins with, or 0.
fn name_size(word: [u8]) -> Size {
  claim result <= word.size

  if word is ['0'..='9', ..] { 0 } else { word.skip(0, name_bytes) }
}

fn is_name(word: [u8]) -> Bool { not word.is_empty() and name_size(word) == word.size }

pub fn is_assignment(word: [u8]) -> Bool {
  size = name_size(word)
  rest = word[size..]
  size > 0 and match rest {
    ['=', ..] | ['+', '=', ..] => true
    ['[', ..] => rest.contains("]=") or rest.contains("]+=")
    else => false
  }
}

fn Reader.sees_word(self) -> Bool {
  @peek() is some(byte) and (not word_enders.has(byte) or @sees("<(") or @sees(">("))
}

// Where a word stands. One is leading if only assignments come before it in its command.
type Position = leading | argument | regex | other

fn Reader.read_word(edit self, position: Position) -> Token {
  start = @at
  var word = Token { line: @line }, bytes = List<u8>()
  loop {
    @advance_to(@past_continuations(@at))
    part_start = @at
    if @peek() is some('\'' | '"' | '\\') or @sees("$'") or @sees("$\"") { word.is_quoted = true }
    if @eat("$'") {
      escaped = text_of(@read_single_quoted(has_escapes: true))
      unescaped = shlex.split("$'{escaped}'")?.first()
      if unescaped is none { word.is_readable = false }
      bytes.extend(unescaped else escaped)
    } else if @eat("'") {
      bytes.append(@read_single_quoted(has_escapes: false))
    } else if @eat("\"") or @eat("$\"") {
      bytes.append(@read_expanded_string('"'))
    } else if @eat("\\") {
      bytes.push(if @peek() is none { '\\' } else { @next() })
    } else if @eat_expansion(:unquoted) or @eat_brackets(start, position) {
      bytes.extend(@since(part_start))
    } else if @sees_word() or (position is :regex and @sees("|")) {
      _ = @next()
      @skip_all(plain_bytes)
      bytes.extend(@since(part_start))
    } else {
      break
    }
  }

  word.text = text_of(bytes)
  word.is_assignment = word.text.has('=') and is_assignment(@since(start).replace("\\\n", ""))
  word
}

// Passes over brackets that are part of the word at `start`, as in a[i + 1]=b, a=(b c) or @(a|b).
fn Reader.eat_brackets(edit self, start: Size, position: Position) -> Bool {
  if @peek() is not some('(' | '[') { return false }

  previous = @since(start).last()
  if position is :leading and is_name(@since(start)) and @eat("[") {
    @read_enclosed(']', :as_if_quoted)
  } else if (position is :regex or previous is some('?' | '*' | '+' | '@' | '!')) and @eat("(") {
    @read_enclosed(')', :as_if_quoted)
  } else if position is :leading | :argument and previous == '=' and @eat("(") {
    @read_array()
  } else {
    return false
  }

  true
}

fn Reader.read_array(edit self) {
  loop {
    @skip_lines()
    if @sees_word() { _ = @read_word(:other) } else if @next() == ')' { return }
  }
}

fn text_of(take bytes: List<u8>) -> Text {
  bytes.into_text() else panic("a script is UTF-8, and is only cut beside ASCII")
}

fn Reader.read_single_quoted(edit self, has_escapes: Bool) -> List<u8> {
  var bytes = List<u8>()
  loop {
    byte = @next()
    if byte == '\'' { return bytes }
    bytes.push(byte)
    if has_escapes and byte == '\\' { bytes.push(@next()) }
  }
}

// Reads the rest of a string whose expansions are run. That's one in double quotes, or one in the
// single quotes of "${a:-'...'}".
fn Reader.read_expanded_string(edit self, closer: u8) -> List<u8> {
  var bytes = List<u8>()
  loop {
    @advance_to(@past_continuations(@at))
    start = @at
    if @eat_expansion(:double_quotes) {
      bytes.extend(@since(start))
      continue
    }

    byte = @next()
    if byte == closer { return bytes }
    is_escape = byte == '\\' and @peek() is some('$' | '`' | '"' | '\\')
    bytes.push(if is_escape { @next() } else { byte })
  }
}
