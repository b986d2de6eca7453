// Finds the simple commands in a shell script, wherever bash could run them. It follows bash's
// grammar only as far as it takes to tell a command from other text, and doesn't check it.
import shlex

part shell/words, shell/expansions

// A word without its quotes, and with its expansions as they were written.
pub data Token {
  text: Text = "",
  line: Size,
  is_quoted: Bool = false,
  is_assignment: Bool = false,
  // If it isn't, `text` has the escapes of a $'...' as they were written.
  is_readable: Bool = true,
}

pub type LeftOpen {}

// Returns the commands that have a word which ends with `wanted`, without their redirections.
pub fn commands(script: Str, wanted: Str) -> List<List<Token>> {
  var text = ""
  for line in script.lines() { text.add("{line.trim_prefix("\u{feff}")}\n") }

  var reader = Reader { text: text.bytes, line: 1, wanted }
  reader.read_commands(is_substitution: false)
  take reader.found
}

// Returns the words of a line, or none if it can't be read, or has more than a simple command.
pub fn split(line: Str) -> List<Token>? {
  text = "{line}\n"
  var reader = Reader { text: text.bytes, line: 1 }
  words = reader.read_command_words() catch _ { return none }
  if reader.sees("\n") { words } else { none }
}

const word_enders = ascii_set(" \t\n|&;()<>")
const name_bytes = ascii_set_where(c => c is 'a'..='z' | 'A'..='Z' | '0'..='9' | '_')

// Whether the word is part of a redirection that follows at once, as in 2>log or {fd}>log.
fn Token.is_descriptor(self) -> Bool {
  if @is_quoted { return false }
  if @text.strip_prefix("\{")?.strip_suffix("}") is some(name) { return is_name(name) }
  @text.bytes.all(byte => byte.is_digit())
}

data HereDocument { delimiter: Token, strips_tabs: Bool }

type Reader {
  text: [u8],
  at: Size = 0,
  line: Size,
  wanted: Str? = none,  // A command goes in `found` if one of its words ends with this.
  found: List<List<Token>> = [],
  pending: List<HereDocument> = [],  // Their text begins on the next line.
  not_arithmetic: Set<Int> = Set(),  // Trying a (( twice would double the time at each depth.
}

// How far a reader has got, and how many commands and here-documents it has met on the way.
data Mark { at: Size, line: Size, found_count: Size, pending_count: Size }

fn Reader.mark(self) -> Mark {
  Mark { at: @at, line: @line, found_count: @found.size, pending_count: @pending.size }
}

// Undoes a wrong guess, which mustn't have begun the text of a here-document that was pending.
// `not_arithmetic` is kept, since it's true however the text is read.
fn Reader.rewind(edit self, mark: Mark) {
  @at = mark.at
  @line = mark.line
  @found.truncate(mark.found_count)
  @pending.truncate(mark.pending_count)
}

fn Reader.peek(self) -> u8? { @text.get(@at) }

fn Reader.next(edit self) -> u8 {
  byte = @peek() else fail LeftOpen {}
  @at += 1
  if byte == '\n' { @line += 1 }
  byte
}

fn Reader.since(self, start: Size) -> [u8] {
  @text.slice(start, @at) else panic("the reader has passed `start`")
}

// Returns the first position from `start` on that isn't in a backslash and line break.
fn Reader.past_continuations(self, start: Size) -> Size {
  var at = start
  while @text.get(at) == '\\' and @text.get(at + 1) == '\n' { at += 2 }
  at
}

// Returns where `expected` ends, if it comes next. Even an operator may be split over two lines.
fn Reader.end_of(self, expected: [u8]) -> Size? {
  var at = @at
  for byte in expected {
    at = @past_continuations(at)
    if @text.get(at) != byte { return none }
    at += 1
  }

  at
}

fn Reader.sees(self, expected: [u8]) -> Bool { @end_of(expected) is not none }

fn Reader.advance_to(edit self, end: Size) {
  while @at < end { _ = @next() }
}

fn Reader.eat(edit self, expected: [u8]) -> Bool {
  end = @end_of(expected) else return false
  @advance_to(end)
  true
}

// Skips blanks and any comment, as far as the end of the line.
fn Reader.skip_blanks(edit self) {
  while @eat(" ") or @eat("\t") {}
  @advance_to(@past_continuations(@at))
  if @peek() == '#' {
    while @peek() is some(byte) and byte != '\n' { _ = @next() }
  }
}

// Skips blanks, comments and line breaks, and reads any here-documents that follow one.
fn Reader.skip_lines(edit self, is_substitution: Bool = false) {
  @skip_blanks()
  while @eat("\n") {
    for document in replace(edit @pending, []) { @read_here_document(document, is_substitution) }
    @skip_blanks()
  }
}

// A keyword only counts where a command could begin.
const openers =
  "\{ ! [[ if while until for select case function coproc".words().map(word => Text(word))

const keywords = openers + ["}", "then", "elif", "else", "fi", "do", "done", "esac"]

fn Reader.sees_keyword(self, keyword: Str) -> Bool {
  end = @end_of(keyword) else return false
  word_enders.has(@text.get(@past_continuations(end)) else '\n')
}

fn Reader.eat_keyword(edit self, keyword: Str) -> Bool { @sees_keyword(keyword) and @eat(keyword) }

fn Reader.sees_compound(self) -> Bool {
  @sees("(") or openers.any(keyword => @sees_keyword(keyword))
}

// Reads to the end of the text, or else past the ) that ends a substitution.
fn Reader.read_commands(edit self, is_substitution: Bool) {
  var subshells = 0, open_cases = 0
  loop {
    @skip_lines(is_substitution)
    if @peek() is none and not is_substitution { return }
    if @eat_arithmetic("((") or @eat_prefix_of_compound() { continue }

    if @eat("(") {
      subshells += 1
    } else if @eat(")") {
      if subshells > 0 { subshells -= 1 } else if is_substitution { return }
    } else if open_cases > 0 and (@eat(";;&") or @eat(";;") or @eat(";&")) {
      @read_patterns()
    } else if keywords.first_where(word => @sees_keyword(word)) is some(keyword) {
      if keyword == "case" { open_cases += 1 }
      if keyword == "esac" and open_cases > 0 { open_cases -= 1 }
      @read_header(keyword)
    } else if @sees_word() or @redirection() is not none {
      @read_simple_command()
    } else {
      _ = @next()
    }
  }
}

// Passes over `time` or `coproc NAME`, if a compound command follows.
fn Reader.eat_prefix_of_compound(edit self) -> Bool {
  start = @mark()
  if @eat_keyword("time") {
    @skip_blanks()
    while @eat_keyword("-p") or @eat_keyword("--") { @skip_blanks() }
  } else if @eat_keyword("coproc") {
    @skip_blanks()
    if not @sees_compound() { @skip_all(name_bytes) }
    @skip_blanks()
  } else {
    return false
  }

  if @sees_compound() { return true }
  @rewind(start)
  false
}

fn Reader.skip_all(edit self, set: AsciiSet) {
  while @peek() is some(byte) and set.has(byte) { _ = @next() }
}

// Reads a keyword, and any words after it that aren't a command.
fn Reader.read_header(edit self, keyword: Str) {
  _ = @eat(keyword)
  @skip_blanks()
  match keyword {
    "function" => _ = @read_word(:other)
    "for" | "select" => if not @eat_arithmetic("((") and @eat_subject() { @skip_words() }
    "case" => if @eat_subject() { @read_patterns() }
    "[[" => @read_condition()
    else => {}
  }
}

// Reads the word after `for` or `case`, and returns whether `in` followed it.
fn Reader.eat_subject(edit self) -> Bool {
  _ = @read_word(:other)
  @skip_lines()
  @eat_keyword("in")
}

fn Reader.skip_words(edit self) {
  @skip_blanks()
  while @sees_word() {
    _ = @read_word(:other)
    @skip_blanks()
  }
}

fn Reader.read_patterns(edit self) {
  @skip_lines()
  if @sees_keyword("esac") { return }

  _ = @eat("(")
  @skip_words()
  while @eat("|") { @skip_words() }
  _ = @eat(")")
}

fn Reader.read_condition(edit self) {
  loop {
    @skip_lines()
    if @eat_keyword("]]") { return }

    if not @sees_word() {
      _ = @next()
    } else if @eat_keyword("=~") {
      @skip_blanks()
      if not @sees_keyword("]]") { _ = @read_word(:regex) }
    } else {
      _ = @read_word(:other)
    }
  }
}

fn Reader.read_simple_command(edit self) {
  words = @read_command_words()
  if words.size == 1 and @sees("(") { return }  // A function is being defined.
  if @wanted is some(ending) and words.any(word => word.text.ends_with(ending)) {
    @found.push(words)
  }
}

// Passes over any redirections among them.
fn Reader.read_command_words(edit self) -> List<Token> {
  var words = List<Token>(), position = Position.leading
  loop {
    @skip_blanks()
    if @sees_word() {
      word = @read_word(position)
      if @peek() is some('<' | '>') and word.is_descriptor() { continue }
      if not word.is_assignment { position = :argument }
      words.push(word)
    } else if @redirection() is some(operator) {
      @read_redirection(operator)
    } else {
      break
    }
  }

  words
}

// Each comes before any that it begins with.
const redirections: List<Text> = [
  "<<<", "<<-", "<<", "<&", "<>", "<", ">>", ">&", ">|", ">", "&>>", "&>",
]

// Returns a redirection's operator, if one comes next.
fn Reader.redirection(self) -> Text? { redirections.first_where(operator => @sees(operator)) }

fn Reader.read_redirection(edit self, operator: Str) {
  _ = @eat(operator)
  @skip_blanks()
  count = @found.size
  target = @read_word(:other)
  if operator is "<<" | "<<-" {
    @found.truncate(count)  // A delimiter isn't expanded.
    @pending.push(HereDocument { delimiter: target, strips_tabs: operator == "<<-" })
  }
}

fn Reader.read_here_document(edit self, document: HereDocument, is_substitution: Bool) {
  delimiter = document.delimiter
  first_line = @line
  var body = List<u8>()
  while @peek() is not none {
    while document.strips_tabs and @peek() == '\t' { _ = @next() }

    // Bash lets a substitution end on the delimiter's line.
    if is_substitution and @sees_before_parenthesis(delimiter.text) and @eat(delimiter.text) {
      break
    }

    start = @at
    if @read_line(joins_lines: not delimiter.is_quoted) == delimiter.text.bytes { break }
    body.extend(@since(start))
  }

  if delimiter.is_quoted { return }

  var inner = Reader { text: body, line: first_line, wanted: @wanted }
  while inner.peek() is not none {
    if inner.eat_expansion(:as_if_quoted) { continue }
    if inner.next() == '\\' and inner.peek() is not none { _ = inner.next() }
  }

  @found.append(take inner.found)
}

fn Reader.sees_before_parenthesis(self, expected: Str) -> Bool {
  var end = @end_of(expected) else return false
  while @text.get(end) is some(' ' | '\t') { end += 1 }
  @text.get(end) == ')'
}

fn Reader.read_line(edit self, joins_lines: Bool) -> List<u8> {
  var bytes = List<u8>()
  loop {
    if joins_lines { @advance_to(@past_continuations(@at)) }
    if @peek() is none { return bytes }

    byte = @next()
    if byte == '\n' { return bytes }
    bytes.push(byte)
    if byte == '\\' and @peek() == '\\' { bytes.push(@next()) }
  }
}
