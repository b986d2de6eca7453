// Tells simple commands from keywords, patterns and conditions, and drops their redirections.
part of shell

// Skips blanks and any comment, as far as the end of the line.
fn Reader.skip_blanks(edit self) {
  while @eat(" ") or @eat("\t") {}
  @advance_to(@past_continuations(@at))
  if @peek() == '#' {
    while @peek() is some(byte) and byte != '\n' { _ = @next() }
  }
}

// Skips blanks, comments and line breaks, and reads any here-documents that follow one.
fn Reader.skip_lines(edit self, is_substitution: Bool = false) {
  @skip_blanks()
  while @eat("\n") {
    for document in replace(edit @pending, []) { @read_here_document(document, is_substitution) }
    @skip_blanks()
  }
}

// A keyword only counts where a command could begin.
const openers =
  "\{ ! [[ if while until for select case function coproc".words().map(word => Text(word))

const keywords = openers + ["}", "then", "elif", "else", "fi", "do", "done", "esac"]

fn Reader.sees_keyword(self, keyword: Str) -> Bool {
  end = @end_of(keyword) else return false
  word_enders.has(@text.get(@past_continuations(end)) else '\n')
}

fn Reader.eat_keyword(edit self, keyword: Str) -> Bool { @sees_keyword(keyword) and @eat(keyword) }

fn Reader.sees_compound(self) -> Bool {
  @sees("(") or openers.any(keyword => @sees_keyword(keyword))
}

// Reads to the end of the text, or else past the ) that ends a substitution.
fn Reader.read_commands(edit self, is_substitution: Bool) {
  var subshells = 0, open_cases = 0
  loop {
    @skip_lines(is_substitution)
    if @peek() is none and not is_substitution { return }
    if @eat_arithmetic("((") or @eat_prefix_of_compound() { continue }

    if @eat("(") {
      subshells += 1
    } else if @eat(")") {
      if subshells > 0 { subshells -= 1 } else if is_substitution { return }
    } else if open_cases > 0 and (@eat(";;&") or @eat(";;") or @eat(";&")) {
      @read_patterns()
    } else if keywords.first_where(word => @sees_keyword(word)) is some(keyword) {
      if keyword == "case" { open_cases += 1 }
      if keyword == "esac" and open_cases > 0 { open_cases -= 1 }
      @read_header(keyword)
    } else if @sees_word() or @redirection() is not none {
      @read_simple_command()
    } else {
      _ = @next()
    }
  }
}

// Passes over `time` or `coproc NAME`, if a compound command follows.
fn Reader.eat_prefix_of_compound(edit self) -> Bool {
  start = @mark()
  if @eat_keyword("time") {
    @skip_blanks()
    while @eat_keyword("-p") or @eat_keyword("--") { @skip_blanks() }
  } else if @eat_keyword("coproc") {
    @skip_blanks()
    if not @sees_compound() { @skip_all(name_bytes) }
    @skip_blanks()
  } else {
    return false
  }

  if @sees_compound() { return true }
  @rewind(start)
  false
}

// Reads a keyword, and any words after it that aren't a command.
fn Reader.read_header(edit self, keyword: Str) {
  _ = @eat(keyword)
  @skip_blanks()
  match keyword {
    "function" => _ = @read_word(:other)
    "for" | "select" => if not @eat_arithmetic("((") and @eat_subject() { @skip_words() }
    "case" => if @eat_subject() { @read_patterns() }
    "[[" => @read_condition()
    else => {}
  }
}

// Reads the word after `for` or `case`, and returns whether `in` followed it.
fn Reader.eat_subject(edit self) -> Bool {
  _ = @read_word(:other)
  @skip_lines()
  @eat_keyword("in")
}

fn Reader.skip_words(edit self) {
  @skip_blanks()
  while @sees_word() {
    _ = @read_word(:other)
    @skip_blanks()
  }
}

fn Reader.read_patterns(edit self) {
  @skip_lines()
  if @sees_keyword("esac") { return }

  _ = @eat("(")
  @skip_words()
  while @eat("|") { @skip_words() }
  _ = @eat(")")
}

fn Reader.read_condition(edit self) {
  loop {
    @skip_lines()
    if @eat_keyword("]]") { return }

    if not @sees_word() {
      _ = @next()
    } else if @eat_keyword("=~") {
      @skip_blanks()
      if not @sees_keyword("]]") { _ = @read_word(:regex) }
    } else {
      _ = @read_word(:other)
    }
  }
}

fn Reader.read_simple_command(edit self) {
  words = @read_command_words()
  if words.size == 1 and @sees("(") { return }  // A function is being defined.
  if @wanted is some(ending) and words.any(word => word.text.ends_with(ending)) {
    @found.push(words)
  }
}

// Passes over any redirections among them.
fn Reader.read_command_words(edit self) -> List<Token> {
  var words = List<Token>(), position = Position.leading
  loop {
    @skip_blanks()
    if @sees_word() {
      word = @read_word(position)
      if @peek() is some('<' | '>') and word.is_descriptor() { continue }
      if not word.is_assignment { position = :argument }
      words.push(word)
    } else if @redirection() is some(operator) {
      @read_redirection(operator)
    } else {
      break
    }
  }

  words
}

// Whether the word is part of a redirection that follows at once, as in 2>log or {fd}>log.
fn Token.is_descriptor(self) -> Bool {
  if @is_quoted { return false }
  if @text.strip_prefix("\{")?.strip_suffix("}") is some(name) { return is_name(name) }
  @text.bytes.all(byte => byte.is_digit())
}

// Each comes before any that it begins with.
const redirections: List<Text> = [
  "<<<", "<<-", "<<", "<&", "<>", "<", ">>", ">&", ">|", ">", "&>>", "&>",
]

// Returns a redirection's operator, if one comes next.
fn Reader.redirection(self) -> Text? { redirections.first_where(operator => @sees(operator)) }

fn Reader.read_redirection(edit self, operator: Str) {
  _ = @eat(operator)
  @skip_blanks()
  count = @found.size
  target = @read_word(:other)
  if operator is "<<" | "<<-" {
    @found.truncate(count)  // A delimiter isn't expanded.
    @pending.push(HereDocument { delimiter: target, strips_tabs: operator == "<<-" })
  }
}
