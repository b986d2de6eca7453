// Passes over expansions and arithmetic, and finds the commands inside them.
part of shell

// What an expansion is in. Arithmetic, a here-document and the inside of a quoted ${...} are
// expanded as if they had double quotes.
type Context = unquoted | double_quotes | as_if_quoted

// Passes over an expansion, if one comes next, and finds the commands in it.
fn Reader.eat_expansion(edit self, context: Context) -> Bool {
  max_depth 4001  // Running out of stack would stop the whole run. The last call finds nothing.

  if @peek() is not some('$' | '`' | '<' | '>') { return false }
  if @eat_arithmetic("$((") { return true }

  if @eat("$(") or (context is :unquoted and (@eat("<(") or @eat(">("))) {
    @read_substitution()
  } else if @eat("$\{") {
    @read_parameter(context)
  } else if @eat("$[") {
    @read_enclosed(']', :as_if_quoted)
  } else if @eat("`") {
    @read_backquoted(context)
  } else {
    return @eat("$$")  // Its second half doesn't begin anything.
  }

  true
}

// Sets the pending here-documents aside, since a line break in here doesn't begin their text.
fn Reader.read_substitution(edit self) {
  outer = replace(edit @pending, [])
  @read_commands(is_substitution: true) catch LeftOpen(open) {
    @pending = outer  // This may have been part of a wrong guess, after which reading goes on.
    fail open
  }

  @pending = outer + @pending
}

fn Reader.read_parameter(edit self, context: Context) {
  if context is :unquoted { return @read_enclosed('}', :unquoted) }

  // In "${a:-'$(b)'}", b is run, but in "${a#'$(b)'}" it isn't.
  _ = @eat("!") or @eat("@") or @eat("*")
  @skip_all(name_bytes)
  if @eat("[") { @read_enclosed(']', :as_if_quoted) }
  has_default = ["-", "=", "+", ":-", ":=", ":+"].any(operator => @sees(operator))
  @read_enclosed('}', :as_if_quoted, expands_single_quotes: has_default)
}

// Reads past the bracket that matches one which was just read.
fn Reader.read_enclosed(
  edit self,
  closer: u8,
  context: Context,
  expands_single_quotes: Bool = false,
) {
  var depth = 1
  while depth > 0 {
    if @eat_expansion(context) { continue }

    match @next() {
      '\'' if expands_single_quotes => _ = @read_expanded_string('\'')
      '(' if closer == ')' => depth += 1
      '[' if closer == ']' => depth += 1
      byte => if byte == closer { depth -= 1 } else { @skip_quoted_by(byte) }
    }
  }
}

// Skips whatever is quoted by `byte`, which was just read.
fn Reader.skip_quoted_by(edit self, byte: u8) {
  match byte {
    '$' => if @eat("'") { _ = @read_single_quoted(has_escapes: true) }
    '\'' => _ = @read_single_quoted(has_escapes: false)
    '"' => _ = @read_expanded_string('"')
    '\\' => _ = @next()
    else => {}
  }
}

// Backquotes lose one level of backslashes, and what's left is a script.
fn Reader.read_backquoted(edit self, context: Context) {
  line = @line
  var script = List<u8>()
  loop {
    byte = @next()
    if byte == '`' { break }
    is_escape = byte == '\\'
      and (@peek() is some('$' | '`' | '\\') or (@peek() == '"' and context is :double_quotes))
    script.push(if is_escape { @next() } else { byte })
  }

  var inner = Reader { text: script, line, wanted: @wanted }
  inner.read_commands(is_substitution: false)
  @found.append(take inner.found)
}

fn Reader.eat_arithmetic(edit self, opener: Str) -> Bool {
  if not @sees(opener) or @not_arithmetic.has(@at) { return false }

  start = @mark()
  _ = @eat(opener)
  is_arithmetic = @reaches_end_of_arithmetic() catch LeftOpen(_) { false }
  if is_arithmetic { return true }

  @not_arithmetic.add(start.at)
  @rewind(start)
  false
}

// A (( begins commands instead if they have a comment, or the two aren't closed together, as in
// ((a); b).
fn Reader.reaches_end_of_arithmetic(edit self) -> Bool {
  var depth = 1
  while depth > 0 {
    if @eat_expansion(:as_if_quoted) { continue }

    match @next() {
      ' ' | '\t' | '\n' if @peek() == '#' => return false
      '(' => depth += 1
      ')' => depth -= 1
      byte => @skip_quoted_by(byte)
    }
  }

  @eat(")")
}
