// Passes over the text of a here-document, and finds the commands in its expansions.
part of shell

data HereDocument { delimiter: Token, strips_tabs: Bool }

fn Reader.read_here_document(edit self, document: HereDocument, is_substitution: Bool) {
  delimiter = document.delimiter
  first_line = @line
  var body = List<u8>()
  while @peek() is not none {
    while document.strips_tabs and @peek() == '\t' { _ = @next() }

    // Bash lets a substitution end on the delimiter's line.
    if is_substitution and @sees_before_parenthesis(delimiter.text) and @eat(delimiter.text) {
      break
    }

    start = @at
    if @read_line(joins_lines: not delimiter.is_quoted) == delimiter.text.bytes { break }
    body.extend(@since(start))
  }

  if delimiter.is_quoted { return }

  var inner = Reader { text: body, line: first_line, wanted: @wanted }
  while inner.peek() is not none {
    if inner.eat_expansion(:as_if_quoted) { continue }
    if inner.next() == '\\' and inner.peek() is not none { _ = inner.next() }
  }

  @found.append(take inner.found)
}

fn Reader.sees_before_parenthesis(self, expected: Str) -> Bool {
  var end = @end_of(expected) else return false
  while @text.get(end) is some(' ' | '\t') { end += 1 }
  @text.get(end) == ')'
}

fn Reader.read_line(edit self, joins_lines: Bool) -> List<u8> {
  var bytes = List<u8>()
  loop {
    if joins_lines { @advance_to(@past_continuations(@at)) }
    if @peek() is none { return bytes }

    byte = @next()
    if byte == '\n' { return bytes }
    bytes.push(byte)
    if byte == '\\' and @peek() == '\\' { bytes.push(@next()) }
  }
}
