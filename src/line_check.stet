// Refuses what a script may have and a collected line may not, such as `tool | sort -r`, where only
// some of the words are the tool's. It also says what's wrong with a quote or an escape.
//
// It never decides where a word ends, which is left to shell.stet. It follows quotes only to know
// which characters are outside them all. Having no grammar, it differs from shell.stet in that:
// - A $(...) ends at its first unmatched ), even if that's in a `case` or a comment.
// - Only the $ forms and backquotes are expansions. So a[...] encloses nothing, and nor does a
//   <(...) inside a ${...}.
// - Nothing opens inside backquotes, or inside the single quotes of "${a:-'...'}".
// - There's no limit on nesting.
// A line has to get past both, so a difference can only refuse a line, and never change its words.
// line_check.tests has an example of each.
import unicode

// Why a collected line is refused.
pub table Problem | message: Str {
  open_quote      | "a quote is left open, or the line ends with a backslash"
  open_expansion  | "a $[ $\{ $( or ` is left open"
  shell_syntax    | "there's an unquoted | & ; < > ( ) or `, so keep only the tool's own words"
  not_one_call    | "this isn't one call: it has more commands, leaves something open or nests too deep"
  no_program      | "a command has to begin with the tool's name"
  lone_cr         | "a line has to end with LF or CR LF, but there's a CR by itself"
  zero_byte       | "a command can't have a zero byte"
  bad_escape      | "an escape in $'...' can't be read: it's \\c, has no digits, or is above \\377"
  not_utf8        | "a word isn't UTF-8: the escapes in each $'...' have to spell whole characters"
}

// What a character of a line can be inside.
table Enclosure | closer: Char | is_expansion: Bool {
  single        | '\''         | false
  dollar_single | '\''         | false
  double        | '"'          | false
  braces        | '}'          | true
  parentheses   | ')'          | true
  brackets      | ']'          | true
  backquotes    | '`'          | true
}

// Returns the enclosure that `c` begins, if any. `inside` is the innermost one that's open.
fn opened_by(c: Char, inside: Enclosure?, is_after_dollar: Bool) -> Enclosure? {
  if inside is some(:single | :dollar_single | :backquotes) { return none }

  is_in_double = inside is some(:double)
  match c {
    '{' if is_after_dollar => :braces
    '(' if is_after_dollar or inside is some(:parentheses) => :parentheses
    '[' if is_after_dollar or inside is some(:brackets) => :brackets
    '`' => :backquotes
    '\'' if not is_in_double => if is_after_dollar { :dollar_single } else { :single }
    '"' if not is_in_double => :double
    else => none
  }
}

pub fn check(line: Str) {
  var open = List<Enclosure>(), is_escaped = false, is_comment = false

  // The character before this one, unless it was escaped.
  var previous: Char? = ' '
  for (at, c) in unicode.char_indices(line) {
    if open.is_empty() and c == '\r' { fail Problem.lone_cr }
    if open.is_empty() and not is_escaped {
      if c == '#' and previous is some(' ' | '\t') { is_comment = true }
      if is_comment { continue }
      if c is '|' | '&' | ';' | '<' | '>' | '(' | ')' | '`' { fail Problem.shell_syntax }
    }

    if is_escaped and open is [:dollar_single] { check_escape(line.bytes[at..]) }
    inside = open.last()

    // The second half of $$ doesn't begin anything.
    ends_process_id = c == '$' and previous == '$' and inside is not some(:single | :dollar_single)
    if is_escaped or ends_process_id {
      is_escaped = false
      previous = none
      continue
    }

    if c == inside?.closer {
      _ = open.pop()
    } else if opened_by(c, inside, previous == '$') is some(enclosure) {
      open.push(enclosure)
    } else {
      is_escaped = c == '\\' and inside is not some(:single)
    }

    previous = c
  }

  if open.any(enclosure => enclosure.is_expansion) { fail Problem.open_expansion }
  if is_escaped or not open.is_empty() { fail Problem.open_quote }
}

// `rest` is what follows a backslash in $'...'.
fn check_escape(rest: [u8]) {
  (field, radix) = match rest {
    ['c', ..] => fail Problem.bad_escape
    ['0'..='7', ..] => (rest.first_items(3), 8)
    ['x', ..] => (rest[1..].first_items(2), 16)
    ['u', ..] => (rest[1..].first_items(4), 16)
    ['U', ..] => (rest[1..].first_items(8), 16)
    else => return
  }

  size = field.find_where(byte => byte.to_digit(radix) is none) else field.size
  code = field[..size].parse_digits(radix) else fail Problem.bad_escape
  if code == 0 { fail Problem.zero_byte }
  if radix == 8 and code > 255 { fail Problem.bad_escape }
}
