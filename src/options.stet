// Option tables, and the files that they're written in. README.md describes the format.
import ./glibc { Word }

// Stands for the candidate name in a proposed table, as in --? or --no-?.
const placeholder = "?"

pub table Argument | word: Str  | has_arg: i32 | colons: Str {
  absent           | "none"     | 0            | ""
  required         | "required" | 1            | ":"
  optional         | "optional" | 2            | "::"
}

// Stands for what getopt_long returns, which decides which names are ambiguous.
pub type Val = given(Text) | of_meaning(Text)

// `meaning` says what the tool does for an option, and is all that ties two tables together.
pub data Long { name: LongName, argument: Argument, meaning: Text, val: Val }
pub data Short { letter: Letter, argument: Argument, meaning: Text }

pub type LongName = Word where not has_pasted_punctuation(it)

// A comma, an en dash or an em dash comes from pasting, and makes a name look safer than it is.
fn has_pasted_punctuation(name: Str) -> Bool {
  name.has(',') or name.contains("\u{2013}") or name.contains("\u{2014}")
}

// In an optstring, a colon marks an argument, and a semicolon makes -W introduce long options. A
// minus would be spelled --, which ends the options.
pub type Letter = u8 where '!' <= it <= '~' and it != ':' and it != ';' and it != '-'

pub data Table { longs: List<Long> = [], shorts: List<Short> = [], stops_at_operand: Bool = false }

pub type Problem =
  | incomplete
  | bad_argument(Text)
  | bad_spelling(Text)
  | pasted(Text)
  | repeated(Text)
  | lone_cr

pub fn Problem.message(self) -> Text {
  match self {
    :incomplete => "expected a meaning, an argument and spellings, as in: verbose none -v --verbose"
    :bad_argument(word) => "expected none, required or optional, but found {word}"
    :bad_spelling(word) => "{word} can't be an option"
    :pasted(spelling) => "{spelling} can't be an option, since it has a comma or a long dash"
    :repeated(spelling) => "{spelling} is in the table already"
    :lone_cr => "a line has to end with LF or CR LF, but there's a CR by itself"
  }
}

pub data BadLine { number: Int, problem: Problem }

spec fn Table.has_no_repeats(self) -> Bool {
  @longs.all_distinct(long => long.name) and @shorts.all_distinct(short => short.letter)
}

pub fn parse(text: Str) -> Table {
  claim if succeeds { result.has_no_repeats() }

  var parsed = Table {}
  for index, line in text.lines() {
    parsed.add_line(words_of(line)) catch problem { fail BadLine { number: index + 1, problem } }
  }

  parsed
}

// Leaves out a comment. Any line can have a byte order mark, since files may have been joined.
fn words_of(line: Str) -> List<Str> {
  if line.has('\r') { fail Problem.lone_cr }

  var words = line.trim_prefix("\u{feff}").words().list()
  if words.find_where(word => word.starts_with("#")) is some(comment) { words.truncate(comment) }
  words
}

fn Table.add_line(edit self, words: [Str]) {
  claim if (old self).has_no_repeats() { @has_no_repeats() }

  match words {
    [] => {}
    ["stop-at-operand"] => @stops_at_operand = true
    [meaning, kind, _, ..] => {
      argument =
        Argument.all.first_where(each => each.word == kind) else fail Problem.bad_argument(kind)
      given_val = words[words.size - 1].strip_prefix("val=")
      spellings = if given_val is none { words[2..] } else { words[2..words.size - 1] }
      if spellings.is_empty() { fail Problem.incomplete }
      val: Val = if given_val is some(word) { :given(word) } else { :of_meaning(meaning) }
      for spelling in spellings { @add(spelling, argument, meaning, val) }
    }
    else => fail Problem.incomplete
  }
}

fn Table.add(edit self, spelling: Str, argument: Argument, meaning: Str, val: Val) {
  claim if (old self).has_no_repeats() { @has_no_repeats() }

  if spelling.strip_prefix("--") is some(name) {
    @add_long(Long { name: long_name(name), argument, meaning, val })
    return
  }

  ['-', byte] = spelling.bytes else fail Problem.bad_spelling(spelling)
  letter = Letter.of(byte) else fail Problem.bad_spelling(spelling)
  if @shorts.any(short => short.letter == letter) { fail Problem.repeated(spelling) }
  @shorts.push(Short { letter, argument, meaning })
}

fn Table.add_long(edit self, take long: Long) {
  if @longs.any(other => other.name == long.name) { fail Problem.repeated("--{long.name}") }
  @longs.push(long)
}

fn long_name(text: Str) -> LongName {
  is_unusable =
    text.is_empty() or text.chars.any(c => c == '=' or c.is_space() or c.is_unsafe_to_print())
  if is_unusable { fail Problem.bad_spelling("--{text}") }
  word = Word.of(text) else panic("a zero byte is unsafe to print")
  LongName.of(word) else fail Problem.pasted("--{text}")
}

// Whether its file had nothing but blank lines and comments.
pub fn Table.is_empty(self) -> Bool { self == Table {} }

pub fn Table.has_placeholder(self) -> Bool { @longs.any(long => long.name.contains(placeholder)) }

// Returns the table with `candidate` in place of each placeholder.
pub fn Table.with_name(self, candidate: Str) -> Table {
  claim if succeeds { result.longs.all_distinct(long => long.name) }

  // Nothing changes but the placeholders.
  claim if succeeds {
    result == Table { ..self, longs: result.longs }
      and result.longs.size == @longs.size
      and every at, long in @longs {
        result.longs[at] == Long { ..long, name: result.longs[at].name }
          and result.longs[at].name == long.name.replace("?", candidate)
      }
  }

  if candidate.is_empty() or candidate.contains(placeholder) {
    fail Problem.bad_spelling("--{candidate}")
  }

  var named = Table { shorts: @shorts, stops_at_operand: @stops_at_operand }
  for long in @longs {
    named.add_long(Long { ..long, name: long_name(long.name.replace(placeholder, candidate)) })
  }

  named
}
