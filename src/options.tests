import ./editors

test "a table has a line for each meaning" {
  text = """
    # A comment, and a blank line.

    stop-at-operand
    output  required  -o --output  # Another comment.
    color   optional  --color --colour val=0
    count   none      -#
    """
  expect parse(text) == Table {
    longs: [
      Long { name: "output", argument: :required, meaning: "output", val: :of_meaning("output") },
      Long { name: "color", argument: :optional, meaning: "color", val: :given("0") },
      Long { name: "colour", argument: :optional, meaning: "color", val: :given("0") },
    ],
    shorts: [
      Short { letter: 'o', argument: :required, meaning: "output" },
      Short { letter: '#', argument: :absent, meaning: "count" },
    ],
    stops_at_operand: true,
  }
}

expect parse("") == Table {}
expect parse("\na maybe --a") fails BadLine { number: 2, problem: :bad_argument("maybe") }
expect parse("a none --a\nb none --a") fails BadLine { number: 2, problem: :repeated("--a") }
expect parse("a none -a -a") fails BadLine { number: 1, problem: :repeated("-a") }

test "a spelling can't be repeated, whatever else its line says" {
  spelling = each("-a", "--a")
  expect parse(
    "a none {spelling}\n{each("a", "b")} {each("none", "required")} {spelling}"
  ) fails BadLine { number: 2, problem: :repeated(_) }
}

// Some editors write these. If the mark became part of the first meaning, it would seem to change.
expect parse("\u{feff}a none --a\r\nb none -b\r\n") == parse("a none --a\nb none -b")

test "a line needs a spelling" {
  expect parse(each("a", "a none", "a none val=0", "a none # --a")) fails BadLine {
    number: 1,
    problem: :incomplete,
  }
}

test "a spelling that getopt_long couldn't match is refused" {
  spelling = each("a", "-", "--", "-ab", "-:", "-;", "-é", "-\0", "--a=b", "--a\0b", "--a\u{1b}")
  expect parse("a none {spelling}") fails BadLine { problem: :bad_spelling(_), .. }
}

test "any text is read or refused" (text: Text) {
  _ = parse("a none {text}") catch _ { Table {} }
}

test "a candidate takes the place of each placeholder" {
  proposed = parse("on none --?\nhelp none -? --help\noff none --no-?")
  expect proposed.has_placeholder()
  expect proposed.with_name("x") == parse("on none --x\nhelp none -? --help\noff none --no-x")
  expect not proposed.with_name("x").has_placeholder()
}

test "a name changes nothing else in the table" {
  proposed = parse("stop-at-operand\nold required -o --old val=0\nnew optional --?-or-? val=0")
  expect proposed.has_placeholder()
  expect proposed.with_name("x")
    == parse("stop-at-operand\nold required -o --old val=0\nnew optional --x-or-x val=0")
}

test "a candidate has to be a name that's free" {
  proposed = parse("on none --?\noff none --no-?\nother none --help --no-wait")
  expect proposed.with_name("help") fails :repeated("--help")
  expect proposed.with_name("wait") fails :repeated("--no-wait")
  expect proposed.with_name(each("", "?", "a b", "a=b", "a\0")) fails :bad_spelling(_)
}

test "whichever editors wrote a table, it's read in full or refused" (lines: List<editors.Line>) {
  text = editors.file_of(lines, at => "m{at} none --n{at}")
  if editors.first_lone_cr(lines) is some(at) {
    expect parse(text) fails BadLine { number, .. } and number == at + 1
  } else {
    expect parse(text) == parse(editors.file_of(editors.plainly(lines), at => "m{at} none --n{at}"))
  }
}
