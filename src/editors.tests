// Writes files as different editors would, for the tests of both readers.

pub table Ending | text: Str {
  lf             | "\n"
  cr_lf          | "\r\n"
  cr             | "\r"
}

// A line has a byte order mark if it began a file that was joined to another.
pub data Line { is_comment: Bool, has_mark: Bool, ending: Ending }

// `entry` is given a number that no other line has.
pub fn file_of(lines: [Line], entry: fn(Int) -> Text) -> Text {
  var text = ""
  for at, line in lines {
    if line.has_mark { text.add("\u{feff}") }
    if line.is_comment { text.add("# ") }
    text.add("{entry(at)}{line.ending.text}")
  }

  text
}

pub fn plainly(lines: [Line]) -> List<Line> {
  lines.map(line => Line { ..line, has_mark: false, ending: :lf })
}

pub fn first_lone_cr(lines: [Line]) -> Int? { lines.find_where(line => line.ending is :cr) }
