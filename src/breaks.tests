import ./samples { command_of }

// Returns the harm that a change of table does to one collected command.
fn harm_to(line: Str, old_text: Str, new_text: Str) -> Harm? {
  baseline = Baseline(options.parse(old_text), [command_of(line)])
  baseline.breaks(options.parse(new_text))
    .first_where(found => found.example is :collected(_))
    ?.harm()
}

const verbose = "verbose none -v --verbose\n"

test "adding --version makes --ver fail" {
  new_text = verbose + "version none --version"
  expect harm_to(each("--v", "--ver", "a --ve"), verbose, new_text) == :failure
  expect harm_to(each("--verb", "-v", "-- --ver"), verbose, new_text) is none
}

test "a name that was an abbreviation takes it over silently" {
  expect harm_to("--ver", verbose, verbose + "version none --ver") == :silent
}

test "a name that shares a val takes abbreviations silently, if it's listed first" {
  old_text = "verbose none --verbose val=0\n"
  added = "version none --version val=0\n"
  expect harm_to("--ver", old_text, added + old_text) == :silent
  expect harm_to("--ver", old_text, old_text + added) is none
}

test "val=0 isn't shared with an option whose meaning is 0" {
  old_text = "0 none -0 --null\n"
  expect harm_to("--nu", old_text, old_text + "number none --number val=0") == :failure
}

test "moving an option to another index, or giving it an alias, breaks nothing" {
  new_text = each("all none --all\n" + verbose, "verbose none --verbosity --verbose -v")
  expect Baseline(options.parse(verbose), []).breaks(options.parse(new_text)).is_empty()
}

test "a value that becomes an operand is a silent change" {
  expect harm_to("--out a", "out required --out", "out optional --out") == :silent
}

test "an option that's now given twice, or no longer is, is a silent change" {
  expect harm_to("--verbose --v", verbose + "other none --v", verbose) == :silent
  expect harm_to("--out --out", "out required --out", "out none --out") == :silent
  expect harm_to("-vv", verbose, "verbose optional -v") == :silent
}

test "an invalid command doesn't count, whether it starts to work or fails in a new way" {
  line = each("--version", "--ver --bogus", "--ver=1", "--vers=1")
  expect harm_to(line, verbose, verbose + "version none --version") is none
}

test "invalid collected commands are listed" {
  expect Baseline(options.parse(verbose), [["-v"], ["-x"]]).already_invalid()
    == [(["-x"], "invalid option -- 'x'")]
}

// In a world this small, names often abbreviate each other.
table Spelling | text: Str {
  letter_a     | "-a"
  letter_b     | "-b"
  a            | "--a"
  ab           | "--ab"
  abc          | "--abc"
  abd          | "--abd"
}

data Row { spelling: Spelling, argument: options.Argument, meaning: Bool, shares_val: Bool }

fn table_of(rows: [Row], stops: Bool) -> Table {
  var lines = Map<Spelling, Text>()
  for row in rows {
    val = if row.shares_val { "val=0" } else { "" }
    lines[row.spelling] = "{row.meaning} {row.argument.word} {row.spelling.text} {val}"
  }

  Table { ..options.parse(lines.values().join("\n")), stops_at_operand: stops }
}

fn every_pair_of_words() -> List<Command> {
  words = "x - -- -a -b -ab -ba -bx --a --ab --abc --abd --a=x --ab= --abc=x --abd=x".words().list()
  words.flat_map(first => (words + [""]).map(second => command_of("{first} {second}")))
}

test "if any command breaks, so does a generated one" (
  rows: List<Row>,
  added: Row,
  stops_before: Bool,
  stops_after: Bool,
) {
  baseline = Baseline(table_of(rows, stops_before), every_pair_of_words())
  new_rows =
    each(rows + [added], [added] + rows, rows.filter(row => row.spelling != added.spelling))
  found = baseline.breaks(table_of(new_rows, stops_after))
  expect found.is_empty() or found.any(one => one.example is :generated(_))

  silent = found.filter(one => one.harm() is :silent)
  expect silent.is_empty() or silent.any(one => one.example is :generated(_))
}

// V and A are also in the word that's generated as a value.
table Letter | text: Str {
  a          | "-a"
  b          | "-b"
  capital_v  | "-V"
  capital_a  | "-A"
}

data LetterRow { argument: options.Argument, meaning: Bool }

fn table_of_letters(rows: Map<Letter, LetterRow>, stops: Bool) -> Table {
  lines = rows.map((letter, row) => "{row.meaning} {row.argument.word} {letter.text}")
  Table { ..options.parse(lines.join("\n")), stops_at_operand: stops }
}

test "a letter is blamed just if it's gone, or its meaning or argument changed" (
  rows: List<(Letter, LetterRow)>,
  changes: List<(Letter, LetterRow?)>,
  stops: Bool,
) {
  old_rows = Map.of_pairs(rows)
  var new_rows = copy old_rows
  for (letter, change) in changes {
    if change is some(row) { new_rows[letter] = row } else { _ = new_rows.swap_remove(letter) }
  }

  baseline = Baseline(table_of_letters(old_rows, stops), [])
  found = baseline.breaks(table_of_letters(new_rows, stops))
  for letter, row in old_rows {
    is_blamed = found.any(one => one.example is :generated(probe) and probe.spelling == letter.text)
    expect is_blamed == (new_rows.get(letter) != row)
  }
}

test "a flag that starts to take a value is a silent change, with no collected command" {
  new_table = options.parse("all {each("required", "optional")} -a")
  found = Baseline(options.parse("all none -a"), []).breaks(new_table)
  expect found.any(one => one.harm() is :silent and one.example.command() == ["-aa"])
}
