import ./glibc { Word }
import ./meanings { Meaning }
import ./options

const old_text =
  "verbose none -v --verbose\noutput required -o --output\ncolor optional -c --color\n"

fn command_of(line: Str) -> Command { line.words().map(word => Word(word)) }

fn shortened(line: Str, table_text: Str = old_text) -> Text {
  command = command_of(line)
  :works(meaning) =
    meanings.outcomes(options.parse(table_text), [command])[0] else panic("the command is valid")
  without_operands(command, meaning.options).join(" ")
}

test "a value stays, though an operand is spelled the same" {
  expect shortened("x -v x -o x x") == "-v -o x"
  expect shortened("-ox x --out=x x -vo x x -oo o") == "-ox --out=x -vo x -oo"
  expect shortened("--color x -c x -cx x") == "--color -c -cx"
}

test "the -- that ends the options goes, and one that's a value stays" {
  expect shortened("-o -- - -v -- -v --") == "-o -- -v"
  expect shortened("-- -v") == ""
}

test "if the table stops at an operand, all that follows it goes" {
  expect shortened("-v -o x ls -v -- -o y", old_text + "stop-at-operand") == "-v -o x"
}

type Role = option | operand | end_of_options

table Piece       | text: Str   | role: Role {
  flag            | "-v"        | :option
  run             | "-vvc"      | :option
  long_flag       | "--ver"     | :option
  separate        | "-o x"      | :option
  run_and_value   | "-vo -v"    | :option
  attached        | "-vov"      | :option
  attached_equals | "-o="       | :option
  wide_value      | "-oé"       | :option
  dashes_as_value | "--out --"  | :option
  equals_in_value | "--out a=b" | :option
  empty_value     | "--out="    | :option
  no_value        | "--color"   | :option
  optional_value  | "--color=x" | :option
  optional_letter | "-co"       | :option
  file            | "x"         | :operand
  dash            | "-"         | :operand
  dashes          | "--"        | :end_of_options
}

test "just the options and their values stay, as written and in order" (pieces: List<Piece>) {
  stops = each(true, false)
  end = pieces.find_where(piece => piece is :dashes or stops and piece.role is :operand)
  kept = pieces[..end else pieces.size].filter(piece => piece.role is :option)
  table_text = old_text + if stops { "stop-at-operand" } else { "" }
  expect shortened(pieces.map(piece => piece.text).join(" "), table_text)
    == kept.map(piece => piece.text).join(" ")
}
