import ./breaks { Harm }
import ./samples { command_of, verdicts_on }

const old_text =
  "verbose none -v --verbose\noutput required -o --output\ncolor optional -c --color\n"

fn options_of(line: Str, table_text: Str = old_text) -> Text {
  command = command_of(line)
  :works(meaning) =
    meanings.outcomes(options.parse(table_text), [command])[0] else panic("the command is valid")
  without_operands(command, meaning.options).join(" ")
}

test "a value stays, though an operand is spelled the same" {
  expect options_of("x -v x -o x x") == "-v -o x"
  expect options_of("-ox x --out=x x -vo x x -oo o") == "-ox --out=x -vo x -oo"
  expect options_of("--color x -c x -cx x") == "--color -c -cx"
}

test "the -- that ends the options goes, and one that's a value stays" {
  expect options_of("-o -- - -v -- -v --") == "-o -- -v"
  expect options_of("-- -v") == ""
}

test "if the table stops at an operand, all that follows it goes" {
  expect options_of("-v -o x ls -v -- -o y", old_text + "stop-at-operand") == "-v -o x"
}

type Role = option | operand | end_of_options

table Piece       | text: Str   | role: Role {
  flag            | "-v"        | :option
  run             | "-vvc"      | :option
  long_flag       | "--ver"     | :option
  separate        | "-o x"      | :option
  run_and_value   | "-vo -v"    | :option
  attached        | "-vov"      | :option
  attached_equals | "-o="       | :option
  wide_value      | "-oé"       | :option
  dashes_as_value | "--out --"  | :option
  equals_in_value | "--out a=b" | :option
  empty_value     | "--out="    | :option
  no_value        | "--color"   | :option
  optional_value  | "--color=x" | :option
  optional_letter | "-co"       | :option
  file            | "x"         | :operand
  dash            | "-"         | :operand
  dashes          | "--"        | :end_of_options
}

test "just the options and their values stay, as written and in order" (pieces: List<Piece>) {
  stops = each(true, false)
  end = pieces.find_where(piece => piece is :dashes or stops and piece.role is :operand)
  kept = pieces[..end else pieces.size].filter(piece => piece.role is :option)
  table_text = old_text + if stops { "stop-at-operand" } else { "" }
  expect options_of(pieces.map(piece => piece.text).join(" "), table_text)
    == kept.map(piece => piece.text).join(" ")
}

// Gives each entry as its names, the words that are shown, and the commands that share it.
fn outline(proposed: Str, names: [Str], lines: [Str], harm: Harm) -> List<Text> {
  verdicts = verdicts_on(old_text, proposed, names, lines.map(line => command_of(line)))
  var brief = Brief()
  for verdict in verdicts {
    named_table = options.parse(proposed).with_name(verdict.label)
    brief.try_shortened(verdict, options.parse(old_text), named_table)
  }

  findings.groups(verdicts, harm).flat_map(group => brief.entries(group).map(entry => {
    commands = entry.commands.map(command => command.join(" ")).join(", ")
    "{group.labels.join(" ")}: {entry.shown.command.join(" ")} for {commands}"
  }))
}

const adds_a_flag = old_text + "new none --?\n"

test "commands that are the same without operands share an entry, sorted by what's shown" {
  expect outline(adds_a_flag, ["version"], ["-v --ver", "a --ver", "b --ve", "c --ver d"], :failure)
    == [
      "version: --ve for b --ve",
      "version: --ver for a --ver, c --ver d",
      "version: -v --ver for -v --ver",
    ]
}

test "a command keeps its operands if it wouldn't break without them" {
  expect outline(adds_a_flag + "stop-at-operand", ["a"], ["x --", "x -v", "y -v"], :silent)
    == ["a: x -- for x --", "a: x -v for x -v", "a: y -v for y -v"]
}

test "a command keeps its operands if it would break in another way without them" {
  lines: List<Str> = ["--ver -v a", "--ver -v b", "--ver a", "--ver a -v"]
  expect outline(old_text + "new required --?", ["ver"], lines, :silent) == [
    "ver: --ver -v for --ver -v a, --ver -v b",
    "ver: --ver a for --ver a",
    "ver: --ver a -v for --ver a -v",
  ]
}

test "a command is only shortened if that's right for every name in the heading" {
  // --color is gone. But without x, a new --ver would take it as a value.
  proposed = "verbose none --verbose\nnew required --?"
  expect outline(proposed, ["a"], ["--ver x --color"], :failure)
    == ["a: --ver --color for --ver x --color"]
  expect outline(proposed, ["a", "ver"], ["--ver x --color"], :failure)
    == ["a ver: --ver x --color for --ver x --color"]
}
