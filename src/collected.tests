import shlex
import ./calls
import ./editors

test "commands are split as a shell would, without the tool's name" {
  text = """
    # From the nightly job
    ./tool --out 'my file' "" # kept (for now)

    tool
    """
  expect parse(text) == [[], ["--out", "my file", ""]]
}

test "order and repeats make no difference" {
  expect parse("t -b\nt -a\n/bin/t  '-b'") == [["-a"], ["-b"]]
}

expect parse("t\nt 'a") fails BadLine { number: 2, problem: :open_quote }
expect parse("t a \\\n b") fails BadLine { number: 1, problem: :open_quote }
expect parse(each("--verbose", "LANG=C t -v")) fails BadLine { number: 1, problem: :no_program }
expect parse("PATH=/opt/t t -v", "t") fails BadLine { number: 1, problem: :no_program }
expect parse("t -v\nsudo\nt 'a") fails OtherProgram { number: 2, found: "sudo", expected: "t" }
expect parse("t a\0b") fails BadLine { number: 1, problem: :zero_byte }

test "a line with more than one command, or a redirection, is refused" {
  line = each(
    "t | sort -r",
    "t>x",
    "t 'a';b",
    "t $(a -b)",
    "t a#b &",
    `t \ #b &`,
    `t '\' &`,
    `t \$'\' &`,
  )
  expect parse(line) fails BadLine { number: 1, problem: :shell_syntax }
}

test "each operator is refused by itself, unless it's quoted or in a comment" {
  operator = each("|", "&", ";", "<", ">", "(", ")", "`")
  expect parse("t a{operator}b") fails BadLine { number: 1, problem: :shell_syntax }
  expect parse("t '{operator}'{each(" ", "\t")}# {operator}") == [[operator]]
}

expect parse("\u{feff}# t --a\r\nt --b\r\n") == [["--b"]]

test "a quoted operator is part of its word" {
  expect parse(each(`t 'a|b'`, `t "a|b"`, `t a\|b`, `t $'a|b'`, `t a\|b # c | d`)) == [["a|b"]]
  expect parse(each(`t $'\'|'`, `t "'|"`)) == [["'|"]]
  expect parse(`t "\"|"`) == [[`"|`]]
}

test "quotes, spaces and # inside an expansion don't cut it short" {
  expect parse(`t --out "$(date -d "1 day ago" +%F).tar" --ver`)
    == [["--out", `$(date -d "1 day ago" +%F).tar`, "--ver"]]
  expect parse(`t --out ${name%% #*} --ver`) == [["--out", `${name%% #*}`, "--ver"]]
}

test "a dollar sign is dropped just if it opens a string" {
  expect parse(`$"t" $"--ver" a$"b c" $$$"d" $""`, "t") == [["--ver", "ab c", "$$d", ""]]
  expect parse(`t \$"x" $$"x" "5$" '$'"x" ${a:-$"x"}`) == [["$x", "$$x", "5$", "$x", `${a:-$"x"}`]]
}

test "an expansion that's left open is refused" {
  line = each(
    `t ${a --ver`,
    `t $[a[1] --ver`,
    `t "$[a" --ver`,
    `t $[a \]`,
    `t "$(a" --ver`,
    `t "$(a "b)"`,
    "t \"`a\" --ver",
  )
  expect parse(line) fails BadLine { number: 1, problem: :open_expansion }
}

test "any quoted words are read back" (words: List<Word>) {
  command: Command = words.filter(word => not word.has('\n'))
  expect parse("tool {command.map(word => shlex.quote(word)).join(" ")}") == [command]
}

// The parts of a word, nested as in a shell's grammar.
type Part =
  | letter
  | escaped(Special)
  | single_quoted(Special)
  | double_quoted(List<Quoted>, has_dollar: Bool)
  | expansion(Expansion)

type Quoted = plain(Special) | expansion(Expansion) | command(List<Part>) | backquotes(Special)
type Expansion = process_id | with_default(List<Part>) | arithmetic(List<Part>)

table Special | text: Str {
  space       | " -x"
  comment     | " #"
  pipe        | "|"
  opening     | "("
  closing     | ")"
  brace       | `}`
  accent      | "é"
}

// How a part is written, and what should be read: it loses its quotes, but not those in expansions.
data Sample { written: Text, read_as: Text }

fn unchanged(text: Str) -> Sample { Sample { written: text, read_as: text } }

fn joined(samples: [Sample]) -> Sample {
  Sample {
    written: samples.map(sample => sample.written).join(""),
    read_as: samples.map(sample => sample.read_as).join(""),
  }
}

fn spaced(parts: [Part]) -> Text { parts.map(part => part.sample().written).join(" ") }

fn Part.sample(self) -> Sample {
  match self {
    :letter => unchanged("a")
    :escaped(special) => Sample { written: "\\{special.text}", read_as: special.text }
    :single_quoted(special) => Sample { written: "'\"{special.text}'", read_as: "\"{special.text}" }
    :double_quoted(inside, has_dollar) => {
      sample = joined(inside.map(quoted => quoted.sample()))
      dollar = if has_dollar { "$" } else { "" }
      Sample { ..sample, written: "{dollar}\"{sample.written}\"" }
    }
    :expansion(expansion) => expansion.sample()
  }
}

fn Quoted.sample(self) -> Sample {
  match self {
    :plain(special) => unchanged(special.text)
    :expansion(expansion) => expansion.sample()
    :command(parts) => unchanged("$(echo $((1 + (2))) | (cat; echo) && echo {spaced(parts)})")
    :backquotes(special) => unchanged("`echo \"{special.text}\" \\`true\\``")
  }
}

fn Expansion.sample(self) -> Sample {
  match self {
    :process_id => unchanged("$$")
    :with_default(parts) => unchanged(`${x:- #` + spaced(parts) + `}`)
    :arithmetic(parts) => unchanged("$[(a[1] -1) << 2 | {spaced(parts)}]")
  }
}

test "a line is split where a shell would, however its quotes and expansions nest" (
  words: List<(Part, List<Part>)>,
) {
  samples = words.map(((first, rest)) => joined(([first] + rest).map(part => part.sample())))
  line = "t {samples.map(sample => sample.written).join(" ")}"
  command: Command = samples.map(sample => Word(sample.read_as))
  expect parse(line) == [command]
  expect parse("{line} # it's | \"$(") == [command]
  expect parse("{line} | sort -r") fails BadLine { number: 1, problem: :shell_syntax }
}

// What can be inside $'...', and a word from its refusal, which is empty if there's none.
table Escape   | text: Str     | reason: Str {
  tab          | `\t`          | ""
  quote        | `\'`          | ""
  backslash    | `\\c`         | ""
  unknown      | `\q`          | ""
  hex          | `\xc3\xa90`   | ""
  short_hex    | `\x9z`        | ""
  octal        | `\0101`       | ""
  unicode      | `\u00e9`      | ""
  wide         | `\U0001f600`  | ""
  latin1       | `\xe9`        | "isn't UTF-8"
  latin1_octal | `\377`        | "isn't UTF-8"
  surrogate    | `\ud800`      | "isn't UTF-8"
  past_unicode | `\UFFFFFFFF`  | "isn't UTF-8"
  zero         | `\08`         | "zero byte"
  zero_hex     | `\x00a`       | "zero byte"
  zero_unicode | `\u00001`     | "zero byte"
  zero_wide    | `\U000000001` | "zero byte"
  control      | `\cA`         | "can't be read"
  no_digits    | `\xz`         | "can't be read"
  no_code      | `\uz`         | "can't be read"
  past_a_byte  | `\400`        | "can't be read"
}

test "a line is only refused for something that's wrong with it" (
  parts: List<Part>,
  first: Escape,
) {
  escapes = [first, each(Escape.all)]
  inside = escapes.map(escape => escape.text).join("é")
  (ending, ending_reason) =
    each(("", ""), (` '`, "left open"), (` $'\'`, "left open"), (` \`, "left open"))

  // The same text is harmless in other quotes, in an expansion and in a comment.
  expect parse("t {spaced(parts)} \"$'{inside}'\" $\{a:-$'{inside}'} # $'{inside}'") succeeds

  line = "t {spaced(parts)} $'{inside}'{ending}"
  reasons = (escapes.map(escape => escape.reason) + [ending_reason]).filter(reason => reason != "")
  if reasons.is_empty() {
    expect parse(line) succeeds
  } else {
    expect parse(line) fails BadLine { number: 1, problem }
      and reasons.any(reason => problem.message.contains(reason))
  }
}

test "a script's words are those of the same line here, or both are unreadable" (
  parts: List<Part>,
  escapes: List<Escape>,
) {
  line = "backup {spaced(parts)} $\"a\" $'{escapes.map(escape => escape.text).join("é")}'"
  [words] = shell.commands(line, "backup") else panic("the line has one call")
  if words.all(word => word.is_readable) {
    expect parse(line) == [words[1..].map(word => Word(word.text))]
  } else {
    expect parse(line) fails BadLine { .. }
  }
}

// Any text may take the place of the %, whether or not that makes sense to a shell.
const surroundings: List<Text> = [
  "% %",
  "'%'",
  "$'%'",
  `"%"`,
  `$"%"`,
  "$[%]",
  "a[%]",
  `${a:-%}`,
  `${a:-<(%)}`,
  `"${a:-'%'}"`,
  `"$(%)"`,
  `"$((%))"`,
  `"$(case a in a) %;; esac)"`,
  "\"`%`\"",
]

const scraps: List<Text> = [
  "a -b", " #", "$", "$$", "\\", "'", "\"", "`", "|", "<<", "(", ")", "[", "]", "}", "$(", "$[",
  "\r",
]

test "a line that's accepted has the same words as that call in a script" (choices: List<u8>) {
  var text = each(scraps)
  for choice in choices.first_items(4) {
    text = surroundings[Int(choice) % surroundings.size].replace("%", text)
  }

  line = each("t % -v", "%/t -v").replace("%", text)
  accepted = parse(line, "t") catch _ { [] }
  if accepted is [command] { expect calls.find(line, "t") == [(1, :call(command))] }
}

expect parse(`t "$(case a in a) b "c -d";; esac)"`) == [[`$(case a in a) b "c -d";; esac)`]]

test "a line that can't be read in a script is refused" {
  too_deep = "t {`${a:-`.repeat(5000)}{`}`.repeat(5000)}"
  line = each(`t "$(a #)"`, "t \"`'`\"", "a[/t -v", too_deep)
  expect calls.find(line, "t") is none
  expect parse(line) fails BadLine { number: 1, problem: :not_one_call }
}

test "a case can't hide a second command" {
  expect parse(`t "$(case a in a) b '"';; esac)" | c \'`) fails BadLine {
    problem: :not_one_call,
    ..,
  }
}

const folder_parts: List<Text> = ["", "a", "1", "é", "/", "-", "+", "=", "'='", "[1]", `${a:=b}`]

test "a first word is taken for the tool just if it is in a script" {
  line = "{each(folder_parts)}{each(folder_parts)}{each(folder_parts)}/t -v"
  is_call = calls.find(line, "t") == [(1, :call(["-v"]))]
  tools: List<Text?> = ["t", none]
  for tool in tools {
    if is_call {
      expect parse(line, tool) == [["-v"]]
    } else {
      expect parse(line, tool) fails BadLine { number: 1, problem: :no_program }
    }
  }
}

test "whichever editors wrote the commands, they're read in full or refused" (
  lines: List<editors.Line>,
) {
  text = editors.file_of(lines, at => "t --n{at}")
  if editors.first_lone_cr(lines) is some(at) {
    expect parse(text) fails BadLine { number, .. } and number == at + 1
  } else {
    expect parse(text) == parse(editors.file_of(editors.plainly(lines), at => "t --n{at}"))
  }
}
