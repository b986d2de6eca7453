// Which names are tried, and which are refused because they would look safer than they are.
import ../main { flagcheck, refusal, write_tables }

with main

test "a name may have its dashes, and is only tried once" {
  expect flagcheck("old new -- --version version") == 1
  expect Stdout.out.ends_with("Failures\n1     --version  none            3 spellings\n")
}

test "names that tie are listed in the order they were given in" {
  expect flagcheck("old new b c --tool t a") == 0
  expect Stdout.out.ends_with("""
    1     --b   none            none
    1     --c   none            none
    1     --a   none            none

    """)
}

test "a name that's in the table already stops the run, though an earlier one is fine" {
  write_tables()
  expect refusal("old new version output") == "can't try --output: --output is in the table already"
}

test "a file that's taken for a name doesn't win the ranking" {
  Fs.write_file("nightly.txt", "backup --ver /home\n")
  Fs.write_file("weekly.txt", "backup --ve /srv\n")
  expect refusal("old new version {each("-c nightly.txt", "")} weekly.txt")
    == "can't try weekly.txt: it looks like a file. -c takes one file of commands, "
      + "and a name with a dot or a slash needs its dashes, as in: -- --weekly.txt"
}

// How a path can begin or end.
table Affix | folder: Str | extension: Str {
  plain     | ""          | ""
  dot       | "."         | ".txt"
  slash     | "jobs/"     | "/"
  both      | "../"       | ".d/b"
  root      | "/"         | "."
}

data Given { start: Affix, end: Affix, has_dashes: Bool }

fn Given.name(self) -> Text { "{@start.folder}a{@end.extension}" }

fn Given.word(self) -> Text {
  if @has_dashes { "--{@name()}" } else { @name() }
}

fn Given.is_name(self) -> Bool { @has_dashes or (@start is :plain and @end is :plain) }

test "every name is ranked, unless a path is among them" (first: Given, rest: List<Given>) {
  all = [first] + rest
  line = "old new -- {all.map(given => given.word()).join(" ")}"
  if all.first_where(given => not given.is_name()) is some(path) {
    expect refusal(line).starts_with("can't try {path.word()}: it looks like a file")
  } else {
    expect flagcheck(line) == 0 and all.all(given => Stdout.out.contains(" --{given.name()} "))
  }
}

test "a name with a dot is tried if it has its dashes" {
  expect flagcheck("old new -- version --http1.1") == 0
  expect Stdout.out == """
    Commands that silently change meaning: none found

    Commands that now fail

      With --version:
        tool --ver
          before: verbose
          after:  option '--ver' is ambiguous; possibilities: '--verbose' '--version'
          also:   --ve, --v

    Rank  Name       Silent changes  Failures
    1     --http1.1  none            none
    2     --version  none            3 spellings

    """
}

const pasted = "can't be an option, since it has a comma or a long dash"

test "a name with pasted punctuation doesn't look safer than the real one" {
  write_tables()
  expect refusal("old new version ver, show-version") == "can't try --ver,: --ver, {pasted}"
  expect refusal("old new \u{2014}version")
    == "can't try --\u{2014}version: --\u{2014}version {pasted}"
}

test "a comma that's copied from a tool's help isn't part of an option" {
  write_tables()
  Fs.write_file(
    "old",
    "verbose none -v --verbose\noutput required -o --output\ncolor optional --color, --colour\n",
  )
  expect refusal("old new color-mode") == "old:3: --color, {pasted}"
}

// The ellipsis differs from the long dashes only in its last byte.
table NamePart | text: Str  | is_pasted: Bool {
  letter       | "a"        | false
  hyphenated   | "b-c"      | false
  german       | "größe"    | false
  ellipsis     | "\u{2026}" | false
  comma        | ","        | true
  en_dash      | "\u{2013}" | true
  em_dash      | "\u{2014}" | true
}

test "a long name is refused just if it has a comma or a long dash, wherever it's given" (
  rest: List<NamePart>,
) {
  parts = [each(NamePart.all)] + rest.first_items(2)
  name = parts.map(part => part.text).join("")
  Fs.write_file("named", "verbose none -v --verbose\nother none -x --{name} --other\n")
  Fs.write_file("beside", "verbose none -v --verbose\n\nnew none --{name}?\n")
  (line, start) = each(
    ("old new x {name}", "can't try --{name}: --{name}"),
    ("old new -- x --{name}", "can't try --{name}: --{name}"),
    ("named new x", "named:2: --{name}"),
    ("old named", "named:2: --{name}"),
    ("old beside x", "beside:3: --{name}?"),
  )

  if parts.any(part => part.is_pasted) {
    expect refusal(line) == "{start} {pasted}"
  } else {
    expect flagcheck(line) == if line == "named new x" { 1 } else { 0 }
  }
}

test "a comma or a long dash is harmless outside a long name" {
  lines = "verbose none --verbose\na,\u{2013}b required -, val=0,1 # c, \u{2014}d\n"
  Fs.write_file("old", lines)
  Fs.write_file("new", "{lines}new none --?\n")
  Fs.write_file("cmds", "tool -, a,b \u{2014}c --ver\ntool --ver,\n")
  expect flagcheck("old new version -c cmds") == 1
  expect Stdout.out.contains("before: unrecognized option '--ver,'\n")
  expect Stdout.out.ends_with("1     --version  none            1 collected, 3 spellings\n")
}
