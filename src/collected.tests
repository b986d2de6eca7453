test "commands are split as a shell would, without the tool's name" {
  text = """
    # From the nightly job
    ./tool --out 'my file' "" # kept (for now)

    tool
    """
  expect parse(text) == [[], ["--out", "my file", ""]]
}

test "order and repeats make no difference" {
  expect parse("t -b\nt -a\n/bin/t  '-b'") == [["-a"], ["-b"]]
}

expect parse("t\nt 'a") fails BadLine { number: 2, problem: :open_quote }
expect parse("t a \\\n b") fails BadLine { number: 1, problem: :open_quote }
expect parse(each("--verbose", "LANG=C t -v")) fails BadLine { number: 1, problem: :no_program }
expect parse("t a\0b") fails BadLine { number: 1, problem: :zero_byte }

test "a line with more than one command, or a redirection, is refused" {
  line = each(
    "t | sort -r",
    "t>x",
    "t 'a';b",
    "t $(a -b)",
    "t a#b &",
    `t \ #b &`,
    `t '\' &`,
    `t \$'\' &`,
  )
  expect parse(line) fails BadLine { number: 1, problem: :shell_syntax }
}

test "each operator is refused by itself, unless it's quoted or in a comment" {
  operator = each("|", "&", ";", "<", ">", "(", ")", "`")
  expect parse("t a{operator}b") fails BadLine { number: 1, problem: :shell_syntax }
  expect parse("t '{operator}'{each(" ", "\t")}# {operator}") == [[operator]]
}

expect parse("\u{feff}# t --a\r\nt --b\r\n") == [["--b"]]

test "a quoted operator is part of its word" {
  expect parse(each(`t 'a|b'`, `t "a|b"`, `t a\|b`, `t $'a|b'`, `t a\|b # c | d`)) == [["a|b"]]
  expect parse(each(`t $'\'|'`, `t "'|"`)) == [["'|"]]
  expect parse(`t "\"|"`) == [[`"|`]]
}

test "quotes, spaces and # inside an expansion don't cut it short" {
  expect parse(`t --out "$(date -d "1 day ago" +%F).tar" --ver`)
    == [["--out", `$(date -d "1 day ago" +%F).tar`, "--ver"]]
  expect parse(`t --out ${name%% #*} --ver`) == [["--out", `${name%% #*}`, "--ver"]]
}

test "any quoted words are read back" (words: List<Word>) {
  command: Command = words.filter(word => not word.has('\n'))
  expect parse("tool {command.map(word => shlex.quote(word)).join(" ")}") == [command]
}
