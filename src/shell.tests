import shlex
import ./glibc { Word }

fn words_of(script: Str) -> List<List<Text>> {
  commands(script, "").map(words => words.map(word => word.text))
}

// Shows each command that has a word which ends in T, after the line that it begins on.
fn found(script: Str) -> List<Text> {
  commands(script, "T").map(words => "{words[0].line}: {words.map(word => word.text).join(" ")}")
}

test "each operator ends a command" {
  operator = each(";", "&", "|", "|&", "&&", "||", "\n", "\r\n", "\n\u{feff}", " # it's \\\n")
  expect words_of("a -x{operator}(b é)") == [["a", "-x"], ["b", "é"]]
}

test "redirections are dropped wherever they stand" {
  redirection =
    each(">f", "2> f", ">>f", "2>&1", "<&-", "&>f", "&>> f", ">|f", "<>f", "<<< 'a b'", `{fd}>f`)
  expect words_of("{redirection} T a {redirection} b {redirection}") == [["T", "a", "b"]]
}

expect words_of(`T 2 >f '3'>f a4>f 5&>f {a,b}>f`) == [["T", "2", "3", "a4", "5", `{a,b}`]]
expect words_of(`T a#b \#c '' "\a\$" $'\t\''`) == [["T", "a#b", "#c", "", `\a$`, "\t'"]]

test "commands and quotes may span lines" {
  expect found("\\\n T a\\\nb \"c\\\nd\n\" '\\\n' &\\\n& T e") == ["2: T ab cd\n \\\n", "7: T e"]
}

test "commands are found in expansions, which stay as they were written" {
  expansion = each(
    "$(T 'a')",
    "<(T a)",
    "x>(T a)",
    "`T a`",
    "$( (T a) # )\n)",
    `${x:-$(T a)}`,
    `${x:-"}$(T a)"}`,
    "`b \\`T a\\``",
    `$(b "$(c "$(T a)")")`,
  )

  expect found("T {expansion} -v") == ["1: T a", "1: T {expansion} -v"]
}

expect found("b \"`\nT \\\"a  b\\\"`\" >$(T c)") == ["2: T a  b", "2: T c"]
expect found(`b "${x:-'$(T a)'}" "${x#'$(T b)'}" ${x:-'$(T c)'}`) == ["1: T a"]
expect found(`b '$(T a)' "\$(T a) <(T a) $$(T a)" $'\'$(T a)' # $(T a)`) == []

test "a quote or an expansion can't be left open" {
  opener = each("'", "\"", `$'\'`, "$(", "$( (a)", "<(", `${a`, "`", "`'`", "$(a # )")
  expect found("T a\nb {opener}") fails LeftOpen {}
}

test "expansions nest as deep as NOTES.md says" {
  expect found("{"\"$(".repeat(4000)}T a{")\"".repeat(4000)}") == ["1: T a"]
  expect found(each("$(", `"${a:-'`).repeat(100_000)) fails TooDeep {}
}

test "any quoted words are read back" (words: List<Word>) {
  // Line endings and byte order marks are dealt with first, even inside quotes.
  plain = words.filter(word => not word.contains("\r\n") and not word.contains("\n\u{feff}"))
  command: List<Text> = ["T"] + plain.map(word => Text(word))
  expect words_of(shlex.join(command)) == [command]
}
