import shlex
import ./glibc { Word }

fn words_of(script: Str) -> List<List<Text>> {
  commands(script, "").map(words => words.map(word => word.text))
}

// Shows each command that has a word which ends in T, after the line that it begins on.
fn found(script: Str) -> List<Text> {
  commands(script, "T").map(words => "{words[0].line}: {words.map(word => word.text).join(" ")}")
}

test "each operator ends a command" {
  operator = each(";", "&", "|", "|&", "&&", "||", "\n", "\r\n", "\n\u{feff}", " # it's \\\n")
  expect words_of("a -x{operator}(b é)") == [["a", "-x"], ["b", "é"]]
}

test "redirections are dropped wherever they stand" {
  redirection =
    each(">f", "2> f", ">>f", "2>&1", "<&-", "&>f", "&>> f", ">|f", "<>f", "<<< 'a b'", `{fd}>f`)
  expect words_of("{redirection} T a {redirection} b {redirection}") == [["T", "a", "b"]]
}

expect words_of(`T 2 >f '3'>f a4>f 5&>f {a,b}>f`) == [["T", "2", "3", "a4", "5", `{a,b}`]]
expect words_of(`T a#b \#c '' "\a\$" $'\t\''`) == [["T", "a#b", "#c", "", `\a$`, "\t'"]]

test "commands and quotes may span lines" {
  expect found("\\\n T a\\\nb \"c\\\nd\n\" '\\\n' &\\\n& T e") == ["2: T ab cd\n \\\n", "7: T e"]
}

test "commands are found in expansions, which stay as they were written" {
  expansion = each(
    "$(T 'a')",
    "<(T a)",
    "x>(T a)",
    "`T a`",
    "$( (T a) # )\n)",
    `${x:-$(T a)}`,
    `${x:-"}$(T a)"}`,
    "`b \\`T a\\``",
    `$(b "$(c "$(T a)")")`,
  )

  expect found("T {expansion} -v") == ["1: T a", "1: T {expansion} -v"]
}

expect found("b \"`\nT \\\"a  b\\\"`\" >$(T c)") == ["2: T a  b", "2: T c"]
expect found(`b "${x:-'$(T a)'}" "${x#'$(T b)'}" ${x:-'$(T c)'}`) == ["1: T a"]
expect found(`b '$(T a)' "\$(T a) <(T a) $$(T a)" $'\'$(T a)' # $(T a)`) == []

test "a quote or an expansion can't be left open" {
  opener = each("'", "\"", `$'\'`, "$(", "$( (a)", "<(", `${a`, "`", "`'`", "$(a # )")
  expect found("T a\nb {opener}") fails LeftOpen {}
}

test "expansions nest as deep as NOTES.md says" {
  expect found("{"\"$(".repeat(4000)}T a{")\"".repeat(4000)}") == ["1: T a"]
  expect found(each("$(", `"${a:-'`).repeat(100_000)) fails TooDeep {}
}

test "any quoted words are read back" (words: List<Word>) {
  // Line endings and byte order marks are dealt with first, even inside quotes.
  plain = words.filter(word => not word.contains("\r\n") and not word.contains("\n\u{feff}"))
  command: List<Text> = ["T"] + plain.map(word => Text(word))
  expect words_of(shlex.join(command)) == [command]
}

// Bash runs a command that's put in place of the % in any of these, and never runs `T no`.
const nestings: List<Text> = [
  "if %; then :; fi",
  "if false; then :; elif ! %; then :; fi",
  "if false\nthen :\nelse %\nfi >f",
  "while %; do break; done",
  "until false; do %; break; done",
  "for T in T no; do %; done",
  "for T\nin do T no\ndo %; done",
  "for T do %; done",
  "for ((T = 0; T < 1 << 1; T++)) do %; done",
  `select T in T no; { %; }`,
  "case T in T) %;; esac",
  "case in in\n(T | in) :;&\n# it's\nif|T) :;;& @(a|T)|*) %\nesac",
  "case T in esac; %",
  `T() { %; }`,
  "T ( )\n( % )",
  `function T { %; }`,
  `function T() { %; }`,
  `time -p { %; }`,
  "time ( % )",
  `coproc T { %; }`,
  "!( % )",
  ": <<A <<-'B'\nT no\nA\n$(T no)\n\tB\n%",
  "[[ T < no && ( T == no ||\n T =~ ^(T| #)|]]$ ) ]] || %",
  "[[ -n $( % ) ]]",
  "(( T << $( % ) ))",
  "((:; % ); : )",
  ": $((:; % ); : ) $(( T <(1) )) $[T << 1]",
  "a=(T no # it's\n $( % ))",
  "declare -a a+=(\nT no\n); a[1 << T ]=b; %",
  ": !(T|no) \"$( % )\"",
  `: ${a:-"$( % )"} <(:)`,
]

test "a command is found once, on its own line, however it's nested" (choices: List<u8>) {
  var script = each(nestings).replace("%", "T yes")
  for choice in choices {
    script = nestings[Int(choice) % nestings.size].replace("%", script)
  }

  line = script.cut_text("T yes").0.count("\n") + 1
  expect found("{script}\nT last") == ["{line}: T yes", "{script.count("\n") + 2}: T last"]
}

test "a keyword is an ordinary word unless it's unquoted and comes first" {
  expect found(`T if } done; "if" T; A=b do T; iffy T; time T; coproc T`)
    == [`1: T if } done`, "1: if T", "1: A=b do T", "1: iffy T", "1: time T", "1: T"]
}

test "a mistake in the grammar hides no command" {
  expect found(
    "{each("fi", ")", "(", "((a", "if a", "a;;", "case", "for", "a >", "case a in esac;;")}\nT a"
  ) == ["2: T a"]
}

expect found("{each("[[ a", "$((a", "a=(", "a[", "a @(", "$[")}\nT a") fails LeftOpen {}

expect found("((a # it's\nT b # it's\n) )") == ["2: T b"]
expect found("((:; a=(b # it's\n$(case a in # it's\na) T b;; esac)) ) )") == ["3: T b"]

test "a wrong guess at arithmetic neither loses a here-document nor repeats one" {
  expect found("a <<A $((b <<'B'\n$('\nB\n) )\nT no\nA\nT a") == ["7: T a"]
  expect found("((a $(b <<A); T a) )\nT no\nA\nT b") == ["1: T a", "4: T b"]
}

test "parentheses that only look like arithmetic don't take forever" {
  expect found("{"$((: ".repeat(100)}$(T a){") )".repeat(100)}") == ["1: T a"]
}

test "only the expansions in a here-document hold commands" {
  expect found("a <<END | T a\nT no\nit's # \"$(T b) \\$(T no)\n'`T c`'\n END\nEND)\nEND\nT d")
    == ["1: T a", "3: T b", "4: T c", "8: T d"]
}

test "a here-document whose delimiter has any quotes holds no commands" {
  expect found(
    "a << {each("'END'", `"END"`, `$"END"`, `$'END'`, `\END`, `E""ND`)}\n$(T no) '\\\nEND\nT a"
  ) == ["4: T a"]
}

test "a here-document ends where bash ends it" {
  expect found("a <<A\nb\\\nA\nT no\\\\\nA\nT a") == ["6: T a"]
  expect found("a <<A\n\tA\nT no\nA\nT a") == ["5: T a"]
  expect found("a <<''\nT no\n\nT a") == ["4: T a"]
  expect found("a <<$(T)\nT no\n$(T)\nT a") == ["4: T a"]
  expect found("a <<A\nT no\n$(T a)") == ["3: T a"]
  expect found("a $(b <<A\n)\nA{each("", " ", "\n")}); T a").size == 1
}

test "here-documents and substitutions nest" {
  expect found("a <<A $(b\nT a)\nT no\nA\nT b") == ["2: T a", "5: T b"]
  expect found("a <<-A\n\t$(b <<B\n\tT no $(T a)\n\tB\n\tT b)\n\tA") == ["3: T a", "5: T b"]
  expect found("((a <<A\nit's\nA\nT a) )") == ["4: T a"]
}
