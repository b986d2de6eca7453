const one_call: List<(Size, Sighting)> = [(1, :call(["-v"]))]

test "the tool is matched whatever its folder or its quotes" {
  program = each("t", "./t", "'t'", `\t`, `"$BIN"/t`, `$(dirname "$0")/t`, `${BIN:=/bin}/t`)
  expect find("{program} -v", each("t", "/opt/t")) == one_call
}

test "assignments and wrappers are skipped" {
  wrapper = each("sudo", "env", "exec", "command", "nohup", "time", "/usr/bin/env")
  expect find("A=1 b+=/t c[1]=$'\\0' {wrapper} env 'D=a b' E=2 t -v", "t") == one_call
  expect find("{wrapper} -x \\\nt -v", "t") == [(2, :unchecked(:other_program))]
}

expect find("sudo env a -v", "env") == [(1, :call(["a", "-v"]))]
expect find("t t -v", "t") == [(1, :call(["t", "-v"]))]

test "another program may run the tool, if an option comes later" {
  script = each("xargs t -v", "a /bin/t b -", "'A=1' t -v", `a $'\0' t $'-\xe9'`, "sudo a t --")
  expect find(script, "t") == [(1, :unchecked(:other_program))]
}

test "other mentions of the tool aren't listed" {
  script = each(
    "at -v",
    "t/a -v",
    "A=/bin/t",
    "sudo",
    "command -v t",
    "a t > -v",
    "a > t -v",
    "a --with=/bin/t B=/bin/t -v",
    "sh -c 't -v'",
    "$t -v",
  )

  expect find(script, "t") == []
}

test "a word that can't be read only matters in a call" {
  word = each(`$'\xe9'`, `a$'\0'`, `$'\cA'`, `$'\x'`, `$'\400'`, `$'\xc3'$'\xa9'`, "a\0b")
  expect find("t -v {word}", "t") == [(1, :unchecked(:unreadable_word))]
  expect find("a {word}; t -v <<< {word}", "t") == one_call
}

expect find(`$'\xe9'/t -v`, "t") == [(1, :unchecked(:unreadable_word))]
expect find("t -v\n{each("'", "$(".repeat(5000))}", "t") is none

const scraps = "t -v é \\ ' \" ` $ $' $( $(( $\{ $[ ( ) (( [ ] [[ ]] =~ \{ } < > <( << <<- ; ;; & | # a= @ case in esac for time coproc function"

test "no jumble of shell syntax stops the run, or loses a call that comes before it" (
  choices: List<(u8, u8)>,
) {
  pieces = scraps.words().list()
  var script = "t -v\n"
  for (piece, gap) in choices {
    script.add(pieces[Int(piece) % pieces.size])
    script.add(["", " ", "\n", "\\\n"][Int(gap) % 4])
  }

  if find(script, "t") is some(all) { expect all[..1] == one_call }
}
