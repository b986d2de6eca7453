import ./samples { command_of }

fn outcome(table_text: Str, line: Str) -> Outcome {
  outcomes(options.parse(table_text), [command_of(line)])[0]
}

fn only(meaning: Str, take value: Text? = none) -> Outcome {
  :works(Meaning { options: [Use { meaning, value }] })
}

test "every spelling of an option has the same meaning" {
  line = each("-ox", "-o x", "--output=x", "--out x", "--file x")
  expect outcome("quiet none -q --quiet\nout required -o --output --file", line) == only("out", "x")
}

test "a meaning keeps every option and operand, in order and with repeats" {
  all = Use { meaning: "all", value: none }
  out = Use { meaning: "out", value: "x" }
  expect outcome("all none -a --all\nout required -o --out", "y --all --all -ox -aa x --out x x")
    == :works(Meaning { options: [all, all, out, all, all, out], operands: ["y", "x", "x"] })
}

test "an optional argument has to be attached" {
  expect outcome("color optional -c --color", each("-cx", "--color=x")) == only("color", "x")
  expect outcome("color optional -c --color", each("-c x", "--color x"))
    == :works(Meaning { options: [Use { meaning: "color", value: none }], operands: ["x"] })
}

test "options may follow an operand, unless the table stops there" {
  expect outcome("all none -a", "x -a")
    == :works(Meaning { options: [Use { meaning: "all", value: none }], operands: ["x"] })
  expect outcome("stop-at-operand\nall none -a", "x -a")
    == :works(Meaning { operands: ["x", "-a"] })
}

test "names are ambiguous only if their val or argument differs" {
  expect outcome("a none --color --colour", "--col") == only("a")
  expect outcome("a none --color\nb none --colour", "--col") is :rejected(_)
  expect outcome("a none --color\na optional --colour", "--col") is :rejected(_)
  expect outcome("b none --colour val=0\na none --color val=0", "--col") == only("b")
}

// What a line of a table says. Meanings and vals are drawn from the same two words.
data Naming { meaning: Bool, val: Bool? }

fn Naming.line(self, spelling: Str) -> Text {
  val = if @val is some(word) { "val={word}" } else { "" }
  "{@meaning} none {spelling} {val}\n"
}

test "names share a val if both lines give it, or else mean the same" (a: Naming, b: Naming) {
  is_shared = a.val == b.val and (a.val is not none or a.meaning == b.meaning)
  expect (outcome(a.line("--color") + b.line("--colour"), "--col") is :works(_)) == is_shared
}

test "a first letter of + isn't taken for a mode" {
  expect outcome("more none -+", "-+") == only("more")
}

test "an index outside the table is refused" {
  index = each(-1, 2, Int.max_value(), Int.min_value())
  Glibc.parse.answer_next([:accepted([:long(1, none), :long(index, none)])])
  expect outcome("a none --one --two", "--one") fails :index_outside(_, 2)
}

test "a letter outside the table is refused" {
  Glibc.parse.answer_next([:accepted([:short(each(0, 'b', 256 + 'a'), none)])])
  expect outcome("a none -a", "-a") fails :unknown_letter(_)
}

test "a missing answer is refused" {
  Glibc.parse.answer_next([])
  expect outcome("a none -a", "-a") fails :miscounted(0, 1)
}

test "an extra answer is refused" {
  Glibc.parse.answer_next([:accepted([]), :accepted([])])
  expect outcome("a none -a", "-a") fails :miscounted(2, 1)
}
