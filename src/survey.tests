fn survey_of(old_text: Str, files: [(Str, Str)]) -> Survey {
  scripts =
    files.map(((name, text)) => Script { file: copy name.bytes, sightings: calls.find(text, "t") })
  Survey(options.parse(old_text), scripts)
}

fn place(file: Str, line: Size) -> Place { Place { file: copy file.bytes, line } }

test "a repeated call is tried once, and has each of its places once, in order" {
  found =
    survey_of("all none -a", [("a", "\nt -a; t '-a'{"\n".repeat(8)}t -a"), ("B", "t -x\n\nt -a")])
  expect (found.scripts_read, found.calls_checked) == (2, 5)
  expect found.commands_with([["-a"], ["-b"]]) == [["-a"], ["-b"], ["-x"]]
  expect found.places_of([["-a"]]) == [place("B", 3), place("a", 2), place("a", 10)]
  expect found.places_of([["-b"]]) == []
}

test "what isn't checked is sorted by place and then by reason, without repeats" {
  line = `xargs t -a; t $'\0'; t $A -a; t $B -a; t -a $C`
  found = survey_of("all none -a\nstop-at-operand", [("b", line), ("a", "t -a; '")])
  expect (found.scripts_read, found.calls_checked) == (1, 1)
  expect found.commands_with([]) == [["-a", "$C"]]
  expect found.unchecked == [
    (place("a", whole_file), "can't be read as a script"),
    (place("b", 1), "a variable may hide options"),
    (place("b", 1), "a word can't be read"),
    (place("b", 1), "may be run by another program"),
  ]
}

expect survey_of("all none -a", [("a", "t $A -a")]).commands_with([]) == [["$A", "-a"]]
