fn lines_for(table_text: Str) -> List<Text> {
  generate(options.parse(table_text)).map(probe => probe.command().join(" "))
}

expect lines_for("") == ["FILE --"]

expect lines_for("a none -a") == ["-a", "-a VALUE", "-aa", "FILE -a", "FILE -a VALUE", "FILE --"]

expect lines_for("a {each("required", "optional")} -a")
  == ["-a", "-a VALUE", "-aVALUE", "-aa", "FILE -a", "FILE -a VALUE", "FILE --"]

expect lines_for("a none --a")
  == ["--a", "--a VALUE", "--a=VALUE", "FILE --a", "FILE --a VALUE", "FILE --"]

test "every abbreviation is generated once" {
  expect spellings(options.parse("a none -a --all\nb none --also --a"))
    == ["--all", "--al", "--a", "--also", "--als", "-a"]
}

test "an abbreviation never cuts a character in two" {
  expect spellings(options.parse("a none --été")) == ["--été", "--ét", "--é"]
}
