// These tests call the real getopt_long.

const long_options: List<LongOption> = [
  LongOption { name: "verbose", has_arg: 0, val: 256 },
  LongOption { name: "version", has_arg: 0, val: 257 },
  LongOption { name: "output", has_arg: 1, val: 258 },
  LongOption { name: "color", has_arg: 2, val: 259 },
]

fn parse_all(commands: [Command]) -> List<Answer> { Glibc.parse("-vo:?", long_options, commands) }

fn parse(take command: Command) -> Answer { parse_all([command])[0] }

test "options, values and operands come back in order" {
  expect parse([]) == :accepted([])
  expect parse(["é", "--verb", "--o", "-v"])
    == :accepted([:operand("é"), :long(0, none), :long(2, "-v")])
  expect parse(["-voé", "--", "-v"])
    == :accepted([:short('v', none), :short('o', "é"), :operand("-v")])
  expect parse(["--color", "", "--color="])
    == :accepted([:long(3, none), :operand(""), :long(3, "")])
}

test "with a plus, options stop at the first operand" {
  expect Glibc.parse("+v", [], [["-v", "a", "-v"]])
    == [:accepted([:short('v', none), :operand("a"), :operand("-v")])]
}

fn rejection(message: Str) -> Answer { :rejected(copy message.bytes) }

test "a rejection has glibc's first message" {
  expect parse(["--ver", "-x"])
    == rejection("option '--ver' is ambiguous; possibilities: '--verbose' '--version'")
  expect parse(["--output"]) == rejection("option '--output' requires an argument")
  expect parse(["-é"]) == :rejected(concat(["invalid option -- '", [0xc3], "'"]))
}

test "-? isn't mistaken for an error" {
  expect parse(["-?"]) == :accepted([:short('?', none)])
  expect parse(["-x"]) == rejection("invalid option -- 'x'")
}

test "a parse that stops inside a run of letters leaves nothing behind" {
  expect parse_all([["-xvv"], ["a"]])[1] == :accepted([:operand("a")])
}

table Sample | word: Word {
  letters    | "-vv"
  bad_letter | "-xvo"
  output     | "-o"
  ambiguous  | "--ver"
  color      | "--col"
  end        | "--"
  file       | "file"
}

test "a command's answer doesn't depend on those before it" (samples: List<List<Sample>>) {
  commands: List<Command> = samples.map(command => command.map(sample => sample.word))
  expect parse_all(commands) == parse_all(commands.reversed()).reversed()
  expect parse_all(commands) == commands.map(command => parse(command))
}
