// Asks glibc about commands, checks its answers, and turns them into what the tool would do.
// Indexes can't be compared between tables, since a new option moves those below it.
import ./glibc { Answer, Command, Found, Glibc, LongOption, Word }
import ./options { Table }

pub data Use { meaning: Text, value: Text? }
pub data Meaning { options: List<Use> = [], operands: List<Text> = [] }
pub type Outcome = works(Meaning) | rejected(reason: Text)

pub type WrongAnswer =
  | index_outside(index: Int, size: Int)
  | unknown_letter(code: Int)
  | miscounted(answers: Int, commands: Int)

pub fn WrongAnswer.message(self) -> Text {
  match self {
    :index_outside(index, size) => "it returned index {index}, which is outside a table of {size.with_noun("long option", "long options")}"
    :unknown_letter(code) => "it returned the letter with code {code}, which isn't in the table"
    :miscounted(answers, commands) => "it returned {answers.with_noun("answer", "answers")} for {commands.with_noun("command", "commands")}"
  }
}

// Whether glibc was asked about just these commands and this table, and `all` is what it answered.
spec fn are_from_glibc(known: Table, commands: [Command], all: [Outcome]) -> Bool {
  any Glibc.parse(letters, longs, asked) returned answers {
    letters.bytes == optstring_for(known)
      and are_long_options_of(known, longs)
      and asked == commands
      and answers.size == commands.size
      and all.size == commands.size
      and every at, answer in answers { is_outcome_of(known, answer, all[at]) }
  }
}

// Returns each command's outcome, in the same order.
pub fn outcomes(known: Table, commands: [Command]) -> List<Outcome> {
  claim if succeeds { are_from_glibc(known, commands, result) }
  claim if succeeds { interpret never failed }

  // It only refuses an answer that's impossible.
  claim fails
    == any Glibc.parse returned answers {
      answers.size != commands.size or any answer in answers { is_outside_table(known, answer) }
    }

  answers = Glibc.parse(optstring(known), long_options(known), commands)
  if answers.size != commands.size { fail WrongAnswer.miscounted(answers.size, commands.size) }
  answers.map(answer => interpret(known, answer))
}

spec fn optstring_for(known: Table) -> [u8] {
  mode: u8 = if known.stops_at_operand { '+' } else { '-' }
  [mode] + known.shorts.flat_map(
    short => [u8(short.letter)] + match short.argument {
      :absent => []
      :required => [':']
      :optional => [':', ':']
    }
  )
}

// A leading minus reads the same options and operands as glibc's default, which moves the operands
// to the end. But POSIXLY_CORRECT can't override it.
fn optstring(known: Table) -> Word {
  claim result.bytes == optstring_for(known)

  var text = if known.stops_at_operand { "+" } else { "-" }
  for short in known.shorts { text.add("{Char(short.letter)}{short.argument.colons}") }
  text
}

// Each option is at its own index, and two share a `val` only if the table says so.
spec fn are_long_options_of(known: Table, given: [LongOption]) -> Bool {
  given.size == known.longs.size and every at, long in known.longs {
    given[at].name == long.name
      and given[at].has_arg == long.argument.has_arg
      and every other in 0..at {
        (given[other].val == given[at].val) == (known.longs[other].val == long.val)
      }
  }
}

fn long_options(known: Table) -> List<LongOption> {
  claim are_long_options_of(known, result)

  var given = List<LongOption>(), vals = Map<options.Val, Int>()
  for at, long in known.longs {
    invariant every _, val in vals { val < glibc.first_val + vals.size }
    invariant every a, val_a in vals {
      every b, val_b in vals { a == b or val_a != val_b }
    }

    invariant every done in 0..at {
      given[done].name == known.longs[done].name
        and given[done].has_arg == known.longs[done].argument.has_arg
        and vals.get(known.longs[done].val) == Int(given[done].val)
    }

    unused = glibc.first_val + vals.size
    val = glibc.Val.of(vals.get_or_insert(long.val, unused))
      else panic("a table has under 2^31 options")
    given.push(LongOption { name: long.name, has_arg: long.argument.has_arg, val })
  }

  given
}

spec fn is_in_table(known: Table, found: Found) -> Bool {
  match found {
    :long(index, _) => 0 <= index < known.longs.size
    :short(letter, _) => any short in known.shorts { short.letter == letter }
    :operand(_) => true
  }
}

spec fn is_outside_table(known: Table, answer: Answer) -> Bool {
  answer is :accepted(all) and any found in all { not is_in_table(known, found) }
}

// Whether `use` is the table's option for that index or letter, with the value that glibc found.
spec fn is_use_of(known: Table, found: Found, use: Use) -> Bool {
  match found {
    :long(index, value) => known.longs.get(index)?.meaning == use.meaning and use.value == value
    :short(letter, value) => use.value == value
      and any short in known.shorts { short.letter == letter and short.meaning == use.meaning }
    :operand(_) => false
  }
}

spec fn options_in(all: [Found]) -> [Found] { all.filter(found => found is not :operand(_)) }
spec fn operands_in(all: [Found]) -> [Found] { all.filter(found => found is :operand(_)) }

// A meaning has all that glibc found and nothing else, in the same order and with any repeats.
spec fn is_meaning_of(known: Table, all: [Found], meaning: Meaning) -> Bool {
  meaning.options.size == options_in(all).size
    and meaning.operands.size == operands_in(all).size
    and (every at, found in options_in(all) { is_use_of(known, found, meaning.options[at]) })
    and (every at, found in operands_in(all) { found == :operand(meaning.operands[at]) })
}

spec fn is_outcome_of(known: Table, answer: Answer, outcome: Outcome) -> Bool {
  match answer {
    :accepted(all) => outcome is :works(meaning) and is_meaning_of(known, all, meaning)
    :rejected(_) => outcome is :rejected(_)
  }
}

fn interpret(known: Table, answer: Answer) -> Outcome {
  claim fails == is_outside_table(known, answer)
  claim if succeeds { is_outcome_of(known, answer, result) }

  match answer {
    :rejected(message) => :rejected(message.utf8_lossy())
    :accepted(all) => {
      var meaning = Meaning {}
      for at, found in all {
        invariant is_meaning_of(known, all[..at], meaning)

        meaning.add(known, found)
      }

      :works(meaning)
    }
  }
}

fn Meaning.add(edit self, known: Table, found: Found) {
  match found {
    :long(index, value) => {
      long = known.longs.get(index) else fail WrongAnswer.index_outside(index, known.longs.size)
      @options.push(Use { meaning: long.meaning, value })
    }
    :short(letter, value) => {
      short = known.shorts.first_where(each => each.letter == letter)
        else fail WrongAnswer.unknown_letter(letter)
      @options.push(Use { meaning: short.meaning, value })
    }
    :operand(word) => @operands.push(word)
  }
}
