// Asks glibc about commands, checks its answers, and turns them into what the tool would do.
// Indexes can't be compared between tables, since a new option moves those below it.
import ./glibc { Answer, Command, Found, Glibc, LongOption, Word }
import ./options { Table }

pub data Use { meaning: Text, value: Text? }
pub data Meaning { options: List<Use> = [], operands: List<Text> = [] }
pub type Outcome = works(Meaning) | rejected(reason: Text)

pub type WrongAnswer =
  | index_outside(index: Int, size: Int)
  | unknown_letter(code: Int)
  | miscounted(answers: Int, commands: Int)

pub fn WrongAnswer.message(self) -> Text {
  match self {
    :index_outside(index, size) => "it returned index {index}, which is outside a table of {size.with_noun("long option", "long options")}"
    :unknown_letter(code) => "it returned the letter with code {code}, which isn't in the table"
    :miscounted(answers, commands) => "it returned {answers.with_noun("answer", "answers")} for {commands.with_noun("command", "commands")}"
  }
}

// Returns each command's outcome, in the same order.
pub fn outcomes(known: Table, commands: [Command]) -> List<Outcome> {
  claim if succeeds { result.size == commands.size }

  answers = Glibc.parse(optstring(known), long_options(known), commands)
  if answers.size != commands.size { fail WrongAnswer.miscounted(answers.size, commands.size) }
  answers.map(answer => interpret(known, answer))
}

// A leading minus reads the same options and operands as glibc's default, which moves the operands
// to the end. But POSIXLY_CORRECT can't override it.
fn optstring(known: Table) -> Word {
  var text = if known.stops_at_operand { "+" } else { "-" }
  for short in known.shorts { text.add("{Char(short.letter)}{short.argument.colons}") }
  text
}

fn long_options(known: Table) -> List<LongOption> {
  var vals = Map<Text, Int>()
  known.longs.map(long => {
    unused = glibc.first_val + vals.size
    val = glibc.Val.of(vals.get_or_insert(long.val, unused))
      else panic("a table has under 2^31 options")
    LongOption { name: long.name, has_arg: long.argument.has_arg, val }
  })
}

spec fn is_in_table(known: Table, found: Found) -> Bool {
  match found {
    :long(index, _) => 0 <= index < known.longs.size
    :short(letter, _) => any short in known.shorts { short.letter == letter }
    :operand(_) => true
  }
}

// Whether `use` is the table's option for that index or letter, with the value that glibc found.
spec fn is_use_of(known: Table, found: Found, use: Use) -> Bool {
  match found {
    :long(index, value) => known.longs.get(index)?.meaning == use.meaning and use.value == value
    :short(letter, value) => use.value == value
      and any short in known.shorts { short.letter == letter and short.meaning == use.meaning }
    :operand(_) => false
  }
}

spec fn options_in(all: [Found]) -> [Found] { all.filter(found => found is not :operand(_)) }
spec fn operands_in(all: [Found]) -> [Found] { all.filter(found => found is :operand(_)) }

// A meaning has all that glibc found and nothing else, in the same order and with any repeats.
spec fn is_meaning_of(known: Table, all: [Found], meaning: Meaning) -> Bool {
  meaning.options.size == options_in(all).size
    and meaning.operands.size == operands_in(all).size
    and (every at, found in options_in(all) { is_use_of(known, found, meaning.options[at]) })
    and (every at, found in operands_in(all) { found == :operand(meaning.operands[at]) })
}

pub spec fn is_outcome_of(known: Table, answer: Answer, outcome: Outcome) -> Bool {
  match answer {
    :accepted(all) => outcome is :works(meaning) and is_meaning_of(known, all, meaning)
    :rejected(_) => outcome is :rejected(_)
  }
}

fn interpret(known: Table, answer: Answer) -> Outcome {
  claim fails == (answer is :accepted(all) and any found in all { not is_in_table(known, found) })
  claim if succeeds { (result is :works(_)) == (answer is :accepted(_)) }
  claim if succeeds { is_outcome_of(known, answer, result) }

  match answer {
    :rejected(message) => :rejected(message.utf8_lossy())
    :accepted(all) => {
      var meaning = Meaning {}
      for at, found in all {
        invariant is_meaning_of(known, all[..at], meaning)

        meaning.add(known, found)
      }

      :works(meaning)
    }
  }
}

fn Meaning.add(edit self, known: Table, found: Found) {
  match found {
    :long(index, value) => {
      long = known.longs.get(index) else fail WrongAnswer.index_outside(index, known.longs.size)
      @options.push(Use { meaning: long.meaning, value })
    }
    :short(letter, value) => {
      short = known.shorts.first_where(each => each.letter == letter)
        else fail WrongAnswer.unknown_letter(letter)
      @options.push(Use { meaning: short.meaning, value })
    }
    :operand(word) => @operands.push(word)
  }
}
