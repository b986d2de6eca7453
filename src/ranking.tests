import ./glibc { Command }
import ./samples { verdicts_on }

const old_text = "verbose none --verbose\noutput required --output\n"
const adds_a_flag = old_text + "new none --?"

fn ranked(names: [Str], collected: [Command]) -> List<Text> {
  rank(verdicts_on(old_text, adds_a_flag, names, collected)).map(verdict => verdict.label)
}

test "a spelling counts once for each kind of harm, however many placements break" {
  // --out VALUE changes silently, and --out=VALUE, --ou and --o fail.
  collected: List<Command> = [["--out", "a"], ["--o", "a"], ["--o=b"], ["--outp=c"]]
  expect verdicts_on(old_text, adds_a_flag, ["out"], collected)[0].damage
    == Damage { silent_commands: 1, silent_spellings: 1, failed_commands: 2, failed_spellings: 3 }
}

test "one silent change is worse than many failures" {
  expect ranked(["v", "verbosity"], [["--ver"], ["--verb"]]) == ["verbosity", "v"]
}

test "a collected command weighs more than generated ones" {
  expect ranked(["version", "old", "about"], []) == ["about", "old", "version"]
  expect ranked(["version", "old", "about"], [["--o=a"]]) == ["about", "version", "old"]
}

test "a collected command that changes silently weighs more than spellings that do" {
  proposed = "{old_text}on none --?\noff none --?t"
  verdicts = verdicts_on(old_text, proposed, ["ver", "ou"], [["--ver"]])
  expect verdicts.map(verdict => (verdict.damage.silent_commands, verdict.damage.silent_spellings))
    == [(1, 1), (0, 2)]
  expect rank(verdicts).map(verdict => verdict.label) == ["ou", "ver"]
}

test "names that tie stay in the order they were given in" {
  expect ranked(["old", "b", "a", "c"], []) == ["b", "a", "c", "old"]
}

expect rank([]).is_empty()
