import ./breaks { Baseline }
import ./glibc { Command }
import ./options
import ./samples { verdicts_on }

const old_text = "verbose none --verbose\noutput required --output\n"

// Gives each group as its labels, and then the commands in each of its findings.
fn outline(proposed: Str, names: [Str], collected: [Command], harm: Harm) -> List<Text> {
  groups(verdicts_on(old_text, proposed, names, collected), harm).map(group => {
    findings = group.findings.map(finding => commands_in(finding))
    "{group.labels.join(" ")}: {findings.join(" | ")}"
  })
}

fn commands_in(finding: Finding) -> Text {
  var commands = [finding.shown.example.command()] + finding.similar.map(probe => probe.command())
  commands.map(command => command.join(" ")).join(", ")
}

const adds_a_flag = old_text + "new none --?"

test "abbreviations that break alike are one finding, after the collected commands" {
  expect outline(adds_a_flag, ["version"], [["--ve"], ["a", "--ve"]], :failure)
    == ["version: --ve | a --ve | --ver, --ve, --v"]
}

test "a spelling is shown once for each kind of harm" {
  expect outline(adds_a_flag, ["out"], [], :silent) == ["out: --out VALUE"]
  expect outline(adds_a_flag, ["out"], [], :failure) == ["out: --out=VALUE | --ou VALUE, --o VALUE"]
}

test "a break that several candidates share is shown once, and first" {
  proposed = "verbose none --verbose\nother required --output\nnew none --?"
  expect outline(proposed, ["v", "a"], [], :silent) == [
    "v a: --output VALUE, --outpu VALUE, --outp VALUE, --out VALUE, --ou VALUE, --o VALUE",
    "v: --v",
  ]
}

test "a shared break is shown once, though other spellings break under only some names" {
  drops_output = "verbose none --verbose\nnew required --?"
  expect outline(drops_output, ["outer", "about"], [], :failure) == [
    "outer about: --output VALUE, --outpu VALUE, --outp VALUE",
    "about: --out VALUE, --ou VALUE, --o VALUE",
  ]
}

expect outline(adds_a_flag, ["about"], [["--v"]], each(Harm.all)).is_empty()

// Gives the findings for two finished tables.
fn between(before: Str, after: Str, harm: Harm) -> List<Text> {
  all = Baseline(options.parse(before), []).breaks(options.parse(after))
  groups([Verdict("after", all)], harm)
    .flat_map(group => group.findings)
    .map(finding => commands_in(finding))
}

test "a letter that only changes in a run is shown in one" {
  expect between("a none -a\nb none -b", "a optional -a\nb none -b", :silent) == ["-aa"]
}

test "spellings that turn into different options are shown apart" {
  expect between("all none --all", "all none --all\nx none --a\ny none --al", :silent)
    == ["--al", "--a"]
}

test "spellings that were different options are shown apart" {
  expect between("a none -a\nb none -b", "", :failure) == ["-a", "-b"]
}
