// Measures the damage that each candidate does, and puts the candidates in order.
import ./breaks { Break, Example, Harm }

// The fields are compared in order. A script that fails gets noticed and one that does the wrong
// thing may not, so any silent change outweighs all failures.
pub data Damage {
  silent_commands: Size,
  silent_spellings: Size,
  failed_commands: Size,
  failed_spellings: Size,
}

fn Damage.weight(self) -> (Int, Int, Int, Int) {
  (@silent_commands, @silent_spellings, @failed_commands, @failed_spellings)
}

// README.md's order, written apart from `weight` so that a slip in one can't change both.
pub spec fn Damage.is_less_than(self, other: Damage) -> Bool {
  if @silent_commands != other.silent_commands { return @silent_commands < other.silent_commands }
  if @silent_spellings != other.silent_spellings {
    return @silent_spellings < other.silent_spellings
  }

  if @failed_commands != other.failed_commands { return @failed_commands < other.failed_commands }
  @failed_spellings < other.failed_spellings
}

spec fn Damage.is_silent(self) -> Bool { @silent_commands > 0 or @silent_spellings > 0 }
spec fn Damage.has_failures(self) -> Bool { @failed_commands > 0 or @failed_spellings > 0 }

spec fn commands_harmed(all: [Break], harm: Harm) -> Int {
  all.count(found => found.example is :collected(_) and found.harm() == harm)
}

// Counts the breaks that are the first to do this harm to their spelling.
spec fn spellings_harmed(all: [Break], harm: Harm) -> Int {
  last = all.last() else return 0
  earlier = all[..all.size - 1]
  is_first = last.example is :generated(probe)
    and last.harm() == harm
    and not any found in earlier { harms_spelling(found, harm, probe.spelling) }
  spellings_harmed(earlier, harm) + if is_first { 1 } else { 0 }
}

spec fn harms_spelling(found: Break, harm: Harm, spelling: Str) -> Bool {
  found.harm() == harm and found.example is :generated(probe) and probe.spelling == spelling
}

// A candidate, and all that it breaks.
pub type Verdict {
  pub readonly label: Text,
  pub readonly breaks: List<Break>,
  pub readonly damage: Damage,
}
  claim @damage.silent_commands == commands_harmed(@breaks, :silent)
  claim @damage.silent_spellings == spellings_harmed(@breaks, :silent)
  claim @damage.failed_commands == commands_harmed(@breaks, :failure)
  claim @damage.failed_spellings == spellings_harmed(@breaks, :failure)
  claim @damage.is_silent() == any found in @breaks { found.after is :works(_) }
  claim @damage.has_failures() == any found in @breaks { found.after is :rejected(_) }

pub fn Verdict.new(take label: Text, take all: List<Break>) -> Verdict {
  claim result.label == label and result.breaks == all

  damage = Damage {
    silent_commands: count_commands(all, :silent),
    silent_spellings: count_spellings(all, :silent),
    failed_commands: count_commands(all, :failure),
    failed_spellings: count_spellings(all, :failure),
  }

  Verdict { label, breaks: all, damage }
}

fn count_commands(all: [Break], harm: Harm) -> Size {
  all.count(found => found.harm() == harm and found.example is :collected(_))
}

// A spelling counts once, so that the number of placements that were tried doesn't sway a ranking.
fn count_spellings(all: [Break], harm: Harm) -> Size {
  claim result == spellings_harmed(all, harm)
  claim (result > 0) == any found in all { found.harm() == harm and found.example is :generated(_) }

  var spellings = Set<Text>()
  for at, found in all {
    invariant spellings.size == spellings_harmed(all[..at], harm)
    invariant every spelling: Text {
      spellings.has(spelling)
        == any earlier in all[..at] { harms_spelling(earlier, harm, spelling) }
    }

    if found.harm() == harm and found.example is :generated(probe) { spellings.add(probe.spelling) }
  }

  spellings.size
}

spec fn changes_a_real_command(verdict: Verdict) -> Bool {
  any found in verdict.breaks { found.example is :collected(_) and found.after is :works(_) }
}

// Puts the least damage first. Candidates that tie stay in the order that they were given in.
pub fn rank(verdicts: [Verdict]) -> List<Verdict> {
  claim is_permutation(result, verdicts)

  // No name is above one that does less damage.
  claim every low in 0..result.size {
    every high in 0..low { not result[low].damage.is_less_than(result[high].damage) }
  }

  // Those that tie are in the order that they were given in.
  claim every low in 0..result.size {
    every high in 0..low {
      if result[high].damage == result[low].damage {
        any at, verdict in verdicts { verdict == result[low] and verdicts[..at].has(result[high]) }
      }
    }
  }

  // Nobody is steered to a name that changes a command silently, while another name doesn't.
  claim every low in 0..result.size {
    every high in 0..low {
      if any found in result[high].breaks { found.after is :works(_) } {
        any found in result[low].breaks { found.after is :works(_) }
      }
    }
  }

  // Nor to one that silently changes a collected command, while another doesn't.
  claim every low in 0..result.size {
    every high in 0..low {
      if changes_a_real_command(result[high]) { changes_a_real_command(result[low]) }
    }
  }

  // Nor to a name that breaks something, while another breaks nothing.
  claim if any verdict in verdicts { verdict.breaks.is_empty() } { result[0].breaks.is_empty() }

  verdicts.sorted_by(verdict => verdict.damage.weight())
}

// Returns the rank to print for one of `all`. The best is 1, and names that tie share theirs.
pub fn place(verdict: Verdict, all: [Verdict]) -> Int {
  claim result == 1 + all.count(other => other.damage.is_less_than(verdict.damage))

  1 + all.count(other => other.damage.weight() < verdict.damage.weight())
}

// A name never looks as good as one that does less damage, or worse than one that does the same.
pub proof fn only_ties_share_a_place(a: Verdict, b: Verdict, all: [Verdict]) {
  require all.has(a), all.has(b)

  claim (place(a, all) == place(b, all)) == (a.damage == b.damage)
  claim (place(a, all) < place(b, all)) == a.damage.is_less_than(b.damage)
}
