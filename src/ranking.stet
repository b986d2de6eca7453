// Measures the damage that each candidate does, and puts the candidates in order.
import ./breaks { Break, Example, Harm }

// The fields are compared in order. A script that fails gets noticed and one that does the wrong
// thing may not, so any silent change outweighs all failures.
pub data Damage {
  silent_commands: Size,
  silent_spellings: Size,
  failed_commands: Size,
  failed_spellings: Size,
}

fn Damage.weight(self) -> (Int, Int, Int, Int) {
  (@silent_commands, @silent_spellings, @failed_commands, @failed_spellings)
}

spec fn Damage.is_silent(self) -> Bool { @silent_commands > 0 or @silent_spellings > 0 }
spec fn Damage.has_failures(self) -> Bool { @failed_commands > 0 or @failed_spellings > 0 }

// A candidate, and all that it breaks.
pub type Verdict {
  pub readonly label: Text,
  pub readonly breaks: List<Break>,
  pub readonly damage: Damage,
}
  claim @damage.is_silent() == any found in @breaks { found.after is :works(_) }
  claim @damage.has_failures() == any found in @breaks { found.after is :rejected(_) }

pub fn Verdict.new(take label: Text, take all: List<Break>) -> Verdict {
  claim result.label == label and result.breaks == all

  damage = Damage {
    silent_commands: count_commands(all, :silent),
    silent_spellings: count_spellings(all, :silent),
    failed_commands: count_commands(all, :failure),
    failed_spellings: count_spellings(all, :failure),
  }

  Verdict { label, breaks: all, damage }
}

fn count_commands(all: [Break], harm: Harm) -> Size {
  all.count(found => found.harm() == harm and found.example is :collected(_))
}

// A spelling counts once, so that the number of placements that were tried doesn't sway a ranking.
fn count_spellings(all: [Break], harm: Harm) -> Size {
  claim (result > 0) == any found in all { found.harm() == harm and found.example is :generated(_) }

  var spellings = Set<Text>()
  for found in all {
    if found.harm() == harm and found.example is :generated(probe) { spellings.add(probe.spelling) }
  }

  spellings.size
}

// Puts the least damage first. Candidates that tie stay in the order that they were given in.
pub fn rank(verdicts: [Verdict]) -> List<Verdict> {
  claim is_permutation(result, verdicts)
  claim every low in 0..result.size {
    every high in 0..low { result[high].damage.weight() <= result[low].damage.weight() }
  }

  // Nobody is steered to a name that changes a command silently, while another name doesn't.
  claim every low in 0..result.size {
    every high in 0..low {
      if any found in result[high].breaks { found.after is :works(_) } {
        any found in result[low].breaks { found.after is :works(_) }
      }
    }
  }

  // Nor to a name that breaks something, while another breaks nothing.
  claim if any verdict in verdicts { verdict.breaks.is_empty() } { result[0].breaks.is_empty() }

  verdicts.sorted_by(verdict => verdict.damage.weight())
}
