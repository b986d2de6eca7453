// Condenses similar breaks, so that a report shows each kind once.
import ./breaks { Break, Harm }
import ./meanings { Use }
import ./probes { Placement, Probe }
import ./ranking { Verdict }

// One break to show in full, and the other commands that break in the same way.
pub data Finding { shown: Break, similar: List<Probe> }

// The findings that these candidates have in common, and that no others have.
pub data Group { labels: List<Text>, findings: List<Finding> }

// Returns the findings of one kind of harm. Those that the most candidates share come first.
pub fn groups(verdicts: [Verdict], harm: Harm) -> List<Group> {
  // No name is blamed for what it doesn't do.
  claim every group in result {
    every finding in group.findings {
      every label in group.labels { is_to_blame(label, finding, verdicts, harm) }
    }
  }

  // Each break that a ranking counts is there, under its name.
  claim every verdict in verdicts {
    every found in verdict.breaks {
      if found.harm() == harm {
        any group in result {
          group.labels.has(verdict.label)
            and any finding in group.findings { finding.covers(found) }
        }
      }
    }
  }

  // Grouping comes first, so that one entry never mixes breaks that have different causes.
  var breaks_by_causes = Map<Causes, List<Break>>()
  blamed = causes_by_break(verdicts, harm)
  for found, causes in blamed {
    invariant every key, shared in breaks_by_causes {
      not shared.is_empty() and every done in shared { blamed.get(done) == key }
    }

    invariant every done, its_causes in blamed {
      _rest.has(done) or breaks_by_causes.get(its_causes) is some(its) and its.has(done)
    }

    breaks_by_causes.get_or_insert(causes, []).push(found)
  }

  unsorted = breaks_by_causes.map((causes, shared) => group_of(verdicts, causes, shared))
  prove every group in unsorted {
    every finding in group.findings {
      every label in group.labels { is_to_blame(label, finding, verdicts, harm) }
    }
  }

  prove every shown, causes in blamed {
    any group in unsorted {
      (every at in causes { group.labels.has(verdicts[at].label) })
        and any finding in group.findings { finding.covers(shown) }
    }
  }

  prove every at in 0..verdicts.size { is_covered(verdicts, at, harm, blamed) }

  unsorted.sorted_by(group => -group.labels.size)
}

fn group_of(verdicts: [Verdict], causes: Causes, shared: [Break]) -> Group {
  proved require every at in causes { at < verdicts.size }
  proved require every found in shared { are_causes(causes, found, verdicts) }

  claim every finding in result.findings {
    shared.has(finding.shown) and every label in result.labels {
      any verdict in verdicts {
        verdict.label == label and finding.is_true_of(verdict.breaks)
      }
    }
  }

  claim every at in causes { result.labels.has(verdicts[at].label) }
  claim every found in shared {
    any finding in result.findings { finding.covers(found) }
  }

  Group { labels: causes.map(at => verdicts[at].label), findings: condense(shared) }
}

spec fn is_to_blame(label: Text, finding: Finding, verdicts: [Verdict], harm: Harm) -> Bool {
  finding.shown.harm() == harm and any verdict in verdicts {
    verdict.label == label and finding.is_true_of(verdict.breaks)
  }
}

// The candidates that have a break, as positions in the list of verdicts.
type Causes = List<Size>

// Whether showing `shown` accounts for `found`. A spelling needs only one of its placements.
spec fn stands_for(shown: Break, found: Break) -> Bool {
  match found.example {
    :collected(_) => shown == found
    :generated(probe) => shown.example is :generated(first) and first.spelling == probe.spelling
  }
}

spec fn is_covered(verdicts: [Verdict], at: Int, harm: Harm, blamed: Map<Break, Causes>) -> Bool {
  verdicts.get(at) is some(verdict) and every found in verdict.breaks {
    if found.harm() == harm {
      any shown, causes in blamed {
        stands_for(shown, found) and any one in causes { one == at }
      }
    }
  }
}

spec fn are_causes(causes: Causes, found: Break, verdicts: [Verdict]) -> Bool {
  every at in causes { at < verdicts.size and verdicts[at].breaks.has(found) }
}

fn causes_by_break(verdicts: [Verdict], harm: Harm) -> Map<Break, Causes> {
  claim every found, causes in result {
    found.harm() == harm and are_causes(causes, found, verdicts)
  }

  claim every at in 0..verdicts.size { is_covered(verdicts, at, harm, result) }

  var blamed = Map<Break, Causes>()
  for at, verdict in verdicts {
    invariant every done in 0..at { is_covered(verdicts, done, harm, blamed) }

    to_show = first_placements(verdict.breaks.filter(found => found.harm() == harm))
    for next, found in to_show {
      invariant every done in 0..at { is_covered(verdicts, done, harm, blamed) }
      invariant every done in to_show[..next] { blamed.get(done) is some(its) and its.has(at) }

      blamed.get_or_insert(found, []).push(at)
    }
  }

  blamed
}

// Keeps every collected command, and a generated spelling only in its first placement.
fn first_placements(all: [Break]) -> List<Break> {
  claim every shown in result { all.has(shown) }
  claim every found in all {
    any shown in result { stands_for(shown, found) }
  }

  var kept = List<Break>(), seen = Set<Text>()
  for found in all {
    invariant every spelling in seen {
      any shown in kept {
        shown.example is :generated(first) and first.spelling == spelling
      }
    }

    if found.example is :generated(probe) {
      if seen.has(probe.spelling) { continue }
      seen.add(probe.spelling)
    }

    kept.push(found)
  }

  kept
}

// Generated commands are similar if they differ only in their spelling, and are read as the same
// options. `after` is none for a failure.
data Likeness { placement: Placement, before: List<Use>, after: List<Use>? }

fn likeness_of(probe: Probe, found: Break) -> Likeness {
  Likeness {
    placement: probe.placement,
    before: found.before.options,
    after: if found.after is :works(meaning) { meaning.options } else { none },
  }
}

// Whether a report may list `other` under `shown`: both fail, or both become the same options.
spec fn breaks_alike(shown: Break, other: Break) -> Bool {
  shown.example is :generated(first)
    and other.example is :generated(probe)
    and probe.placement == first.placement
    and other.before.options == shown.before.options
    and match shown.after {
      :works(meaning) => other.after is :works(its) and its.options == meaning.options
      :rejected(_) => other.after is :rejected(_)
    }
}

// Whether each command that the finding lists is one of `all`, and breaks in the way that it shows.
pub spec fn Finding.is_true_of(self, all: [Break]) -> Bool {
  all.has(@shown) and every probe in @similar {
    any other in all {
      other.example == :generated(probe) and breaks_alike(@shown, other)
    }
  }
}

spec fn Finding.lists(self, spelling: Str) -> Bool {
  @shown.example is :generated(first) and first.spelling == spelling
    or any probe in @similar { probe.spelling == spelling }
}

// A collected command has to be shown in full, and a spelling in some placement.
pub spec fn Finding.covers(self, found: Break) -> Bool {
  match found.example {
    :collected(_) => @shown == found
    :generated(probe) => @lists(probe.spelling)
  }
}

// Every collected command is shown in full, and so is the first of the generated ones that are
// alike.
fn condense(all: [Break]) -> List<Finding> {
  claim every finding in result { finding.is_true_of(all) }
  claim every found in all {
    any finding in result { finding.covers(found) }
  }

  var collected = List<Finding>(), generated = Map<Likeness, Finding>()
  for at, found in all {
    invariant every likeness, finding in generated {
      finding.is_true_of(all)
        and finding.shown.example is :generated(first)
        and likeness == likeness_of(first, finding.shown)
    }

    invariant every done in all[..at] {
      match done.example {
        :collected(_) => any finding in collected { finding.shown == done }
        :generated(probe) => any _, finding in generated { finding.lists(probe.spelling) }
      }
    }

    :generated(probe) = found.example else {
      collected.push(Finding { shown: found, similar: [] })
      continue
    }

    likeness = likeness_of(probe, found)
    if edit generated.get(likeness) is some(finding) {
      finding.similar.push(probe)
    } else {
      generated[likeness] = Finding { shown: found, similar: [] }
    }
  }

  collected + generated.values()
}
