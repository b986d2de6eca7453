// Condenses similar breaks, so that a report shows each kind once.
import ./breaks { Break, Harm }
import ./meanings { Use }
import ./probes { Placement, Probe }
import ./ranking { Verdict }

// One break to show in full, and the other commands that break in the same way.
pub data Finding { shown: Break, similar: List<Probe> }

// The findings that these candidates have in common, and that no others have.
pub data Group { labels: List<Text>, findings: List<Finding> }

// Returns the findings of one kind of harm. Those that the most candidates share come first.
pub fn groups(verdicts: [Verdict], harm: Harm) -> List<Group> {
  // No name is blamed for what it doesn't do.
  claim every group in result {
    every finding in group.findings {
      every label in group.labels { is_to_blame(label, finding, verdicts, harm) }
    }
  }

  // Each break that a ranking counts is there, under its name.
  claim every verdict in verdicts {
    every found in verdict.breaks {
      if found.harm() == harm {
        any group in result {
          group.labels.has(verdict.label)
            and any finding in group.findings { finding.covers(found) }
        }
      }
    }
  }

  var findings_by_labels = Map<List<Text>, List<Finding>>()
  blamed = labels_by_finding(verdicts, harm)
  for finding, labels in blamed {
    invariant every key, findings in findings_by_labels {
      every done in findings { blamed.get(done) == key }
    }

    invariant every done, its_labels in blamed {
      _rest.has(done) or findings_by_labels.get(its_labels) is some(its) and its.has(done)
    }

    findings_by_labels.get_or_insert(labels, []).push(finding)
  }

  unsorted = findings_by_labels.map((labels, findings) => Group { labels, findings })
  prove every finding, labels in blamed {
    any group in unsorted { group.labels == labels and group.findings.has(finding) }
  }

  unsorted.sorted_by(group => -group.labels.size)
}

spec fn is_to_blame(label: Text, finding: Finding, verdicts: [Verdict], harm: Harm) -> Bool {
  finding.shown.harm() == harm and any verdict in verdicts {
    verdict.label == label and finding.is_true_of(verdict.breaks)
  }
}

spec fn is_covered(verdict: Verdict, harm: Harm, blamed: Map<Finding, List<Text>>) -> Bool {
  every found in verdict.breaks {
    if found.harm() == harm {
      any finding, labels in blamed { finding.covers(found) and labels.has(verdict.label) }
    }
  }
}

fn labels_by_finding(verdicts: [Verdict], harm: Harm) -> Map<Finding, List<Text>> {
  claim every finding, labels in result {
    every label in labels { is_to_blame(label, finding, verdicts, harm) }
  }

  claim every verdict in verdicts { is_covered(verdict, harm, result) }

  var labels = Map<Finding, List<Text>>()
  for at, verdict in verdicts {
    invariant every done in verdicts[..at] { is_covered(done, harm, labels) }

    findings = condense(verdict.breaks.filter(found => found.harm() == harm))
    for next, finding in findings {
      invariant every done in verdicts[..at] { is_covered(done, harm, labels) }
      invariant every done in findings[..next] {
        labels.get(done) is some(its) and its.has(verdict.label)
      }

      labels.get_or_insert(finding, []).push(verdict.label)
    }
  }

  labels
}

// Generated commands are similar if they differ only in their spelling, and are read as the same
// options. `after` is none for a failure.
data Likeness { placement: Placement, before: List<Use>, after: List<Use>? }

fn likeness_of(probe: Probe, found: Break) -> Likeness {
  Likeness {
    placement: probe.placement,
    before: found.before.options,
    after: if found.after is :works(meaning) { meaning.options } else { none },
  }
}

// Whether a report may list `other` under `shown`: both fail, or both become the same options.
spec fn breaks_alike(shown: Break, other: Break) -> Bool {
  shown.example is :generated(first)
    and other.example is :generated(probe)
    and probe.placement == first.placement
    and other.before.options == shown.before.options
    and match shown.after {
      :works(meaning) => other.after is :works(its) and its.options == meaning.options
      :rejected(_) => other.after is :rejected(_)
    }
}

// Whether each command that the finding lists is one of `all`, and breaks in the way that it shows.
pub spec fn Finding.is_true_of(self, all: [Break]) -> Bool {
  all.has(@shown) and every probe in @similar {
    any other in all {
      other.example == :generated(probe) and breaks_alike(@shown, other)
    }
  }
}

spec fn Finding.lists(self, spelling: Str) -> Bool {
  @shown.example is :generated(first) and first.spelling == spelling
    or any probe in @similar { probe.spelling == spelling }
}

// A collected command has to be shown in full, and a spelling in some placement.
pub spec fn Finding.covers(self, found: Break) -> Bool {
  match found.example {
    :collected(_) => @shown == found
    :generated(probe) => @lists(probe.spelling)
  }
}

// Takes breaks that do the same harm. Every collected command is shown in full, and a generated
// spelling only in its first placement.
fn condense(all: [Break]) -> List<Finding> {
  claim every finding in result { finding.is_true_of(all) }
  claim every found in all {
    any finding in result { finding.covers(found) }
  }

  var collected = List<Finding>(), generated = Map<Likeness, Finding>(), seen = Set<Text>()
  for at, found in all {
    invariant every finding in collected { finding.is_true_of(all) }
    invariant every likeness, finding in generated {
      finding.is_true_of(all)
        and finding.shown.example is :generated(first)
        and likeness == likeness_of(first, finding.shown)
    }

    invariant every spelling in seen {
      any _, finding in generated { finding.lists(spelling) }
    }

    invariant every done in all[..at] {
      match done.example {
        :collected(_) => any finding in collected { finding.shown == done }
        :generated(probe) => seen.has(probe.spelling)
      }
    }

    :generated(probe) = found.example else {
      collected.push(Finding { shown: found, similar: [] })
      continue
    }

    if seen.has(probe.spelling) { continue }
    seen.add(probe.spelling)

    likeness = likeness_of(probe, found)
    if edit generated.get(likeness) is some(finding) {
      finding.similar.push(probe)
    } else {
      generated[likeness] = Finding { shown: found, similar: [] }
    }
  }

  collected + generated.values()
}
