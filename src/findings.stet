// Condenses similar breaks, so that a report shows each kind once.
import ./breaks { Break, Harm }
import ./meanings { Use }
import ./probes { Placement, Probe }
import ./ranking { Verdict }

// One break to show in full, and the other commands that break in the same way.
pub data Finding { shown: Break, similar: List<Probe> }

// The findings that these candidates have in common, and that no others have.
pub data Group { labels: List<Text>, findings: List<Finding> }

// Returns the findings of one kind of harm. Those that the most candidates share come first.
pub fn groups(verdicts: [Verdict], harm: Harm) -> List<Group> {
  var labels_by_finding = Map<Finding, List<Text>>()
  for verdict in verdicts {
    for finding in condense(verdict.breaks.filter(found => found.harm() == harm)) {
      labels_by_finding.get_or_insert(finding, []).push(verdict.label)
    }
  }

  var findings_by_labels = Map<List<Text>, List<Finding>>()
  for finding, labels in labels_by_finding {
    findings_by_labels.get_or_insert(labels, []).push(finding)
  }

  findings_by_labels
    .map((labels, findings) => Group { labels, findings })
    .sorted_by(group => -group.labels.size)
}

// Generated commands are similar if they differ only in their spelling, and are read as the same
// options. `after` is none for a failure.
data Likeness { placement: Placement, before: List<Use>, after: List<Use>? }

fn likeness_of(probe: Probe, found: Break) -> Likeness {
  Likeness {
    placement: probe.placement,
    before: found.before.options,
    after: if found.after is :works(meaning) { meaning.options } else { none },
  }
}

// Whether a report may list `other` under `shown`: both fail, or both become the same options.
spec fn breaks_alike(shown: Break, other: Break) -> Bool {
  shown.example is :generated(first)
    and other.example is :generated(probe)
    and probe.placement == first.placement
    and other.before.options == shown.before.options
    and match shown.after {
      :works(meaning) => other.after is :works(its) and its.options == meaning.options
      :rejected(_) => other.after is :rejected(_)
    }
}

// Whether each command that the finding lists is one of `all`, and breaks in the way that it shows.
pub spec fn Finding.is_true_of(self, all: [Break]) -> Bool {
  all.has(@shown) and every probe in @similar {
    any other in all {
      other.example == :generated(probe) and breaks_alike(@shown, other)
    }
  }
}

spec fn Finding.lists(self, spelling: Str) -> Bool {
  @shown.example is :generated(first) and first.spelling == spelling
    or any probe in @similar { probe.spelling == spelling }
}

// A collected command has to be shown in full, and a spelling in some placement.
pub spec fn Finding.covers(self, found: Break) -> Bool {
  match found.example {
    :collected(_) => @shown == found
    :generated(probe) => @lists(probe.spelling)
  }
}

// Takes breaks that do the same harm. Every collected command is shown in full, and a generated
// spelling only in its first placement.
fn condense(all: [Break]) -> List<Finding> {
  claim every finding in result { finding.is_true_of(all) }
  claim every found in all {
    any finding in result { finding.covers(found) }
  }

  var collected = List<Finding>(), generated = Map<Likeness, Finding>(), seen = Set<Text>()
  for at, found in all {
    invariant every finding in collected { finding.is_true_of(all) }
    invariant every likeness, finding in generated {
      finding.is_true_of(all)
        and finding.shown.example is :generated(first)
        and likeness == likeness_of(first, finding.shown)
    }

    invariant every spelling in seen {
      any _, finding in generated { finding.lists(spelling) }
    }

    invariant every done in all[..at] {
      match done.example {
        :collected(_) => any finding in collected { finding.shown == done }
        :generated(probe) => seen.has(probe.spelling)
      }
    }

    :generated(probe) = found.example else {
      collected.push(Finding { shown: found, similar: [] })
      continue
    }

    if seen.has(probe.spelling) { continue }
    seen.add(probe.spelling)

    likeness = likeness_of(probe, found)
    if edit generated.get(likeness) is some(finding) {
      finding.similar.push(probe)
    } else {
      generated[likeness] = Finding { shown: found, similar: [] }
    }
  }

  collected + generated.values()
}
