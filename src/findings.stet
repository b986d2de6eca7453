// Condenses similar breaks, so that a report shows each kind once.
import ./breaks { Break, Harm }
import ./glibc { Command }
import ./meanings { Use }
import ./probes { Placement }
import ./ranking { Verdict }

// One break to show in full, and the other commands that break in the same way.
pub data Finding { shown: Break, similar: List<Command> }

// The findings that these candidates have in common, and that no others have.
pub data Group { labels: List<Text>, findings: List<Finding> }

// Returns the findings of one kind of harm. Those that the most candidates share come first.
pub fn groups(verdicts: [Verdict], harm: Harm) -> List<Group> {
  var labels_by_finding = Map<Finding, List<Text>>()
  for verdict in verdicts {
    for finding in condense(verdict.breaks.filter(found => found.harm() == harm)) {
      labels_by_finding.get_or_insert(finding, []).push(verdict.label)
    }
  }

  var findings_by_labels = Map<List<Text>, List<Finding>>()
  for finding, labels in labels_by_finding {
    findings_by_labels.get_or_insert(labels, []).push(finding)
  }

  findings_by_labels
    .map((labels, findings) => Group { labels, findings })
    .sorted_by(group => -group.labels.size)
}

// Generated commands are similar if they differ only in their spelling, and are read as the same
// options. `after` is none for a failure.
data Likeness { placement: Placement, before: List<Use>, after: List<Use>? }

// Takes breaks that do the same harm. Every collected command is shown in full, and a generated
// spelling only in its first placement.
fn condense(all: [Break]) -> List<Finding> {
  var collected = List<Finding>(), generated = Map<Likeness, Finding>(), seen = Set<Text>()
  for found in all {
    :generated(probe) = found.example else {
      collected.push(Finding { shown: found, similar: [] })
      continue
    }

    if seen.has(probe.spelling) { continue }
    seen.add(probe.spelling)

    likeness = Likeness {
      placement: probe.placement,
      before: found.before.options,
      after: if found.after is :works(meaning) { meaning.options } else { none },
    }

    if edit generated.get(likeness) is some(finding) {
      finding.similar.push(probe.command())
    } else {
      generated[likeness] = Finding { shown: found, similar: [] }
    }
  }

  collected + generated.values()
}
