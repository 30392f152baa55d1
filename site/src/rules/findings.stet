// Where each boat grounds, and where it's beyond help, picked out of a morning.
import ./boats { Boat }
import ./labels { boat_labels, pound_labels }
import ./morning { Morning }
import ./sheet { Figure }
import ./turn { Turn }

pub data Finding { pound_label: Text, figure: Figure }

// A boat that has at least one finding.
pub data Case { boat: Boat, label: Text, needs: Figure, findings: List<Finding> }

pub type Topic = grounding | beyond_help

// How far short of depth each boat is, wherever it grounds.
pub fn groundings(reckoned: Morning) -> List<Case> { cases(reckoned, :grounding) }

// A pound's depth at its weir, wherever that isn't enough.
pub fn boats_beyond_help(reckoned: Morning) -> List<Case> { cases(reckoned, :beyond_help) }

fn find(turn: Turn, pound: Size, topic: Topic) -> Figure? {
  match topic {
    :grounding => turn.short_in(pound)
    :beyond_help => turn.beyond_help_in(pound)
  }
}

pub spec fn has_any(turn: Turn, pounds: Size, topic: Topic) -> Bool {
  any pound in 0..pounds { find(turn, pound, topic) is not none }
}

// Each figure is beside its own pound's label, and none is left out or made up.
spec fn are_all_of(findings: [Finding], turn: Turn, pounds: [Text], topic: Topic) -> Bool {
  (every pound, label in pounds {
    if find(turn, pound, topic) is some(figure) {
      findings.has(Finding { pound_label: label, figure })
    }
  })
    and every finding in findings {
      any pound, label in pounds {
        finding.pound_label == label and find(turn, pound, topic) == finding.figure
      }
    }
}

fn cases(reckoned: Morning, topic: Topic) -> List<Case> {
  spec pounds = reckoned.dawn.basins.size
  claim result.size == reckoned.turns.count(turn => has_any(turn, pounds, topic))

  // Each boat of which anything is found has its case, in order.
  spec listed = reckoned.turns.filter(turn => has_any(turn, pounds, topic))
  claim every at, case in result {
    case.boat == listed[at].boat
      and case.needs == listed[at].passage.needs
      and are_all_of(case.findings, listed[at], pound_labels(reckoned), topic)
  }

  // It goes by the label of that boat's own trip.
  claim every case in result {
    any at, turn in reckoned.turns {
      case.boat == turn.boat and case.label == boat_labels(reckoned)[at]
    }
  }

  (trips, places) = (boat_labels(reckoned), pound_labels(reckoned))
  var found = List<Case>()
  for at, turn in reckoned.turns {
    findings = findings_of(turn, places, topic)
    if findings.is_empty() { continue }
    found.push(Case { boat: turn.boat, label: trips[at], needs: turn.passage.needs, findings })
  }

  found
}

fn findings_of(turn: Turn, pounds: [Text], topic: Topic) -> List<Finding> {
  claim result.is_empty() == not has_any(turn, pounds.size, topic)
  claim are_all_of(result, turn, pounds, topic)

  var findings = List<Finding>()
  for pound, label in pounds {
    figure = find(turn, pound, topic) else continue
    findings.push(Finding { pound_label: label, figure })
  }

  findings
}
