// What the keeper most needs to know about a morning, picked out boat by boat.
import ./boats { Boat }
import ./morning { Morning, Turn }
import ./sheet { Figure }
import ./vessels { Basin }

pub data Finding { pound_name: Text, figure: Figure }

// A boat that has at least one finding.
pub data Case { boat: Boat, needs: Figure, findings: List<Finding> }

type Topic = grounding | run | lost_cause

// How far short of depth each boat is, wherever it grounds.
pub fn groundings(reckoned: Morning) -> List<Case> { cases(reckoned, :grounding) }

// The water that's run down before each boat.
pub fn runs(reckoned: Morning) -> List<Case> { cases(reckoned, :run) }

// The best depth that a pound could give, wherever that still isn't enough.
pub fn lost_causes(reckoned: Morning) -> List<Case> { cases(reckoned, :lost_cause) }

fn find(turn: Turn, pound: Size, topic: Topic) -> Figure? {
  match topic {
    :grounding => turn.short_in(pound)
    :run => turn.run_to(pound)
    :lost_cause => turn.best_in(pound)
  }
}

spec fn has_any(turn: Turn, pounds: Size, topic: Topic) -> Bool {
  any pound in 0..pounds { find(turn, pound, topic) is not none }
}

// Each figure is beside its own pound's name, and none is left out or made up.
spec fn are_all_of(findings: [Finding], turn: Turn, basins: [Basin], topic: Topic) -> Bool {
  (every pound, basin in basins {
    if find(turn, pound, topic) is some(figure) {
      findings.has(Finding { pound_name: basin.name, figure })
    }
  })
    and every finding in findings {
      any pound, basin in basins {
        finding.pound_name == basin.name and find(turn, pound, topic) == finding.figure
      }
    }
}

fn cases(reckoned: Morning, topic: Topic) -> List<Case> {
  spec pounds = reckoned.dawn.basins.size
  claim result.size == reckoned.turns.count(turn => has_any(turn, pounds, topic))

  // Each boat of which anything is found has its case, in order.
  spec listed = reckoned.turns.filter(turn => has_any(turn, pounds, topic))
  claim every at, case in result {
    case.boat == listed[at].boat
      and case.needs == listed[at].passage.needs
      and are_all_of(case.findings, listed[at], reckoned.dawn.basins, topic)
  }

  var found = List<Case>()
  for turn in reckoned.turns {
    findings = findings_of(turn, reckoned.dawn.basins, topic)
    if findings.is_empty() { continue }
    found.push(Case { boat: turn.boat, needs: turn.passage.needs, findings })
  }

  found
}

fn findings_of(turn: Turn, basins: [Basin], topic: Topic) -> List<Finding> {
  claim result.is_empty() == not has_any(turn, basins.size, topic)
  claim are_all_of(result, turn, basins, topic)

  var findings = List<Finding>()
  for pound, basin in basins {
    figure = find(turn, pound, topic) else continue
    findings.push(Finding { pound_name: basin.name, figure })
  }

  findings
}
