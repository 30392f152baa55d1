// What the keeper most needs to know about a morning, picked out boat by boat.
import ./boats { Boat }
import ./morning { Morning, Turn }
import ./sheet { Figure }

pub data Finding { pound_name: Text, figure: Figure }

// A boat that has at least one finding.
pub data Case { boat: Boat, needs: Figure, findings: List<Finding> }

// How far short of depth each boat is, wherever it grounds.
pub fn groundings(reckoned: Morning) -> List<Case> {
  cases(reckoned, (turn, pound) => turn.passage.soundings[pound].short_by)
}

// The water that's run down before each boat.
pub fn runs(reckoned: Morning) -> List<Case> {
  cases(reckoned, (turn, pound) => turn.run_to(pound))
}

// The best depth that a pound could give, wherever that still isn't enough.
pub fn lost_causes(reckoned: Morning) -> List<Case> {
  cases(reckoned, (turn, pound) => {
    if turn.remedies.get(pound) is some(:hopeless(best)) { best } else { none }
  })
}

fn cases(reckoned: Morning, find: fn(Turn, Size) -> Figure?) -> List<Case> {
  var found = List<Case>()
  for turn in reckoned.turns {
    var findings = List<Finding>()
    for pound, basin in reckoned.dawn.basins {
      figure = find(turn, pound) else continue
      findings.push(Finding { pound_name: basin.name, figure })
    }

    if findings.is_empty() { continue }
    found.push(Case { boat: turn.boat, needs: turn.passage.needs, findings })
  }

  found
}
