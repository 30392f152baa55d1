// What the keeper most needs to know about a morning, picked out boat by boat.
import ./boats { Boat }
import ./forecast { Outlook }
import ./labels { are_distinct, is_label_of, labels }
import ./morning { Morning }
import ./plan { Plan }
import ./sheet { Figure }
import ./turn { Turn }
import ./weirs { weirs_decide }

pub data Finding { pound_label: Text, figure: Figure }

// A boat that has at least one finding.
pub data Case { boat: Boat, label: Text, needs: Figure, findings: List<Finding> }

// Water to run to a pound before a boat sets off, and the gauge's reading at which to stop.
pub data Run { pound_label: Text, amount: Figure, mark: Figure }

// A boat waits in a lock while a pound is topped up. Going down, another lock is filled ahead of
// it.
pub data Hold {
  lock_label: Text,
  ahead_label: Text?,
  pound_label: Text,
  amount: Figure,
  mark: Figure,
}

// The water to run before a boat sets off, and where to hold it on its way.
pub data Instructions { boat: Boat, label: Text, runs: List<Run>, holds: List<Hold> }

type Topic = grounding | beyond_help

// What each boat is called, in the morning's order.
pub fn boat_labels(reckoned: Morning) -> List<Text> {
  claim result.size == reckoned.turns.size and are_distinct(result)
  claim every at, turn in reckoned.turns { is_label_of(result[at], turn.boat.name, at) }

  labels(reckoned.turns.map(turn => Text(turn.boat.name)))
}

// What each pound is called, from the top.
pub fn pound_labels(reckoned: Morning) -> List<Text> {
  claim result.size == reckoned.dawn.basins.size and are_distinct(result)
  claim every at, basin in reckoned.dawn.basins { is_label_of(result[at], basin.name, at) }

  labels(reckoned.dawn.basins.map(basin => basin.name))
}

// What each lock is called, from the top.
fn lock_labels(reckoned: Morning) -> List<Text> {
  claim result.size == reckoned.dawn.chambers.size and are_distinct(result)
  claim every at, chamber in reckoned.dawn.chambers { is_label_of(result[at], chamber.name, at) }

  labels(reckoned.dawn.chambers.map(chamber => chamber.name))
}

// How far short of depth each boat is, wherever it grounds.
pub fn groundings(reckoned: Morning) -> List<Case> { cases(reckoned, :grounding) }

// What's to be done for each boat, in order, even if that's nothing.
pub fn instructions(reckoned: Morning) -> List<Instructions> {
  claim result.size == reckoned.turns.size
  claim every at, turn in reckoned.turns {
    result[at].boat == turn.boat
      and result[at].label == boat_labels(reckoned)[at]
      and are_runs_of(result[at].runs, turn, pound_labels(reckoned))
      and are_holds_of(result[at].holds, turn, lock_labels(reckoned), pound_labels(reckoned))
  }

  (trips, locks, pounds) = (boat_labels(reckoned), lock_labels(reckoned), pound_labels(reckoned))
  var found = List<Instructions>()
  for at, turn in reckoned.turns {
    found.push(Instructions {
      boat: turn.boat,
      label: trips[at],
      runs: runs_of(turn, pounds),
      holds: holds_of(turn, locks, pounds),
    })
  }

  found
}

// A pound's depth at its weir, wherever that isn't enough.
pub fn boats_beyond_help(reckoned: Morning) -> List<Case> { cases(reckoned, :beyond_help) }

// Any more boats than this would push the picture off the screen, which only a warning is worth.
const boats_at_first = 3

// The boats that ground, and that the short verdict doesn't have.
pub fn left_out(now: Outlook) -> List<Boat> {
  aground = groundings(now.unaided)
  later = aground[min(boats_at_first, aground.size)..].map(case => case.boat)
  later.filter(boat => not is_beyond_help(boat, now.aided))
}

fn is_beyond_help(boat: Boat, aided: Morning) -> Bool {
  aided.turns.any(turn => turn.boat == boat and meets_a_low_weir(turn, aided.dawn.basins.size))
}

fn meets_a_low_weir(turn: Turn, pounds: Size) -> Bool {
  for pound in 0..pounds {
    if turn.beyond_help_in(pound) is not none { return true }
  }

  false
}

// It goes only by what the keeper typed.
spec fn has_deep_enough_weirs(planned: Plan, boat: Boat) -> Bool {
  every pound in planned.flight.pounds {
    pound.weir_height.units >= boat.draft.units + planned.allowance.units
  }
}

// A boat is left out just if three ground before it, and every weir is deep enough for it.
pub proof fn hides_no_boat_beyond_help(now: Outlook, planned: Plan, boat: Boat) {
  require now.follows(planned) and planned.boats.has(boat)

  spec is_later = any at, case in groundings(now.unaided) { at >= 3 and case.boat == boat }
  claim left_out(now).has(boat) == (is_later and has_deep_enough_weirs(planned, boat))

  goes_by_the_weirs(now.aided, planned, boat)
}

proof fn goes_by_the_weirs(aided: Morning, planned: Plan, boat: Boat) {
  require aided.follows(planned, :aided) and planned.boats.has(boat)
  claim is_beyond_help(boat, aided) == not has_deep_enough_weirs(planned, boat)

  weirs_decide(aided.turns, planned)
  prove aided.dawn.basins.size == planned.flight.pounds.size
  prove any turn in aided.turns { turn.boat == boat }
  prove every turn in aided.turns {
    meets_a_low_weir(turn, aided.dawn.basins.size) == not has_deep_enough_weirs(planned, turn.boat)
  }
}

fn find(turn: Turn, pound: Size, topic: Topic) -> Figure? {
  match topic {
    :grounding => turn.short_in(pound)
    :beyond_help => turn.beyond_help_in(pound)
  }
}

spec fn has_any(turn: Turn, pounds: Size, topic: Topic) -> Bool {
  any pound in 0..pounds { find(turn, pound, topic) is not none }
}

// Each figure is beside its own pound's label, and none is left out or made up.
spec fn are_all_of(findings: [Finding], turn: Turn, pounds: [Text], topic: Topic) -> Bool {
  (every pound, label in pounds {
    if find(turn, pound, topic) is some(figure) {
      findings.has(Finding { pound_label: label, figure })
    }
  })
    and every finding in findings {
      any pound, label in pounds {
        finding.pound_label == label and find(turn, pound, topic) == finding.figure
      }
    }
}

fn cases(reckoned: Morning, topic: Topic) -> List<Case> {
  spec pounds = reckoned.dawn.basins.size
  claim result.size == reckoned.turns.count(turn => has_any(turn, pounds, topic))

  // Each boat of which anything is found has its case, in order.
  spec listed = reckoned.turns.filter(turn => has_any(turn, pounds, topic))
  claim every at, case in result {
    case.boat == listed[at].boat
      and case.needs == listed[at].passage.needs
      and are_all_of(case.findings, listed[at], pound_labels(reckoned), topic)
  }

  // It goes by the label of that boat's own trip.
  claim every case in result {
    any at, turn in reckoned.turns {
      case.boat == turn.boat and case.label == boat_labels(reckoned)[at]
    }
  }

  (trips, places) = (boat_labels(reckoned), pound_labels(reckoned))
  var found = List<Case>()
  for at, turn in reckoned.turns {
    findings = findings_of(turn, places, topic)
    if findings.is_empty() { continue }
    found.push(Case { boat: turn.boat, label: trips[at], needs: turn.passage.needs, findings })
  }

  found
}

fn findings_of(turn: Turn, pounds: [Text], topic: Topic) -> List<Finding> {
  claim result.is_empty() == not has_any(turn, pounds.size, topic)
  claim are_all_of(result, turn, pounds, topic)

  var findings = List<Finding>()
  for pound, label in pounds {
    figure = find(turn, pound, topic) else continue
    findings.push(Finding { pound_label: label, figure })
  }

  findings
}

// There's one for each run, from the top down, with its own pound's label and mark.
spec fn are_runs_of(runs: [Run], turn: Turn, pounds: [Text]) -> Bool {
  fed = range_list(0, pounds.size).filter(pound => turn.run_to(pound) is not none)
  runs.size == fed.size and every at, pound in fed {
    runs[at].pound_label == pounds[pound]
      and runs[at].amount == turn.run_to(pound)
      and runs[at].mark == turn.mark_in(pound)
  }
}

fn runs_of(turn: Turn, pounds: [Text]) -> List<Run> {
  claim are_runs_of(result, turn, pounds)

  var runs = List<Run>()
  for pound, pound_label in pounds {
    amount = turn.run_to(pound) else continue
    mark = turn.mark_in(pound) else panic("every run has a mark")
    runs.push(Run { pound_label, amount, mark })
  }

  runs
}

// There's one for each top-up, in the order that the boat meets them.
spec fn are_holds_of(holds: [Hold], turn: Turn, locks: [Text], pounds: [Text]) -> Bool {
  topped_up = range_list(0, pounds.size).filter(pound => turn.top_up_in(pound) is not none)
  locks.size == pounds.size + 1 and holds.size == topped_up.size and every at, pound in topped_up {
    met = if turn.boat.direction == :down { at } else { holds.size - 1 - at }
    is_hold_for(holds[met], turn, locks, pounds, pound)
  }
}

spec fn is_hold_for(hold: Hold, turn: Turn, locks: [Text], pounds: [Text], pound: Int) -> Bool {
  opaque

  require 0 <= pound < pounds.size and locks.size == pounds.size + 1

  hold.pound_label == pounds[pound]
    and hold.amount == turn.top_up_in(pound)
    and hold.mark == turn.mark_in(pound)
    and if turn.boat.direction == :down {
      hold.lock_label == locks[pound] and hold.ahead_label == locks[pound + 1]
    } else {
      hold.lock_label == locks[pound + 1] and hold.ahead_label is none
    }
}

fn holds_of(turn: Turn, locks: [Text], pounds: [Text]) -> List<Hold> {
  require locks.size == pounds.size + 1
  claim are_holds_of(result, turn, locks, pounds)

  var holds = List<Hold>()
  for pound, pound_label in pounds {
    invariant {
      done = range_list(0, pound).filter(above => turn.top_up_in(above) is not none)
      holds.size == done.size
        and every at, above in done { is_hold_for(holds[at], turn, locks, pounds, above) }
    }

    amount = turn.top_up_in(pound) else continue
    mark = turn.mark_in(pound) else panic("every top-up has a mark")
    (above, below) = (locks[pound], locks[pound + 1])
    holds.push(match turn.boat.direction {
      :down => Hold { lock_label: above, ahead_label: below, pound_label, amount, mark }
      :up => Hold { lock_label: below, ahead_label: none, pound_label, amount, mark }
    })
  }

  if turn.boat.direction == :up { holds.reverse() }
  holds
}
