// What the keeper is told to do for each boat: the water to run before it, and where to hold it.
import ./boats { Boat }
import ./labels { boat_labels, lock_labels, pound_labels }
import ./morning { Morning }
import ./sheet { Figure }
import ./turn { Turn }

// Water to run to a pound before a boat sets off, and the gauge's reading at which to stop.
pub data Run { pound_label: Text, amount: Figure, mark: Figure }

// A boat waits in a lock while a pound is topped up. Going down, another lock is filled ahead of
// it.
pub data Hold {
  lock_label: Text,
  ahead_label: Text?,
  pound_label: Text,
  amount: Figure,
  mark: Figure,
}

// The water to run before a boat sets off, and where to hold it on its way.
pub data Instructions { boat: Boat, label: Text, runs: List<Run>, holds: List<Hold> }

// What's to be done for each boat, in order, even if that's nothing.
pub fn instructions(reckoned: Morning) -> List<Instructions> {
  claim result.size == reckoned.turns.size
  claim every at, turn in reckoned.turns {
    result[at].boat == turn.boat
      and result[at].label == boat_labels(reckoned)[at]
      and are_runs_of(result[at].runs, turn, pound_labels(reckoned))
      and are_holds_of(result[at].holds, turn, lock_labels(reckoned), pound_labels(reckoned))
  }

  (trips, locks, pounds) = (boat_labels(reckoned), lock_labels(reckoned), pound_labels(reckoned))
  var found = List<Instructions>()
  for at, turn in reckoned.turns {
    found.push(Instructions {
      boat: turn.boat,
      label: trips[at],
      runs: runs_of(turn, pounds),
      holds: holds_of(turn, locks, pounds),
    })
  }

  found
}

// There's one for each run, from the top down, with its own pound's label and mark.
spec fn are_runs_of(runs: [Run], turn: Turn, pounds: [Text]) -> Bool {
  fed = range_list(0, pounds.size).filter(pound => turn.run_to(pound) is not none)
  runs.size == fed.size and every at, pound in fed {
    runs[at].pound_label == pounds[pound]
      and runs[at].amount == turn.run_to(pound)
      and runs[at].mark == turn.mark_in(pound)
  }
}

fn runs_of(turn: Turn, pounds: [Text]) -> List<Run> {
  claim are_runs_of(result, turn, pounds)

  var runs = List<Run>()
  for pound, pound_label in pounds {
    amount = turn.run_to(pound) else continue
    mark = turn.mark_in(pound) else panic("every run has a mark")
    runs.push(Run { pound_label, amount, mark })
  }

  runs
}

// There's one for each top-up, in the order that the boat meets them.
spec fn are_holds_of(holds: [Hold], turn: Turn, locks: [Text], pounds: [Text]) -> Bool {
  topped_up = range_list(0, pounds.size).filter(pound => turn.top_up_in(pound) is not none)
  locks.size == pounds.size + 1 and holds.size == topped_up.size and every at, pound in topped_up {
    met = if turn.boat.direction == :down { at } else { holds.size - 1 - at }
    is_hold_for(holds[met], turn, locks, pounds, pound)
  }
}

spec fn is_hold_for(hold: Hold, turn: Turn, locks: [Text], pounds: [Text], pound: Int) -> Bool {
  opaque

  require 0 <= pound < pounds.size and locks.size == pounds.size + 1

  hold.pound_label == pounds[pound]
    and hold.amount == turn.top_up_in(pound)
    and hold.mark == turn.mark_in(pound)
    and if turn.boat.direction == :down {
      hold.lock_label == locks[pound] and hold.ahead_label == locks[pound + 1]
    } else {
      hold.lock_label == locks[pound + 1] and hold.ahead_label is none
    }
}

fn holds_of(turn: Turn, locks: [Text], pounds: [Text]) -> List<Hold> {
  require locks.size == pounds.size + 1
  claim are_holds_of(result, turn, locks, pounds)

  var holds = List<Hold>()
  for pound, pound_label in pounds {
    invariant {
      done = range_list(0, pound).filter(above => turn.top_up_in(above) is not none)
      holds.size == done.size
        and every at, above in done { is_hold_for(holds[at], turn, locks, pounds, above) }
    }

    amount = turn.top_up_in(pound) else continue
    mark = turn.mark_in(pound) else panic("every top-up has a mark")
    (above, below) = (locks[pound], locks[pound + 1])
    holds.push(match turn.boat.direction {
      :down => Hold { lock_label: above, ahead_label: below, pound_label, amount, mark }
      :up => Hold { lock_label: below, ahead_label: none, pound_label, amount, mark }
    })
  }

  if turn.boat.direction == :up { holds.reverse() }
  holds
}
