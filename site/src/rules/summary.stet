// Which boats the verdict has, and which of them its short form leaves out.
import ./boats { Boat }
import ./findings { Case, boats_beyond_help, groundings, has_any }
import ./forecast { Outlook }
import ./morning { Morning }
import ./plan { Plan }
import ./weirs { weirs_decide }

// Any more boats than this would push the picture off the screen, which only a warning is worth.
const boats_at_first = 3

// `left_out` has the boats that ground, and that the short verdict doesn't have.
pub data Summary { aground: List<Case>, beyond_help: List<Case> = [], left_out: List<Boat> = [] }

pub fn Summary.new(now: Outlook) -> Summary {
  aground = groundings(now.unaided)
  if aground.is_empty() { return Summary { aground } }

  beyond_help = boats_beyond_help(now.aided)
  later = aground[min(boats_at_first, aground.size)..].map(case => case.boat)
  Summary { aground, beyond_help, left_out: later.filter(boat => not is_among(boat, beyond_help)) }
}

fn is_among(boat: Boat, cases: [Case]) -> Bool { cases.any(case => case.boat == boat) }

// It goes only by what the keeper typed.
spec fn has_deep_enough_weirs(planned: Plan, boat: Boat) -> Bool {
  every pound in planned.flight.pounds {
    pound.weir_height.units >= boat.draft.units + planned.allowance.units
  }
}

// A boat is left out just if three ground before it, and every weir is deep enough for it.
pub proof fn hides_no_boat_beyond_help(now: Outlook, planned: Plan, boat: Boat) {
  require now.follows(planned) and planned.boats.has(boat)

  spec is_later = any at, case in groundings(now.unaided) { at >= 3 and case.boat == boat }
  claim Summary(now).left_out.has(boat) == (is_later and has_deep_enough_weirs(planned, boat))

  goes_by_the_weirs(now.aided, planned, boat)
}

proof fn goes_by_the_weirs(aided: Morning, planned: Plan, boat: Boat) {
  require aided.follows(planned, :aided) and planned.boats.has(boat)
  claim is_among(boat, boats_beyond_help(aided)) == not has_deep_enough_weirs(planned, boat)

  weirs_decide(aided.turns, planned)
  pounds = aided.dawn.basins.size
  prove pounds == planned.flight.pounds.size
  prove any turn in aided.turns { turn.boat == boat }
  prove every turn in aided.turns {
    has_any(turn, pounds, :beyond_help) == not has_deep_enough_weirs(planned, turn.boat)
  }

  listed = aided.turns.filter(turn => has_any(turn, pounds, :beyond_help))
  prove is_among(boat, boats_beyond_help(aided)) == any turn in listed { turn.boat == boat }
  prove (any turn in listed { turn.boat == boat }) == not has_deep_enough_weirs(planned, boat)
}
