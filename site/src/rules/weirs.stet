// Lemmas on what the typed weirs decide, once the advice is taken: where a boat still grounds, and
// how high a gauge mark can be.
import ./course { least_depth }
import ./levels { Levels, dawn_levels }
import ./morning { are_turns_of, left_by }
import ./plan { Plan }
import ./turn { Turn }

// The boat grounds just where the weir is too low for it, and its warning quotes that weir.
pub spec fn grounds_only_at_low_weirs(turn: Turn, planned: Plan) -> Bool {
  opaque

  every at, pound in planned.flight.pounds {
    is_too_low = pound.weir_height.units < turn.boat.draft.units + planned.allowance.units
    (turn.short_in(at) is not none) == is_too_low
      and turn.beyond_help_in(at)?.value
        == if is_too_low { some(pound.weir_height.units) } else { none }
  }
}

pub proof fn weirs_decide(turns: [Turn], planned: Plan) {
  spec dawn = dawn_levels(planned.flight)

  require are_turns_of(turns, planned.boats, dawn, planned.allowance.units, :aided)

  claim every at, turn in turns { grounds_only_at_low_weirs(turn, planned) } by {
    finds_the_same_flight(turns, planned, at)
    weirs_decide_for(turn, left_by(dawn, turns, at), planned)
  }
}

proof fn weirs_decide_for(turn: Turn, found: Levels, planned: Plan) {
  require turn.follows_from(found, :aided) and found.is_built_like(dawn_levels(planned.flight))
  require turn.passage.needs.value == turn.boat.draft.units + planned.allowance.units
  claim grounds_only_at_low_weirs(turn, planned)

  ready = turn.passage.start()
  prove every at, pound in planned.flight.pounds { ready.weir_depth(at) == pound.weir_height.units }
  prove every at in 0..ready.pounds.size {
    least_depth(ready, turn.passage.course(), at) <= ready.weir_depth(at)
  }
}

// The keeper is never left without a mark, or waiting for one that the water can't rise to.
pub spec fn has_marks_in_reach(turn: Turn, planned: Plan) -> Bool {
  opaque

  every at, pound in planned.flight.pounds {
    match turn.mark_in(at) {
      some(mark) => mark.value <= pound.weir_height.units
      none => turn.run_to(at) is none and turn.top_up_in(at) is none
    }
  }
}

pub proof fn marks_are_in_reach(turns: [Turn], planned: Plan) {
  spec dawn = dawn_levels(planned.flight)

  require are_turns_of(turns, planned.boats, dawn, planned.allowance.units, :aided)

  claim every at, turn in turns { has_marks_in_reach(turn, planned) } by {
    finds_the_same_flight(turns, planned, at)
    marks_are_in_reach_for(turn, left_by(dawn, turns, at), planned)
  }
}

proof fn marks_are_in_reach_for(turn: Turn, found: Levels, planned: Plan) {
  require turn.follows_from(found, :aided) and found.is_built_like(dawn_levels(planned.flight))
  require turn.has_its_marks()
  claim has_marks_in_reach(turn, planned)

  // A pound that's brim full reads just its weir's height.
  ready = turn.passage.start()
  prove every at, pound in planned.flight.pounds {
    ready.pounds[at].most == ready.areas[at] * pound.weir_height.units
  }
}

proof fn finds_the_same_flight(turns: [Turn], planned: Plan, at: Int) {
  spec dawn = dawn_levels(planned.flight)

  require are_turns_of(turns, planned.boats, dawn, planned.allowance.units, :aided)
  require 0 <= at <= turns.size

  claim left_by(dawn, turns, at).is_built_like(dawn)

  if at > 0 { finds_the_same_flight(turns, planned, at - 1) }
}
