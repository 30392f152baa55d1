// The proof that water which is run down for one boat never makes trouble for another.
import ./feeding { more_never_hurts }
import ./levels { Levels }
import ./morning { Morning, left_by }
import ./plan { Plan }
import ./turn { Turn }

pub spec fn brings_no_trouble(aided: Morning, unaided: Morning) -> Bool {
  aided.turns.size == unaided.turns.size
    and aided.dawn.basins.size == unaided.dawn.basins.size
    and every at, turn in aided.turns { is_no_worse(turn, unaided.turns[at]) }
}

// Where a boat would have floated unaided, it needs no water or top-up, and doesn't ground.
spec fn is_no_worse(aided: Turn, unaided: Turn) -> Bool {
  every pound: Size {
    if unaided.short_in(pound) is none {
      aided.short_in(pound) is none
        and aided.run_to(pound) is none
        and aided.top_up_in(pound) is none
        and aided.beyond_help_in(pound) is none
    }
  }
}

pub proof fn water_only_helps(aided: Morning, unaided: Morning, planned: Plan) {
  require aided.follows(planned, :aided) and unaided.follows(planned, :unaided)
  claim brings_no_trouble(aided, unaided)

  dawn = aided.dawn.levels()
  prove every at, turn in aided.turns { is_no_worse(turn, unaided.turns[at]) } by {
    finds_no_less(aided, unaided, planned, at)
    fares_no_worse(
      turn,
      unaided.turns[at],
      left_by(dawn, aided.turns, at),
      left_by(dawn, unaided.turns, at),
    )
  }
}

// Each boat finds at least as much water as it would have.
proof fn finds_no_less(aided: Morning, unaided: Morning, planned: Plan, at: Int) {
  require aided.follows(planned, :aided) and unaided.follows(planned, :unaided)
  require 0 <= at <= aided.turns.size

  spec dawn = aided.dawn.levels()
  claim left_by(dawn, aided.turns, at).covers(left_by(dawn, unaided.turns, at))

  if at > 0 {
    finds_no_less(aided, unaided, planned, at - 1)
    fares_no_worse(
      aided.turns[at - 1],
      unaided.turns[at - 1],
      left_by(dawn, aided.turns, at - 1),
      left_by(dawn, unaided.turns, at - 1),
    )
  }
}

proof fn fares_no_worse(aided: Turn, unaided: Turn, more: Levels, less: Levels) {
  require aided.follows_from(more, :aided) and unaided.follows_from(less, :unaided)
  require aided.boat == unaided.boat and aided.passage.needs.value == unaided.passage.needs.value
  require more.covers(less)
  claim is_no_worse(aided, unaided) and aided.passage.finish().covers(unaided.passage.finish())

  (ready, course, plain) = (aided.passage.start(), aided.passage.course(), unaided.passage.course())
  prove unaided.passage.start() == less
  more_never_hurts(ready, course, less, plain)

  // A liter less than was run would ground the boat, and that's still no less than it had unaided.
  prove every pound, cure in aided.remedies {
    if cure is :run(_) { unaided.short_in(pound) is not none }
  } by {
    more_never_hurts(ready.fed(pound, -1), course, less, plain)
  }

  // The same goes for a liter less than a top-up.
  prove every pound, cure in aided.remedies {
    if cure is :top_up(_) { unaided.short_in(pound) is not none }
  } by {
    more_never_hurts(ready, course.with_top_up(pound, cure.top_up_liters() - 1), less, plain)
  }
}
