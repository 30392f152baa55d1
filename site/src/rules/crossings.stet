// What the table of levels says of one boat's crossing of one pound.
import ./course { least_depth }
import ./passage { ends_at }
import ./sheet { Figure }
import ./turn { Turn }

// `depth` is the least that the boat had. `leaves` is the depth after it has gone, if that differs.
pub data Crossing {
  depth: Figure,
  leaves: Figure?,
  short_by: Figure?,
  run: Figure?,
  top_up: Figure?,
}

// The least depth met, the depth left behind, and the liters run in and topped up.
spec fn facts(turn: Turn, pound: Size) -> (Int, Int, Int?, Int?) {
  require pound < turn.passage.soundings.size

  trip = turn.passage
  (
    least_depth(trip.start(), trip.course(), pound),
    trip.finish().depth(pound),
    turn.run_to(pound)?.value,
    turn.top_up_in(pound)?.value,
  )
}

pub fn crossing(turn: Turn, pound: Size) -> Crossing? {
  claim (result is none) == (pound >= turn.passage.soundings.size)
  claim if result is some(found) {
    (
      found.depth.value,
      (found.leaves else found.depth).value,
      found.run?.value,
      found.top_up?.value,
    ) == facts(turn, pound)
      and found.leaves?.value != found.depth.value
      and found.short_by == turn.short_in(pound)
  }

  sounding = try turn.passage.soundings.get(pound)
  after = (try turn.passage.steps.last()).basins[pound].depth
  proof ends_at(turn.passage, pound)
  Crossing {
    depth: sounding.depth,
    leaves: if after.value == sounding.depth.value { none } else { after },
    short_by: sounding.short_by,
    run: turn.run_to(pound),
    top_up: turn.top_up_in(pound),
  }
}

// The same boat's crossing in an older order, unless it would show the very same numbers.
pub fn old_crossing(turn: Turn, before: Turn, pound: Size) -> Crossing? {
  claim if pound < min(turn.passage.soundings.size, before.passage.soundings.size) {
    result
      == if facts(before, pound) == facts(turn, pound) { none } else { crossing(before, pound) }
  }

  was = try crossing(before, pound)
  if was.numbers() == crossing(turn, pound)?.numbers() { none } else { was }
}

fn Crossing.numbers(self) -> (Int, Int?, Int?, Int?) {
  (@depth.value, @leaves?.value, @run?.value, @top_up?.value)
}
