// What the table of levels says of one pound during one passage.
import ./morning { Turn }
import ./sheet { Figure }

// `depth` is the least that the boat had. `leaves` is the depth after it has gone, if that differs.
pub data Reading { depth: Figure, leaves: Figure?, short_by: Figure?, run: Figure? }

pub fn reading(turn: Turn, pound: Size) -> Reading? {
  sounding = try turn.passage.soundings.get(pound)
  after = (try turn.passage.steps.last()).basins[pound].depth
  Reading {
    depth: sounding.depth,
    leaves: if after.value == sounding.depth.value { none } else { after },
    short_by: sounding.short_by,
    run: turn.run_to(pound),
  }
}

// The same boat's reading in an older order, unless it would show the very same numbers.
pub fn old_reading(turn: Turn, before: Turn, pound: Size) -> Reading? {
  was = try reading(before, pound)
  if was.numbers() == reading(turn, pound)?.numbers() { none } else { was }
}

fn Reading.numbers(self) -> (Int, Int?, Int?) { (@depth.value, @leaves?.value, @run?.value) }
