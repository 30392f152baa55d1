// What the claims mean by a boat's course: where it is at each step, and the real levels then.
// Step 0 is its setting off, and each lock takes four more: it's set, entered, worked and left.
import ./boats { Direction }
import ./levels { Levels }
import ./passage { Place }
import ./water { Paddles }

pub spec fn last_step(start: Levels) -> Int { 4 * start.chambers.size }

// The lock that the boat is in, or is coming to.
pub spec fn lock_at(lock_count: Int, direction: Direction, step: Int) -> Int {
  if direction == :down { step / 4 } else { lock_count - 1 - step / 4 }
}

// That lock's paddles are drawn at the odd steps.
pub spec fn paddles_at(direction: Direction, step: Int) -> Paddles {
  if (step % 4 == 1) == (direction == :down) { :fill } else { :empty }
}

pub spec fn place_at(lock_count: Size, direction: Direction, step: Int) -> Place {
  require lock_count > 0 and 0 <= step <= 4 * lock_count

  lock = lock_at(lock_count, direction, step)
  if step % 4 >= 2 { return :lock(lock) }

  pound = if direction == :down { lock - 1 } else { lock }
  if pound < 0 { :summit } else if pound == lock_count - 1 { :river } else { :pound(pound) }
}

pub spec fn levels_at(start: Levels, direction: Direction, step: Int) -> Levels {
  require 0 <= step <= last_step(start)
  claim result.is_built_like(start)

  if step == 0 { return start }

  before = levels_at(start, direction, step - 1)
  if step % 2 == 0 { return before }

  before.worked(lock_at(start.chambers.size, direction, step), paddles_at(direction, step))
}

// The step that fills the lock below a pound, which is the only one that takes water from it.
pub spec fn filling_step(start: Levels, direction: Direction, pound: Int) -> Int {
  if direction == :down { 4 * pound + 5 } else { last_step(start) - 4 * pound - 5 }
}

// The least depth that a pound has while the boat is in it, as the next two items prove.
pub spec fn least_depth(start: Levels, direction: Direction, pound: Int) -> Int {
  opaque

  require 0 <= pound < start.pounds.size

  levels_at(start, direction, filling_step(start, direction, pound)).depth(pound)
}

// The boat never has less than that in the pound.
pub proof fn is_never_lower(start: Levels, direction: Direction, pound: Size, step: Int) {
  require pound < start.pounds.size and 0 <= step <= last_step(start)
  claim if place_at(start.chambers.size, direction, step) == :pound(pound) {
    levels_at(start, direction, step).depth(pound) >= least_depth(start, direction, pound)
  }
}

// A step at which the boat is in the pound, and has just that depth.
pub spec fn lowest_step(start: Levels, direction: Direction, pound: Size) -> Int {
  require pound < start.pounds.size
  claim 0 <= result <= last_step(start)
  claim place_at(start.chambers.size, direction, result) == :pound(pound)
  claim levels_at(start, direction, result).depth(pound) == least_depth(start, direction, pound)

  filling_step(start, direction, pound) + if direction == :down { 0 } else { 1 }
}
