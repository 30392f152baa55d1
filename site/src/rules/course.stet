// What the claims mean by a boat's course: where it is at each stage, and the real levels then.
// Stage 0 is its setting off, and each lock takes six more. It's set, entered and worked. If the
// boat is held there, the lock below is filled ahead of one going down, and the pound is topped up.
// Then the lock is left.
import ./boats { Direction }
import ./levels { Levels }
import ./passage { Place, Work }

// `top_ups` has the liters that each pound gets while the boat waits to enter it.
pub spec data Course { direction: Direction, top_ups: List<Int> }

pub spec fn Course.top_up(self, pound: Int) -> Int { max(0, @top_ups.get(pound) else 0) }

pub spec fn Course.with_top_up(self, pound: Int, liters: Int) -> Course {
  require 0 <= pound < @top_ups.size

  Course { ..self, top_ups: @top_ups.with_item_at(pound, liters) }
}

pub spec fn last_stage(start: Levels) -> Int { 6 * start.chambers.size }

// The lock that the boat is in, or is coming to.
pub spec fn lock_at(lock_count: Int, direction: Direction, stage: Int) -> Int {
  if direction == :down { stage / 6 } else { lock_count - 1 - stage / 6 }
}

pub spec fn place_at(lock_count: Size, direction: Direction, stage: Int) -> Place {
  require lock_count > 0 and 0 <= stage <= 6 * lock_count

  lock = lock_at(lock_count, direction, stage)
  if stage % 6 >= 2 { return :lock(lock) }

  pound = if direction == :down { lock - 1 } else { lock }
  if pound < 0 { :summit } else if pound == lock_count - 1 { :river } else { :pound(pound) }
}

pub spec fn work_at(lock_count: Size, course: Course, stage: Int) -> Work {
  require lock_count > 0 and 0 <= stage <= 6 * lock_count
  claim if result is :paddles(lock, _) { lock < lock_count }
  claim if result is :top_up(pound) { pound < lock_count - 1 }

  is_down = course.direction == :down
  lock = lock_at(lock_count, course.direction, stage)
  ahead = if is_down { lock } else { lock - 1 }
  is_held = 0 <= ahead < lock_count - 1 and course.top_up(ahead) > 0
  match stage % 6 {
    1 => :paddles(lock, if is_down { :fill } else { :empty })
    3 => :paddles(lock, if is_down { :empty } else { :fill })
    4 => if is_held and is_down { :paddles(lock + 1, :fill) } else { :skip }
    5 => if is_held { :top_up(ahead) } else { :skip }
    else => :sail
  }
}

pub spec fn levels_at(start: Levels, course: Course, stage: Int) -> Levels {
  require 0 <= stage <= last_stage(start)
  claim result.is_built_like(start)

  if stage == 0 { return start }

  before = levels_at(start, course, stage - 1)
  match work_at(start.chambers.size, course, stage) {
    :paddles(lock, paddles) => before.worked(lock, paddles)
    :top_up(pound) => before.topped_up(pound, course.top_up(pound))
    :sail | :skip => before
  }
}

// The first stage at which the boat is in a pound. It's still there at the next, and at no other.
pub spec fn entering_stage(start: Levels, direction: Direction, pound: Int) -> Int {
  if direction == :down { 6 * pound + 6 } else { last_stage(start) - 6 * pound - 6 }
}

// From there, a boat going down fills the lock below, and one going up empties the lock above.
pub spec fn lowest_stage(start: Levels, direction: Direction, pound: Int) -> Int {
  entering_stage(start, direction, pound) + if direction == :down { 1 } else { 0 }
}

// The least depth that a pound has while the boat is in it, as the next item proves.
pub spec fn least_depth(start: Levels, course: Course, pound: Int) -> Int {
  opaque

  require 0 <= pound < start.pounds.size

  levels_at(start, course, lowest_stage(start, course.direction, pound)).depth(pound)
}

// The boat is in the pound at that stage, and never has less depth there.
pub proof fn is_never_lower(start: Levels, course: Course, pound: Size, stage: Int) {
  require pound < start.pounds.size and 0 <= stage <= last_stage(start)

  spec lowest = lowest_stage(start, course.direction, pound)
  claim place_at(start.chambers.size, course.direction, lowest) == :pound(pound)
  claim if place_at(start.chambers.size, course.direction, stage) == :pound(pound) {
    levels_at(start, course, stage).depth(pound) >= least_depth(start, course, pound)
  }
}
