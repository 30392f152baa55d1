// What the claims mean by a boat's course: where it is at each stage, and the real levels then.
import ./boats { Direction }
import ./levels { Levels }
import ./passage { Place, Work }

// `top_ups` has the liters that each pound gets while the boat waits to enter it.
pub spec data Course { direction: Direction, top_ups: List<Int> }

pub spec fn Course.top_up(self, pound: Int) -> Int { max(0, @top_ups.get(pound) else 0) }

pub spec fn Course.with_top_up(self, pound: Int, liters: Int) -> Course {
  require 0 <= pound < @top_ups.size

  Course { ..self, top_ups: @top_ups.with_item_at(pound, liters) }
}

// What has just been done at a stage. Each lock takes one stage for each of these, in this order.
pub type Phase =
  | set         // The lock is made ready, with the boat outside it.
  | enter       // The boat comes into it.
  | work        // The boat drops or rises.
  | fill_ahead  // If a boat going down is held, the next lock is filled.
  | top_up      // If the boat is held, the pound that it's coming to is topped up.
  | leave       // The boat moves out.

pub const stages_per_lock = 6

// Stage 0 is the boat's setting off, which counts as leaving.
pub spec fn phase_at(stage: Int) -> Phase {
  match stage % stages_per_lock {
    1 => :set
    2 => :enter
    3 => :work
    4 => :fill_ahead
    5 => :top_up
    else => :leave
  }
}

pub spec fn locks_left_by(stage: Int) -> Int { stage / stages_per_lock }

// The stage at which a boat comes to that phase of a lock.
pub spec fn stage_at(start: Levels, direction: Direction, lock: Int, phase: Phase) -> Int {
  locks_before = if direction == :down { lock } else { start.chambers.size - 1 - lock }
  stages_per_lock * locks_before + Int(phase) + 1
}

// The stage for that phase of the lock from which a boat comes into a pound. That's where it waits
// for any top-up.
pub spec fn stage_before(start: Levels, direction: Direction, pound: Int, phase: Phase) -> Int {
  stage_at(start, direction, if direction == :down { pound } else { pound + 1 }, phase)
}

pub spec fn last_stage(start: Levels) -> Int { stages_per_lock * start.chambers.size }

// The lock that the boat is in, or is coming to.
pub spec fn lock_at(lock_count: Int, direction: Direction, stage: Int) -> Int {
  if direction == :down { locks_left_by(stage) } else { lock_count - 1 - locks_left_by(stage) }
}

pub spec fn place_at(lock_count: Size, direction: Direction, stage: Int) -> Place {
  require lock_count > 0 and 0 <= stage <= stages_per_lock * lock_count

  lock = lock_at(lock_count, direction, stage)
  if phase_at(stage) is not :set | :leave { return :lock(lock) }

  pound = if direction == :down { lock - 1 } else { lock }
  if pound < 0 { :summit } else if pound == lock_count - 1 { :river } else { :pound(pound) }
}

pub spec fn work_at(lock_count: Size, course: Course, stage: Int) -> Work {
  require lock_count > 0 and 0 <= stage <= stages_per_lock * lock_count
  claim if result is :paddles(lock, _) { lock < lock_count }
  claim if result is :top_up(pound) { pound < lock_count - 1 }

  is_down = course.direction == :down
  lock = lock_at(lock_count, course.direction, stage)
  ahead = if is_down { lock } else { lock - 1 }
  is_held = 0 <= ahead < lock_count - 1 and course.top_up(ahead) > 0
  match phase_at(stage) {
    :set => :paddles(lock, if is_down { :fill } else { :empty })
    :work => :paddles(lock, if is_down { :empty } else { :fill })
    :fill_ahead => if is_held and is_down { :paddles(lock + 1, :fill) } else { :skip }
    :top_up => if is_held { :top_up(ahead) } else { :skip }
    :enter | :leave => :sail
  }
}

pub spec fn levels_at(start: Levels, course: Course, stage: Int) -> Levels {
  require 0 <= stage <= last_stage(start)
  claim result.is_built_like(start)

  if stage == 0 { return start }

  before = levels_at(start, course, stage - 1)
  match work_at(start.chambers.size, course, stage) {
    :paddles(lock, paddles) => before.worked(lock, paddles)
    :top_up(pound) => before.topped_up(pound, course.top_up(pound))
    :sail | :skip => before
  }
}

// A boat is in a pound from when it leaves one lock until it has set the next. Going down, that
// fills the lock below from the pound. Going up, it empties the lock above into the pound.
pub spec fn lowest_stage(start: Levels, direction: Direction, pound: Int) -> Int {
  stage_at(start, direction, pound + 1, if direction == :down { :set } else { :leave })
}

// The least depth that a pound has while the boat is in it, as the next item proves.
pub spec fn least_depth(start: Levels, course: Course, pound: Int) -> Int {
  opaque

  require 0 <= pound < start.pounds.size

  levels_at(start, course, lowest_stage(start, course.direction, pound)).depth(pound)
}

// The boat is in the pound at that stage, and never has less depth there.
pub proof fn is_never_lower(start: Levels, course: Course, pound: Size, stage: Int) {
  require pound < start.pounds.size and 0 <= stage <= last_stage(start)

  spec lowest = lowest_stage(start, course.direction, pound)
  claim place_at(start.chambers.size, course.direction, lowest) == :pound(pound)
  claim if place_at(start.chambers.size, course.direction, stage) == :pound(pound) {
    levels_at(start, course, stage).depth(pound) >= least_depth(start, course, pound)
  }
}
