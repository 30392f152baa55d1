// Lemmas on what extra water does to a passage.
import ./boats { Direction }
import ./course {
  Course, last_stage, least_depth, levels_at, lock_at, lowest_stage, phase_at, stage_before,
  work_at,
}
import ./levels { Levels }
import ./water { Paddles }

// Down to the lock below a pound, the two differ only by `liters` more in that pound.
pub spec fn differs_by(fed: Levels, bare: Levels, pound: Int, liters: Int) -> Bool {
  fed.is_built_like(bare)
    and 0 <= pound < bare.pounds.size
    and liters >= 0
    and fed.pounds[pound] == bare.pounds[pound].plus(liters)
    and (every above in 0..pound { fed.pounds[above] == bare.pounds[above] })
    and (every lock in 0..=pound + 1 { fed.chambers[lock] == bare.chambers[lock] })
}

pub spec fn agree_above(one: Course, other: Course, pound: Int) -> Bool {
  one.direction == other.direction
    and every above in 0..pound { one.top_up(above) == other.top_up(above) }
}

// By this stage a pound has all that the locks will bring it, and the one below has taken nothing.
pub spec fn gathered_stage(start: Levels, direction: Direction, pound: Int) -> Int {
  stage_before(start, direction, pound, if direction == :down { :work } else { :enter })
}

pub spec fn before_filling(start: Levels, course: Course, pound: Int) -> Levels {
  require 0 <= pound < start.pounds.size

  levels_at(start, course, gathered_stage(start, course.direction, pound))
}

// What that lock takes. A boat going up has emptied it first.
pub spec fn taken(start: Levels, direction: Direction, pound: Int) -> Int {
  require 0 <= pound < start.pounds.size

  below = start.chambers[pound + 1]
  if direction == :down { below.room() } else { below.most }
}

// The depth that's left of what a pound has gathered and its top-up, once the lock has its fill.
pub spec fn depth_from(start: Levels, course: Course, pound: Int, gathered: Int) -> Int {
  require 0 <= pound < start.pounds.size

  left = gathered + course.top_up(pound) - taken(start, course.direction, pound)
  max(0, min(left, start.pounds[pound].most)) / start.areas[pound]
}

pub proof fn what_is_left(start: Levels, course: Course, pound: Int) {
  require 0 <= pound < start.pounds.size

  spec before = before_filling(start, course, pound)
  claim before.pounds[pound].held >= start.pounds[pound].held
  claim before.chambers[pound + 1].room() == taken(start, course.direction, pound)
  claim least_depth(start, course, pound)
    == depth_from(start, course, pound, before.pounds[pound].held)

  only_gathers(start, course, pound, gathered_stage(start, course.direction, pound))
}

proof fn only_gathers(start: Levels, course: Course, pound: Int, stage: Int) {
  require 0 <= pound < start.pounds.size
  require 0 <= stage <= gathered_stage(start, course.direction, pound)

  spec now = levels_at(start, course, stage)
  claim now.pounds[pound].held >= start.pounds[pound].held
  claim if course.direction == :down or stage >= stage_before(start, :up, pound, :set) {
    now.chambers[pound + 1].room() == taken(start, course.direction, pound)
  }

  if stage > 0 { only_gathers(start, course, pound, stage - 1) }
}

// Extra water waits in its pound for the boat, apart from any that the weir can't hold. With no
// liters, this says that what's given to a lower pound makes no difference to this one.
pub proof fn waits_for_the_boat(
  fed: Levels,
  fed_course: Course,
  bare: Levels,
  course: Course,
  pound: Int,
  liters: Int,
) {
  require differs_by(fed, bare, pound, liters) and agree_above(fed_course, course, pound)

  spec gathered = before_filling(bare, course, pound).pounds[pound].plus(liters).held
  claim least_depth(fed, fed_course, pound) == depth_from(bare, fed_course, pound, gathered)
  claim if liters == 0 and fed_course.top_up(pound) == course.top_up(pound) {
    least_depth(fed, fed_course, pound) == least_depth(bare, course, pound)
  }

  stage = gathered_stage(bare, course.direction, pound)
  waits_until(fed, fed_course, bare, course, pound, liters, stage)
  what_is_left(fed, fed_course, pound)
  what_is_left(bare, course, pound)
}

proof fn waits_until(
  fed: Levels,
  fed_course: Course,
  bare: Levels,
  course: Course,
  pound: Int,
  liters: Int,
  stage: Int,
) {
  require differs_by(fed, bare, pound, liters) and agree_above(fed_course, course, pound)
  require 0 <= stage <= gathered_stage(bare, course.direction, pound)
  claim differs_by(levels_at(fed, fed_course, stage), levels_at(bare, course, stage), pound, liters)

  if stage > 0 {
    waits_until(fed, fed_course, bare, course, pound, liters, stage - 1)
    if work_at(bare.chambers.size, course, stage) is :paddles(lock, paddles) {
      (more, less) = (levels_at(fed, fed_course, stage - 1), levels_at(bare, course, stage - 1))
      waits_through(more, less, pound, liters, lock, paddles)
    }
  }
}

proof fn waits_through(
  fed: Levels,
  bare: Levels,
  pound: Int,
  liters: Int,
  lock: Int,
  paddles: Paddles,
) {
  require differs_by(fed, bare, pound, liters) and 0 <= lock < bare.chambers.size
  require lock != pound + 1 or paddles == :empty
  claim differs_by(fed.worked(lock, paddles), bare.worked(lock, paddles), pound, liters)

  prove every at in 0..=pound { fed.reaching(lock, at) == bare.reaching(lock, at) }
}

// The boat goes the same way, and is held nowhere.
spec fn is_unheld(plain: Course, direction: Direction) -> Bool {
  plain.direction == direction and every pound: Int { plain.top_up(pound) == 0 }
}

// A flight that starts with more water, or is topped up on the way, has at least as much under the
// boat in every pound, and ends with at least as much everywhere.
pub proof fn more_never_hurts(more: Levels, course: Course, less: Levels, plain: Course) {
  require more.covers(less) and is_unheld(plain, course.direction)
  claim every pound in 0..less.pounds.size {
    least_depth(more, course, pound) >= least_depth(less, plain, pound)
  } by {
    stays_ahead(more, course, less, plain, lowest_stage(less, course.direction, pound))
  }

  claim levels_at(more, course, last_stage(more)).covers(levels_at(less, plain, last_stage(less)))

  // It stays ahead at every stage, and so at the last.
  stays_ahead(more, course, less, plain, last_stage(less))
}

// From when a lock is filled ahead of a boat until the boat comes to it, the pound above is lower
// than it would have been. So the comparison is with that lock filled in both.
proof fn stays_ahead(more: Levels, course: Course, less: Levels, plain: Course, stage: Int) {
  require more.covers(less)
    and is_unheld(plain, course.direction)
    and 0 <= stage <= last_stage(less)
  claim levels_at(more, course, stage).covers(match filled_ahead(less, course, stage) {
    some(lock) => levels_at(less, plain, stage).filled(lock)
    none => levels_at(less, plain, stage)
  })

  if stage > 0 {
    stays_ahead(more, course, less, plain, stage - 1)
    (ahead, behind) = (levels_at(more, course, stage - 1), levels_at(less, plain, stage - 1))
    if work_at(less.chambers.size, course, stage) is :paddles(lock, paddles) {
      if filled_ahead(less, course, stage - 1) is none {
        stays_ahead_through(ahead, behind, lock, paddles)
      }
    }
  }
}

// The lock that has been filled ahead of a boat going down, until the boat comes to set it.
spec fn filled_ahead(start: Levels, course: Course, stage: Int) -> Int? {
  at = lock_at(start.chambers.size, :down, stage)
  lock = match phase_at(stage) {
    :fill_ahead | :top_up => at + 1
    :leave => at
    :set | :enter | :work => return none
  }

  is_held = course.direction == :down and course.top_up(lock - 1) > 0
  if is_held and 0 < lock < start.chambers.size { lock } else { none }
}

proof fn stays_ahead_through(more: Levels, less: Levels, lock: Int, paddles: Paddles) {
  require more.covers(less) and 0 <= lock < less.chambers.size
  claim more.worked(lock, paddles).covers(less.worked(lock, paddles))

  prove every pound in 0..less.pounds.size {
    more.reaching(lock, pound) >= less.reaching(lock, pound)
  }
}
