// Lemmas on what extra water does to a passage.
import ./boats { Direction }
import ./course { filling_step, last_step, least_depth, levels_at, lock_at, paddles_at }
import ./levels { Levels }
import ./water { Paddles }

// Down to the lock below a pound, the two differ only by `liters` more in that pound.
pub spec fn differs_by(fed: Levels, bare: Levels, pound: Int, liters: Int) -> Bool {
  fed.is_built_like(bare)
    and 0 <= pound < bare.pounds.size
    and liters >= 0
    and fed.pounds[pound] == bare.pounds[pound].plus(liters)
    and (every above in 0..pound { fed.pounds[above] == bare.pounds[above] })
    and (every lock in 0..=pound + 1 { fed.chambers[lock] == bare.chambers[lock] })
}

// The levels just before the lock below a pound is filled.
pub spec fn before_filling(start: Levels, direction: Direction, pound: Int) -> Levels {
  require 0 <= pound < start.pounds.size

  levels_at(start, direction, filling_step(start, direction, pound) - 1)
}

// What that lock takes. A boat going up has emptied it first.
pub spec fn taken(start: Levels, direction: Direction, pound: Int) -> Int {
  require 0 <= pound < start.pounds.size

  below = start.chambers[pound + 1]
  if direction == :down { below.room() } else { below.most }
}

// The boat is left with what the pound had gathered by then, less what the lock takes.
pub proof fn what_is_left(start: Levels, direction: Direction, pound: Int) {
  require 0 <= pound < start.pounds.size

  spec before = before_filling(start, direction, pound)
  claim before.pounds[pound].held >= start.pounds[pound].held
  claim before.chambers[pound + 1].room() == taken(start, direction, pound)
  claim least_depth(start, direction, pound)
    == max(0, before.pounds[pound].held - taken(start, direction, pound)) / start.areas[pound]

  only_gathers(start, direction, pound, filling_step(start, direction, pound) - 1)
}

// A pound that starts brim full is still brim full when the lock below is filled.
pub proof fn at_best(start: Levels, direction: Direction, pound: Int) {
  require 0 <= pound < start.pounds.size
  claim least_depth(start.brim_full(), direction, pound)
    == max(0, start.pounds[pound].most - taken(start, direction, pound)) / start.areas[pound]

  what_is_left(start.brim_full(), direction, pound)
}

proof fn only_gathers(start: Levels, direction: Direction, pound: Int, step: Int) {
  require 0 <= pound < start.pounds.size and 0 <= step < filling_step(start, direction, pound)

  spec now = levels_at(start, direction, step)
  claim now.pounds[pound].held >= start.pounds[pound].held
  claim if direction == :down or step >= filling_step(start, direction, pound) - 2 {
    now.chambers[pound + 1].room() == taken(start, direction, pound)
  }

  if step > 0 { only_gathers(start, direction, pound, step - 1) }
}

// Extra water waits in its pound for the boat, apart from any that the weir can't hold. With no
// liters, this says that what's run to a lower pound makes no difference to this one.
pub proof fn waits_for_the_boat(
  fed: Levels,
  bare: Levels,
  direction: Direction,
  pound: Int,
  liters: Int,
) {
  require differs_by(fed, bare, pound, liters)

  spec gathered = before_filling(bare, direction, pound).pounds[pound].plus(liters).held
  claim least_depth(fed, direction, pound)
    == max(0, gathered - taken(bare, direction, pound)) / bare.areas[pound]
  claim if liters == 0 {
    least_depth(fed, direction, pound) == least_depth(bare, direction, pound)
  }

  waits_until(fed, bare, direction, pound, liters, filling_step(bare, direction, pound) - 1)
  what_is_left(fed, direction, pound)
  what_is_left(bare, direction, pound)
}

proof fn waits_until(
  fed: Levels,
  bare: Levels,
  direction: Direction,
  pound: Int,
  liters: Int,
  step: Int,
) {
  require differs_by(fed, bare, pound, liters) and 0 <= step < filling_step(bare, direction, pound)
  claim differs_by(levels_at(fed, direction, step), levels_at(bare, direction, step), pound, liters)

  if step > 0 { waits_until(fed, bare, direction, pound, liters, step - 1) }
  if step % 2 == 1 {
    waits_through(
      levels_at(fed, direction, step - 1),
      levels_at(bare, direction, step - 1),
      pound,
      liters,
      lock_at(bare.chambers.size, direction, step),
      paddles_at(direction, step),
    )
  }
}

proof fn waits_through(
  fed: Levels,
  bare: Levels,
  pound: Int,
  liters: Int,
  lock: Int,
  paddles: Paddles,
) {
  require differs_by(fed, bare, pound, liters) and 0 <= lock < bare.chambers.size
  require lock != pound + 1 or paddles == :empty
  claim differs_by(fed.worked(lock, paddles), bare.worked(lock, paddles), pound, liters)

  prove every at in 0..=pound { fed.reaching(lock, at) == bare.reaching(lock, at) }
}

// A flight that starts with more water has at least as much under the boat in every pound, and
// ends with at least as much everywhere.
pub proof fn more_never_hurts(more: Levels, less: Levels, direction: Direction) {
  require more.covers(less)
  claim every pound in 0..less.pounds.size {
    least_depth(more, direction, pound) >= least_depth(less, direction, pound)
  } by {
    stays_ahead(more, less, direction, filling_step(less, direction, pound))
  }

  claim levels_at(more, direction, last_step(more))
    .covers(levels_at(less, direction, last_step(less)))

  // It stays ahead at every step, and so at the last.
  stays_ahead(more, less, direction, last_step(less))
}

proof fn stays_ahead(more: Levels, less: Levels, direction: Direction, step: Int) {
  require more.covers(less) and 0 <= step <= last_step(less)
  claim levels_at(more, direction, step).covers(levels_at(less, direction, step))

  if step > 0 { stays_ahead(more, less, direction, step - 1) }
  if step % 2 == 1 {
    stays_ahead_through(
      levels_at(more, direction, step - 1),
      levels_at(less, direction, step - 1),
      lock_at(less.chambers.size, direction, step),
      paddles_at(direction, step),
    )
  }
}

proof fn stays_ahead_through(more: Levels, less: Levels, lock: Int, paddles: Paddles) {
  require more.covers(less) and 0 <= lock < less.chambers.size
  claim more.worked(lock, paddles).covers(less.worked(lock, paddles))

  prove every pound in 0..less.pounds.size {
    more.reaching(lock, pound) >= less.reaching(lock, pound)
  }
}
