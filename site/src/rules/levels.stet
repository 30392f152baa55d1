// What the claims mean by the flight's real levels: its water in bare liters, with no sheet or
// figures. None of this runs. The code that does is proved to move the water in just this way.
import ./flight { Flight, Lock, Pound, most_locks }
import ./water { Paddles }

pub spec data Tank { held: Int, most: Int } where 0 <= held <= most

// A depth in centimeters is a pound's liters over its area.
pub spec data Levels { chambers: List<Tank>, pounds: List<Tank>, areas: List<Int> }
  where chambers.size == pounds.size + 1
    and chambers.size <= most_locks
    and areas.size == pounds.size
    and every area in areas { area > 0 }

// The levels that the keeper's measurements give.
pub spec fn dawn_levels(measured: Flight) -> Levels {
  Levels {
    chambers: measured.locks.map(lock => chamber_at_dawn(lock)),
    pounds: measured.pounds.map(pound => pound_at_dawn(pound)),
    areas: measured.pounds.map(pound => pound.length * pound.width.units),
  }
}

spec fn chamber_at_dawn(lock: Lock) -> Tank {
  most = lock.length * lock.width.units * lock.fall.units
  Tank { held: if lock.starts_full { most } else { 0 }, most }
}

pub spec fn pound_at_dawn(pound: Pound) -> Tank {
  (area, weir) = (pound.length * pound.width.units, pound.weir_height.units)
  Tank { held: area * (weir - pound.starts_below_weir.units), most: area * weir }
}

pub spec fn Tank.room(self) -> Int { @most - @held }

// It neither overflows nor holds less than nothing.
pub spec fn Tank.plus(self, liters: Int) -> Tank {
  Tank { held: max(0, min(@held + liters, @most)), most: @most }
}

// All the water in the flight.
pub spec fn Levels.liters(self) -> Int {
  opaque

  @chambers.sum(tank => tank.held) + @pounds.sum(tank => tank.held)
}

pub spec fn Levels.depth(self, pound: Int) -> Int {
  require 0 <= pound < @pounds.size

  @pounds[pound].held / @areas[pound]
}

// The most depth that a pound can have.
pub spec fn Levels.weir_depth(self, pound: Int) -> Int {
  require 0 <= pound < @pounds.size

  @pounds[pound].most / @areas[pound]
}

// The two are levels of the same flight.
pub spec fn Levels.is_built_like(self, other: Levels) -> Bool {
  @areas == other.areas
    and (every lock in 0..@chambers.size { @chambers[lock].most == other.chambers[lock].most })
    and (every pound in 0..@pounds.size { @pounds[pound].most == other.pounds[pound].most })
}

// Every pound and chamber holds at least as much as it does in the other.
pub spec fn Levels.covers(self, other: Levels) -> Bool {
  @is_built_like(other)
    and (every lock in 0..@chambers.size { @chambers[lock].held >= other.chambers[lock].held })
    and (every pound in 0..@pounds.size { @pounds[pound].held >= other.pounds[pound].held })
}

// A lock fills from the reach above it, for as long as that has any water.
pub spec fn Levels.filled(self, lock: Int) -> Levels {
  require 0 <= lock < @chambers.size

  room = @chambers[lock].room()
  drawn = if lock == 0 { room } else { min(room, @pounds[lock - 1].held) }
  Levels {
    chambers: @chambers.with_item_at(lock, @chambers[lock].plus(drawn)),
    pounds: if lock == 0 {
      @pounds
    } else {
      @pounds.with_item_at(lock - 1, @pounds[lock - 1].plus(-drawn))
    },
    areas: @areas,
  }
}

pub spec fn Levels.emptied(self, lock: Int) -> Levels {
  require 0 <= lock < @chambers.size

  Levels {
    chambers: @chambers.with_item_at(lock, Tank { held: 0, most: @chambers[lock].most }),
    pounds: range_list(0, @pounds.size).map(pound => @pounds[pound].plus(@reaching(lock, pound))),
    areas: @areas,
  }
}

// How much of a lock's water gets as far as a pound, once those between have filled to their weirs.
pub spec fn Levels.reaching(self, lock: Int, pound: Int) -> Int {
  require 0 <= lock < @chambers.size and 0 <= pound <= @pounds.size
  claim result >= 0

  if pound < lock { return 0 }
  if pound == lock { return @chambers[lock].held }
  max(0, @reaching(lock, pound - 1) - @pounds[pound - 1].room())
}

// What doesn't get over one weir doesn't reach any pound below it.
pub proof fn stops_at(levels: Levels, lock: Int, pound: Int) {
  require 0 <= lock <= pound < levels.pounds.size
  claim if levels.reaching(lock, pound) <= levels.pounds[pound].room() {
    every below in pound + 1..levels.pounds.size { levels.reaching(lock, below) == 0 }
  }
}

pub spec fn Levels.worked(self, lock: Int, paddles: Paddles) -> Levels {
  require 0 <= lock < @chambers.size
  claim result.is_built_like(self)

  if paddles == :fill { @filled(lock) } else { @emptied(lock) }
}

// Water that's run down changes its own pound, and nothing else.
pub spec fn Levels.fed(self, pound: Int, liters: Int) -> Levels {
  require 0 <= pound < @pounds.size

  Levels { ..self, pounds: @pounds.with_item_at(pound, @pounds[pound].plus(liters)) }
}

// A top-up finishes filling the lock below its pound, and the rest stays in the pound.
pub spec fn Levels.topped_up(self, pound: Int, liters: Int) -> Levels {
  require 0 <= pound < @pounds.size
  claim result.is_built_like(self)

  below = @chambers[pound + 1]
  Levels {
    chambers: @chambers.with_item_at(pound + 1, below.plus(liters)),
    pounds: @pounds.with_item_at(pound, @pounds[pound].plus(max(0, liters - below.room()))),
    areas: @areas,
  }
}

// This is the most that running water down beforehand could do.
pub spec fn Levels.brim_full(self) -> Levels {
  Levels { ..self, pounds: @pounds.map(pound => Tank { held: pound.most, most: pound.most }) }
}
