// The two things that hold water, a lock's chamber and a pound, as they stand at one moment.
import ./flight { Lock, Pound }
import ./levels { Tank, pound_at_dawn }
import ./sheet { Figure, Sheet }

pub table Standing | words: Str {
  empty            | "empty"
  part_full        | "part full"
  full             | "full"
}

// `held` is the water above the level of the reach below, since the rest never leaves the chamber.
pub type Chamber {
  pub readonly name: Text,
  pub readonly lockful: Figure,
  pub readonly held: Figure,
}
  claim @lockful.value > 0 and 0 <= @held.value <= @lockful.value

pub spec fn Chamber.tank(self) -> Tank { Tank { held: @held.value, most: @lockful.value } }

pub spec fn Chamber.is_on(self, paper: Sheet) -> Bool { paper.has(@lockful) and paper.has(@held) }

pub fn Chamber.at_dawn(edit paper: Sheet, lock: Lock) -> Chamber {
  claim paper.extends(old paper) and result.is_on(paper)
  claim result.lockful.value == lock.length * lock.width.units * lock.fall.units
  claim result.held.value == if lock.starts_full { result.lockful.value } else { 0 }

  length = paper.write(:length, "Chamber length", :given(lock.length))
  width = paper.write(:width, "Chamber width", :given(lock.width.units))
  fall = paper.height("Fall", :given(lock.fall.units))
  lockful = paper.volume("A lockful at {lock.name}", :box(length, width, fall))
  held = if lock.starts_full {
    paper.volume("In {lock.name}, full at dawn", :sum([lockful]))
  } else {
    paper.volume("In {lock.name}, empty at dawn", :given(0))
  }

  Chamber { name: lock.name, lockful, held }
}

pub fn Chamber.standing(self) -> Standing {
  claim (result == :empty) == (@tank().held == 0) and (result == :full) == (@tank().room() == 0)

  if @held.value == 0 { :empty } else if @held.value == @lockful.value { :full } else { :part_full }
}

// How much water would fill the chamber.
pub fn Chamber.room(self, edit paper: Sheet) -> Figure {
  proved require @is_on(paper)
  claim paper.extends(old paper) and paper.has(result)
  claim result.value == @lockful.value - @held.value

  paper.volume("To fill {@name}, which stood {@standing().words}", :minus(@lockful, @held))
}

pub fn Chamber.let_in(edit self, edit paper: Sheet, amount: Figure) {
  proved require 0 <= amount.value <= @lockful.value - @held.value
  proved require @is_on(paper) and paper.has(amount)
  claim paper.extends(old paper) and @is_on(paper)
  claim @held.value == old @held.value + amount.value

  if amount.value > 0 {
    @held = paper.volume("In {@name}, once filled", :plus(@held, amount))
  }
}

// Empties the chamber, and returns what came out.
pub fn Chamber.let_out(edit self, edit paper: Sheet) -> Figure {
  proved require @is_on(paper)
  claim paper.extends(old paper) and @is_on(paper) and paper.has(result)
  claim result.value == old @held.value and @held.value == 0

  released = paper.volume("Let out of {@name}, which stood {@standing().words}", :sum([@held]))
  if released.value > 0 { @held = paper.volume("In {@name}, once emptied", :given(0)) }
  released
}

// The water in a pound. `brim` is the most that its weir holds back.
pub type Basin {
  pub readonly name: Text,
  pub readonly area: Figure,
  pub readonly brim: Figure,
  pub readonly held: Figure,
  pub readonly depth: Figure,
}
  claim @area.value > 0 and 0 <= @held.value <= @brim.value
  // The depth is never overstated, and is never as much as a centimeter under.
  claim 0 <= @held.value - @depth.value * @area.value < @area.value

pub spec fn Basin.tank(self) -> Tank { Tank { held: @held.value, most: @brim.value } }

pub spec fn Basin.is_on(self, paper: Sheet) -> Bool {
  paper.has(@area) and paper.has(@brim) and paper.has(@held) and paper.has(@depth)
}

pub fn Basin.at_dawn(edit paper: Sheet, pound: Pound) -> Basin {
  claim paper.extends(old paper) and result.is_on(paper)
  claim result.area.value == pound.length * pound.width.units
  claim result.tank() == pound_at_dawn(pound)

  length = paper.write(:length, "Pound length", :given(pound.length))
  width = paper.write(:width, "Pound width", :given(pound.width.units))
  weir = paper.height("Height of the weir", :given(pound.weir_height.units))
  below_weir = paper.height("Below the weir at dawn", :given(pound.starts_below_weir.units))
  area = paper.write(:area, "Area of {pound.name}", :times(length, width))
  brim = paper.volume("Most that {pound.name} holds", :times(area, weir))
  depth = paper.height("Depth in {pound.name}", :minus(weir, below_weir))
  held = paper.volume("Water in {pound.name} at dawn", :times(area, depth))
  Basin { name: pound.name, area, brim, held, depth }
}

// Takes out what's wanted, or all that there is if that's less, and returns what was taken.
pub fn Basin.draw(edit self, edit paper: Sheet, wanted: Figure) -> Figure {
  proved require wanted.value >= 0
  proved require @is_on(paper) and paper.has(wanted)
  claim paper.extends(old paper) and @is_on(paper) and paper.has(result)
  claim result.value == min(wanted.value, old @held.value)
  claim @held.value == old @held.value - result.value

  drawn = if wanted.value <= @held.value {
    wanted
  } else {
    paper.volume("All that {@name} could give", :lesser(wanted, @held))
  }

  @settle(edit paper, paper.volume("Water left in {@name}", :minus(@held, drawn)))
  drawn
}

// Pours water in, and returns what goes over the weir, if any does.
pub fn Basin.pour(edit self, edit paper: Sheet, amount: Figure) -> Figure? {
  proved require amount.value >= 0
  proved require @is_on(paper) and paper.has(amount)
  claim paper.extends(old paper) and @is_on(paper) and paper.has_if_any(result)
  spec excess = old @held.value + amount.value - old @brim.value
  claim @held.value == min(old @held.value + amount.value, @brim.value)
  claim if result is some(spill) { spill.value == excess and excess > 0 } else { excess <= 0 }

  if amount.value <= @brim.value - @held.value {
    @settle(edit paper, paper.volume("Water in {@name}", :plus(@held, amount)))
    return none
  }

  heaped = paper.volume("In {@name} before it spilled", :plus(@held, amount))
  spilled = paper.volume("Over the weir of {@name}", :minus(heaped, @brim))
  @settle(edit paper, paper.volume("Water in {@name}, up to its weir", :minus(heaped, spilled)))
  spilled
}

fn Basin.settle(edit self, edit paper: Sheet, held: Figure) {
  proved require 0 <= held.value <= @brim.value
  proved require @is_on(paper) and paper.has(held)
  claim paper.extends(old paper) and @is_on(paper)

  @held = held
  @depth = paper.height("Depth in {@name}", :divided(held, @area))
}
