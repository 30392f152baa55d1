// One boat's trip from one end of the flight to the other. It has the flight to itself, each lock
// is set only when the boat reaches it, and each is left as the boat leaves it.
import ./boats { Direction }
import ./course {
  is_never_lower, last_step, least_depth, levels_at, lock_at, lowest_step, paddles_at, place_at,
}
import ./flight { most_locks }
import ./levels { Levels }
import ./sheet { Figure, Sheet }
import ./vessels { Basin, Chamber }
import ./water { Flow, Paddles, Water, are_on, levels_in }

pub type Place = summit | lock(Size) | pound(Size) | river

// Where the boat is, and how the water stands, once the boat has moved or paddles have been drawn.
pub data Step { place: Place, flow: Flow?, chambers: List<Chamber>, basins: List<Basin> }
  where chambers.size == basins.size + 1 and chambers.size <= most_locks

pub spec fn Step.levels(self) -> Levels { levels_in(@chambers, @basins) }

pub spec fn Step.is_on(self, paper: Sheet) -> Bool {
  are_on(paper, @chambers, @basins) and if @flow is some(flow) { flow.is_on(paper) }
}

// The steps take the boat through every lock and pound in order, and hold the real levels.
pub spec fn are_real(steps: [Step], start: Levels, direction: Direction) -> Bool {
  opaque

  steps.size == last_step(start) + 1
    and every at, step in steps { step.is_real(start, direction, at) }
}

spec fn Step.is_real(self, start: Levels, direction: Direction, at: Int) -> Bool {
  require 0 <= at <= last_step(start)

  @place == place_at(start.chambers.size, direction, at)
    and @levels() == levels_at(start, direction, at)
    and (@flow is none) == (at % 2 == 0)
    and if @flow is some(flow) {
      flow.lock == lock_at(start.chambers.size, direction, at)
        and flow.paddles == paddles_at(direction, at)
    }
}

// The least depth that a boat had in one pound, and the step at which it had it.
pub data Sounding { depth: Figure, step: Size, short_by: Figure? }

spec fn Sounding.is_on(self, paper: Sheet) -> Bool {
  paper.has(@depth) and paper.has_if_any(@short_by)
}

spec fn Sounding.reports(self, depth: Int, needs: Int) -> Bool {
  @depth.value == depth and match @short_by {
    some(short) => depth < needs and short.value == needs - depth
    none => depth >= needs
  }
}

// There's a sounding for each pound, from the top down.
pub type Passage {
  pub readonly direction: Direction,
  pub readonly needs: Figure,
  pub readonly steps: List<Step>,
  pub readonly soundings: List<Sounding>,
}
  // A pound is marked if, and only if, it was too shallow at some step while the boat was in it.
  claim every pound in 0..@soundings.size {
    (@soundings[pound].short_by is not none) == is_ever_aground(@steps, pound, @needs.value)
  }
  claim @steps.size > 0 and are_real(@steps, @steps[0].levels(), @direction)
  claim @soundings.size == @steps[0].basins.size
  // Each sounding is of the moment when the pound was really lowest under the boat.
  claim every pound, sounding in @soundings {
    sounding.reports(least_depth(@steps[0].levels(), @direction, pound), @needs.value)
  }

// The levels as the boat sets off, and once it has gone.
pub spec fn Passage.start(self) -> Levels { @steps[0].levels() }

pub spec fn Passage.finish(self) -> Levels {
  opaque

  levels_at(@start(), @direction, last_step(@start()))
}

pub proof fn ends_at(trip: Passage, pound: Size) {
  require pound < trip.soundings.size

  spec last = trip.steps[trip.steps.size - 1]
  claim last.levels() == trip.finish()
  claim last.basins[pound].depth.value == trip.finish().depth(pound)
}

pub spec fn Passage.is_on(self, paper: Sheet) -> Bool {
  paper.has(@needs)
    and (every step in @steps { step.is_on(paper) })
    and (every sounding in @soundings { sounding.is_on(paper) })
}

spec fn is_ever_aground(steps: [Step], pound: Size, needs: Int) -> Bool {
  any step in steps {
    step.depth_under_boat(pound) is some(depth) and depth.value < needs
  }
}

// This is none unless the boat is in that pound.
fn Step.depth_under_boat(self, pound: Size) -> Figure? {
  if @place == :pound(pound) { @basins.get(pound)?.depth } else { none }
}

pub fn Step.is_aground(self, needs: Figure) -> Bool {
  @place is :pound(pound) and @basins[pound].depth.value < needs.value
}

// Played step by step, a boat is called aground in just the pounds that are marked.
pub proof fn steps_agree_with_marks(trip: Passage, pound: Size) {
  require pound < trip.soundings.size
  claim (trip.soundings[pound].short_by is not none)
    == any step in trip.steps { step.place == :pound(pound) and step.is_aground(trip.needs) }
}

// A boat that grounds is taken to be hauled through, so that the rest of the morning can be seen.
pub fn Passage.new(
  edit paper: Sheet,
  edit flight: Water,
  direction: Direction,
  needs: Figure,
) -> Passage {
  proved require flight.is_on(paper) and paper.has(needs)
  claim paper.extends(old paper) and flight.is_on(paper) and result.is_on(paper)
  claim flight.opening() == old flight.opening() and flight.run_in() == old flight.run_in()
  claim result.needs == needs and result.soundings.size == flight.basins.size
  claim result.direction == direction
  claim result.start() == old flight.levels() and result.finish() == flight.levels()

  steps = work_through(edit paper, edit flight, direction)
  var soundings = List<Sounding>()
  for pound, basin in flight.basins {
    invariant every above, sounding in soundings {
      sounding.reports(least_depth(old flight.levels(), direction, above), needs.value)
    }

    proof lowest_is_recorded(steps, old flight.levels(), direction, pound)
    soundings.push(sound(edit paper, steps, pound, basin.name, needs))
  }

  Passage { direction, needs, steps, soundings }
}

proof fn lowest_is_recorded(steps: [Step], start: Levels, direction: Direction, pound: Size) {
  require are_real(steps, start, direction) and pound < start.pounds.size

  spec least = least_depth(start, direction, pound)
  claim is_ever_aground(steps, pound, least + 1) and not is_ever_aground(steps, pound, least)

  prove steps[lowest_step(start, direction, pound)].depth_under_boat(pound)?.value == least
  prove every at, step in steps {
    if step.depth_under_boat(pound) is some(depth) { depth.value >= least }
  } by {
    is_never_lower(start, direction, pound, at)
  }
}

// The earliest of the steps at which a pound was found too shallow.
pub fn Passage.first_grounding(self) -> Size? {
  @soundings.filter(sounding => sounding.short_by is not none).map(sounding => sounding.step).min()
}

fn work_through(edit paper: Sheet, edit flight: Water, direction: Direction) -> List<Step> {
  proved require flight.is_on(paper)
  claim paper.extends(old paper) and flight.is_on(paper)
  claim every step in result { step.is_on(paper) }
  spec start = old flight.levels()
  claim flight.opening() == old flight.opening() and flight.run_in() == old flight.run_in()
  claim are_real(result, start, direction)
  claim flight.levels() == levels_at(start, direction, last_step(start))

  var steps = List<Step>()
  for (place, work) in route(flight.chambers.size, direction) {
    invariant flight.levels() == levels_at(start, direction, max(0, steps.size - 1))
    invariant every at, step in steps { step.is_real(start, direction, at) }

    var flow: Flow? = none
    if work is some((lock, paddles)) { flow = flight.draw_paddles(edit paper, lock, paddles) }
    steps.push(Step { place, flow, chambers: flight.chambers, basins: flight.basins })
  }

  steps
}

// Where the boat is at each step, and which lock's paddles are drawn while it's there, if any.
fn route(lock_count: Size, direction: Direction) -> List<(Place, (Size, Paddles)?)> {
  require lock_count > 0
  claim result.size == 4 * lock_count + 1
  claim every at, stop in result {
    stop.0 == place_at(lock_count, direction, at) and match stop.1 {
      some((lock, paddles)) => at % 2 == 1
        and lock == lock_at(lock_count, direction, at)
        and paddles == paddles_at(direction, at)
      none => at % 2 == 0
    }
  }

  var stops: List<(Place, (Size, Paddles)?)> = [
    (if direction == :down { :summit } else { :river }, none),
  ]
  for count in 0..lock_count {
    lock: Size = if direction == :down { count } else { lock_count - 1 - count }
    above: Place = if lock == 0 { :summit } else { :pound(lock - 1) }
    below: Place = if lock == lock_count - 1 { :river } else { :pound(lock) }
    (from, to, setting, working) = match direction {
      :down => (above, below, Paddles.fill, Paddles.empty)
      :up => (below, above, Paddles.empty, Paddles.fill)
    }

    stops.push((from, (lock, setting)))
    stops.push((:lock(lock), none))
    stops.push((:lock(lock), (lock, working)))
    stops.push((to, none))
  }

  stops
}

fn sound(edit paper: Sheet, steps: [Step], pound: Size, name: Str, needs: Figure) -> Sounding {
  proved require paper.has(needs) and every step in steps { step.is_on(paper) }
  claim paper.extends(old paper) and result.is_on(paper)
  claim (result.short_by is not none) == is_ever_aground(steps, pound, needs.value)
  claim if result.short_by is some(short) { short.value == needs.value - result.depth.value }

  // The boat never had less water than the keeper is told.
  claim steps.get(result.step)?.depth_under_boat(pound) == result.depth
  claim not is_ever_aground(steps, pound, result.depth.value)

  (step, depth) = shallowest(steps, pound) else panic("a passage crosses every pound")
  if depth.value >= needs.value { return Sounding { depth, step, short_by: none } }

  Sounding { depth, step, short_by: paper.height("Short of depth in {name}", :minus(needs, depth)) }
}

fn shallowest(steps: [Step], pound: Size) -> (Size, Figure)? {
  claim if result is some((at, least)) {
    at < steps.size and steps[at].depth_under_boat(pound) == least
  }

  claim every step in steps {
    if step.depth_under_boat(pound) is some(depth) {
      result is some((_, least)) and least.value <= depth.value
    }
  }

  var found: (Size, Figure)? = none
  for at, step in steps {
    depth = step.depth_under_boat(pound) else continue
    if found is some((_, least)) {
      // A tie goes to the step that fills the lock below, whose working says how that lock stood.
      is_filling = step.flow?.paddles == :fill
      if depth.value > least.value or (depth.value == least.value and not is_filling) { continue }
    }

    found = (at, depth)
  }

  found
}
