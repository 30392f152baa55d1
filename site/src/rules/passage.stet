// One boat's trip from one end of the flight to the other. It has the flight to itself, each lock
// is set only when the boat reaches it, and each is left as the boat leaves it.
import ./boats { Direction }
import ./sheet { Figure, Sheet }
import ./vessels { Basin, Chamber }
import ./water { Flow, Paddles, Water }

pub type Place = summit | lock(Size) | pound(Size) | river

// Where the boat is, and how the water stands, once the boat has moved or paddles have been drawn.
pub data Step { place: Place, flow: Flow?, chambers: List<Chamber>, basins: List<Basin> }

// The least depth that a boat had in one pound, and the step at which it had it.
pub data Sounding { depth: Figure, step: Size, short_by: Figure? }

// There's a sounding for each pound, from the top down.
pub type Passage {
  pub readonly needs: Figure,
  pub readonly steps: List<Step>,
  pub readonly soundings: List<Sounding>,
}
  // A pound is marked if, and only if, it was too shallow at some step while the boat was in it.
  claim every pound in 0..@soundings.size {
    (@soundings[pound].short_by is not none) == is_ever_aground(@steps, pound, @needs.value)
  }

spec fn is_ever_aground(steps: [Step], pound: Size, needs: Int) -> Bool {
  any step in steps {
    step.depth_under_boat(pound) is some(depth) and depth.value < needs
  }
}

// This is none unless the boat is in that pound.
fn Step.depth_under_boat(self, pound: Size) -> Figure? {
  if @place == :pound(pound) { @basins.get(pound)?.depth } else { none }
}

pub fn Step.is_aground(self, needs: Figure) -> Bool {
  @place is :pound(pound) and @basins[pound].depth.value < needs.value
}

// A boat that grounds is taken to be hauled through, so that the rest of the morning can be seen.
pub fn Passage.new(
  edit paper: Sheet,
  edit flight: Water,
  direction: Direction,
  needs: Figure,
) -> Passage {
  claim flight.opening() == old flight.opening()
  claim result.needs == needs and result.soundings.size == flight.basins.size

  steps = work_through(edit paper, edit flight, direction)
  var soundings = List<Sounding>()
  for pound, basin in flight.basins {
    soundings.push(sound(edit paper, steps, pound, basin.name, needs))
  }

  Passage { needs, steps, soundings }
}

// The earliest of the steps at which a pound was found too shallow.
pub fn Passage.first_grounding(self) -> Size? {
  @soundings.filter(sounding => sounding.short_by is not none).map(sounding => sounding.step).min()
}

fn work_through(edit paper: Sheet, edit flight: Water, direction: Direction) -> List<Step> {
  claim flight.opening() == old flight.opening()

  var steps = List<Step>()
  for (place, work) in route(flight.chambers.size, direction) {
    var flow: Flow? = none
    if work is some((lock, paddles)) { flow = flight.draw_paddles(edit paper, lock, paddles) }
    steps.push(Step { place, flow, chambers: flight.chambers, basins: flight.basins })
  }

  steps
}

// Where the boat is at each step, and which lock's paddles are drawn while it's there, if any.
fn route(lock_count: Size, direction: Direction) -> List<(Place, (Size, Paddles)?)> {
  var stops: List<(Place, (Size, Paddles)?)> = [
    (if direction == :down { :summit } else { :river }, none),
  ]
  for count in 0..lock_count {
    lock: Size = if direction == :down { count } else { lock_count - 1 - count }
    above: Place = if lock == 0 { :summit } else { :pound(lock - 1) }
    below: Place = if lock == lock_count - 1 { :river } else { :pound(lock) }
    (from, to, setting, working) = match direction {
      :down => (above, below, Paddles.fill, Paddles.empty)
      :up => (below, above, Paddles.empty, Paddles.fill)
    }

    stops.push((from, (lock, setting)))
    stops.push((:lock(lock), none))
    stops.push((:lock(lock), (lock, working)))
    stops.push((to, none))
  }

  stops
}

fn sound(edit paper: Sheet, steps: [Step], pound: Size, name: Str, needs: Figure) -> Sounding {
  claim (result.short_by is not none) == is_ever_aground(steps, pound, needs.value)
  claim if result.short_by is some(short) { short.value == needs.value - result.depth.value }

  // The boat never had less water than the keeper is told.
  claim steps.get(result.step)?.depth_under_boat(pound) == result.depth
  claim not is_ever_aground(steps, pound, result.depth.value)

  (step, depth) = shallowest(steps, pound) else panic("a passage crosses every pound")
  if depth.value >= needs.value { return Sounding { depth, step, short_by: none } }

  Sounding { depth, step, short_by: paper.height("Short of depth in {name}", :minus(needs, depth)) }
}

fn shallowest(steps: [Step], pound: Size) -> (Size, Figure)? {
  claim if result is some((at, least)) {
    at < steps.size and steps[at].depth_under_boat(pound) == least
  }

  claim every step in steps {
    if step.depth_under_boat(pound) is some(depth) {
      result is some((_, least)) and least.value <= depth.value
    }
  }

  var found: (Size, Figure)? = none
  for at, step in steps {
    depth = step.depth_under_boat(pound) else continue
    if found is some((_, least)) {
      // A tie goes to the step that fills the lock below, whose working says how that lock stood.
      is_filling = step.flow?.paddles == :fill
      if depth.value > least.value or (depth.value == least.value and not is_filling) { continue }
    }

    found = (at, depth)
  }

  found
}
