// One boat's trip from one end of the flight to the other. It has the flight to itself, and each
// lock is left as the boat leaves it. Unless the boat is held for a top-up, a lock is set only when
// the boat reaches it.
import ./boats { Direction }
import ./course {
  Course, is_never_lower, last_stage, least_depth, levels_at, locks_left_by, lowest_stage, phase_at,
  place_at, stages_per_lock, work_at,
}
import ./flight { most_locks }
import ./levels { Levels }
import ./sheet { Figure, Sheet }
import ./vessels { Basin, Chamber }
import ./water { Flow, Paddles, Water, are_on, levels_in }

pub type Place = summit | lock(Size) | pound(Size) | river

// What's done at one stage of a passage. A boat that isn't held skips the stages of the wait.
pub type Work = sail | paddles(lock: Size, paddles: Paddles) | top_up(pound: Size) | skip

pub data TopUp { pound: Size, amount: Figure }

// Where the boat is, and how the water stands, once the boat has moved, paddles have been drawn or
// a pound has been topped up. A `stage` is the same point of any passage, however often it's held.
pub data Step {
  stage: Size,
  place: Place,
  flow: Flow? = none,
  top_up: TopUp? = none,
  chambers: List<Chamber>,
  basins: List<Basin>,
} where chambers.size == basins.size + 1 and chambers.size <= most_locks

pub spec fn Step.levels(self) -> Levels { levels_in(@chambers, @basins) }

pub spec fn Step.is_on(self, paper: Sheet) -> Bool {
  are_on(paper, @chambers, @basins)
    and (if @flow is some(flow) { flow.is_on(paper) })
    and (if @top_up is some(given) { paper.has(given.amount) })
}

// The steps take the boat through every lock and pound in order, and hold the real levels.
pub spec fn are_real(steps: [Step], start: Levels, course: Course) -> Bool {
  opaque

  steps.size > 0
    and steps[0].stage == 0
    and steps[steps.size - 1].stage == last_stage(start)
    and (every at in 1..steps.size { steps[at - 1].stage < steps[at].stage })
    and (every step in steps { step.is_real(start, course) })
    and (every stage in 0..=last_stage(start) { has_stage(steps, start, course, stage) })
}

spec fn has_stage(steps: [Step], start: Levels, course: Course, stage: Int) -> Bool {
  require 0 <= stage <= last_stage(start)

  work_at(start.chambers.size, course, stage) == :skip or any step in steps { step.stage == stage }
}

spec fn Step.is_real(self, start: Levels, course: Course) -> Bool {
  @stage <= last_stage(start)
    and @place == place_at(start.chambers.size, course.direction, @stage)
    and @levels() == levels_at(start, course, @stage)
    and match work_at(start.chambers.size, course, @stage) {
      :sail => @flow is none and @top_up is none
      :paddles(lock, paddles) =>
        @top_up is none and @flow is some(flow) and flow.lock == lock and flow.paddles == paddles
      :top_up(pound) => @flow is none
        and @top_up is some(given)
        and given.pound == pound
        and given.amount.value == course.top_up(pound)
      :skip => false
    }
}

pub spec fn course_of(direction: Direction, top_ups: [Figure?]) -> Course {
  Course { direction, top_ups: top_ups.map(amount => amount?.value else 0) }
}

spec fn are_positive(top_ups: [Figure?]) -> Bool {
  every top_up in top_ups {
    if top_up is some(amount) { amount.value > 0 }
  }
}

pub spec fn can_be_given(top_ups: [Figure?], paper: Sheet) -> Bool {
  are_positive(top_ups) and every top_up in top_ups { paper.has_if_any(top_up) }
}

// The least depth that a boat had in one pound, and the step at which it had it.
pub data Sounding { depth: Figure, step: Size, short_by: Figure? }

spec fn Sounding.is_on(self, paper: Sheet) -> Bool {
  paper.has(@depth) and paper.has_if_any(@short_by)
}

spec fn Sounding.reports(self, depth: Int, needs: Int) -> Bool {
  @depth.value == depth and match @short_by {
    some(short) => depth < needs and short.value == needs - depth
    none => depth >= needs
  }
}

// There's a sounding for each pound, and a place in `top_ups`, from the top down.
pub type Passage {
  pub readonly direction: Direction,
  pub readonly needs: Figure,
  pub readonly top_ups: List<Figure?>,
  pub readonly steps: List<Step>,
  pub readonly soundings: List<Sounding>,
}
  // A sounding falls short if, and only if, its pound was too shallow at some step under the boat.
  claim every pound in 0..@soundings.size {
    (@soundings[pound].short_by is not none) == is_ever_aground(@steps, pound, @needs.value)
  }
  claim @steps.size > 0 and are_real(@steps, @steps[0].levels(), course_of(@direction, @top_ups))
  claim @soundings.size == @steps[0].basins.size and @top_ups.size == @soundings.size
  claim are_positive(@top_ups)
  // Each sounding is of the moment when the pound was really lowest under the boat.
  claim every pound, sounding in @soundings {
    sounding.reports(
      least_depth(@steps[0].levels(), course_of(@direction, @top_ups), pound),
      @needs.value,
    )
  }

pub spec fn Passage.course(self) -> Course { course_of(@direction, @top_ups) }

// The levels as the boat sets off, and once it has gone.
pub spec fn Passage.start(self) -> Levels { @steps[0].levels() }

pub spec fn Passage.finish(self) -> Levels {
  opaque

  levels_at(@start(), @course(), last_stage(@start()))
}

pub proof fn ends_at(trip: Passage, pound: Size) {
  require pound < trip.soundings.size

  spec last = trip.steps[trip.steps.size - 1]
  claim last.levels() == trip.finish()
  claim last.basins[pound].depth.value == trip.finish().depth(pound)
}

pub spec fn Passage.is_on(self, paper: Sheet) -> Bool {
  paper.has(@needs)
    and can_be_given(@top_ups, paper)
    and (every step in @steps { step.is_on(paper) })
    and (every sounding in @soundings { sounding.is_on(paper) })
}

spec fn is_ever_aground(steps: [Step], pound: Size, needs: Int) -> Bool {
  any step in steps {
    step.depth_under_boat(pound) is some(depth) and depth.value < needs
  }
}

// This is none unless the boat is in that pound.
fn Step.depth_under_boat(self, pound: Size) -> Figure? {
  if @place == :pound(pound) { @basins.get(pound)?.depth } else { none }
}

pub fn Step.is_aground(self, needs: Figure) -> Bool {
  @place is :pound(pound) and @basins[pound].depth.value < needs.value
}

// Played step by step, a boat is called aground in just the pounds whose soundings fall short.
pub proof fn steps_agree_with_soundings(trip: Passage, pound: Size) {
  require pound < trip.soundings.size
  claim (trip.soundings[pound].short_by is not none)
    == any step in trip.steps { step.place == :pound(pound) and step.is_aground(trip.needs) }
}

// A boat that grounds is taken to be hauled through, so that the rest of the morning can be seen.
pub fn Passage.new(
  edit paper: Sheet,
  edit flight: Water,
  direction: Direction,
  needs: Figure,
  top_ups: [Figure?],
) -> Passage {
  proved require flight.is_on(paper) and paper.has(needs)
  proved require top_ups.size == flight.basins.size and can_be_given(top_ups, paper)
  spec course = course_of(direction, top_ups)
  claim paper.extends(old paper) and flight.is_on(paper) and result.is_on(paper)
  claim flight.opening() == old flight.opening()
  claim flight.run_in() == old flight.run_in() + course.top_ups.sum()
  claim result.needs == needs and result.soundings.size == flight.basins.size
  claim result.direction == direction and result.top_ups == top_ups
  claim result.start() == old flight.levels() and result.finish() == flight.levels()

  steps = work_through(edit paper, edit flight, direction, top_ups)
  var soundings = List<Sounding>()
  for pound, basin in flight.basins {
    invariant every above, sounding in soundings {
      sounding.reports(least_depth(old flight.levels(), course, above), needs.value)
    }

    proof lowest_is_recorded(steps, old flight.levels(), course, pound)
    soundings.push(sound(edit paper, steps, pound, basin.name, needs))
  }

  Passage { direction, needs, top_ups, steps, soundings }
}

proof fn lowest_is_recorded(steps: [Step], start: Levels, course: Course, pound: Size) {
  require are_real(steps, start, course) and pound < start.pounds.size

  spec least = least_depth(start, course, pound)
  claim is_ever_aground(steps, pound, least + 1) and not is_ever_aground(steps, pound, least)

  lowest = lowest_stage(start, course.direction, pound)
  prove every step in steps {
    if step.stage == lowest { step.depth_under_boat(pound)?.value == least }
  } by {
    step.shows_its_depth(start, course, pound)
  }

  prove every step in steps {
    if step.depth_under_boat(pound) is some(depth) { depth.value >= least }
  } by {
    step.shows_its_depth(start, course, pound)
    is_never_lower(start, course, pound, step.stage)
  }
}

proof fn Step.shows_its_depth(self, start: Levels, course: Course, pound: Size) {
  require @is_real(start, course) and pound < start.pounds.size
  claim pound < @basins.size
    and @basins[pound].depth.value == levels_at(start, course, @stage).depth(pound)
}

// The earliest of the steps at which a pound was found too shallow.
pub fn Passage.first_grounding(self) -> Size? {
  @soundings.filter(sounding => sounding.short_by is not none).map(sounding => sounding.step).min()
}

fn work_through(
  edit paper: Sheet,
  edit flight: Water,
  direction: Direction,
  top_ups: [Figure?],
) -> List<Step> {
  proved require flight.is_on(paper)
  proved require top_ups.size == flight.basins.size and can_be_given(top_ups, paper)
  claim paper.extends(old paper) and flight.is_on(paper)
  claim every step in result { step.is_on(paper) }
  spec start = old flight.levels()
  spec course = course_of(direction, top_ups)
  claim flight.opening() == old flight.opening()
  claim flight.run_in() == old flight.run_in() + course.top_ups.sum()
  claim are_real(result, start, course)
  claim flight.levels() == levels_at(start, course, last_stage(start))

  var steps = List<Step>()
  for stage, (place, work) in route(direction, top_ups) {
    invariant flight.levels() == levels_at(start, course, max(0, stage - 1))
    invariant flight.run_in() == old flight.run_in() + given_before(course, stage)
    invariant every step in steps { step.is_real(start, course) }

    // The steps are in order, and no stage is missed unless it has nothing to do.
    invariant every at in 1..steps.size { steps[at - 1].stage < steps[at].stage }
    invariant every earlier in 0..stage { has_stage(steps, start, course, earlier) }
    invariant if stage == 0 {
      steps.size == 0
    } else {
      steps.size > 0 and steps[0].stage == 0 and steps[steps.size - 1].stage < stage
    }

    invariant if phase_at(stage) == :set {
      steps.size > 0 and steps[steps.size - 1].stage == stage - 1
    }

    proof gives_one_more(course, stage)

    var flow: Flow? = none, top_up: TopUp? = none
    match work {
      :skip => continue
      :sail => {}
      :paddles(lock, paddles) => flow = flight.draw_paddles(edit paper, lock, paddles)
      :top_up(pound) => {
        amount = top_ups[pound] else panic("a boat is only held for a top-up")
        flight.top_up(edit paper, pound, amount)
        top_up = TopUp { pound, amount }
      }
    }

    steps.push(Step {
      stage,
      place,
      flow,
      top_up,
      chambers: flight.chambers,
      basins: flight.basins,
    })
  }

  steps
}

// The liters of the top-ups that come before a stage.
spec fn given_before(course: Course, stage: Int) -> Int {
  opaque

  count = course.top_ups.size
  met = max(0, min(locks_left_by(stage), count))
  if course.direction == :down {
    course.top_ups[..met].sum()
  } else {
    course.top_ups[count - met..].sum()
  }
}

proof fn gives_one_more(course: Course, stage: Int) {
  require course.top_ups.size < most_locks
    and 0 <= stage <= stages_per_lock * (course.top_ups.size + 1)
  require every liters in course.top_ups { liters >= 0 }
  claim given_before(course, stage + 1)
    == given_before(course, stage) + match work_at(course.top_ups.size + 1, course, stage) {
      :top_up(pound) => course.top_up(pound)
      else => 0
    }
}

// Where the boat is at each stage, and what's done while it's there.
fn route(direction: Direction, top_ups: [Figure?]) -> List<(Place, Work)> {
  proved require top_ups.size < most_locks and are_positive(top_ups)
  claim result.size == stages_per_lock * (top_ups.size + 1) + 1
  claim every stage, stop in result {
    stop.0 == place_at(top_ups.size + 1, direction, stage)
      and stop.1 == work_at(top_ups.size + 1, course_of(direction, top_ups), stage)
  }

  lock_count = top_ups.size + 1
  var stops: List<(Place, Work)> = [(if direction == :down { :summit } else { :river }, :sail)]
  for count in 0..lock_count {
    lock: Size = if direction == :down { count } else { lock_count - 1 - count }
    above: Place = if lock == 0 { :summit } else { :pound(lock - 1) }
    below: Place = if lock == lock_count - 1 { :river } else { :pound(lock) }
    (from, to, setting, working) = match direction {
      :down => (above, below, Paddles.fill, Paddles.empty)
      :up => (below, above, Paddles.empty, Paddles.fill)
    }

    var filling_ahead = Work.skip, topping_up = Work.skip
    if to is :pound(pound) and top_ups[pound] is not none {
      if direction == :down { filling_ahead = :paddles(lock + 1, :fill) }
      topping_up = :top_up(pound)
    }

    stops.push((from, :paddles(lock, setting)))
    stops.push((:lock(lock), :sail))
    stops.push((:lock(lock), :paddles(lock, working)))
    stops.push((:lock(lock), filling_ahead))
    stops.push((:lock(lock), topping_up))
    stops.push((to, :sail))
  }

  stops
}

fn sound(edit paper: Sheet, steps: [Step], pound: Size, name: Str, needs: Figure) -> Sounding {
  proved require paper.has(needs) and every step in steps { step.is_on(paper) }
  claim paper.extends(old paper) and result.is_on(paper)
  claim (result.short_by is not none) == is_ever_aground(steps, pound, needs.value)
  claim if result.short_by is some(short) { short.value == needs.value - result.depth.value }

  // The boat never had less water than the keeper is told.
  claim steps.get(result.step)?.depth_under_boat(pound) == result.depth
  claim not is_ever_aground(steps, pound, result.depth.value)

  (step, depth) = shallowest(steps, pound) else panic("a passage crosses every pound")
  if depth.value >= needs.value { return Sounding { depth, step, short_by: none } }

  Sounding { depth, step, short_by: paper.height("Short of depth in {name}", :minus(needs, depth)) }
}

fn shallowest(steps: [Step], pound: Size) -> (Size, Figure)? {
  claim if result is some((at, least)) {
    at < steps.size and steps[at].depth_under_boat(pound) == least
  }

  claim every step in steps {
    if step.depth_under_boat(pound) is some(depth) {
      result is some((_, least)) and least.value <= depth.value
    }
  }

  var found: (Size, Figure)? = none
  for at, step in steps {
    depth = step.depth_under_boat(pound) else continue
    if found is some((_, least)) {
      // A tie goes to the step that fills the lock below, whose working says how that lock stood.
      is_filling = step.flow?.paddles == :fill
      if depth.value > least.value or (depth.value == least.value and not is_filling) { continue }
    }

    found = (at, depth)
  }

  found
}
