// How much water to run down before a boat sets off, so that it floats all the way.
import ./boats { Direction }
import ./course { Course, least_depth }
import ./feeding {
  before_filling, gathered_stage, more_never_hurts, taken, waits_for_the_boat, what_is_left,
}
import ./levels { Levels }
import ./passage { Passage, Step, course_of }
import ./sheet { Figure, Sheet }
import ./water { Water }

// A pound is `hopeless` for a boat if even starting brim full would leave it too shallow.
pub type Remedy = not_needed | run(amount: Figure) | hopeless(best_depth: Figure)

pub spec fn Remedy.liters(self) -> Int {
  if self is :run(amount) { amount.value } else { 0 }
}

pub spec fn Remedy.is_on(self, paper: Sheet) -> Bool {
  if self is :run(figure) | :hopeless(figure) { paper.has(figure) }
}

// What a remedy promises the keeper, if the boat sets off with the levels that are `ready`.
pub spec fn Remedy.is_right(self, ready: Levels, course: Course, pound: Int, needs: Int) -> Bool {
  require 0 <= pound < ready.pounds.size

  floats = least_depth(ready, course, pound) >= needs
  match self {
    :not_needed => floats
    :run(amount) =>
      amount.value > 0 and floats and least_depth(ready.fed(pound, -1), course, pound) < needs
    :hopeless(best) => not floats
      and best.value < needs
      and best.value == least_depth(ready.brim_full(), course, pound)
  }
}

// Just the water that's advised has been added, and all of it has stayed.
pub spec fn were_followed(remedies: [Remedy], found: Levels, ready: Levels) -> Bool {
  ready.covers(found) and ready.chambers == found.chambers and every pound in 0..found.pounds.size {
    ready.pounds[pound].held == found.pounds[pound].held + (remedies.get(pound)?.liters() else 0)
  }
}

// A hopeless boat grounds in that pound whatever is run down, to it or to any of the others.
pub proof fn is_beyond_help(
  cure: Remedy,
  ready: Levels,
  tried: Levels,
  course: Course,
  pound: Size,
  needs: Int,
) {
  require pound < ready.pounds.size
    and cure is :hopeless(_)
    and cure.is_right(ready, course, pound, needs)
  require tried.is_built_like(ready) and tried.chambers == ready.chambers
  claim least_depth(tried, course, pound) < needs

  more_never_hurts(ready.brim_full(), course, tried, course)
}

// Runs down the least water that floats the boat, and returns a remedy for each pound. It works
// from the top down, because a pound that no longer runs dry sends a fuller lock to the next.
pub fn prepare(
  edit paper: Sheet,
  edit flight: Water,
  direction: Direction,
  needs: Figure,
) -> List<Remedy> {
  proved require flight.is_on(paper) and paper.has(needs)
  claim paper.extends(old paper) and flight.is_on(paper)
  claim every cure in result { cure.is_on(paper) }
  claim flight.opening() == old flight.opening()
  spec course = course_of(direction, List.filled((old flight).basins.size, none))
  claim flight.run_in() == old flight.run_in() + result.sum(cure => cure.liters())
  claim result.size == flight.basins.size
  claim were_followed(result, old flight.levels(), flight.levels())
  claim every pound, cure in result { cure.is_right(flight.levels(), course, pound, needs.value) }

  var remedies = List<Remedy>()
  var trial = rehearse(edit paper, flight, direction, needs)
  for pound in 0..flight.basins.size {
    invariant trial.start() == flight.levels()
      and trial.direction == direction
      and trial.needs == needs
    invariant were_followed(remedies, old flight.levels(), flight.levels())
    invariant remedies.size == pound
    invariant every above, cure in remedies {
      cure.is_right(flight.levels(), course, above, needs.value)
    }

    remedy = remedy_for(edit paper, trial, pound)
    if remedy is :run(amount) {
      proof stay_right(remedies, flight.levels(), course, needs.value, amount.value)
      flight.run_down(edit paper, pound, amount)
      trial = rehearse(edit paper, flight, direction, needs)
    }

    remedies.push(remedy)
  }

  remedies
}

// Water that's run to one pound doesn't spoil the remedies for those above it.
proof fn stay_right(remedies: [Remedy], before: Levels, course: Course, needs: Int, liters: Int) {
  require remedies.size < before.pounds.size
  require every pound, cure in remedies { cure.is_right(before, course, pound, needs) }

  spec after = before.fed(remedies.size, liters)
  claim every pound, cure in remedies { cure.is_right(after, course, pound, needs) } by {
    waits_for_the_boat(after, course, before, course, pound, 0)
    waits_for_the_boat(after.fed(pound, -1), course, before.fed(pound, -1), course, pound, 0)
    prove after.brim_full() == before.brim_full()
  }
}

// Works out the passage on a copy of the water.
fn rehearse(edit paper: Sheet, flight: Water, direction: Direction, needs: Figure) -> Passage {
  proved require flight.is_on(paper) and paper.has(needs)
  claim paper.extends(old paper) and result.is_on(paper)
  claim result.start() == flight.levels()
    and result.direction == direction
    and result.needs == needs

  heading = replace(edit paper.heading, "{paper.heading}, in rehearsal")
  var scratch = copy flight
  trial = Passage(edit paper, edit scratch, direction, needs, List.filled(flight.basins.size, none))
  paper.heading = heading
  trial
}

// Whichever way a boat is going, a pound is at its lowest for it once the lock below has been
// filled. So just before that, the pound has to hold enough for both the lock and the boat.
fn remedy_for(edit paper: Sheet, trial: Passage, pound: Size) -> Remedy {
  require pound < trial.soundings.size
  proved require trial.is_on(paper)
  claim paper.extends(old paper) and result.is_on(paper)
  spec start = trial.start()
  claim 0 <= result.liters() <= start.pounds[pound].room()
  claim result.is_right(start.fed(pound, result.liters()), trial.course(), pound, trial.needs.value)
  claim if result is not :run(_) {
    result.is_right(start, trial.course(), pound, trial.needs.value)
  }

  prove start.fed(pound, 0) == start
  if trial.soundings[pound].short_by is none { return :not_needed }

  before = step_before_filling(trial, pound + 1)
  proof what_is_left(start, trial.course(), pound)
  basin = before.basins[pound]
  to_float = paper.volume("To float the boat in {basin.name}", :times(basin.area, trial.needs))
  to_fill = before.chambers[pound + 1].room(edit paper)
  enough = paper.volume("{basin.name} has to hold", :plus(to_float, to_fill))
  if enough.value <= basin.brim.value {
    proof just_floats(
      start,
      trial.course(),
      pound,
      trial.needs.value,
      enough.value - basin.held.value,
    )
    return :run(paper.volume("To run down to {basin.name}", :minus(enough, basin.held)))
  }

  drawn = paper.volume("Drawn from a brim-full pound", :lesser(to_fill, basin.brim))
  left = paper.volume("Most that can be left in {basin.name}", :minus(basin.brim, drawn))
  :hopeless(paper.height("Best depth in {basin.name}", :divided(left, basin.area)))
}

// These liters bring the pound to exactly what the lock and the boat need between them.
proof fn just_floats(start: Levels, course: Course, pound: Int, needs: Int, liters: Int) {
  require 0 <= pound < start.pounds.size and least_depth(start, course, pound) < needs

  spec enough = start.areas[pound] * needs + taken(start, course.direction, pound)

  require before_filling(start, course, pound).pounds[pound].held + liters == enough
  require enough <= start.pounds[pound].most

  spec ready = start.fed(pound, liters)
  claim 0 < liters <= start.pounds[pound].room()
  claim least_depth(ready, course, pound) == needs
  claim least_depth(ready.fed(pound, -1), course, pound) < needs

  what_is_left(start, course, pound)
  waits_for_the_boat(ready, course, start, course, pound, liters)
  waits_for_the_boat(ready.fed(pound, -1), course, start, course, pound, liters - 1)
}

fn step_before_filling(trial: Passage, lock: Size) -> read Step {
  require 1 <= lock <= trial.soundings.size
  claim result.levels() == before_filling(trial.start(), trial.course(), lock - 1)

  at = trial.steps.find_where(
    step => step.flow is some(flow) and flow.lock == lock and flow.paddles == :fill
  ) else panic("a passage fills every lock once")
  trial.steps[at - 1]
}
