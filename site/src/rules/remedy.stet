// How much water a boat needs, before it sets off or while it waits in a lock, to float all the
// way.
import ./boats { Direction }
import ./course { Course, least_depth, levels_at, stage_before }
import ./feeding { before_filling, gathered_stage, taken, waits_for_the_boat, what_is_left }
import ./levels { Levels }
import ./passage { Passage, Step, can_be_given, course_of }
import ./sheet { Figure, Sheet }
import ./water { Water }

// A pound gets a `top_up` if even starting brim full would leave it too shallow for the boat. The
// boat is `beyond_help` there if the pound is too shallow at its weir.
pub type Remedy =
  | not_needed
  | run(amount: Figure)
  | top_up(amount: Figure)
  | beyond_help(weir_depth: Figure)

// The liters that are run before the boat sets off.
pub spec fn Remedy.liters(self) -> Int {
  if self is :run(amount) { amount.value } else { 0 }
}

pub spec fn Remedy.top_up_liters(self) -> Int {
  if self is :top_up(amount) { amount.value } else { 0 }
}

pub spec fn Remedy.is_on(self, paper: Sheet) -> Bool {
  if self is :run(figure) | :top_up(figure) | :beyond_help(figure) { paper.has(figure) }
}

// What a remedy promises the keeper, if the boat takes that course from the levels that are
// `ready`.
pub spec fn Remedy.is_right(self, ready: Levels, course: Course, pound: Int, needs: Int) -> Bool {
  require 0 <= pound < ready.pounds.size

  floats = least_depth(ready, course, pound) >= needs
  course.top_ups.get(pound) == @top_up_liters() and match self {
    :not_needed => floats
    :run(amount) =>
      amount.value > 0 and floats and least_depth(ready.fed(pound, -1), course, pound) < needs
    :top_up(amount) => amount.value > 0
      and floats
      and least_depth(ready, course.with_top_up(pound, amount.value - 1), pound) < needs
      and least_depth(ready.brim_full(), course.with_top_up(pound, 0), pound) < needs
    :beyond_help(weir_depth) =>
      not floats and weir_depth.value < needs and weir_depth.value == ready.weir_depth(pound)
  }
}

// Just the water that's advised beforehand has been added, and all of it has stayed.
pub spec fn were_followed(remedies: [Remedy], found: Levels, ready: Levels) -> Bool {
  ready.covers(found) and ready.chambers == found.chambers and every pound in 0..found.pounds.size {
    ready.pounds[pound].held == found.pounds[pound].held + (remedies.get(pound)?.liters() else 0)
  }
}

// A boat that's beyond help in a pound grounds there whatever water it's given, there or elsewhere.
pub proof fn grounds_whatever_is_given(
  cure: Remedy,
  ready: Levels,
  course: Course,
  tried: Levels,
  tried_course: Course,
  pound: Size,
  needs: Int,
) {
  require pound < ready.pounds.size
    and cure is :beyond_help(_)
    and cure.is_right(ready, course, pound, needs)
  require tried.is_built_like(ready)
  claim least_depth(tried, tried_course, pound) < needs
}

// A boat is only held for a pound in which it would ground whatever else was done: whatever was run
// beforehand to any of the pounds, and whichever of the others were topped up.
pub proof fn has_to_be_held(
  cure: Remedy,
  ready: Levels,
  course: Course,
  tried: Levels,
  tried_course: Course,
  pound: Size,
  needs: Int,
) {
  require pound < ready.pounds.size
    and cure is :top_up(_)
    and cure.is_right(ready, course, pound, needs)
  require tried.is_built_like(ready) and tried.chambers == ready.chambers
  require tried_course.direction == course.direction and tried_course.top_up(pound) == 0
  claim least_depth(tried, tried_course, pound) < needs

  what_is_left(ready.brim_full(), course.with_top_up(pound, 0), pound)
  what_is_left(tried, tried_course, pound)
}

// A top-up leaves the lock below full, and the rest of it fits below the weir.
pub proof fn stays_below_the_weir(
  cure: Remedy,
  ready: Levels,
  course: Course,
  pound: Size,
  needs: Int,
) {
  require pound < ready.pounds.size and needs > 0
  require cure is :top_up(_) and cure.is_right(ready, course, pound, needs)

  spec before = levels_at(ready, course, stage_before(ready, course.direction, pound, :fill_ahead))
  claim 0 < cure.top_up_liters() - before.chambers[pound + 1].room() <= before.pounds[pound].room()

  what_is_left(ready, course, pound)
  waits_for_the_boat(
    ready,
    course.with_top_up(pound, cure.top_up_liters() - 1),
    ready,
    course,
    pound,
    0,
  )
}

// The boat is given just the top-ups that are among the remedies.
pub spec fn course_with(remedies: [Remedy], direction: Direction, pounds: Size) -> Course {
  top_ups = range_list(0, pounds).map(pound => remedies.get(pound)?.top_up_liters() else 0)
  Course { direction, top_ups }
}

pub spec fn can_be_followed(remedies: [Remedy], paper: Sheet) -> Bool {
  every cure in remedies {
    cure.is_on(paper) and if cure is :top_up(amount) { amount.value > 0 }
  }
}

// The top-up for each of so many pounds, as far as the remedies go.
pub fn top_ups_in(remedies: [Remedy], pounds: Size) -> List<Figure?> {
  claim result.size == pounds
  claim every direction: Direction {
    course_of(direction, result) == course_with(remedies, direction, pounds)
  }

  claim every paper: Sheet {
    if can_be_followed(remedies, paper) { can_be_given(result, paper) }
  }

  List.filled_by(pounds, pound => if remedies.get(pound) is some(:top_up(amount)) {
    some(amount)
  } else {
    none
  })
}

// Returns a remedy for each pound, and runs down the water that's needed beforehand. It works from
// the top down, because a pound that no longer runs dry sends a fuller lock to the next.
pub fn prepare(
  edit paper: Sheet,
  edit flight: Water,
  direction: Direction,
  needs: Figure,
) -> List<Remedy> {
  proved require flight.is_on(paper) and paper.has(needs)
  claim paper.extends(old paper) and flight.is_on(paper)
  claim can_be_followed(result, paper)
  claim flight.opening() == old flight.opening()
  claim flight.run_in() == old flight.run_in() + result.sum(cure => cure.liters())
  claim result.size == flight.basins.size
  claim were_followed(result, old flight.levels(), flight.levels())
  claim every pound, cure in result {
    course = course_with(result, direction, result.size)
    cure.is_right(flight.levels(), course, pound, needs.value)
  }

  var remedies = List<Remedy>()
  var trial = rehearse(edit paper, flight, direction, needs, remedies)
  for pound in 0..flight.basins.size {
    invariant trial.start() == flight.levels()
      and trial.direction == direction
      and trial.needs == needs
      and trial.course() == course_with(remedies, direction, flight.basins.size)
    invariant paper.extends(old paper) and flight.is_on(paper) and trial.is_on(paper)
    invariant can_be_followed(remedies, paper)
    invariant were_followed(remedies, old flight.levels(), flight.levels())
    invariant remedies.size == pound
    invariant every above, cure in remedies {
      cure.is_right(flight.levels(), trial.course(), above, needs.value)
    }

    remedy = remedy_for(edit paper, trial, pound)
    proof stay_right(remedies, remedy, flight.levels(), trial.course(), needs.value)
    remedies.push(remedy)
    prove course_with(remedies, direction, flight.basins.size)
      == trial.course().with_top_up(pound, remedy.top_up_liters())
    prove trial.course().with_top_up(pound, 0) == trial.course()
    prove flight.levels().fed(pound, 0) == flight.levels()
    if remedy is :run(amount) { flight.run_down(edit paper, pound, amount) }
    if remedy is :run(_) | :top_up(_) {
      trial = rehearse(edit paper, flight, direction, needs, remedies)
    }
  }

  remedies
}

// Water that's given to one pound doesn't spoil the remedies for those above it.
proof fn stay_right(remedies: [Remedy], next: Remedy, before: Levels, course: Course, needs: Int) {
  require remedies.size < before.pounds.size and course.top_ups.size == before.pounds.size
  require every pound, cure in remedies { cure.is_right(before, course, pound, needs) }

  spec after = before.fed(remedies.size, next.liters())
  spec held = course.with_top_up(remedies.size, next.top_up_liters())
  claim every pound, cure in remedies { cure.is_right(after, held, pound, needs) } by {
    less = cure.top_up_liters() - 1
    waits_for_the_boat(after, held, before, course, pound, 0)
    waits_for_the_boat(after.fed(pound, -1), held, before.fed(pound, -1), course, pound, 0)
    waits_for_the_boat(
      after,
      held.with_top_up(pound, less),
      before,
      course.with_top_up(pound, less),
      pound,
      0,
    )
    waits_for_the_boat(
      after.brim_full(),
      held.with_top_up(pound, 0),
      before.brim_full(),
      course.with_top_up(pound, 0),
      pound,
      0,
    )
  }
}

// Works out the passage on a copy of the water, with the top-ups that have been found so far.
fn rehearse(
  edit paper: Sheet,
  flight: Water,
  direction: Direction,
  needs: Figure,
  remedies: [Remedy],
) -> Passage {
  proved require flight.is_on(paper) and paper.has(needs)
  proved require can_be_followed(remedies, paper)
  claim paper.extends(old paper) and result.is_on(paper)
  claim result.start() == flight.levels()
    and result.direction == direction
    and result.needs == needs
    and result.course() == course_with(remedies, direction, flight.basins.size)

  heading = replace(edit paper.heading, "{paper.heading}, in rehearsal")
  var scratch = copy flight
  top_ups = top_ups_in(remedies, flight.basins.size)
  trial = Passage(edit paper, edit scratch, direction, needs, top_ups)
  paper.heading = heading
  trial
}

// Whichever way a boat is going, a pound is at its lowest for it once the lock below has been
// filled. So the pound has to be given enough for both the lock and the boat. That's run beforehand
// if the pound can hold it all at once, and otherwise follows the lock's fill as a top-up.
fn remedy_for(edit paper: Sheet, trial: Passage, pound: Size) -> Remedy {
  require pound < trial.soundings.size
  proved require trial.is_on(paper) and trial.course().top_ups[pound] == 0
  claim paper.extends(old paper) and result.is_on(paper)
  spec start = trial.start()
  claim 0 <= result.liters() <= start.pounds[pound].room()
  claim result.is_right(
    start.fed(pound, result.liters()),
    trial.course().with_top_up(pound, result.top_up_liters()),
    pound,
    trial.needs.value,
  )

  prove start.fed(pound, 0) == start
  prove trial.course().with_top_up(pound, 0) == trial.course()
  if trial.soundings[pound].short_by is none { return :not_needed }

  before = step_before_filling(trial, pound)
  proof what_is_left(start, trial.course(), pound)
  (basin, below) = (before.basins[pound], before.chambers[pound + 1])
  to_float = paper.volume("To float the boat in {basin.name}", :times(basin.area, trial.needs))
  if to_float.value > basin.brim.value {
    return :beyond_help(
      paper.height("Depth in {basin.name}, brim full", :divided(basin.brim, basin.area))
    )
  }

  to_fill = below.room(edit paper)
  spec lacking = to_float.value + to_fill.value - basin.held.value
  if to_float.value + to_fill.value <= basin.brim.value {
    proof just_floats(start, trial.course(), pound, trial.needs.value, lacking)
    enough = paper.volume("{basin.name} has to hold", :plus(to_float, to_fill))
    return :run(paper.volume("To run down to {basin.name}", :minus(enough, basin.held)))
  }

  proof just_tops_up(start, trial.course(), pound, trial.needs.value, lacking)
  both = paper.volume("To float the boat and fill {below.name}", :plus(to_float, to_fill))
  :top_up(paper.volume("To top up {basin.name}", :minus(both, basin.held)))
}

// What the lock and the boat need between them.
spec fn enough_for(start: Levels, direction: Direction, pound: Int, needs: Int) -> Int {
  require 0 <= pound < start.pounds.size

  start.areas[pound] * needs + taken(start, direction, pound)
}

// These liters bring the pound to exactly that.
proof fn just_floats(start: Levels, course: Course, pound: Int, needs: Int, liters: Int) {
  require 0 <= pound < start.pounds.size and least_depth(start, course, pound) < needs
  require course.top_up(pound) == 0

  spec enough = enough_for(start, course.direction, pound, needs)

  require before_filling(start, course, pound).pounds[pound].held + liters == enough
  require enough <= start.pounds[pound].most

  spec ready = start.fed(pound, liters)
  claim 0 < liters <= start.pounds[pound].room()
  claim least_depth(ready, course, pound) == needs
  claim least_depth(ready.fed(pound, -1), course, pound) < needs

  what_is_left(start, course, pound)
  waits_for_the_boat(ready, course, start, course, pound, liters)
  waits_for_the_boat(ready.fed(pound, -1), course, start, course, pound, liters - 1)
}

// The pound can't hold that much at once, but these liters make it up after the lock's fill.
proof fn just_tops_up(start: Levels, course: Course, pound: Int, needs: Int, liters: Int) {
  require 0 <= pound < start.pounds.size and pound < course.top_ups.size and needs > 0

  spec enough = enough_for(start, course.direction, pound, needs)

  require before_filling(start, course, pound).pounds[pound].held + liters == enough
  require start.areas[pound] * needs <= start.pounds[pound].most < enough

  claim liters > 0 and least_depth(start, course.with_top_up(pound, liters), pound) == needs
  claim least_depth(start, course.with_top_up(pound, liters - 1), pound) < needs
  claim least_depth(start.brim_full(), course.with_top_up(pound, 0), pound) < needs

  waits_for_the_boat(start, course.with_top_up(pound, liters), start, course, pound, 0)
  waits_for_the_boat(start, course.with_top_up(pound, liters - 1), start, course, pound, 0)
  what_is_left(start.brim_full(), course.with_top_up(pound, 0), pound)
}

// The boat is in the lock above the pound and has dropped, or in the lock below and is yet to rise.
fn step_before_filling(trial: Passage, pound: Size) -> read Step {
  require pound < trial.soundings.size
  claim result.levels() == before_filling(trial.start(), trial.course(), pound)

  found = trial.steps.find_where(step => match trial.direction {
    :down => step.place == :lock(pound) and step.flow?.lock == pound
    :up => step.place == :lock(pound + 1) and step.flow is none and step.top_up is none
  })

  at = found else panic("every passage enters and works every lock")
  prove trial.steps[at].stage == gathered_stage(trial.start(), trial.direction, pound)
  trial.steps[at]
}
