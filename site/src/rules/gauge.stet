// Where to shut the paddles, by the gauge board in a pound, which reads whole centimeters.
import ./course { Course, least_depth, levels_at, stage_before }
import ./feeding { before_filling, taken, waits_for_the_boat, what_is_left }
import ./levels { Levels }
import ./passage { Passage }
import ./remedy { Remedy, stays_below_the_weir }
import ./sheet { Figure, Sheet }
import ./vessels { Basin }

// It's the lowest reading at which the pound holds all that it does at these levels.
spec fn is_reading_for(mark: Int, wanted: Levels, pound: Int) -> Bool {
  require 0 <= pound < wanted.pounds.size

  0 <= mark * wanted.areas[pound] - wanted.pounds[pound].held < wanted.areas[pound]
}

// The levels once a pound has had its top-up, with the boat still waiting.
spec fn after_top_up(ready: Levels, course: Course, pound: Int) -> Levels {
  require 0 <= pound < ready.pounds.size

  levels_at(ready, course, stage_before(ready, course.direction, pound, :top_up))
}

// A run's mark is for its pound as the boat sets off, and a top-up's is for it once that's in.
pub spec fn is_mark_of(
  mark: Int?,
  cure: Remedy,
  ready: Levels,
  course: Course,
  pound: Int,
) -> Bool {
  require 0 <= pound < ready.pounds.size

  match cure {
    :run(_) => mark is some(reading) and is_reading_for(reading, ready, pound)
    :top_up(_) =>
      mark is some(reading) and is_reading_for(reading, after_top_up(ready, course, pound), pound)
    :not_needed | :beyond_help(_) => mark is none
  }
}

// The run is stopped when the gauge comes to this reading, and not when its liters are in.
spec fn stopped_at(reading: Int, ready: Levels, pound: Int) -> Levels {
  require 0 <= pound < ready.pounds.size

  ready.fed(pound, reading * ready.areas[pound] - ready.pounds[pound].held)
}

// A keeper who stops a run at its mark floats the boat, and a centimeter lower wouldn't.
pub proof fn is_where_to_stop_a_run(
  mark: Int,
  cure: Remedy,
  ready: Levels,
  course: Course,
  pound: Size,
  needs: Int,
) {
  require pound < ready.pounds.size and cure is :run(_)
  require cure.is_right(ready, course, pound, needs)
    and is_mark_of(mark, cure, ready, course, pound)
  claim least_depth(stopped_at(mark, ready, pound), course, pound) >= needs
  claim least_depth(stopped_at(mark - 1, ready, pound), course, pound) < needs

  (at_mark, too_soon) = (stopped_at(mark, ready, pound), stopped_at(mark - 1, ready, pound))
  short = ready.fed(pound, -1)
  what_is_left(ready, course, pound)
  what_is_left(too_soon, course, pound)
  waits_for_the_boat(
    at_mark,
    course,
    ready,
    course,
    pound,
    at_mark.pounds[pound].held - ready.pounds[pound].held,
  )
  waits_for_the_boat(
    short,
    course,
    too_soon,
    course,
    pound,
    short.pounds[pound].held - too_soon.pounds[pound].held,
  )
}

// A top-up's mark is just the depth that the boat needs, and the lock below is full by then.
pub proof fn is_where_to_stop_a_top_up(
  mark: Int,
  cure: Remedy,
  ready: Levels,
  course: Course,
  pound: Size,
  needs: Int,
) {
  require pound < ready.pounds.size and cure is :top_up(_) and needs > 0
  require cure.is_right(ready, course, pound, needs)
    and is_mark_of(mark, cure, ready, course, pound)
  claim mark == needs and after_top_up(ready, course, pound).chambers[pound + 1].room() == 0

  stays_below_the_weir(cure, ready, course, pound, needs)
  what_is_left(ready, course, pound)
  waits_for_the_boat(
    ready,
    course.with_top_up(pound, cure.top_up_liters() - 1),
    ready,
    course,
    pound,
    0,
  )

  // A liter less would ground the boat, so the pound is left with exactly what floats it.
  gathered = before_filling(ready, course, pound).pounds[pound].held
  left = gathered + cure.top_up_liters() - taken(ready, course.direction, pound)
  prove left == needs * ready.areas[pound]
  prove after_top_up(ready, course, pound).pounds[pound].held == left
}

// A mark for each remedy that gives its pound water. `trip` is the passage that follows them.
pub fn gauge_marks(edit paper: Sheet, remedies: [Remedy], trip: Passage) -> List<Figure?> {
  proved require trip.is_on(paper) and remedies.size <= trip.soundings.size
  claim paper.extends(old paper) and every mark in result { paper.has_if_any(mark) }
  claim result.size == remedies.size and every pound, cure in remedies {
    is_mark_of(result[pound]?.value, cure, trip.start(), trip.course(), pound)
  }

  var marks = List<Figure?>()
  for pound, cure in remedies {
    marks.push(match cure {
      :run(_) => mark_for(edit paper, trip.steps[0].basins[pound])
      :top_up(_) => mark_for(edit paper, once_topped_up(trip, pound))
      :not_needed | :beyond_help(_) => none
    })
  }

  marks
}

// The advice is the least water that will do, so a mark that was rounded down would ground the
// boat.
fn mark_for(edit paper: Sheet, basin: Basin) -> Figure {
  proved require basin.is_on(paper)
  claim paper.extends(old paper) and paper.has(result)
  claim 0 <= result.value * basin.area.value - basin.held.value < basin.area.value

  paper.height("Gauge mark for {basin.name}", :divided_up(basin.held, basin.area))
}

fn once_topped_up(trip: Passage, pound: Size) -> read Basin {
  require pound < trip.soundings.size
  spec levels = after_top_up(trip.start(), trip.course(), pound)
  claim result.tank() == levels.pounds[pound] and result.area.value == levels.areas[pound]

  at = trip.steps.find_where(step => step.top_up?.pound == pound) else panic("it's topped up")
  prove trip.steps[at].stage == stage_before(trip.start(), trip.direction, pound, :top_up)
  prove trip.steps[at].levels() == levels
  trip.steps[at].basins[pound]
}
