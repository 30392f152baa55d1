import ./fixtures { small_flight }

// Takes boats through the small flight in turn, and returns the last one's passage.
fn last_of(directions: [Direction], centimeters: Int, upper_top_up: Int? = none) -> Passage {
  var paper = Sheet()
  var flight = Water.at_dawn(edit paper, small_flight)
  needs = paper.height("Needs", :given(centimeters))
  top_ups: List<Figure?> = [
    upper_top_up.map(liters => paper.volume("Top-up", :given(liters))),
    none,
  ]
  passages =
    directions.map(direction => Passage(edit paper, edit flight, direction, needs, top_ups))
  passages[passages.size - 1]
}

fn depths(passage: Passage) -> List<Int> { passage.soundings.map(sounding => sounding.depth.value) }

fn shortfalls(passage: Passage) -> List<Int?> {
  passage.soundings.map(sounding => sounding.short_by?.value)
}

// Where the boat is, the liters that move, and Upper's depth.
fn story(steps: [Step]) -> List<(Place, Int?, Int)> {
  steps.map(
    step => (
      step.place,
      step.flow?.amount.value else step.top_up?.amount.value,
      step.basins[0].depth.value,
    )
  )
}

test "a boat going down brings a lockful with it, and one going up doesn't" {
  // Upper rises to its weir at 750 m³, and gives 200. Lower stays at 1,300 m³, and gives 50.
  expect depths(last_of([:down], 100)) == [110, 125]

  // Upper gives 200 m³ of the 700 that it had at dawn.
  expect depths(last_of([:up], 100)) == [100, 125]
}

test "a boat that finds the locks set for it draws nothing" {
  // The first boat leaves every lock full, and Upper with 500 m³.
  expect depths(last_of([:up, :down], 100)) == [120, 130]
}

test "a boat going up meets a pound before the lock ahead is emptied into it" {
  passage = last_of([:up, :up], 70)
  expect depths(passage) == [60, 120]
  expect passage.steps.last()?.basins.first()?.depth.value == 80
  expect shortfalls(passage) == [10, none]
}

test "just enough depth passes, and a centimeter less is marked at its own pound" {
  expect shortfalls(last_of([:down], 110)) == [none, none]
  expect shortfalls(last_of([:down], 111)) == [1, none]
  expect shortfalls(last_of([:down], 126)) == [16, 1]
}

test "a boat passes every lock and pound in order" {
  downhill: List<Place> = [:summit, :lock(0), :pound(0), :lock(1), :pound(1), :lock(2), :river]
  direction = each(Direction.down, Direction.up)
  moves = last_of([direction], 100).steps.filter(step => step.flow is none)
  expect moves.map(step => step.place)
    == if direction == :down { downhill } else { downhill.reversed() }
}

test "the first grounding is in the first shallow pound that the boat comes to" {
  (direction, pound) = each((Direction.down, Size(0)), (Direction.up, Size(1)))
  passage = last_of([direction], 126)
  expect passage.first_grounding().map(at => passage.steps[at].place) == :pound(pound)
}

test "a boat going up rises in the lock below, and waits there for its top-up" {
  passage = last_of([:up], 140, upper_top_up: 200_000)
  expect story(passage.steps[6..10]) == [
    (:lock(1), none, 140),
    (:lock(1), 200_000, 100),
    (:lock(1), 200_000, 140),
    (:pound(0), none, 140),
  ]
  expect depths(passage) == [140, 125] and shortfalls(passage) == [none, 15]
}

test "a boat going down waits while the lock below is filled, and then finds it full" {
  passage = last_of([:down], 140, upper_top_up: 150_000)
  expect story(passage.steps[3..8]) == [
    (:lock(0), 100_000, 150),
    (:lock(0), 200_000, 110),
    (:lock(0), 150_000, 140),
    (:pound(0), none, 140),
    (:pound(0), 0, 140),
  ]
  expect depths(passage) == [140, 125] and shortfalls(passage) == [none, 15]
}
