import ./fixtures { likely_plan, reckon, small_plan, wild_plan }
import ./plain { Given, Model }
import ./sample { sample_plan }
import ./turn { Turn }

fn marks(turn: Turn) -> List<Int?> { turn.marks.map(mark => mark?.value) }

// The water that's in by the time that each board first reads its mark.
fn by_the_gauge(model: Model, turn: Turn) -> Given {
  nothing = List.filled(turn.marks.size, 0)
  var given = Given { runs: nothing, top_ups: nothing }
  for pound in 0..nothing.size {
    mark = turn.mark_in(pound)?.value else continue
    if turn.run_to(pound) is not none {
      given.runs[pound] = max(0, mark * model.area(pound) - model.reaches[pound + 1])
    } else {
      given.top_ups[pound] = model.top_up_to(mark, turn.boat, given, pound)
    }
  }

  given
}

test "a run's mark is for its pound before the boat sets off, and a top-up's is what the boat needs" {
  // A leaves Upper with 500 m³. B needs 450 under it and 200 for Deep, and C is topped up.
  turns = reckon(small_plan([(:up, 0.6), (:up, 0.8), (:up, 1.21)]), :aided).turns
  expect turns.map(marks) == [[none, none], [130, none], [131, none]]
}

test "a mark between two centimeters is the higher, since the lower would ground the boat" {
  // Smithy Pound has to hold 898.74 m³ on 630 m², and Kiln Pound 705.41 m³ on 480 m².
  expect marks(reckon(sample_plan, :aided).turns[2]) == [none, 143, none, 147]
}

// The model's water is all that the keeper has run in, so what each mark adds is carried forward.
test "a keeper who goes by the marks alone floats every boat that the weirs allow" (seed: u32) {
  planned = each(likely_plan(seed), wild_plan(seed))
  var model = Model(planned)
  for turn in reckon(planned, :aided).turns {
    needs = (turn.boat.draft + planned.allowance).units
    depths = model.pass(turn.boat, by_the_gauge(model, turn))
    for at, pound in planned.flight.pounds {
      expect (depths[at] >= needs) == (pound.weir_height.units >= needs)
      if turn.mark_in(at) is some(mark) { expect mark.value <= pound.weir_height.units }
    }
  }
}
