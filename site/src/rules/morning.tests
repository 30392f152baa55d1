import ./boats { Draft }
import ./fixtures { likely_plan, lock, reckon, small_plan, upper, wild_plan }
import ./flight { Flight, Pound }
import ./plain { Given, Model, PlainMorning, numbers_of }

fn runs(turn: Turn) -> List<Int> {
  turn.remedies.map(cure => if cure is :run(amount) { amount.value } else { 0 })
}

fn top_ups(turn: Turn) -> List<Int> {
  turn.remedies.map(cure => if cure is :top_up(amount) { amount.value } else { 0 })
}

fn given_to(turn: Turn) -> Given { Given { runs: runs(turn), top_ups: top_ups(turn) } }

// Mornings that were worked out by hand.

test "a morning with no boats moves no water" {
  closed = reckon(small_plan([]), :aided).account
  expect (closed.entered.value, closed.left.value, closed.closing.value) == (0, 0, 2_000_000)
}

test "the account of two boats going up" {
  closed = reckon(small_plan([(:up, 0.6), (:up, 0.6)]), :unaided).account
  expect (closed.opening.value, closed.entered.value) == (2_000_000, 200_000)

  // The second boat turns Foot, and then Deep's 200 m³ falls on Lower, which has room for 100.
  expect (closed.locked_out.value, closed.spilled_out.value) == (50_000, 100_000)
  expect closed.closing.value == 2_050_000
}

test "water is run down for just the boat and the pound that need it" {
  aided = reckon(small_plan([(:up, 0.6), (:up, 0.8)]), :aided)

  // B needs 450 m³ under it and 200 for Deep, and A leaves Upper with 500.
  expect aided.turns.map(runs) == [[0, 0], [150_000, 0]]
  expect aided.boats_aground() == 0
}

test "a pound that's dry at dawn gives a lock nothing, and is run up from its bed" {
  dry = Pound { ..upper, weir_height: 1.0, starts_below_weir: 1.0 }
  measured = Flight { locks: [lock("Top", 2.0), lock("Deep", 4.0)], pounds: [dry] }
  planned = Plan { ..small_plan([(:up, 0.2)]), flight: measured }

  unaided = reckon(planned, :unaided)
  expect unaided.turns[0].short_in(0)?.value == 30
  expect unaided.noon.chambers.map(chamber => chamber.held.value) == [100_000, 0]

  // The boat needs 150 m³ under it, and Deep takes 200.
  expect reckon(planned, :aided).turns.map(runs) == [[350_000]]
}

test "water that keeps one pound from running dry is counted on in the next" {
  tiny = Pound { ..upper, length: 20, starts_below_weir: 1.0 }
  measured = Flight {
    locks: [lock("Top", 0.5), lock("Deep", 4.0), lock("Foot", 4.0)],
    pounds: [tiny, tiny],
  }

  aided = reckon(Plan { ..small_plan([(:down, 0.4)]), flight: measured }, :aided)

  // Each pound has 100 m³ and needs 300. Top brings the first 25, and Deep brings the second 200.
  expect aided.turns.map(runs) == [[175_000, 0]] and aided.boats_aground() == 0
}

test "a pound is topped up only if starting brim full wouldn't float the boat" {
  (draft, run, top_up) = each((Draft(1.0), 50_000, 0), (Draft(1.01), 0, 55_000))
  aided = reckon(small_plan([(:up, draft)]), :aided)
  expect aided.turns.map(given_to) == [Given { runs: [run, 0], top_ups: [top_up, 0] }]
  expect aided.boats_aground() == 0 and aided.account.run_in.value == run + top_up
}

test "a top-up that finishes filling a lock is counted on in the next pound" {
  tiny = Pound { ..upper, length: 20, starts_below_weir: 1.0 }
  measured = Flight {
    locks: [lock("Top", 0.5), lock("Deep", 6.0), lock("Foot", 4.0)],
    pounds: [tiny, tiny],
  }

  aided = reckon(Plan { ..small_plan([(:down, 0.4)]), flight: measured }, :aided)

  // Deep drinks the first pound's 125 m³ and lacks 175, and then brings the second all of 300.
  expect aided.turns.map(given_to) == [Given { runs: [0, 0], top_ups: [275_000, 0] }]
  expect aided.boats_aground() == 0
}

test "a boat is beyond help only in a pound that's too shallow at its weir, which gets no water" {
  expect reckon(small_plan([(:up, 1.2)]), :aided).turns.map(top_ups) == [[150_000, 50_000]]

  aided = reckon(small_plan([(:up, 1.21)]), :aided)
  expect aided.turns[0].remedies[1] is :beyond_help(weir_depth) and weir_depth.value == 130
  expect aided.turns.map(given_to) == [Given { runs: [0, 0], top_ups: [155_000, 0] }]
  expect aided.boats_aground() == 1 and aided.account.run_in.value == 155_000
}

// Generated mornings.

test "every depth and total agrees with the plain model" (seed: u32, feed: Feed) {
  planned = each(likely_plan(seed), wild_plan(seed))
  reckoned = reckon(planned, feed)
  var model = Model(planned)
  for turn in reckoned.turns {
    depths = model.pass(turn.boat, given_to(turn))
    expect turn.passage.soundings.map(sounding => sounding.depth.value) == depths
  }

  expect reckoned.account.entered.value == -model.reaches[0]
  expect reckoned.account.left.value == model.reaches.last()
  expect reckoned.over_weirs.map(spilled => spilled.value) == model.over_weirs
}

test "the advice, and each passage's account, are those that the plain model finds" (
  seed: u32,
  feed: Feed,
) {
  planned = each(likely_plan(seed), wild_plan(seed))
  expect numbers_of(reckon(planned, feed)) == PlainMorning(planned, feed)
}

test "the water run down floats the boat, and a liter less wouldn't" (seed: u32) {
  planned = each(likely_plan(seed), wild_plan(seed))
  var model = Model(planned)
  for turn in reckon(planned, :aided).turns {
    needs = (turn.boat.draft + planned.allowance).units
    for pound, cure in turn.remedies {
      given = given_to(turn)
      weir = planned.flight.pounds[pound].weir_height.units
      expect (model.would_have(turn.boat, given)[pound] < needs) == (cure is :beyond_help(_))
      match cure {
        :not_needed => {}
        :run(amount) =>
          expect model.would_have(turn.boat, given.with_run(pound, amount.value - 1))[pound] < needs
        :top_up(amount) => {
          less = given.with_top_up(pound, amount.value - 1)
          expect model.would_have(turn.boat, less)[pound] < needs

          room = model.brim(pound) - model.reaches[pound + 1]
          instead = given.with_top_up(pound, 0).with_run(pound, room)
          expect model.would_have(turn.boat, instead)[pound] < needs
        }
        :beyond_help(weir_depth) => expect weir_depth.value == weir and weir < needs
      }
    }

    _ = model.pass(turn.boat, given_to(turn))
  }
}

test "all of a top-up stays in its pound and the lock below, while the boat waits" (seed: u32) {
  for turn in reckon(each(likely_plan(seed), wild_plan(seed)), :aided).turns {
    steps = turn.passage.steps
    for at, step in steps {
      given = step.top_up else continue
      (pound, before) = (given.pound, steps[at - 1])
      in_pound = step.basins[pound].held.value - before.basins[pound].held.value
      in_lock = step.chambers[pound + 1].held.value - before.chambers[pound + 1].held.value
      expect in_pound + in_lock == given.amount.value
      expect step.place == :lock(if turn.boat.direction == :down { pound } else { pound + 1 })
      expect before.place == step.place and steps[at + 1].place == :pound(pound)
    }
  }
}
