import ./fixtures { lock, likely_plan, wild_plan, small_plan, upper }
import ./flight { Flight, Pound }
import ./plain { Model, PlainMorning, numbers_of }

fn reckon(planned: Plan, feed: Feed) -> Morning {
  var paper = Sheet()
  Morning(edit paper, planned, feed)
}

fn runs(turn: Turn) -> List<Int> {
  turn.remedies.map(cure => if cure is :run(amount) { amount.value } else { 0 })
}

test "the account of two boats going up" {
  closed = reckon(small_plan([(:up, 0.6), (:up, 0.6)]), :unaided).account
  expect (closed.opening.value, closed.entered.value) == (2_000_000, 200_000)

  // The second boat turns Foot, and then Deep's 200 m³ falls on Lower, which has room for 100.
  expect (closed.locked_out.value, closed.spilled_out.value) == (50_000, 100_000)
  expect closed.closing.value == 2_050_000
}

test "water is run down for just the boat and the pound that need it" {
  aided = reckon(small_plan([(:up, 0.6), (:up, 0.8)]), :aided)

  // B needs 450 m³ under it and 200 for Deep, and A leaves Upper with 500.
  expect aided.turns.map(runs) == [[0, 0], [150_000, 0]]
  expect aided.boats_aground() == 0
}

test "a boat is hopeless only if a brim-full pound wouldn't float it" {
  expect reckon(small_plan([(:up, 1.0)]), :aided).turns.map(runs) == [[50_000, 0]]

  aided = reckon(small_plan([(:up, 1.01)]), :aided)
  expect aided.turns[0].remedies[0] is :hopeless(best) and best.value == 110
  expect aided.boats_aground() == 1 and aided.account.run_in.value == 0
}

test "water that keeps one pound from running dry is counted on in the next" {
  tiny = Pound { ..upper, length: 20, starts_below_weir: 1.0 }
  measured = Flight {
    locks: [lock("Top", 0.5), lock("Deep", 4.0), lock("Foot", 4.0)],
    pounds: [tiny, tiny],
  }

  aided = reckon(Plan { ..small_plan([(:down, 0.4)]), flight: measured }, :aided)

  // Each pound has 100 m³ and needs 300. Top brings the first 25, and Deep brings the second 200.
  expect aided.turns.map(runs) == [[175_000, 0]] and aided.boats_aground() == 0
}

test "a morning with no boats moves no water" {
  closed = reckon(small_plan([]), :aided).account
  expect (closed.entered.value, closed.left.value, closed.closing.value) == (0, 0, 2_000_000)
}

test "every depth and total agrees with the plain model" (seed: u32, feed: Feed) {
  planned = each(likely_plan(seed), wild_plan(seed))
  reckoned = reckon(planned, feed)
  var model = Model(planned)
  for turn in reckoned.turns {
    depths = model.pass(turn.boat, runs(turn))
    expect turn.passage.soundings.map(sounding => sounding.depth.value) == depths
  }

  expect reckoned.account.entered.value == -model.reaches[0]
  expect reckoned.account.left.value == model.reaches.last()
  expect reckoned.over_weirs.map(spilled => spilled.value) == model.over_weirs
}

test "the water run down floats the boat, and a liter less wouldn't" (seed: u32) {
  planned = each(likely_plan(seed), wild_plan(seed))
  var model = Model(planned)
  for turn in reckon(planned, :aided).turns {
    needs = (turn.boat.draft + planned.allowance).units
    for pound, cure in turn.remedies {
      var amounts = runs(turn)
      expect (model.would_have(turn.boat, amounts)[pound] < needs) == (cure is :hopeless(_))
      match cure {
        :not_needed => {}
        :run(_) => {
          amounts[pound] -= 1
          expect model.would_have(turn.boat, amounts)[pound] < needs
        }
        :hopeless(best) => {
          amounts[pound] = model.brim(pound) - model.reaches[pound + 1]
          expect model.would_have(turn.boat, amounts)[pound] == best.value and best.value < needs
        }
      }
    }

    _ = model.pass(turn.boat, runs(turn))
  }
}

test "the advice, and each passage's account, are those that the plain model finds" (
  seed: u32,
  feed: Feed,
) {
  planned = each(likely_plan(seed), wild_plan(seed))
  expect numbers_of(reckon(planned, feed)) == PlainMorning(planned, feed)
}

test "a pound that's dry at dawn gives a lock nothing, and is run up from its bed" {
  dry = Pound { ..upper, weir_height: 1.0, starts_below_weir: 1.0 }
  measured = Flight { locks: [lock("Top", 2.0), lock("Deep", 4.0)], pounds: [dry] }
  planned = Plan { ..small_plan([(:up, 0.2)]), flight: measured }

  unaided = reckon(planned, :unaided)
  expect unaided.turns[0].short_in(0)?.value == 30
  expect unaided.noon.chambers.map(chamber => chamber.held.value) == [100_000, 0]

  // The boat needs 150 m³ under it, and Deep takes 200.
  expect reckon(planned, :aided).turns.map(runs) == [[350_000]]
}
