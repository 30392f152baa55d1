import ./fixtures { lock, likely_plan, wild_plan, small_plan, upper }
import ./flight { Flight, Pound }

fn reckon(planned: Plan, feed: Feed) -> Morning {
  var paper = Sheet()
  Morning(edit paper, planned, feed)
}

fn runs(turn: Turn) -> List<Int> {
  turn.remedies.map(cure => if cure is :run(amount) { amount.value } else { 0 })
}

test "the account of two boats going up" {
  closed = reckon(small_plan([(:up, 0.6), (:up, 0.6)]), :unaided).account
  expect (closed.opening.value, closed.entered.value) == (2_000_000, 200_000)

  // The second boat turns Foot, and then Deep's 200 m³ falls on Lower, which has room for 100.
  expect (closed.locked_out.value, closed.spilled_out.value) == (50_000, 100_000)
  expect closed.closing.value == 2_050_000
}

test "water is run down for just the boat and the pound that need it" {
  aided = reckon(small_plan([(:up, 0.6), (:up, 0.8)]), :aided)

  // B needs 450 m³ under it and 200 for Deep, and A leaves Upper with 500.
  expect aided.turns.map(runs) == [[0, 0], [150_000, 0]]
  expect aided.boats_aground() == 0
}

test "a boat is hopeless only if a brim-full pound wouldn't float it" {
  expect reckon(small_plan([(:up, 1.0)]), :aided).turns.map(runs) == [[50_000, 0]]

  aided = reckon(small_plan([(:up, 1.01)]), :aided)
  expect aided.turns[0].remedies[0] is :hopeless(best) and best.value == 110
  expect aided.boats_aground() == 1 and aided.account.run_in.value == 0
}

test "water that keeps one pound from running dry is counted on in the next" {
  tiny = Pound { ..upper, length: 20, starts_below_weir: 1.0 }
  measured = Flight {
    locks: [lock("Top", 0.5), lock("Deep", 4.0), lock("Foot", 4.0)],
    pounds: [tiny, tiny],
  }

  aided = reckon(Plan { ..small_plan([(:down, 0.4)]), flight: measured }, :aided)

  // Each pound has 100 m³ and needs 300. Top brings the first 25, and Deep brings the second 200.
  expect aided.turns.map(runs) == [[175_000, 0]] and aided.boats_aground() == 0
}

test "a morning with no boats moves no water" {
  closed = reckon(small_plan([]), :aided).account
  expect (closed.entered.value, closed.left.value, closed.closing.value) == (0, 0, 2_000_000)
}

// A plain model of the flight in bare liters, which shares no code with the rules. `reaches` has
// the summit, the pounds and then the river, and the two ends count what they've lost or gained.
data Model { planned: Plan, reaches: List<Int>, chambers: List<Int>, over_weirs: List<Int> }

fn Model.new(planned: Plan) -> Model {
  var model = Model { planned, reaches: [0], chambers: [], over_weirs: [] }
  for at, pound in planned.flight.pounds {
    model.reaches.push(model.area(at) * (pound.weir_height - pound.starts_below_weir).units)
    model.over_weirs.push(0)
  }

  model.reaches.push(0)
  for at, lock in planned.flight.locks {
    model.chambers.push(if lock.starts_full { model.lockful(at) } else { 0 })
  }

  model
}

fn Model.area(self, at: Int) -> Int {
  @planned.flight.pounds[at].length * @planned.flight.pounds[at].width.units
}

fn Model.brim(self, at: Int) -> Int { @area(at) * @planned.flight.pounds[at].weir_height.units }

fn Model.lockful(self, at: Int) -> Int {
  lock = @planned.flight.locks[at]
  lock.length * lock.width.units * lock.fall.units
}

fn Model.fill(edit self, lock: Int) {
  room = @lockful(lock) - @chambers[lock]
  drawn = if lock == 0 { room } else { min(room, @reaches[lock]) }
  @reaches[lock] -= drawn
  @chambers[lock] += drawn
}

fn Model.empty(edit self, lock: Int) {
  @reaches[lock + 1] += replace(edit @chambers[lock], 0)
  for pound in 0..@over_weirs.size {
    excess = max(0, @reaches[pound + 1] - @brim(pound))
    @reaches[pound + 1] -= excess
    @reaches[pound + 2] += excess
    @over_weirs[pound] += excess
  }
}

// Runs water down and takes the boat through. Returns the depth that it had in each pound.
fn Model.pass(edit self, boat: Boat, amounts: [Int]) -> List<Int> {
  for pound, amount in amounts {
    @reaches[0] -= amount
    @reaches[pound + 1] += amount
  }

  var depths = List.filled(@over_weirs.size, 0)
  for count in 0..@chambers.size {
    lock = if boat.direction == :down { count } else { @chambers.size - 1 - count }
    if boat.direction == :up { @empty(lock) }
    @fill(lock)
    if lock > 0 { depths[lock - 1] = @reaches[lock] / @area(lock - 1) }
    if boat.direction == :down { @empty(lock) }
  }

  depths
}

fn Model.would_have(self, boat: Boat, amounts: [Int]) -> List<Int> {
  var scratch = copy self
  scratch.pass(boat, amounts)
}

test "every depth and total agrees with the plain model" (seed: u32, feed: Feed) {
  planned = each(likely_plan(seed), wild_plan(seed))
  reckoned = reckon(planned, feed)
  var model = Model(planned)
  for turn in reckoned.turns {
    depths = model.pass(turn.boat, runs(turn))
    expect turn.passage.soundings.map(sounding => sounding.depth.value) == depths
  }

  expect reckoned.account.entered.value == -model.reaches[0]
  expect reckoned.account.left.value == model.reaches.last()
  expect reckoned.over_weirs.map(spilled => spilled.value) == model.over_weirs
}

test "the water run down floats the boat, and a liter less wouldn't" (seed: u32) {
  planned = each(likely_plan(seed), wild_plan(seed))
  var model = Model(planned)
  for turn in reckon(planned, :aided).turns {
    needs = (turn.boat.draft + planned.allowance).units
    for pound, cure in turn.remedies {
      var amounts = runs(turn)
      expect (model.would_have(turn.boat, amounts)[pound] < needs) == (cure is :hopeless(_))
      match cure {
        :not_needed => {}
        :run(_) => {
          amounts[pound] -= 1
          expect model.would_have(turn.boat, amounts)[pound] < needs
        }
        :hopeless(best) => {
          amounts[pound] = model.brim(pound) - model.reaches[pound + 1]
          expect model.would_have(turn.boat, amounts)[pound] == best.value and best.value < needs
        }
      }
    }

    _ = model.pass(turn.boat, runs(turn))
  }
}
