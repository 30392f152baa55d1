import ./fixtures { likely_plan, small_plan, wild_plan }
import ./plain { PlainMorning }
import ./sample { sample_plan }

fn plain_cost(planned: Plan) -> (Int, Int, Int) {
  aided = PlainMorning(planned, :aided)
  (aided.top_ups(), aided.run_in, aided.entered)
}

fn best_swap(planned: Plan) -> Plan? {
  var search = Search(planned)
  while not search.is_over() { search.advance() }
  search.best()
}

fn expect_best_swap(planned: Plan) {
  var rivals = List<Plan>()
  for first in 0..planned.boats.size {
    for second in first + 1..planned.boats.size {
      var order = copy planned.boats
      order.swap(first, second)
      rivals.push(Plan { ..planned, boats: order })
    }
  }

  to_beat = plain_cost(planned)
  found = best_swap(planned)
  expect found.map(plain_cost) == rivals.map(plain_cost).filter(cost => cost < to_beat).min()
  if found is some(best) { expect rivals.has(best) }
}

// Where each boat grounds with the advice taken.
fn groundings(planned: Plan) -> List<(Int, List<Bool>)> {
  PlainMorning(planned, :aided).turns
    .map(turn => (turn.boat.id, turn.pounds.map(pound => pound.depth < turn.needs)))
    .sorted()
}

test "the best swap is the one that costs least in the plain model" (seed: u32) {
  // Each swap takes a whole morning to reckon, so long mornings are left to the next test.
  wild = wild_plan(seed)
  expect_best_swap(each(likely_plan(seed), Plan {
    ..wild,
    boats: wild.boats[..min(6, wild.boats.size)],
  }))
}

test "the best swap is found among as many boats as a morning holds" {
  set_time_limit(120s)
  full = List.filled_by(50, seed => wild_plan(u32(seed))).filter(planned => planned.is_full())
  expect_best_swap(full[each(0..3)])
}

test "the best swap doesn't save water by adding a top-up" {
  var planned = copy sample_plan
  planned.boats[4].draft = 1.15
  planned.boats[5].draft = 1.2
  (top_ups, run_down, _) = plain_cost(with_swap(planned, 1, 5))
  expect (top_ups, run_down) == (1, 53_790)
  expect best_swap(planned).map(plain_cost) == (0, 58_360, 406_840)
}

test "a boat that's beyond help in one pound is still spared a top-up in another" {
  // Nothing floats B in Lower. In Upper, water run beforehand does so only if B follows A.
  expect best_swap(small_plan([(:up, 0.6), (:down, 1.3)])) is none
}

test "the best swap adds no grounding" {
  planned = likely_plan(u32(each(0..400)))
  better = best_swap(planned) else return
  expect groundings(better) == groundings(planned)
}
