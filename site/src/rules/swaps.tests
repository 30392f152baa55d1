import ./fixtures { likely_plan, small_plan, wild_plan }
import ./plain { PlainMorning }

fn times_aground(aided: PlainMorning) -> Int {
  aided.turns.sum(turn => turn.pounds.count(pound => pound.depth < turn.needs))
}

fn plain_cost(planned: Plan) -> (Int, Int, Int, Int) {
  aided = PlainMorning(planned, :aided)
  (aided.boats_aground(), times_aground(aided), aided.run_in, aided.entered)
}

fn best_swap(planned: Plan) -> Plan? {
  var search = Search(planned)
  while not search.is_over() { search.advance() }
  search.best()
}

fn expect_best_swap(planned: Plan) {
  var rivals = List<Plan>()
  for first in 0..planned.boats.size {
    for second in first + 1..planned.boats.size {
      var order = copy planned.boats
      order.swap(first, second)
      rivals.push(Plan { ..planned, boats: order })
    }
  }

  to_beat = plain_cost(planned)
  found = best_swap(planned)
  expect found.map(plain_cost) == rivals.map(plain_cost).filter(cost => cost < to_beat).min()
  if found is some(best) { expect rivals.has(best) }
}

test "the best swap is the one that costs least in the plain model" (seed: u32) {
  // Each swap takes a whole morning to reckon, so long mornings are left to the next test.
  wild = wild_plan(seed)
  expect_best_swap(each(likely_plan(seed), Plan {
    ..wild,
    boats: wild.boats[..min(6, wild.boats.size)],
  }))
}

test "the best swap is found among as many boats as a morning holds" {
  set_time_limit(120s)
  full = List.filled_by(50, seed => wild_plan(u32(seed))).filter(planned => planned.is_full())
  expect_best_swap(full[each(0..3)])
}

test "the best swap doesn't save water by giving up on another pound" {
  // Nothing floats B in Lower. In Upper, water does so only if B follows A.
  expect best_swap(small_plan([(:up, 0.6), (:down, 1.3)])) is none
}

test "the best swap adds no grounding, unless it gets one more boat right through" {
  planned = likely_plan(u32(each(0..400)))
  better = best_swap(planned) else return
  (before, after) = (PlainMorning(planned, :aided), PlainMorning(better, :aided))
  expect after.boats_aground() <= before.boats_aground()
  if after.boats_aground() == before.boats_aground() {
    expect times_aground(after) <= times_aground(before)
  }
}
