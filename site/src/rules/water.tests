import ./fixtures { lower, small_flight, upper }
import ./flight { Pound }

fn depths(water: Water) -> List<Int> { water.basins.map(basin => basin.depth.value) }

test "a deep lock takes more from a pound than its neighbor puts back" {
  var paper = Sheet()
  var water = Water.at_dawn(edit paper, small_flight)
  _ = water.draw_paddles(edit paper, 1, :fill)
  expect depths(water) == [100, 130]

  _ = water.draw_paddles(edit paper, 0, :fill)
  _ = water.draw_paddles(edit paper, 0, :empty)
  expect depths(water) == [120, 130]
}

test "what goes over one weir goes over the next, and out at the bottom" {
  var paper = Sheet()
  var water = Water.at_dawn(edit paper, small_flight)
  _ = water.draw_paddles(edit paper, 0, :fill)
  flow = water.draw_paddles(edit paper, 0, :empty)
  expect flow.spills.map(spill => (spill.pound, spill.amount.value)) == [(0, 50_000), (1, 50_000)]

  closed = water.close_account(edit paper, "so far")
  expect (closed.opening.value, closed.closing.value) == (2_000_000, 2_050_000)
  expect (closed.locked_in.value, closed.run_in.value) == (100_000, 0)
  expect (closed.locked_out.value, closed.spilled_out.value) == (0, 50_000)
}

test "water that's run down reaches its pound, and is counted in at the top" {
  var paper = Sheet()
  var water = Water.at_dawn(edit paper, small_flight)
  _ = water.draw_paddles(edit paper, 2, :fill)
  _ = water.draw_paddles(edit paper, 2, :empty)
  amount = paper.volume("Run", :given(30_000))
  water.run_down(edit paper, 1, amount)
  expect depths(water) == [140, 128]

  closed = water.close_account(edit paper, "so far")
  expect (closed.run_in.value, closed.locked_out.value) == (30_000, 50_000)
}

test "a top-up stays in its pound, once the lock below is full" {
  // Deep takes 200 m³, so with only 50 cm in a pound of 200 m² it's left 100 m³ short.
  tiny = Pound { ..upper, length: 20, starts_below_weir: 1.0 }
  (pound, depth) = each((upper, 130), (tiny, 25))
  var paper = Sheet()
  var water = Water.at_dawn(edit paper, Flight { ..small_flight, pounds: [pound, lower] })
  _ = water.draw_paddles(edit paper, 1, :fill)
  amount = paper.volume("Top-up", :given(150_000))
  water.top_up(edit paper, 0, amount)
  expect depths(water) == [depth, 130]
  expect water.chambers.map(chamber => chamber.held.value) == [0, 200_000, 0]

  closed = water.close_account(edit paper, "so far")
  expect (closed.run_in.value, closed.entered.value, closed.left.value) == (150_000, 150_000, 0)
}
