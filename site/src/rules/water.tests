import ./fixtures { small_flight }

fn depths(water: Water) -> List<Int> { water.basins.map(basin => basin.depth.value) }

test "a deep lock takes more from a pound than its neighbor puts back" {
  var paper = Sheet()
  var water = Water.at_dawn(edit paper, small_flight)
  _ = water.draw_paddles(edit paper, 1, :fill)
  expect depths(water) == [100, 130]

  _ = water.draw_paddles(edit paper, 0, :fill)
  _ = water.draw_paddles(edit paper, 0, :empty)
  expect depths(water) == [120, 130]
}

test "what goes over one weir goes over the next, and out at the bottom" {
  var paper = Sheet()
  var water = Water.at_dawn(edit paper, small_flight)
  _ = water.draw_paddles(edit paper, 0, :fill)
  flow = water.draw_paddles(edit paper, 0, :empty)
  expect flow.spills.map(spill => (spill.pound, spill.amount.value)) == [(0, 50_000), (1, 50_000)]

  closed = water.close_account(edit paper, "so far")
  expect (closed.opening.value, closed.closing.value) == (2_000_000, 2_050_000)
  expect (closed.locked_in.value, closed.run_in.value) == (100_000, 0)
  expect (closed.locked_out.value, closed.spilled_out.value) == (0, 50_000)
}

test "water that's run down reaches its pound, and is counted in at the top" {
  var paper = Sheet()
  var water = Water.at_dawn(edit paper, small_flight)
  _ = water.draw_paddles(edit paper, 2, :fill)
  _ = water.draw_paddles(edit paper, 2, :empty)
  amount = paper.volume("Run", :given(30_000))
  water.run_down(edit paper, 1, amount)
  expect depths(water) == [140, 128]

  closed = water.close_account(edit paper, "so far")
  expect (closed.run_in.value, closed.locked_out.value) == (30_000, 50_000)
}
