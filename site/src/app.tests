import test_tabs { css, open_blank_tab, open_tab, wait }
import ./reading { boat_names, open_with }
import ./rules/fixtures { largest_plan }

with test_tabs

test "the page fits a phone, with the boat in sight" {
  tab = open_blank_tab()
  tab.resize(390, 800)
  tab.set_reduced_motion(true)
  tab.visit("/")
  wait(1s)
  expect not tab.overflows_horizontally(css("html"))
  boat = tab.bounding_box(css(".narrowboat"))
  expect boat.x > 0.0 and boat.x + boat.width < 390.0 and boat.y < 800.0
}

test "the longest morning on the longest flight is shown in full, and its account balances" {
  set_time_limit(120s)
  tab = open_with(largest_plan())
  expect boat_names(tab).size == 20 and tab.count(css(".pound-label")) == 7
  totals = tab.texts(css(".ledger .total dd"))
  expect totals[0] == totals[1]
}

test "a saved plan that can't be read gives way to the sample" {
  tab = open_tab("/")
  tab.store(:local, "plan", `{"flight":{"locks":[],"pounds":[]},"boats":[],"allowance":0.10}`)
  tab.reload()
  expect boat_names(tab).size == 6
}

test "clicking and typing at random breaks nothing" {
  set_time_limit(120s)
  open_tab("/").run_random_steps(120)
}
