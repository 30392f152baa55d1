import test_tabs { BrowserTab, css, open_tab, wait }
import ../page_helpers { open_with, sums, with_draft }
import ../rules/fixtures { dry_pound_plan, small_plan }

with test_tabs

const slider = "Moment of the morning"

fn caption(tab: BrowserTab) -> Text { tab.texts(css(".caption"))[0] }

// This caption, and each one after it.
fn story(tab: BrowserTab) -> List<Text> {
  var captions: List<Text> = [caption(tab)]
  while tab.is_enabled("Step on") {
    tab.click("Step on")
    captions.push(caption(tab))
  }

  captions
}

// Perseverance has just dropped in Little Lock, on its way to a top-up in Smithy Pound.
fn at_the_drop() -> BrowserTab {
  tab = with_draft("Perseverance", "1.20")
  tab.click(css(".passage", text: "Perseverance"))
  for _ in 0..7 { tab.click("Step on") }
  expect caption(tab).starts_with("Perseverance drops as Little Lock lets")
  tab
}

fn smithy_depth(tab: BrowserTab) -> Text { tab.texts(css(".pound-label > .amount"))[1] }

// Stepping.

test "stepping follows each lockful down the flight" {
  tab = open_with(small_plan([(:down, 1.05)]))
  tab.type(slider, "0")
  expect tab.is_disabled("Step back")
  expect story(tab) == [
    "A sets off down the flight.",
    "Top stood empty, so setting it for A takes 100.00 m³ from the summit.",
    "A enters Top.",
    "A drops as Top lets 100.00 m³ into Upper. 50.00 m³ goes over the weir of Upper, then 50.00 m³ over that of Lower.",
    "A moves out into Upper.",
    "Deep stood empty, so setting it for A takes 200.00 m³ from Upper. It’s aground.",
    "A enters Deep.",
    "A drops as Deep lets 200.00 m³ into Lower. 200.00 m³ goes over the weir of Lower.",
    "A moves out into Lower.",
    "Foot stood empty, so setting it for A takes 50.00 m³ from Lower.",
    "A enters Foot.",
    "A drops as Foot lets 50.00 m³ into the river.",
    "A is away down the river.",
  ]
}

test "a boat going up finds a lock ready, and the next has to turn it" {
  tab = open_with(small_plan([(:up, 0.6), (:up, 0.8)]))
  tab.type(slider, "1")
  expect caption(tab) == "Foot stood empty, ready for A, so no water moves."
  tab.type(slider, "3")
  expect caption(tab) == "A rises as Foot takes 50.00 m³ from Lower."
  tab.type(slider, "14")
  expect caption(tab) == "Foot stood full, so setting it for B lets 50.00 m³ into the river."
  tab.click("With water run down")
  tab.click("Step back")
  expect caption(tab) == "Water has been run down, and B sets off."
}

test "a gate opens only for the boat, and a weir is drawn running only when it spills" {
  tab = open_with(small_plan([(:down, 0.6)]))
  tab.type(slider, "2")
  expect (tab.count(css(".gate.open")), tab.count(css(".bywash"))) == (1, 0)
  top_end = tab.attribute(css("[data-lock='0']"), "x") else "nowhere"
  expect tab.attribute(css(".gate.open"), "transform")?.starts_with("translate({top_end} ") == true
  tab.click("Step on")
  expect (tab.count(css(".gate.open")), tab.count(css(".bywash"))) == (0, 2)
}

// Playing.

test "the first play starts with the boat that grounds, as it sets off" {
  tab = open_tab("/")
  tab.click("Play")
  expect caption(tab) == "Old Collier sets off up the flight."
}

test "the morning plays to its end, and then starts over" {
  tab = open_with(small_plan([(:up, 0.6), (:down, 0.6)]))
  tab.set_frame_rate(2)
  tab.click("Play")
  wait(1m)
  expect caption(tab) == "B is away down the river."
  tab.click("Play")
  expect caption(tab) == "A sets off up the flight."
}

test "a morning with top-ups plays to its end" {
  tab = open_with(small_plan([(:down, 1.2), (:up, 1.2)]))
  tab.click("With water run down")
  tab.set_frame_rate(2)
  tab.click("Play")
  wait(1m)
  expect caption(tab) == "B is away along the summit." and tab.is_disabled("Step on")
}

test "unfolding a figure pauses the morning" {
  tab = open_with(small_plan([(:down, 0.6)]))
  tab.click("Play")
  wait(1s)
  tab.click(css(".caption .amount"))
  wait(5s)
  expect tab.value(slider) == "1" and sums(tab)[0] == "100.00 m³ − 0.00 m³ = 100.00 m³"
}

test "removing the boat that's under way stops the morning" {
  tab = open_with(small_plan([(:up, 0.6), (:down, 0.6)]))
  tab.type(slider, "20")
  tab.click("Play")
  wait(1s)
  tab.click("Remove B")
  wait(5s)
  expect caption(tab) == "A sets off up the flight." and tab.is_visible("Play")
}

// Top-ups.

test "a boat going down waits through the filling and the top-up, and is never aground" {
  tab = at_the_drop()
  tab.click("Step on")
  expect caption(tab)
    == "Perseverance waits in Little Lock while Deep Lock takes 174.24 m³ from Smithy Pound."
  expect smithy_depth(tab) == "1.18 m" and tab.count(css(".gate.open, .inflow, .flag")) == 0

  tab.click("Step on")
  expect caption(tab)
    == "Perseverance waits in Little Lock while Smithy Pound is topped up with 74.82 m³."
  expect smithy_depth(tab) == "1.30 m" and tab.count(css(".gate.open, .flag")) == 0
  expect tab.count(css(".inflow")) == 1

  rest = story(tab)
  expect rest[1..3] == [
    "Perseverance moves out into Smithy Pound.",
    "Deep Lock stood full, ready for Perseverance, so no water moves.",
  ]
  expect rest.last() == "Perseverance is away down the river."
  expect not rest.any(said => said.contains("aground"))
}

test "a top-up unfolds as far back as the lock's size and fall, and how it stood" {
  tab = at_the_drop()
  for _ in 0..2 { tab.click("Step on") }
  tab.click(css(".caption .amount"))
  expect tab.texts(css(".sum h3")) == [
    "To top up Smithy Pound",
    "To float the boat and fill Deep Lock",
    "To fill Deep Lock, which stood empty",
    "A lockful at Deep Lock",
  ]
  expect sums(tab) == [
    "993.24 m³ − 918.42 m³ = 74.82 m³",
    "819.00 m³ + 174.24 m³ = 993.24 m³",
    "174.24 m³ − 0.00 m³ = 174.24 m³",
    "22 m × 2.2 m × 3.60 m = 174.24 m³",
  ]
}

test "a boat going up waits once it has risen, and no water is said to be run before it" {
  tab = open_with(dry_pound_plan(:up))
  tab.click("With water run down")
  tab.type(slider, "0")
  expect story(tab)[..6] == [
    "Ada sets off up the flight.",
    "Lower Lock stood empty, ready for Ada, so no water moves.",
    "Ada enters Lower Lock.",
    "Ada rises as Lower Lock takes 480.00 m³ from Short Pound.",
    "Ada waits in Lower Lock while Short Pound is topped up with 520.00 m³.",
    "Ada moves out into Short Pound.",
  ]
}

test "changing mornings keeps the boat where it is, however many top-ups came before" {
  tab = open_with(small_plan([(:down, 1.2), (:down, 1.2)]))
  tab.type(slider, "19")
  tab.click("With water run down")
  expect caption(tab) == "B enters Deep." and tab.value(slider) == "25"

  // As it stands there's no wait, so the boat is shown as it was just before.
  tab.type(slider, "22")
  topping_up = "B waits in Top while Upper is topped up with 100.00 m³."
  expect caption(tab) == topping_up
  tab.click("As it stands")
  expect caption(tab) == "B drops as Top lets 100.00 m³ into Upper."
  tab.click("With water run down")
  expect caption(tab) == topping_up
}
