import test_tabs { BrowserTab, css, wait }
import ../reading { open_with, sums }
import ../rules/fixtures { small_plan }

with test_tabs

const slider = "Moment of the morning"

fn caption(tab: BrowserTab) -> Text { tab.texts(css(".caption"))[0] }

test "stepping follows each lockful down the flight" {
  tab = open_with(small_plan([(:down, 1.05)]))
  tab.type(slider, "0")
  expect tab.is_disabled("Step back")
  var story: List<Text> = [caption(tab)]
  while tab.is_enabled("Step on") {
    tab.click("Step on")
    story.push(caption(tab))
  }

  expect story == [
    "A sets off down the flight.",
    "Top stood empty, so setting it for A takes 100.00 m³ from the summit.",
    "A enters Top.",
    "A drops as Top lets 100.00 m³ into Upper. 50.00 m³ goes over the weir of Upper, then 50.00 m³ over that of Lower.",
    "A moves out into Upper.",
    "Deep stood empty, so setting it for A takes 200.00 m³ from Upper. It’s aground.",
    "A enters Deep.",
    "A drops as Deep lets 200.00 m³ into Lower. 200.00 m³ goes over the weir of Lower.",
    "A moves out into Lower.",
    "Foot stood empty, so setting it for A takes 50.00 m³ from Lower.",
    "A enters Foot.",
    "A drops as Foot lets 50.00 m³ into the river.",
    "A is away down the river.",
  ]
}

test "a boat going up finds a lock ready, and the next has to turn it" {
  tab = open_with(small_plan([(:up, 0.6), (:up, 0.8)]))
  tab.type(slider, "1")
  expect caption(tab) == "Foot stood empty, ready for A, so no water moves."
  tab.type(slider, "3")
  expect caption(tab) == "A rises as Foot takes 50.00 m³ from Lower."
  tab.type(slider, "14")
  expect caption(tab) == "Foot stood full, so setting it for B lets 50.00 m³ into the river."
  tab.click("With water run down")
  tab.click("Step back")
  expect caption(tab) == "Water has been run down, and B sets off."
}

test "a gate opens only for the boat, and a weir is drawn running only when it spills" {
  tab = open_with(small_plan([(:down, 0.6)]))
  tab.type(slider, "2")
  expect (tab.count(css(".gate.open")), tab.count(css(".bywash"))) == (1, 0)
  top_end = tab.attribute(css("[data-lock='0']"), "x") else "nowhere"
  expect tab.attribute(css(".gate.open"), "transform")?.starts_with("translate({top_end} ") == true
  tab.click("Step on")
  expect (tab.count(css(".gate.open")), tab.count(css(".bywash"))) == (0, 2)
}

test "the morning plays to its end, and then starts over" {
  tab = open_with(small_plan([(:up, 0.6), (:down, 0.6)]))
  tab.set_frame_rate(2)
  tab.click("Play")
  wait(1m)
  expect caption(tab) == "B is away down the river."
  tab.click("Play")
  expect caption(tab) == "A sets off up the flight."
}

test "unfolding a figure pauses the morning" {
  tab = open_with(small_plan([(:down, 0.6)]))
  tab.click("Play")
  wait(1s)
  tab.click(css(".caption .amount"))
  wait(5s)
  expect tab.value(slider) == "1" and sums(tab)[0] == "100.00 m³ − 0.00 m³ = 100.00 m³"
}

test "removing the boat that's under way stops the morning" {
  tab = open_with(small_plan([(:up, 0.6), (:down, 0.6)]))
  tab.type(slider, "20")
  tab.click("Play")
  wait(1s)
  tab.click("Remove B")
  wait(5s)
  expect caption(tab) == "A sets off up the flight." and tab.is_visible("Play")
}
