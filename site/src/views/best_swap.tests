import test_tabs { css, wait }
import ../reading { boat_names, open_with }
import ../rules/fixtures { small_plan }

with test_tabs

test "the best swap is made and compared, and then there's none better" {
  tab = open_with(small_plan([(:up, 0.6), (:up, 0.7), (:down, 0.6)]))
  tab.click("Try the best swap")
  wait(1s)
  expect boat_names(tab) == ["A", "C", "B"] and tab.is_visible(css(".old-order"))

  tab.click("Try the best swap")
  wait(1s)
  expect boat_names(tab) == ["A", "C", "B"]
  expect tab.is_visible("No single swap does better than this order.")
}

test "a boat that can only pass behind one going up is put there, though that takes more water" {
  tab = open_with(small_plan([(:down, 1.2), (:up, 0.6)]))
  tab.click("Try the best swap")
  wait(1s)
  expect boat_names(tab) == ["B", "A"] and tab.texts(css(".advice h2")) == ["Run down 50.00 m³"]
}

test "a search that's overtaken by a change leaves that change alone" {
  tab = open_with(small_plan([(:up, 0.6), (:up, 0.7), (:down, 0.6)]))
  tab.click("Try the best swap")
  tab.click("Remove A")
  wait(1s)
  expect boat_names(tab) == ["B", "C"]
}
