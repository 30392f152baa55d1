import test_tabs { css, wait }
import ../page_helpers { boat_names, cell, open_with, verdict, with_draft }
import ../rules/fixtures { dry_pound_plan, small_plan }

with test_tabs

test "the best swap is made and compared, and then there's none better" {
  tab = open_with(small_plan([(:up, 0.6), (:up, 0.7), (:down, 0.6)]))
  tab.click("Try the best swap")
  wait(1s)
  expect boat_names(tab) == ["A", "C", "B"] and tab.is_visible(css(".old-order"))

  tab.click("Try the best swap")
  wait(1s)
  expect boat_names(tab) == ["A", "C", "B"]
  expect tab.is_visible("No single swap does better than this order.")
}

test "a boat that needs no top-up behind one going up is put there" {
  tab = open_with(small_plan([(:down, 1.2), (:up, 0.6)]))
  tab.click("Try the best swap")
  wait(1s)
  expect boat_names(tab) == ["B", "A"]
  expect verdict(tab, :total) == ["Run down 50.00 m³"]
}

test "of two swaps, the one with no top-up is made, and the old order's top-ups are shown" {
  tab = with_draft("Tansy", "1.15")
  tab.type("Draft of Perseverance", "1.20")
  tab.click("Try the best swap")
  wait(1s)
  expect boat_names(tab)
    == ["Kingfisher", "Tansy", "Old Collier", "Wren", "Marigold", "Perseverance"]
  expect tab.texts(css(".old-order p")) == [
    "The old order grounds 3 boats. With 544.67 m³ run down, including 3 top-ups, it draws 1,125.47 m³ from the summit.",
    "This order grounds 2 boats. With 58.36 m³ run down, it draws 406.84 m³ from the summit, which is 718.63 m³ less.",
  ]
  expect cell(tab, 6, 3) == "1.30 13.98 m³ run in was 1.30 had 74.82 m³ topped up"
}

test "a search that's overtaken by a change leaves that change alone" {
  tab = open_with(small_plan([(:up, 0.6), (:up, 0.7), (:down, 0.6)]))
  tab.click("Try the best swap")
  tab.click("Remove A")
  wait(1s)
  expect boat_names(tab) == ["B", "C"]
}

test "a boat that's alone has no swap to try, and none is suggested" {
  tab = open_with(dry_pound_plan(:up))
  expect tab.is_disabled("Try the best swap")
    and tab.is_visible("Add them in order, with drafts in m.")
}
