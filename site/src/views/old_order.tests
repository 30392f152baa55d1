import test_tabs { BrowserTab, css, open_tab, wait }
import ../page_helpers { boat_names, cell, open_with, row, sums }
import ../rules/fixtures { small_plan }

with test_tabs

// B grounds behind A, unless C comes down between them.
fn three_boats() -> BrowserTab {
  open_with(small_plan([(:up, 0.6), (:up, 0.7), (:down, 0.6)]))
}

fn after_swap() -> BrowserTab {
  tab = three_boats()
  tab.click("Swap B")
  tab.click("Swap C")
  tab
}

// Starting and ending a comparison.

test "a swap that's half made can be called off" {
  tab = three_boats()
  tab.click("Swap A")
  expect tab.is_visible("Swap A with which boat?")
  if each(true, false) { tab.press("escape") } else { tab.click("Swap A") }
  tab.click("Swap C")
  expect boat_names(tab) == ["A", "B", "C"] and tab.is_disabled("Undo")
}

test "moving a boat by its handle is compared too" {
  tab = three_boats()
  tab.press_in("Move B", "space")
  tab.press("down")
  tab.press("space")
  expect cell(tab, 2, 0) == "C was no. 3"
}

test "the comparison ends when the order is kept, put back or otherwise changed" {
  tab = after_swap()
  (button, order) = each(("Keep this order", "ACB"), ("Put it back", "ABC"), ("Remove A", "CB"))
  tab.click(button)
  expect boat_names(tab).join("") == order and tab.count(css(".was, .old-order")) == 0
}

// The old order's figures in the table.

test "each changed step has the old order's figure beside it, and no other step does" {
  tab = after_swap()
  expect row(tab, 1) == "A | 0.70 | 1.00 | 1.25 | 100.00 | 0.00"
  expect row(tab, 2) == "C was no. 3 | 0.70 | 1.20 was 1.00 | 1.30 | 0.00 | 200.00 was 250.00"
  expect row(tab, 3)
    == "B was no. 2 | 0.80 | 0.80 was 0.60 → 0.80 was aground by 0.20 | 1.25 was 1.20 → 1.30 | 100.00 | 0.00 was 150.00"
  expect row(tab, 4) == "By noon |  | 0.80 was 1.00 | 1.25 was 1.30 | 200.00 | 200.00 was 400.00"

  tab.click("With water run down")
  expect cell(tab, 3, 2) == "0.80 was 0.80 → 1.00 had 100.00 m³ run in"
  expect cell(tab, 3, 4) == "100.00 was 200.00"
}

test "a cell in which only the top-up has changed gives the old order's" {
  tab = open_with(small_plan([(:down, 1.1), (:down, 0.6)]))
  for button in ["Swap A", "Swap B", "With water run down"] { tab.click(button) }

  // A needs 600 m³ in Upper. Deep leaves it 550 if it goes first, and 450 behind B.
  expect cell(tab, 2, 2) == "1.20 150.00 m³ topped up was 1.20 had 50.00 m³ topped up"
}

test "the old order's grounding and water are told in the past tense, and still unfold" {
  tab = open_tab("/")
  tab.click("Try the best swap")
  wait(1s)
  at = 1 + (boat_names(tab).find("Old Collier") else panic("it's missing"))
  expect cell(tab, at, 3) == "1.18 was 0.78 → 0.97 was aground by 0.37"
  tab.click(css(".was .amount", text: "0.37"))
  expect sums(tab)[0] == "1.15 m − 0.78 m = 0.37 m"

  tab.click("With water run down")
  expect cell(tab, at, 5) == "1.15 44.38 m³ run in was 1.15 → 1.34 had 197.79 m³ run in"
  tab.click(css(".was .amount", text: "197.79 m³"))
  expect sums(tab)[0].ends_with("= 197.79 m³")
}

test "an old figure unfolds into the old order's working" {
  tab = after_swap()
  tab.click(css(".was .amount", text: "0.60"))
  expect sums(tab)[0] == "300.00 m³ ÷ 500.0 m² = 0.60 m"
  expect tab.texts(css("#sum-0 > small")) == ["Old order: B going up"]
  tab.click("Keep this order")
  expect sums(tab).is_empty()
}

// The two orders' costs.

test "the two orders' costs are summed up, whichever is better" {
  tab = after_swap()
  expect tab.texts(css(".old-order p")) == [
    "The old order grounds 1 boat. With 100.00 m³ run down, it draws 300.00 m³ from the summit.",
    "This order floats every boat, and draws 200.00 m³ from the summit, which is 100.00 m³ less.",
  ]

  tab.click("Swap B")
  tab.click("Swap C")
  expect tab.texts(css(".old-order p"))[1]
    .ends_with("300.00 m³ from the summit, which is 100.00 m³ more.")
}

test "an order that draws just as much is said to be the same" {
  tab = open_tab("/")
  for boat in ["Wren", "Tansy"] { tab.click("Swap {boat}") }
  expect tab.texts(css(".old-order p"))[1]
    == "This order grounds 1 boat. With 427.03 m³ run down, it draws 1,007.83 m³ from the summit, which is the same."
}

test "a boat that's beyond help is counted in either order" {
  tab = open_with(small_plan([(:down, 0.6), (:up, 0.6), (:down, 1.3)]))
  tab.click("Swap A")
  tab.click("Swap C")
  expect tab.texts(css(".old-order p")) == [
    "The old order grounds 1 boat. With 250.00 m³ run down, it still grounds 1 boat, and draws 450.00 m³ from the summit.",
    "This order grounds 1 boat. With 150.00 m³ run down, including 1 top-up, it still grounds 1 boat, and draws 350.00 m³ from the summit, which is 100.00 m³ less.",
  ]
}
