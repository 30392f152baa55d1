import test_tabs { BrowserTab, css, open_tab, wait }
import ../page_helpers { each_in, open_with, sums }
import ../rules/fixtures { dry_pound_plan, small_plan }
import ../rules/pencil { as_written, worked_again }

with test_tabs

// Where a figure is, and what's then pressed to take it off the page, if anything.
const departures: List<(Text, Text?)> = [
  (".ledger .total:nth-child(4) .amount", none),
  (".flag .amount", ".levels tbody tr:nth-child(2) .passage"),
  (".caption .amount", "[aria-label='Step on']"),
  (".trouble p:last-child .amount", ".verdict > button"),
]

fn figures_in(tab: BrowserTab, element: Str) -> List<Text> { each_in(tab, element, ".amount") }

// The sum at that position has the figure for its answer, and its terms give that answer.
fn expect_working(tab: BrowserTab, position: Int, figure: Str) {
  card = "#sum-{position}"
  answer = tab.texts(css("{card} .answer .value"))[0]
  expect answer == figure or answer.cut(' ').0 == figure

  (signs, values) = (tab.texts(css("{card} .term .sign")), tab.texts(css("{card} .term .value")))
  remark = tab.texts(css("{card} .answer .label")).join("")
  expect worked_again(List.filled_by(values.size, at => (signs[at], values[at])), remark)
    == as_written(answer)
}

// Unfolding.

test "a depth unfolds down to the chamber, its fall and how it stood" {
  tab = open_tab("/")
  tab.click(css(".levels .amount", text: "0.78"))
  expect tab.texts(css(".sum h3")) == [
    "Depth in Smithy Pound",
    "Water left in Smithy Pound",
    "To fill Deep Lock, which stood empty",
    "A lockful at Deep Lock",
  ]
  expect sums(tab) == [
    "495.26 m³ ÷ 630.0 m² = 0.78 m",
    "669.50 m³ − 174.24 m³ = 495.26 m³",
    "174.24 m³ − 0.00 m³ = 174.24 m³",
    "22 m × 2.2 m × 3.60 m = 174.24 m³",
  ]
  expect tab.is_visible("Rounded down to the cm")
}

test "the working says so when a lock stood full" {
  tab = open_tab("/")
  tab.click(css(".levels .amount", text: "1.42"))
  expect tab.texts(css("#sum-2 h3")) == ["To fill River Lock, which stood full"]
  expect sums(tab)[2] == "153.41 m³ − 153.41 m³ = 0.00 m³"
}

test "the working says so when a pound couldn't give all that a lock wanted" {
  tab = open_with(dry_pound_plan(:up))
  tab.click(css(".levels .aground .amount", text: "0.00"))
  expect tab.texts(css("#sum-2 h3")) == ["All that Short Pound could give"]
  expect sums(tab)[2] == "600.00 m³ or 480.00 m³ = 480.00 m³"
  expect tab.texts(css("#sum-2 .answer .label")) == ["Whichever is less"]
}

test "another term unfolds in place of the rest" {
  tab = open_tab("/")
  tab.click(css(".levels .amount", text: "0.78"))
  tab.click("630.0 m²")
  expect sums(tab) == ["495.26 m³ ÷ 630.0 m² = 0.78 m", "70 m × 9.0 m = 630.0 m²"]
}

test "a term further back unfolds after the sums that led to it" {
  tab = open_tab("/")
  tab.click(css(".levels .amount", text: "0.78"))
  first_two = sums(tab)[..2]
  tab.click(css("#sum-1 .amount", text: "669.50 m³"))
  expect sums(tab).size == 3 and sums(tab)[..2] == first_two
  expect_working(tab, 2, "669.50 m³")
}

test "every figure on the page unfolds into a sum that gives it, and so does each of its terms" {
  set_time_limit(120s)

  // In either order, C is beyond help in one pound and topped up in the other, and A needs water.
  tab = open_with(small_plan([(:up, 0.95), (:down, 0.6), (:up, 1.25)]))
  tab.click("Swap A")
  tab.click("Swap C")
  tab.type("Moment of the morning", "20")
  tab.click(each("As it stands", "With water run down"))

  figures = figures_in(
    tab,
    each(".verdict", ".side-view", ".caption", ".old-order", ".levels tbody", ".ledger"),
  )
  expect figures.size >= 2
  for figure in figures {
    tab.click(css(figure))
    expect_working(tab, 0, tab.texts(css(figure))[0])
    for term in figures_in(tab, "#sum-0") {
      tab.click(css(term))
      expect_working(tab, 1, tab.texts(css(term))[0])
    }
  }
}

// Folding away.

test "the working folds away, and the focus goes back to its figure" {
  tab = open_tab("/")
  figure = css(".levels .amount", text: "0.78")
  tab.click(figure)
  expect tab.is_focused(css("#working"))
  match each("escape", "button", "figure") {
    "escape" => tab.press("escape")
    "button" => tab.click("Close the working")
    else => tab.click(figure)
  }

  expect sums(tab).is_empty() and tab.is_focused(figure)
}

test "whatever leads to a new sheet folds away the old sheet's working" {
  tab = open_with(small_plan([(:up, 0.6), (:down, 0.6), (:up, 0.7)]))
  tab.click("Swap B")
  tab.click("Swap C")
  tab.click(css(".verdict h2 .amount"))
  expect not sums(tab).is_empty()
  match each("typing", "swapping", "Undo", "Put it back", "Try the best swap", "restoring") {
    "typing" => tab.type("Draft of A", "1")
    "swapping" => for boat in ["A", "B"] { tab.click("Swap {boat}") }
    "restoring" => for button in ["Back to the sample", "Replace them"] { tab.click(button) }
    button => tab.click(button)
  }

  wait(1s)
  expect sums(tab).is_empty()
}

test "the focus goes to Play if the unfolded figure has left the page" {
  tab = open_tab("/")
  tab.click(css(".flag .amount", text: "0.78"))
  tab.click(css(".passage", text: "Wren"))
  tab.click("Close the working")
  expect tab.is_focused("Play") and not tab.is_visible("Pause")
}

test "however the working goes while it has the focus, its figure gets that, or else Play" {
  set_time_limit(120s)
  tab = open_with(small_plan([
    (:up, 0.6), (:up, 1.0), (:up, 1.0), (:up, 1.0), (:up, 1.0), (:up, 0.6),
  ]))
  for button in ["Remove F", "Show all 4 boats", "Step back"] { tab.click(button) }

  (place, control) = departures[each(0..departures.size)]
  figure = css(each_in(tab, ".page", ":is({place})")[0])
  tab.click(figure)
  if control is some(pressed) { tab.click(css(pressed)) }
  tab.focus("Close the working")
  tab.press(each("enter", "space", "escape", "control+z"))
  expect sums(tab).is_empty() and not tab.is_visible("Pause")
  expect tab.is_focused(if control is none { figure } else { "Play" })
}

test "the focus goes to Play if the undo that folds the working away takes its figure too" {
  tab = open_with(small_plan([(:up, 0.6), (:up, 0.7), (:down, 0.6)]))
  for boat in ["B", "C"] { tab.click("Swap {boat}") }
  tab.click(css(".was .amount", text: "0.60"))
  tab.press("control+z")
  expect tab.is_focused("Play")
}

test "working that's folded away by a change elsewhere leaves the focus there" {
  tab = open_tab("/")
  tab.click(css(".levels .amount", text: "0.78"))
  tab.type("Draft of Wren", "0.6")
  expect sums(tab).is_empty() and tab.is_focused("Draft of Wren")
}
