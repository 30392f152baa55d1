import test_tabs { css, open_tab }
import ../reading { sums }

with test_tabs

test "a depth unfolds down to the chamber, its fall and how it stood" {
  tab = open_tab("/")
  tab.click(css(".levels .amount", text: "0.78"))
  expect tab.texts(css(".sum h3")) == [
    "Depth in Smithy Pound",
    "Water left in Smithy Pound",
    "To fill Deep Lock, which stood empty",
    "A lockful at Deep Lock",
  ]
  expect sums(tab) == [
    "495.26 m³ ÷ 630.0 m² = 0.78 m",
    "669.50 m³ − 174.24 m³ = 495.26 m³",
    "174.24 m³ − 0.00 m³ = 174.24 m³",
    "22 m × 2.2 m × 3.60 m = 174.24 m³",
  ]
  expect tab.is_visible("Rounded down to the cm")
}

test "the working says so when a lock stood full" {
  tab = open_tab("/")
  tab.click(css(".levels .amount", text: "1.42"))
  expect tab.texts(css("#sum-2 h3")) == ["To fill River Lock, which stood full"]
  expect sums(tab)[2] == "153.41 m³ − 153.41 m³ = 0.00 m³"
}

test "another term unfolds in place of the rest" {
  tab = open_tab("/")
  tab.click(css(".levels .amount", text: "0.78"))
  tab.click("630.0 m²")
  expect sums(tab) == ["495.26 m³ ÷ 630.0 m² = 0.78 m", "70 m × 9.0 m = 630.0 m²"]
}

test "the working folds away, and the focus goes back to its figure" {
  tab = open_tab("/")
  figure = css(".levels .amount", text: "0.78")
  tab.click(figure)
  expect tab.is_focused(css("#working"))
  match each("escape", "button", "figure") {
    "escape" => tab.press("escape")
    "button" => tab.click("Close the working")
    else => tab.click(figure)
  }

  expect sums(tab).is_empty() and tab.is_focused(figure)
}
