// The figures here were worked out by hand from the sample. Its lockfuls, from the top, are 116.16,
// 77.44, 174.24, 95.22 and 153.41 m³, and its pounds are 1,260, 630, 3,200 and 480 m².
import test_tabs { css, open_tab }
import ../reading { cell, row }

with test_tabs

test "the table gives the sample morning's levels" {
  tab = open_tab("/")
  expect tab.texts(css(".levels thead th")).join(" | ")
    == "Passage | Needs | Orchard Pound | Smithy Pound | Long Pound | Kiln Pound | In at top, m³ | Out, m³"
  expect row(tab, 0) == "At dawn |  | 1.35 | 1.47 | 1.32 | 1.30 |  | "
  expect row(tab, 1)
    == "Kingfisher | 0.70 | 1.28 → 1.38 | 1.19 | 1.29 | 0.98 → 1.17 | 116.16 | 0.00"
  expect row(tab, 4) == "Wren | 0.65 | 1.40 | 1.27 | 1.35 | 1.42 | 0.00 | 153.41"
  expect row(tab, 7) == "By noon |  | 1.33 | 1.18 | 1.32 | 1.23 | 580.80 | 1,021.17"
}

test "a passage is marked at the pounds where it fails, and not where it has just enough" {
  tab = open_tab("/")
  expect cell(tab, 2, 1) == "0.85" and cell(tab, 2, 5) == "0.85 → 1.05"
  expect cell(tab, 3, 3) == "0.78 → 0.97 aground by 0.37"
  expect cell(tab, 3, 5) == "0.73 → 0.93 aground by 0.42"
  expect tab.count(css(".levels .aground")) == 2
}

test "with water run down, the deep boat has just the depth that it needs" {
  tab = open_tab("/")
  tab.click("With water run down")
  expect cell(tab, 3, 3) == "1.15 → 1.33 229.24 m³ run in"
  expect cell(tab, 3, 5) == "1.15 → 1.34 197.79 m³ run in"
  expect cell(tab, 3, 6) == "543.19"
  expect tab.count(css(".levels .aground")) == 0
}
