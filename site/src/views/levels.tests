// The figures here were worked out by hand from the sample. Its lockfuls, from the top, are 116.16,
// 77.44, 174.24, 95.22 and 153.41 m³, and its pounds are 1,260, 630, 3,200 and 480 m².
import test_tabs { css, open_tab }
import ../page_helpers { cell, open_with, row, sums, with_draft }
import ../rules/boats { Direction }
import ../rules/fixtures { dry_pound_plan }

with test_tabs

test "the table gives the sample morning's levels" {
  tab = open_tab("/")
  expect tab.texts(css(".levels thead th")).join(" | ")
    == "Passage | Needs | Orchard Pound | Smithy Pound | Long Pound | Kiln Pound | In at top, m³ | Out, m³"
  expect row(tab, 0) == "At dawn |  | 1.35 | 1.47 | 1.32 | 1.30 |  | "
  expect row(tab, 1)
    == "Kingfisher | 0.70 | 1.28 → 1.38 | 1.19 | 1.29 | 0.98 → 1.17 | 116.16 | 0.00"
  expect row(tab, 4) == "Wren | 0.65 | 1.40 | 1.27 | 1.35 | 1.42 | 0.00 | 153.41"
  expect row(tab, 7) == "By noon |  | 1.33 | 1.18 | 1.32 | 1.23 | 580.80 | 1,021.17"
}

test "a passage is marked at the pounds where it fails, and not where it has just enough" {
  tab = open_tab("/")
  expect cell(tab, 2, 1) == "0.85" and cell(tab, 2, 5) == "0.85 → 1.05"
  expect cell(tab, 3, 3) == "0.78 → 0.97 aground by 0.37"
  expect cell(tab, 3, 5) == "0.73 → 0.93 aground by 0.42"
  expect tab.count(css(".levels .aground")) == 2
}

test "with water run down, the deep boat has just the depth that it needs" {
  tab = open_tab("/")
  tab.click("With water run down")
  expect cell(tab, 3, 3) == "1.15 → 1.33 229.24 m³ run in"
  expect cell(tab, 3, 5) == "1.15 → 1.34 197.79 m³ run in"
  expect cell(tab, 3, 6) == "543.19"
  expect tab.count(css(".levels .aground")) == 0
}

test "a top-up is marked in its cell, and counted in at the top and in the account" {
  tab = with_draft("Old Collier", "1.14")
  expect cell(tab, 3, 5) == "1.24 → 1.43 240.99 m³ topped up" and cell(tab, 3, 6) == "643.09"
  expect tab.count(css(".levels .fed")) == 2 and tab.count(css(".levels .aground")) == 0
  expect tab.texts(css(".ledger dl > div")).has("Run down from the summit 526.93")
  expect tab.texts(css(".ledger .total dd")) == ["8,794.21", "8,794.21"]

  tab.click("As it stands")
  expect cell(tab, 3, 5) == "0.73 → 0.93 aground by 0.51"
}

test "a pound's least depth doesn't count while the boat waits in the lock above" {
  tab = with_draft("Perseverance", "1.20")
  expect List.filled_by(4, pound => cell(tab, 6, 2 + pound))
    == ["1.33", "1.30 74.82 m³ topped up", "1.32", "1.30 33.41 m³ topped up"]
}

test "a pound that's too shallow at its weir gets no water, and its warning's depth unfolds" {
  tab = with_draft("Old Collier", "1.26")
  expect cell(tab, 3, 4) == "1.28 → 1.34 aground by 0.08"
  tab.click(css(".advice .amount", text: "1.35 m"))
  expect sums(tab)[..2]
    == ["4,320.00 m³ ÷ 3,200.0 m² = 1.35 m", "3,200.0 m² × 1.35 m = 4,320.00 m³"]
}

test "a pound that the lock below drinks dry is topped up to just what the boat needs" {
  (direction, cells, spilled) = each(
    (Direction.up, "1.00 520.00 m³ topped up | 560.00 | 0.00", "0.00"),
    (Direction.down, "1.00 520.00 m³ topped up | 560.00 | 640.00", "40.00"),
  )
  tab = open_with(dry_pound_plan(direction))
  tab.click("With water run down")
  expect row(tab, 1) == "Ada | 1.00 | {cells}"
  expect tab.texts(css(".ledger dl > div")).has("Out over the last weir {spilled}")
}
