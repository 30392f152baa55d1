import test_tabs { css }
import ../page_helpers { open_with }
import ../rules/fixtures { small_plan }

test "both sides of the account are shown, and agree" with test_tabs {
  tab = open_with(small_plan([(:up, 0.6), (:up, 0.8)]))
  tab.click("With water run down")
  expect tab.texts(css(".ledger dl > div")) == [
    "In the flight at dawn 2,000.00",
    "In by the top lock 200.00",
    "Run down from the summit 150.00",
    "To account for 2,350.00",
    // Upper has 550 m³, Lower has 1,300, and every lock is full.
    "Still in the flight at noon 2,200.00",
    "Out by the bottom lock 50.00",
    "Out over the last weir 100.00",
    "Accounted for 2,350.00",
    "Upper 0.00",
    "Lower 100.00",
  ]
}
