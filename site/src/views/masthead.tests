import test_tabs { BrowserTab, css, open_tab }
import ../page_helpers { boat_names, lock_field, open_with, row }
import ../rules/fixtures { small_plan }

with test_tabs

fn saved_fall(tab: BrowserTab) -> F64? {
  tab.click("Edit the flight")
  fall = tab.value(lock_field(1, :fall)).to_float()
  tab.click("Cancel")
  fall
}

test "going back to the sample asks first, and only agreeing replaces the plan" {
  tab = open_tab("/")
  tab.click("Edit the flight")
  tab.type(lock_field(1, :fall), "3.00")
  tab.click("Save")

  tab.click("Back to the sample")
  expect tab.has_text(css("dialog"), "Your flight and boats will be replaced")
  expect tab.is_focused("Keep my plan")
  tab.click("Keep my plan")
  tab.click("Back to the sample")
  tab.press("escape")
  expect not tab.is_visible("Keep my plan") and tab.is_focused("Back to the sample")
  tab.reload()
  expect saved_fall(tab) == 3.0

  tab.click("Back to the sample")
  tab.click("Replace them")
  expect saved_fall(tab) == 2.4
  tab.click("Undo")
  expect saved_fall(tab) == 3.0
}

test "going back to the sample can be undone" {
  tab = open_with(small_plan([(:down, 0.6)]))
  tab.click("Back to the sample")
  tab.click("Replace them")
  expect boat_names(tab).size == 6
  tab.click("Undo")
  expect row(tab, 1) == "A | 0.70 | 1.10 | 1.25 | 100.00 | 300.00"
}

test "declining leaves the comparison, the working and a half-made swap as they were" {
  tab = open_with(small_plan([(:up, 0.6), (:up, 0.7), (:down, 0.6)]))
  for button in ["Swap B", "Swap C", "Swap A"] { tab.click(button) }
  tab.click(css(".was .amount", text: "0.60"))
  before = tab.screen()
  tab.click("Back to the sample")
  if each(true, false) { tab.press("escape") } else { tab.click("Keep my plan") }
  expect tab.screen() == before
}
