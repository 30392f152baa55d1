// Nothing that the keeper has entered is lost.
import json
import test_tabs { css, open_tab }
import ./reading { boat_names, open_with, row }
import ./rules/fixtures { small_plan }

with test_tabs

test "whatever is typed of a boat, the plan that's shown is the plan that's kept" {
  tab = open_with(small_plan([(:up, 0.6), (:up, 0.6)]))
  other = open_tab("/")
  (field, typed) =
    each(("Draft of A", "1.05"), ("Draft of A", "105"), ("Name of A", "Heron"), ("Name of A", " "))
  tab.type(field, typed)
  seen = row(tab, 1)
  match each("reload", "enter", "other tab", "close") {
    "reload" => tab.reload()
    "enter" => tab.press("enter")
    "other tab" => other.click("Remove B")
    else => {
      tab.close()
      expect row(open_tab("/"), 1) == seen
      return
    }
  }

  expect row(tab, 1) == seen and row(other, 1) == seen
}

test "a field that's being typed in gives way to another tab's entry, as the table does" {
  tab = open_with(small_plan([(:up, 0.6)]))
  other = open_tab("/")
  tab.type("Draft of A", "1.05")
  other.type("Draft of A", "0.8")
  other.press("enter")
  expect tab.value("Draft of A") == "0.80"
  tab.focus("Next boat")
  expect row(tab, 1).starts_with("A | 0.90") and row(other, 1) == row(tab, 1)
}

test "a tab that slept through another's save doesn't wipe out its boat" {
  tab = open_with(small_plan([(:up, 0.6)]))
  tab.hide()
  tab.store(:local, "plan", json.encode(small_plan([(:up, 0.6), (:down, 0.7)])), is_heard: false)
  tab.show()
  tab.click("A is going up")
  tab.reload()
  expect boat_names(tab) == ["A", "B"] and tab.is_visible("A is going down")
}
