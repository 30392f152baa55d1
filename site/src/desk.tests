// Nothing that the keeper has entered is lost.
import json
import test_tabs { css, open_tab, wait }
import ./page_helpers { allowance_field, boat_control, boat_names, each_in, open_with, row }
import ./rules/fixtures { ada_alone, small_plan }

with test_tabs

test "whatever is typed of a boat, the plan that's shown is the plan that's kept" {
  tab = open_with(small_plan([(:up, 0.6), (:up, 0.6)]))
  other = open_tab("/")
  (field, typed) =
    each(("Draft of A", "1.05"), ("Draft of A", "105"), ("Name of A", "Heron"), ("Name of A", " "))
  tab.type(field, typed)
  seen = row(tab, 1)
  match each("reload", "enter", "other tab", "close") {
    "reload" => tab.reload()
    "enter" => tab.press("enter")
    "other tab" => other.click("Remove B")
    else => {
      tab.close()
      expect row(open_tab("/"), 1) == seen
      return
    }
  }

  expect row(tab, 1) == seen and row(other, 1) == seen
}

test "a field that's being typed in gives way to another tab's entry, as the table does" {
  tab = open_with(small_plan([(:up, 0.6)]))
  other = open_tab("/")
  tab.type("Draft of A", "1.05")
  other.type("Draft of A", "0.8")
  other.press("enter")
  expect tab.value("Draft of A") == "0.80"
  tab.focus("Next boat")
  expect row(tab, 1).starts_with("A | 0.90") and row(other, 1) == row(tab, 1)
}

test "a tab that slept through another's save doesn't wipe out its boat" {
  tab = open_with(small_plan([(:up, 0.6)]))
  tab.hide()
  tab.store(:local, "plan", json.encode(small_plan([(:up, 0.6), (:down, 0.7)])), is_heard: false)
  tab.show()
  tab.click("A is going up")
  tab.reload()
  expect boat_names(tab) == ["A", "B"] and tab.is_visible("A is going down")
}

test "no control saves over a plan that its tab hasn't shown" {
  tab = open_with(small_plan([(:up, 0.6), (:up, 0.7), (:down, 0.6), (:up, 0.6), (:up, 0.6)]))
  for button in ["Remove E", "Remove D", "Undo"] { tab.click(button) }
  tab.type("Next boat", "Heron")
  tab.type("Draft", "0.8")

  theirs = json.encode(Plan { ..small_plan([(:down, 0.9)]), allowance: 0.2 })
  tab.store(:local, "plan", theirs, is_heard: false)
  match each(
    "typing",
    "swapping",
    "measuring",
    "Add boat",
    "A is going up",
    "Remove B",
    "Try the best swap",
    "restoring",
    "Undo",
    "Redo",
  ) {
    "typing" => tab.type("Draft of B", "1")
    "swapping" => for boat in ["A", "B"] { tab.click("Swap {boat}") }
    "restoring" => for button in ["Back to the sample", "Replace them"] { tab.click(button) }
    "measuring" => {
      tab.click("Edit the flight")
      tab.type(allowance_field, "0.3")
      tab.click("Save")
      expect tab.value(allowance_field).to_float() == 0.3
      tab.click("Cancel")
    }
    button => tab.click(button)
  }

  wait(1s)
  expect tab.stored(:local, "plan") == theirs and boat_names(tab) == ["A"]
  expect tab.screen().contains("Another tab has changed the plan")
  expect tab.is_disabled("Undo") and tab.is_disabled("Redo")
  expect tab.value(css("#new-name")) == "Heron"
}

test "with nowhere to save, the page still keeps each change for as long as it's open" {
  tab = open_with(small_plan([(:up, 0.6), (:up, 0.7), (:down, 0.6)]))
  tab.set_storage_full(true)
  tab.click("Remove A")
  tab.hide()
  tab.show()
  tab.click("Remove C")
  expect boat_names(tab) == ["B"]
}

test "a reload asks first if, and only if, what's typed of a boat isn't saved" {
  tab = open_with(small_plan([(:up, 0.6)]))
  (control, typed) =
    each(("Next boat", "Heron"), ("Draft", "0.8"), ("Name of A", "Heron"), ("Draft of A", "0.8"))
  before = tab.stored(:local, "plan")
  tab.type(control, typed)
  tab.reload()
  expect tab.browser_messages().has("Leave site?") == (tab.stored(:local, "plan") == before)
}

test "no stray press of a button, with Enter or Escape after it, loses the keeper's flight" {
  set_time_limit(120s)
  own = small_plan([(:up, 0.6), (:down, 0.7)])
  tab = open_with(own)
  buttons = each_in(tab, ".page", "button:enabled:not(.amount)")
  expect buttons.size > 10
  key = each("enter", "escape")
  for button in buttons {
    tab.store(:local, "plan", json.encode(own))
    tab.reload()
    tab.click(css(button))
    tab.press(key)
    kept = json.decode<Plan>(tab.stored(:local, "plan") else "")
    expect (kept.flight, kept.allowance) == (own.flight, own.allowance)
  }
}

test "Undo takes back the last 200 changes, and no more" {
  set_time_limit(120s)
  tab = open_with(ada_alone(:down, 0.9))
  for _ in 0..201 { tab.click(boat_control(1, :direction)) }
  for _ in 0..200 {
    expect tab.is_enabled("Undo")
    tab.click("Undo")
  }

  expect tab.is_disabled("Undo") and tab.is_visible("Ada is going up")
}
