import random
import test_tabs { BrowserTab, css, open_tab, wait }
import ../page_helpers {
  boat_names, cell, open_sized, open_with, row, row_places, saved_plan, verdict,
}
import ../rules/boats { Direction }
import ../rules/fixtures { small_plan }
import ../rules/sample { sample_plan }

with test_tabs

fn warnings(tab: BrowserTab) -> List<Text> { tab.texts(css(".order [role=alert]")) }

fn is_invalid(tab: BrowserTab, field: Str) -> Bool {
  tab.attribute(field, "aria-invalid") == "true"
}

// The warning is all in the window, and leaves the field in sight.
fn expect_readable(tab: BrowserTab, field: Str, width: Int, height: Int) {
  box = tab.bounding_box(css(".order [role=alert]"))
  expect box.x >= 0.0 and box.x + box.width <= F64(width)
  expect box.y >= 0.0 and box.y + box.height <= F64(height)
  expect not box.overlaps(tab.bounding_box(field))
}

// Typing in a boat's row.

test "a boat's name, direction and draft are changed in place" {
  tab = open_with(small_plan([(:up, 0.6)]))
  tab.type("Draft of A", "1.05")
  tab.click("A is going up")
  tab.type("Name of A", "Heron")
  tab.press("enter")
  expect row(tab, 1) == "Heron | 1.15 | 1.10 aground by 0.05 | 1.25 | 100.00 | 300.00"
}

test "an impossible draft or a blank name is turned down, with the reason" {
  tab = open_with(small_plan([(:up, 0.6)]))
  tab.type("Draft of A", "60")
  tab.focus("Next boat")
  expect tab.screen().contains("from 0.20 to 1.60")
  expect tab.value("Draft of A") == "0.60" and cell(tab, 1, 1) == "0.70"

  tab.type("Name of A", "")
  tab.focus("Next boat")
  expect boat_names(tab) == ["A"] and tab.value("Name of A") == "A"
  expect tab.screen().contains("Give the boat a name.")
}

test "the table follows a draft as it's typed, and the whole entry is one change" {
  tab = open_with(small_plan([(:up, 0.6)]))
  tab.type("Draft of A", "1")
  expect cell(tab, 1, 1) == "1.10" and tab.value("Draft of A") == "1"
  tab.type("Draft of A", "1.05")
  tab.press("enter")
  tab.click("Undo")
  expect cell(tab, 1, 1) == "0.70" and tab.is_disabled("Undo")
}

test "an entry that starts well and ends badly leaves the draft as it was" {
  tab = open_with(small_plan([(:up, 0.6)]))
  tab.type("Draft of A", "1")
  tab.type("Draft of A", "105")
  tab.press("enter")
  expect cell(tab, 1, 1) == "0.70" and tab.value("Draft of A") == "0.60"
}

test "a draft that the table has taken up outlasts a reload, though its field was never left" {
  tab = open_with(small_plan([(:up, 0.6)]))
  tab.type("Draft of A", "1.05")
  tab.reload()
  expect tab.value("Draft of A") == "1.05"
}

test "putting back a finger's drag keeps a draft whose field still had the focus" {
  tab = open_with(small_plan([(:up, 0.6), (:up, 0.6), (:down, 0.6)]))
  tab.type("Draft of A", "1.05")
  tab.finger_down("Move B", 8.0, 8.0)
  wait(1s)
  tab.finger_move("Move A", 8.0, 100.0)
  tab.finger_up()
  wait(1s)
  tab.tap("Put it back")
  expect boat_names(tab) == ["A", "B", "C"] and tab.value("Draft of A") == "1.05"
}

// A draft that can't be taken.

test "a draft that can't be taken is marked while it's in its field, with the one that's in use" {
  (width, height) = each((390, 844), (1280, 800))
  (tab, field) = (open_sized(width, height: height), "Draft of Old Collier")
  tab.set_frame_rate(4)
  tab.type(field, "0.60")
  tab.press("enter")
  for typed in ["1.70", "1.055", "1.05m", "105", ""] {
    tab.type(field, typed)
    wait(1s)
    expect warnings(tab) == ["{draft_rule} The figures are still for 0.60 m."]
    expect is_invalid(tab, field)
      and tab.is_focused(field)
      and verdict(tab, :headings) == ["Every boat floats"]
    expect_readable(tab, field, width, height)

    tab.type(field, "1.05")
    expect warnings(tab).is_empty() and not is_invalid(tab, field)
    expect verdict(tab, :headings)[0] == "Old Collier will ground"
  }
}

test "after any keys, a draft's field has the draft that's in use, or the page says which that is" {
  set_time_limit(120s)
  var dice = random.new(u32(each(0..6)))
  (tab, field) = (open_with(small_plan([(:up, 0.6), (:down, 0.7)])), "Draft of B")
  starts: List<Text> = ["", "0.8", "1", "1,2", "1.6"]
  keys: List<Text> = ["0", "1", "7", ".", ",", "m", "backspace", "backspace", "enter"]
  for step in 0..20 {
    if step % 4 == 0 {
      tab.type(field, starts[dice.below(starts.size)])
    } else {
      tab.press(keys[dice.below(keys.size)])
    }

    wait(1s)
    in_use = saved_plan(tab).boats[1].draft
    expect cell(tab, 2, 1) == "{in_use + 0.1}"
    if tab.value(field).replace(",", ".").to_float() == "{in_use}".to_float() {
      expect warnings(tab).is_empty() and not is_invalid(tab, field)
    } else {
      expect warnings(tab) == ["{draft_rule} The figures are still for {in_use} m."]
      expect is_invalid(tab, field) and not is_invalid(tab, "Draft of A")
    }
  }
}

test "the warning of a draft can be read with its row at either edge of the window" {
  set_time_limit(120s)
  (width, height) = each((320, 400), (1280, 400))
  planned = small_plan(List.filled(12, (Direction.down, Draft(0.6))))
  tab = open_sized(width, planned: planned, height: height)
  (first, last) = (row_places(tab)[0], row_places(tab)[11])
  (field, distance) =
    each(("Draft of A", first.y - 1.0), ("Draft of L", last.y + last.height + 1.0 - F64(height)))
  tab.scroll_by(css(".masthead"), 0.0, distance)
  wait(1s)
  tab.type(field, "6")
  wait(1s)
  expect_readable(tab, field, width, height)
}

test "the warning goes when the old draft is put back, or another tab's takes its place" {
  (tab, field) = (open_with(small_plan([(:up, 0.6)])), "Draft of A")
  other = open_tab("/")
  tab.type(field, "1.70")
  wait(1s)
  expect is_invalid(tab, field)

  ending = each("enter", "tab", "other tab")
  if ending == "other tab" { other.click("A is going up") } else { tab.press(ending) }
  wait(1s)
  expect warnings(tab).is_empty() and not is_invalid(tab, field) and tab.value(field) == "0.60"
  expect tab.screen().contains(draft_rule) == (ending != "other tab")
}

test "a tap on the warning doesn't reach the boat that it covers" {
  tab = open_sized(390)
  spot = tab.bounding_box("Marigold is going up")
  tab.type("Draft of Old Collier", "1.70")
  wait(1s)
  expect tab.bounding_box(css(".order [role=alert]")).overlaps(spot)
  tab.finger_down(css("html"), spot.x + spot.width / 2.0, spot.y + spot.height / 2.0)
  tab.finger_up()
  expect saved_plan(tab) == sample_plan and tab.value("Draft of Old Collier") == "1.05"
}
