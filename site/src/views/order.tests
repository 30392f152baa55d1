import random
import test_tabs { BoundingBox, BrowserTab, css, open_tab, wait }
import ../page_helpers {
  boat_control, boat_names, cell, open_sized, open_with, row, saved_plan, sums, verdict,
}
import ../rules/boats { Draft }
import ../rules/fixtures { likely_plan, small_plan }
import ../rules/sample { sample_plan }

with test_tabs

fn row_places(tab: BrowserTab) -> List<BoundingBox> { tab.bounding_boxes(css(".order li")) }

// Turns the boat in this place and types in its row, so that the verdict grows and shrinks.
fn expect_rows_keep_still(tab: BrowserTab, place: Int) {
  places = row_places(tab)
  for _ in 0..2 {
    tab.click(boat_control(place, :direction))
    expect row_places(tab) == places
  }

  (name, draft) = (boat_control(place, :boat_name), boat_control(place, :draft))
  for (field, typed) in [
    (draft, "0.2"),
    (draft, "1.6"),
    (draft, "16"),
    (name, "SPIRIT OF THE WATERWAYS"),
  ] {
    tab.type(field, typed)
    wait(1s)
    expect row_places(tab) == places
  }
}

fn warnings(tab: BrowserTab) -> List<Text> { tab.texts(css(".order [role=alert]")) }

fn is_marked(tab: BrowserTab, field: Str) -> Bool { tab.attribute(field, "aria-invalid") == "true" }

// The warning is all in the window, and leaves the field in sight.
fn expect_readable(tab: BrowserTab, field: Str, width: Int, height: Int) {
  box = tab.bounding_box(css(".order [role=alert]"))
  expect box.x >= 0.0 and box.x + box.width <= F64(width)
  expect box.y >= 0.0 and box.y + box.height <= F64(height)
  expect not box.overlaps(tab.bounding_box(field))
}

// Adding and removing boats.

test "a typed boat joins the end of the order, and the form is ready for the next" {
  tab = open_with(small_plan([(:up, 0.6)]))
  tab.type("Next boat", " Heron ")
  tab.type("Going", "up")
  tab.type("Draft", "0.8")
  tab.press("enter")
  expect row(tab, 2) == "Heron | 0.90 | 0.60 → 0.80 aground by 0.30 | 1.20 → 1.30 | 100.00 | 150.00"
  expect tab.is_focused("Next boat") and tab.value("Next boat") == "" and tab.value("Draft") == ""
}

test "a boat with no name or an impossible draft isn't added" {
  tab = open_with(small_plan([(:up, 0.6)]))
  (name, draft) =
    each((" ", "0.8"), ("Heron", ""), ("Heron", "80"), ("Heron", "deep"), ("Heron", "0.805"))
  tab.type("Next boat", name)
  tab.type("Draft", draft)
  tab.click("Add boat")
  expect boat_names(tab) == ["A"]
  expect tab.texts(css(".new-boat [role=alert]"))
    == [if name == " " { name_rule } else { draft_rule }]
}

test "a full morning takes no more boats" {
  tab = open_with(small_plan(List.filled(most_boats, (Direction.up, Draft(0.6)))))
  expect not tab.is_visible("Add boat")
  tab.click("Remove A")
  expect tab.is_visible("Add boat")
}

test "a removal can be undone and redone, and outlasts a reload" {
  tab = open_with(small_plan([(:up, 0.6), (:down, 0.6)]))
  expect tab.is_disabled("Undo")
  tab.click("Remove A")
  expect boat_names(tab) == ["B"]
  tab.press("control+z")
  expect boat_names(tab) == ["A", "B"]
  tab.click("Redo")
  tab.reload()
  expect boat_names(tab) == ["B"]
}

test "a change here or in another tab folds away working that's out of date" {
  (tab, other) = (open_tab("/"), open_tab("/"))
  tab.click(css(".levels .amount", text: "0.78"))
  tab.click("Remove Wren")
  expect sums(tab).is_empty()

  tab.click(css(".levels .amount", text: "0.78"))
  other.click("Remove Marigold")
  expect boat_names(tab) == ["Kingfisher", "Old Collier", "Tansy", "Perseverance"]
  expect sums(tab).is_empty() and tab.is_disabled("Undo")
}

// Typing in a boat's row.

test "a boat's name, direction and draft are changed in place" {
  tab = open_with(small_plan([(:up, 0.6)]))
  tab.type("Draft of A", "1.05")
  tab.click("A is going up")
  tab.type("Name of A", "Heron")
  tab.press("enter")
  expect row(tab, 1) == "Heron | 1.15 | 1.10 aground by 0.05 | 1.25 | 100.00 | 300.00"
}

test "an impossible draft or a blank name is turned down, with the reason" {
  tab = open_with(small_plan([(:up, 0.6)]))
  tab.type("Draft of A", "60")
  tab.focus("Next boat")
  expect tab.screen().contains("from 0.20 to 1.60")
  expect tab.value("Draft of A") == "0.60" and cell(tab, 1, 1) == "0.70"

  tab.type("Name of A", "")
  tab.focus("Next boat")
  expect boat_names(tab) == ["A"] and tab.value("Name of A") == "A"
  expect tab.screen().contains("Give the boat a name.")
}

test "the table follows a draft as it's typed, and the whole entry is one change" {
  tab = open_with(small_plan([(:up, 0.6)]))
  tab.type("Draft of A", "1")
  expect cell(tab, 1, 1) == "1.10" and tab.value("Draft of A") == "1"
  tab.type("Draft of A", "1.05")
  tab.press("enter")
  tab.click("Undo")
  expect cell(tab, 1, 1) == "0.70" and tab.is_disabled("Undo")
}

test "an entry that starts well and ends badly leaves the draft as it was" {
  tab = open_with(small_plan([(:up, 0.6)]))
  tab.type("Draft of A", "1")
  tab.type("Draft of A", "105")
  tab.press("enter")
  expect cell(tab, 1, 1) == "0.70" and tab.value("Draft of A") == "0.60"
}

test "a draft that the table has taken up outlasts a reload, though its field was never left" {
  tab = open_with(small_plan([(:up, 0.6)]))
  tab.type("Draft of A", "1.05")
  tab.reload()
  expect tab.value("Draft of A") == "1.05"
}

test "putting back a finger's drag keeps a draft whose field still had the focus" {
  tab = open_with(small_plan([(:up, 0.6), (:up, 0.6), (:down, 0.6)]))
  tab.type("Draft of A", "1.05")
  tab.finger_down("Move B", 8.0, 8.0)
  wait(1s)
  tab.finger_move("Move A", 8.0, 100.0)
  tab.finger_up()
  wait(1s)
  tab.tap("Put it back")
  expect boat_names(tab) == ["A", "B", "C"] and tab.value("Draft of A") == "1.05"
}

// A draft that can't be taken.

test "a draft that can't be taken is marked while it's in its field, with the one that's in use" {
  (width, height) = each((390, 844), (1280, 800))
  (tab, field) = (open_sized(width, height: height), "Draft of Old Collier")
  tab.set_frame_rate(4)
  tab.type(field, "0.60")
  tab.press("enter")
  for typed in ["1.70", "1.055", "1.05m", "105", ""] {
    tab.type(field, typed)
    wait(1s)
    expect warnings(tab) == ["{draft_rule} The figures are still for 0.60 m."]
    expect is_marked(tab, field)
      and tab.is_focused(field)
      and verdict(tab, :headings) == ["Every boat floats"]
    expect_readable(tab, field, width, height)

    tab.type(field, "1.05")
    expect warnings(tab).is_empty() and not is_marked(tab, field)
    expect verdict(tab, :headings)[0] == "Old Collier will ground"
  }
}

test "after any keys, a draft's field has the draft that's in use, or the page says which that is" {
  set_time_limit(120s)
  var dice = random.new(u32(each(0..6)))
  (tab, field) = (open_with(small_plan([(:up, 0.6), (:down, 0.7)])), "Draft of B")
  starts: List<Text> = ["", "0.8", "1", "1,2", "1.6"]
  keys: List<Text> = ["0", "1", "7", ".", ",", "m", "backspace", "backspace", "enter"]
  for step in 0..20 {
    if step % 4 == 0 {
      tab.type(field, starts[dice.below(starts.size)])
    } else {
      tab.press(keys[dice.below(keys.size)])
    }

    wait(1s)
    in_use = saved_plan(tab).boats[1].draft
    expect cell(tab, 2, 1) == "{in_use + 0.1}"
    if tab.value(field).replace(",", ".").to_float() == "{in_use}".to_float() {
      expect warnings(tab).is_empty() and not is_marked(tab, field)
    } else {
      expect warnings(tab) == ["{draft_rule} The figures are still for {in_use} m."]
      expect is_marked(tab, field) and not is_marked(tab, "Draft of A")
    }
  }
}

test "the warning of a draft can be read with its row at either edge of the window" {
  set_time_limit(120s)
  (width, height) = each((320, 400), (1280, 400))
  planned = small_plan(List.filled(12, (Direction.down, Draft(0.6))))
  tab = open_sized(width, planned: planned, height: height)
  (first, last) = (row_places(tab)[0], row_places(tab)[11])
  (field, distance) =
    each(("Draft of A", first.y - 1.0), ("Draft of L", last.y + last.height + 1.0 - F64(height)))
  tab.scroll_by(css(".masthead"), 0.0, distance)
  wait(1s)
  tab.type(field, "6")
  wait(1s)
  expect_readable(tab, field, width, height)
}

test "the warning goes when the old draft is put back, or another tab's takes its place" {
  (tab, field) = (open_with(small_plan([(:up, 0.6)])), "Draft of A")
  other = open_tab("/")
  tab.type(field, "1.70")
  wait(1s)
  expect is_marked(tab, field)

  ending = each("enter", "tab", "other tab")
  if ending == "other tab" { other.click("A is going up") } else { tab.press(ending) }
  wait(1s)
  expect warnings(tab).is_empty() and not is_marked(tab, field) and tab.value(field) == "0.60"
  expect tab.screen().contains(draft_rule) == (ending != "other tab")
}

test "a tap on the warning doesn't reach the boat that it covers" {
  tab = open_sized(390)
  spot = tab.bounding_box("Marigold is going up")
  tab.type("Draft of Old Collier", "1.70")
  wait(1s)
  expect tab.bounding_box(css(".order [role=alert]")).overlaps(spot)
  tab.finger_down(css("html"), spot.x + spot.width / 2.0, spot.y + spot.height / 2.0)
  tab.finger_up()
  expect saved_plan(tab) == sample_plan and tab.value("Draft of Old Collier") == "1.05"
}

// The rows keep still.

test "on a phone, a second tap on the same spot turns the same boat back" {
  tab = open_sized(390, height: 844)
  spot = tab.bounding_box("Wren is going down")
  for heading in ["2 boats will ground", "Old Collier will ground"] {
    tab.finger_down(css("html"), spot.x + spot.width / 2.0, spot.y + spot.height / 2.0)
    tab.finger_up()
    wait(1s)
    expect verdict(tab, :headings)[0] == heading
  }

  expect tab.is_visible("Wren is going down") and tab.is_visible("Old Collier is going up")
}

test "on a phone, the rows keep still while Old Collier is turned and its draft is typed" {
  tab = open_sized(390, height: 844)
  places = row_places(tab)
  tab.tap("Old Collier is going up")
  expect verdict(tab, :headings) == ["Every boat floats"] and row_places(tab) == places
  tab.tap("Old Collier is going down")
  expect row_places(tab) == places

  tab.type("Draft of Old Collier", "")
  for key in ["1", ".", "2", "6"] {
    expect row_places(tab) == places
    tab.press(key)
  }

  expect verdict(tab, :headings)[1] == "Run down 687.17 m³" and row_places(tab) == places
}

test "no change to a boat moves any row, whatever the screen, the plan or how far it's scrolled" {
  set_time_limit(120s)
  (width, height) = each((320, 568), (844, 390), (960, 1400), (1280, 800), (1920, 1080))
  planned = each(sample_plan, likely_plan(u32(width)).with_new_boat("Ada", :up, 1.2))
  tab = open_sized(width, planned: planned, height: height)
  tab.set_frame_rate(4)
  expect_rows_keep_still(tab, 1)

  // With a long verdict, the last row goes as near to the top of the window as it will.
  tab.type(boat_control(planned.boats.size, :draft), "1.3")
  tab.press("enter")
  last = row_places(tab)[planned.boats.size - 1]
  tab.scroll_by(css(".order li:first-child"), 0.0, last.y - 1.0)
  wait(1s)
  expect_rows_keep_still(tab, planned.boats.size)
}

test "nor does a notice or a prompt move the rows, when a change takes it away" {
  tab = open_sized(each(320, 1280))
  if each(true, false) {
    tab.store(:local, "plan", "unreadable")
    tab.reload()
  } else {
    tab.click("Swap Wren")
  }

  expect_rows_keep_still(tab, 3)
}
