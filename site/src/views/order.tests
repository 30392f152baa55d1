import test_tabs { BrowserTab, css, open_tab, wait }
import ../page_helpers {
  boat_control, boat_names, open_sized, open_with, row, row_places, sums, verdict,
}
import ../rules/boats { Draft }
import ../rules/fixtures { likely_plan, small_plan }
import ../rules/sample { sample_plan }

with test_tabs

// Turns the boat in this place and types in its row, so that the verdict grows and shrinks.
fn expect_rows_keep_still(tab: BrowserTab, place: Int) {
  places = row_places(tab)
  for _ in 0..2 {
    tab.click(boat_control(place, :direction))
    expect row_places(tab) == places
  }

  (name, draft) = (boat_control(place, :boat_name), boat_control(place, :draft))
  for (field, typed) in [
    (draft, "0.2"),
    (draft, "1.6"),
    (draft, "16"),
    (name, "SPIRIT OF THE WATERWAYS"),
  ] {
    tab.type(field, typed)
    wait(1s)
    expect row_places(tab) == places
  }
}

// Adding and removing boats.

test "a typed boat joins the end of the order, and the form is ready for the next" {
  tab = open_with(small_plan([(:up, 0.6)]))
  tab.type("Next boat", " Heron ")
  tab.type("Going", "up")
  tab.type("Draft", "0.8")
  tab.press("enter")
  expect row(tab, 2) == "Heron | 0.90 | 0.60 → 0.80 aground by 0.30 | 1.20 → 1.30 | 100.00 | 150.00"
  expect tab.is_focused("Next boat") and tab.value("Next boat") == "" and tab.value("Draft") == ""
}

test "a boat with no name or an impossible draft isn't added" {
  tab = open_with(small_plan([(:up, 0.6)]))
  (name, draft) =
    each((" ", "0.8"), ("Heron", ""), ("Heron", "80"), ("Heron", "deep"), ("Heron", "0.805"))
  tab.type("Next boat", name)
  tab.type("Draft", draft)
  tab.click("Add boat")
  expect boat_names(tab) == ["A"]
  expect tab.texts(css(".new-boat [role=alert]"))
    == [if name == " " { name_rule } else { draft_rule }]
}

test "a full morning takes no more boats" {
  tab = open_with(small_plan(List.filled(most_boats, (Direction.up, Draft(0.6)))))
  expect not tab.is_visible("Add boat")
  tab.click("Remove A")
  expect tab.is_visible("Add boat")
}

test "a removal can be undone and redone, and outlasts a reload" {
  tab = open_with(small_plan([(:up, 0.6), (:down, 0.6)]))
  expect tab.is_disabled("Undo")
  tab.click("Remove A")
  expect boat_names(tab) == ["B"]
  tab.press("control+z")
  expect boat_names(tab) == ["A", "B"]
  tab.click("Redo")
  tab.reload()
  expect boat_names(tab) == ["B"]
}

test "a change here or in another tab folds away working that's out of date" {
  (tab, other) = (open_tab("/"), open_tab("/"))
  tab.click(css(".levels .amount", text: "0.78"))
  tab.click("Remove Wren")
  expect sums(tab).is_empty()

  tab.click(css(".levels .amount", text: "0.78"))
  other.click("Remove Marigold")
  expect boat_names(tab) == ["Kingfisher", "Old Collier", "Tansy", "Perseverance"]
  expect sums(tab).is_empty() and tab.is_disabled("Undo")
}

// The rows keep still.

test "on a phone, a second tap on the same spot turns the same boat back" {
  tab = open_sized(390, height: 844)
  spot = tab.bounding_box("Wren is going down")
  for heading in ["2 boats will ground", "Old Collier will ground"] {
    tab.finger_down(css("html"), spot.x + spot.width / 2.0, spot.y + spot.height / 2.0)
    tab.finger_up()
    wait(1s)
    expect verdict(tab, :headings)[0] == heading
  }

  expect tab.is_visible("Wren is going down") and tab.is_visible("Old Collier is going up")
}

test "on a phone, the rows keep still while Old Collier is turned and its draft is typed" {
  tab = open_sized(390, height: 844)
  places = row_places(tab)
  tab.tap("Old Collier is going up")
  expect verdict(tab, :headings) == ["Every boat floats"] and row_places(tab) == places
  tab.tap("Old Collier is going down")
  expect row_places(tab) == places

  tab.type("Draft of Old Collier", "")
  for key in ["1", ".", "2", "6"] {
    expect row_places(tab) == places
    tab.press(key)
  }

  expect verdict(tab, :headings)[1] == "Run down 687.17 m³" and row_places(tab) == places
}

test "no change to a boat moves any row, whatever the screen, the plan or how far it's scrolled" {
  set_time_limit(120s)
  (width, height) = each((320, 568), (844, 390), (960, 1400), (1280, 800), (1920, 1080))
  planned = each(sample_plan, likely_plan(u32(width)).with_new_boat("Ada", :up, 1.2))
  tab = open_sized(width, planned: planned, height: height)
  tab.set_frame_rate(4)
  expect_rows_keep_still(tab, 1)

  // With a long verdict, the last row goes as near to the top of the window as it will.
  tab.type(boat_control(planned.boats.size, :draft), "1.3")
  tab.press("enter")
  last = row_places(tab)[planned.boats.size - 1]
  tab.scroll_by(css(".order li:first-child"), 0.0, last.y - 1.0)
  wait(1s)
  expect_rows_keep_still(tab, planned.boats.size)
}

test "nor does a notice or a prompt move the rows, when a change takes it away" {
  tab = open_sized(each(320, 1280))
  if each(true, false) {
    tab.store(:local, "plan", "unreadable")
    tab.reload()
  } else {
    tab.click("Swap Wren")
  }

  expect_rows_keep_still(tab, 3)
}
