import test_tabs { BrowserTab, css, open_tab }
import ./page_helpers {
  allowance_field, boat_control, lock_field, saved_plan, use_chromium, verdict,
}

with test_tabs

// What's in each of these fields.
fn values(tab: BrowserTab, fields: [Text]) -> List<Text> { fields.map(field => tab.value(field)) }

test "Ctrl+Z in a draft takes back the whole entry, and in Next boat leaves it alone" {
  (tab, field) = (open_tab("/"), "Draft of Old Collier")
  use_chromium(tab)
  tab.type(field, "1.26")
  tab.press("enter")
  tab.press("ctrl+z")
  expect tab.value(field) == "1.05" and verdict(tab, :total) == ["Run down 427.03 m³"]
  tab.press("ctrl+shift+z")
  expect tab.value(field) == "1.26"

  tab.click("Next boat")
  tab.press("ctrl+z")
  expect tab.value(field) == "1.26"
  tab.reload()
  expect tab.value(field) == "1.26"
}

test "in a listed boat's field, the keys do just what Undo and Redo do, however the entry stands" {
  set_time_limit(120s)
  (by_keys, by_buttons) = (open_tab("/"), open_tab("/", browser: "another"))
  use_chromium(by_keys)
  fields: List<Text> = [
    boat_control(1, :boat_name), boat_control(1, :draft), boat_control(2, :draft),
  ]
  (at, typed, ending) = each(
    (0, "Heron", "enter"),
    (0, "Heron", "end"),
    (0, " ", "end"),
    (1, "1.26", "end"),
    (1, "1.70", "end"),
    (1, "1.26", "tab"),
  )
  for tab in [by_keys, by_buttons] {
    tab.type(fields[2], "0.95")
    tab.click("Wren is going down")
    tab.type(fields[at], typed)
    tab.press(ending)
  }

  for button in ["Undo", "Undo", "Redo", "Undo", "Undo", "Undo", "Redo"] {
    by_keys.press_in(fields[at], if button == "Undo" { "ctrl+z" } else { "ctrl+shift+z" })
    if by_buttons.is_enabled(button) { by_buttons.click(button) }
    expect saved_plan(by_keys) == saved_plan(by_buttons)
    expect values(by_keys, fields) == values(by_buttons, fields)
    expect by_keys.texts(css(".toast")) == by_buttons.texts(css(".toast"))
  }
}

// The browser sends no change for text that's what it last saw entered, whatever came between.
test "Enter ends an entry that was made after undoing and redoing in the same field" {
  (tab, field) = (open_tab("/"), "Draft of Old Collier")
  use_chromium(tab)
  tab.type(field, "1.26")
  for key in ["ctrl+z", "ctrl+shift+z"] { tab.press(key) }
  for typed in ["1.05", "1.70"] {
    tab.type(field, typed)
    tab.press("enter")
  }

  expect saved_plan(tab).boats[2].draft == 1.05
}

test "the browser's own undo and redo change no field but the one with the focus, and never the plan" {
  set_time_limit(120s)
  tab = open_tab("/")
  use_chromium(tab)
  (draft, fall) = (boat_control(1, :draft), lock_field(1, :fall))
  (name, new_draft) = (css("#new-name"), css("#new-draft"))
  (allowance, tick) = (Text(allowance_field), lock_field(1, :starts_full))
  (typed_in, focused) = each(
    (draft, new_draft),
    (name, new_draft),
    (new_draft, name),
    (draft, fall),
    (draft, tick),
    (name, allowance),
    (fall, allowance),
    (fall, "Save"),
  )

  var fields: List<Text> = [draft, name, new_draft]
  tab.type(draft, "0.95")
  if typed_in != fall { tab.type(typed_in, "1.26") }
  if not fields.has(focused) {
    tab.click("Edit the flight")
    fields.extend([fall, allowance])
  }

  if typed_in == fall { tab.type(fall, "1.26") }
  tab.focus(focused)
  (kept, before) = (saved_plan(tab), values(tab, fields))
  for key in ["ctrl+z", "ctrl+z", "ctrl+shift+z", "ctrl+y"] {
    tab.press(key)
    expect saved_plan(tab) == kept and values(tab, fields) == before and tab.is_focused(focused)
  }
}

test "Ctrl+Z still takes back typing in Next boat, and stops there" {
  tab = open_tab("/")
  use_chromium(tab)
  tab.type("Draft of Old Collier", "1.26")
  tab.type("Next boat", "Ada")
  for _ in 0..6 { tab.press("ctrl+z") }
  expect tab.value("Next boat") == "" and saved_plan(tab).boats[2].draft == 1.26
  for _ in 0..6 { tab.press("ctrl+shift+z") }
  expect tab.value("Next boat") == "Ada" and saved_plan(tab).boats[2].draft == 1.26
}
