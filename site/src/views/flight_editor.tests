import random
import test_tabs { BrowserTab, css, open_blank_tab, open_tab, wait }
import ../page_helpers {
  allowance_field, cell, each_in, key_in, lock_field, open_with, pound_field, row, saved_plan,
  use_chromium, verdict,
}
import ../rules/fixtures { ada_alone, small_plan, wild_plan }
import ../rules/sample { sample_plan }

with test_tabs

const unchanged = "A | 0.70 | 1.10 | 1.25 | 100.00 | 300.00"

fn editing() -> BrowserTab {
  tab = open_with(small_plan([(:down, 0.6)]))
  tab.click("Edit the flight")
  tab
}

// Every field's text, and whether each lock is full at dawn.
fn entries(tab: BrowserTab) -> List<Text> {
  each_in(tab, ".flight-editor", "input").map(input => {
    if tab.attribute(css(input), "type") == "checkbox" {
      "{tab.is_checked(css(input))}"
    } else {
      tab.value(css(input))
    }
  })
}

// Each kind of change that the form takes, valid or not. With no text, the control is clicked.
const changes: List<(Text, Text?)> = [
  (lock_field(1, :lock_name), "Head"),
  (lock_field(1, :lock_name), " "),
  (lock_field(2, :length), ""),
  (lock_field(3, :width), "4.35"),
  (lock_field(3, :starts_full), none),
  (pound_field(1, :weir_height), "1.8"),
  (pound_field(2, :length), "2500"),
  (allowance_field, "0.2"),
  (allowance_field, "0.9"),
  ("Remove Deep", none),
  ("Add a pound and a lock", none),
]

// The first lock's, the first pound's and the allowance, which is each kind that the form has.
fn measurement_fields() -> List<Text> {
  [
    lock_field(1, :length),
    lock_field(1, :width),
    lock_field(1, :fall),
    pound_field(1, :length),
    pound_field(1, :width),
    pound_field(1, :weir_height),
    pound_field(1, :starts_below_weir),
    allowance_field,
  ]
}

// What belongs in those fields, with a point in each that isn't a length.
fn measurements(planned: Plan) -> List<Text> {
  (lock, pound) = (planned.flight.locks[0], planned.flight.pounds[0])
  [
    "{lock.length}",
    "{lock.width}",
    "{lock.fall}",
    pound.length.with_commas(),
    "{pound.width}",
    "{pound.weir_height}",
    "{pound.starts_below_weir}",
    "{planned.allowance}",
  ]
}

// Keys that end up as this text, with wrong ones that are rubbed out along the way.
fn with_slips(text: Str, edit dice: random.Rng) -> Text {
  slips: List<Text> = ["5<", ",<", ".<", "m<", ",7<<"]
  var keys = ""
  for key in text.chars {
    keys.add("{key}{slips.get(dice.below(2 * slips.size)) else ""}")
  }

  keys
}

// Typing a measurement.

test "each of a lock's and a pound's measurements reaches the table" {
  tab = editing()
  for (field, typed) in [
    (lock_field(1, :lock_name), "Head"),
    (lock_field(1, :length), "30"),
    (lock_field(1, :width), "2.0"),
    (lock_field(1, :fall), "1.5"),
    (pound_field(1, :pound_name), "Basin"),
    (pound_field(1, :length), "100"),
    (pound_field(1, :width), "9"),
    (pound_field(1, :weir_height), "1.8"),
    (pound_field(1, :starts_below_weir), "0.6"),
  ] {
    tab.type(field, typed)
  }

  tab.click(lock_field(2, :starts_full))
  tab.type(allowance_field, "0.25")
  tab.click("Save")

  // Basin gains 90 m³ over its 900 m², and Deep now stands full, so it takes nothing.
  expect cell(tab, 0, 2) == "1.20"
  expect row(tab, 1) == "A | 0.85 | 1.30 | 1.25 | 90.00 | 250.00"
  expect tab.texts(css(".lock-label b, .pound-label b"))
    == ["Head", "Deep", "Foot", "Basin", "Lower"]
}

test "a fall may have a comma for its point, even if it was corrected along the way" {
  tab = open_with(ada_alone(:down, 0.9))
  use_chromium(tab)
  tab.click("Edit the flight")
  key_in(tab, lock_field(1, :fall), each("0,5<6", "0,6"))
  tab.click("Save")
  expect saved_plan(tab).flight.locks[0].fall == 0.6
  expect verdict(tab) == [
    "Ada will ground",
    "It’s 0.14 m short in Short Pound.",
    "Run down 56.00 m³",
    "Just before Ada: 56.00 m³ to Short Pound (stop at 1.34 m).",
  ]
}

test "a comma is a depth's point, and in a length it only marks the thousands" {
  tab = open_tab("/")
  use_chromium(tab)
  tab.click("Edit the flight")
  key_in(tab, pound_field(4, :starts_below_weir), "0,2<1")
  tab.click("Save")
  expect verdict(tab, :total) == ["Run down 355.03 m³"]

  tab.click("Edit the flight")
  key_in(tab, pound_field(4, :length), "22,4<5")
  tab.click("Save")
  expect tab.texts(css("[aria-label='Pound 4'] .field-error")) == ["Enter a whole number."]
  expect saved_plan(tab).flight.pounds[3].length == 60

  key_in(tab, pound_field(4, :length), "1,500")
  tab.click("Save")
  expect saved_plan(tab).flight.pounds[3].length == 1500
}

test "a measurement may be typed in full-width or Arabic digits" {
  tab = open_tab("/")
  use_chromium(tab)
  tab.click("Edit the flight")
  tab.type(pound_field(1, :length), each("１５０", "١٥٠"))
  tab.click("Save")
  expect saved_plan(tab).flight.pounds[0].length == 150
}

test "every measurement is saved as it was typed, whatever its point, its slips or the language" {
  set_time_limit(120s)
  seed = u32(each(0..8))
  tab = open_blank_tab()
  tab.set_language(if seed % 4 == 3 { "de" } else { "en-GB" })
  tab.visit("/")
  use_chromium(tab)
  tab.click("Edit the flight")

  var dice = random.new(seed)
  meant = measurements(wild_plan(seed))
  for at, input in measurement_fields() {
    text = meant[at].replace(".", if (Int(seed) + at) % 3 == 0 { "." } else { "," })
    key_in(tab, input, with_slips(text, edit dice))
    expect tab.value(input) == text
  }

  // Adding a lock draws every field afresh.
  if seed % 2 == 0 { tab.click("Add a pound and a lock") }
  tab.press_in(allowance_field, "enter")
  expect measurements(saved_plan(tab)) == meant
}

test "the arrow keys step each measurement by its last place, as far as its limits" {
  (tab, at) = (editing(), each(0..8))
  input = measurement_fields()[at]
  (least, next, most) = [
    ("10", "11", "60"),
    ("2,0", "2.1", "8.0"),
    ("0,5", "0.51", "6.00"),
    ("20", "21", "2000"),
    ("4", "4.1", "30.0"),
    ("1", "1.01", "2.00"),
    ("0", "0.01", "1.00"),
    ("0,00", "0.01", "0.30"),
  ][at]
  tab.type(input, most)
  tab.press("up")
  expect tab.value(input) == most
  tab.type(input, least)
  for key in ["down", "up"] { tab.press(key) }
  tab.click("Save")
  expect measurements(saved_plan(tab))[at] == next
}

test "an arrow key steps from the nearest limit, and leaves alone what isn't a number" {
  (fall, length) = (lock_field(1, :fall), pound_field(4, :length))
  (field, typed, key, stepped) = each(
    (fall, "9", "up", "6.00"),
    (fall, "9", "down", "5.99"),
    (fall, "deep", "up", "deep"),
    (fall, "", "down", ""),
    (length, "1,500", "up", "1501"),
    (length, "22.5", "down", "21"),
  )
  tab = open_tab("/")
  tab.click("Edit the flight")
  tab.type(field, typed)
  tab.press(key)
  expect tab.value(field) == stepped
}

// Entries that can't be saved.

test "a blank or impossible entry can't be saved" {
  tab = editing()
  (field, typed) = each(
    (lock_field(1, :lock_name), " "),
    (lock_field(1, :length), ""),
    (lock_field(1, :length), "5"),
    (lock_field(1, :width), "2.25"),
    (lock_field(1, :fall), "0"),
  )
  tab.type(field, typed)
  tab.click("Save")
  expect tab.is_focused(field) and tab.count(css(".field-error")) == 1
  tab.click("Cancel")
  expect row(tab, 1) == unchanged and tab.is_disabled("Undo")
}

test "a measurement that's out of range is told its own limits" {
  (tab, at) = (open_tab("/"), each(0..8))
  tab.click("Edit the flight")
  tab.type(measurement_fields()[at], "9999")
  tab.click("Save")
  expect tab.texts(css(".field-error")) == [
    [
      "A chamber is 10 to 60 m long.",
      "A chamber is 2 to 8 m wide.",
      "A fall is from 0.5 to 6 m.",
      "A pound is 20 to 2,000 m long.",
      "A pound is 4 to 30 m wide.",
      "A weir is 1 to 2 m above the bed.",
      "A pound starts 0 to 1 m below its weir.",
      "The allowance is from 0 to 0.30 m.",
    ][at],
  ]
}

test "what's wrong with a fall is said once, under its row" {
  tab = open_tab("/")

  if each(false, true) { use_chromium(tab) }

  (fall, rule) = (lock_field(1, :fall), "A fall is from 0.5 to 6 m.")
  tab.click("Edit the flight")
  tab.type(fall, "9")
  for _ in 0..2 {
    tab.click("Save")
    wait(1s)
    expect tab.screen().split_text(rule).list().size == 2
    expect tab.texts(css("[aria-label='Lock 1'] .field-error")) == [rule] and tab.is_focused(fall)
    expect tab.count(css(".form-error, #notices *, .toast")) == 0
  }
}

test "a measurement that doesn't fit is marked before Save is pressed" {
  tab = editing()
  for input in measurement_fields() {
    good = tab.value(input).replace(".", ",")
    tab.type(input, "9999")
    expect tab.count(css(".unfit")) == 1 and tab.is_focused(css(".unfit"))
    tab.type(input, good)
    expect tab.count(css(".unfit")) == 0
  }
}

test "no entry that isn't a measurement is saved as one, and each is told why" {
  set_time_limit(120s)
  tab = open_tab("/")
  use_chromium(tab)
  tab.click("Edit the flight")

  // Each of these would pass for some measurement if a key were dropped or a digit rounded.
  at = each(0..8)
  (input, good) = (measurement_fields()[at], measurements(sample_plan)[at].replace(".", ","))
  for keys in ["{good},5<1", "{good}.1", "{good}x0", "{good},", "0,{good}", ",", "{good},01"] {
    key_in(tab, input, keys)
    tab.click("Save")
    expect tab.is_focused(input) and tab.count(css(".field-error")) == 1
    expect tab.stored(:local, "plan") is none
  }
}

test "adding a lock doesn't put an old width in place of one that can't be saved" {
  tab = editing()
  tab.type(lock_field(3, :width), "4.35")
  tab.click("Add a pound and a lock")
  expect tab.value(lock_field(3, :width)) == "4.35" and tab.is_focused(lock_field(3, :width))
}

test "an invalid entry stays until it's mended, whichever button is pressed" {
  tab = editing()
  (field, typed) = each(
    (lock_field(3, :lock_name), " "),
    (lock_field(3, :fall), "7"),
    (pound_field(2, :length), "2500"),
    (pound_field(2, :starts_below_weir), ""),
  )
  tab.type(field, typed)
  tab.click(
    each("Add a pound and a lock", "Remove Top", "Remove Deep", lock_field(1, :starts_full))
  )
  tab.click("Save")
  expect tab.is_visible("Save")
  expect tab.value(field) == typed
}

// Adding and removing locks.

test "a pound and a lock are added at the foot of the flight, with measurements to start from" {
  tab = open_tab("/")
  for button in ["Edit the flight", "Add a pound and a lock", "Save"] { tab.click(button) }
  expect tab.texts(css(".pound-label b")).last() == "Pound 5"
  expect tab.texts(css(".lock-label b")).last() == "Lock 6"
  expect tab.texts(css(".lock-label .amount")).last() == "96.80 m³"
  expect row(tab, 7) == "By noon |  | 1.33 | 1.18 | 1.32 | 1.23 | 1.39 | 580.80 | 1,117.97"
}

test "the top lock takes the pound below it away too" {
  tab = open_tab("/")
  for button in ["Edit the flight", "Remove Top Lock", "Save"] { tab.click(button) }
  expect tab.texts(css(".pound-label b")) == ["Smithy Pound", "Long Pound", "Kiln Pound"]
  expect verdict(tab, :headings)[0] == "2 boats will ground"
  expect verdict(tab, :groundings).has("Perseverance is 0.35 m short in Smithy Pound.")
  expect verdict(tab, :advice) == [
    "Run down 441.47 m³",
    "Just before Old Collier: 243.68 m³ to Smithy Pound (stop at 1.43 m) and 197.79 m³ to Kiln Pound (stop at 1.47 m).",
  ]
}

test "a flight can shrink to two locks and grow to eight" {
  tab = editing()
  tab.click("Remove Deep")
  expect tab.is_disabled("Remove Top")
  for _ in 0..6 { tab.click("Add a pound and a lock") }
  expect tab.is_disabled("Add a pound and a lock")
  tab.click("Save")
  expect tab.texts(css(".lock-label b"))[..3] == ["Top", "Foot", "Lock 3"]
  expect tab.texts(css(".pound-label b"))[..2] == ["Lower", "Pound 2"]
  expect tab.count(css(".lock-label")) == 8
}

test "a pound that's added after a removal isn't named like the last one" {
  tab = editing()
  for button in ["Add a pound and a lock", "Remove Deep", "Add a pound and a lock", "Save"] {
    tab.click(button)
  }

  expect tab.texts(css(".pound-label b")) == ["Lower", "Pound 3", "Pound 4"]
}

test "whatever the others are called, the editor never makes up a name that's taken" {
  tab = editing()
  (first, second) = each((3, 4), (4, 3), (2, 4), (5, 3))
  for at, number in [first, second] {
    tab.type(pound_field(at + 1, :pound_name), "Pound {number}")
    tab.type(lock_field(at + 1, :lock_name), "Lock {number + 1}")
  }

  for _ in 0..2 { tab.click("Add a pound and a lock") }
  tab.click("Save")
  expect Set.of(tab.texts(css(".lock-label b, .pound-label b"))).size == 9
}

// Leaving without saving.

test "a form that's abandoned changes nothing, and starts afresh next time" {
  tab = editing()
  tab.type(lock_field(1, :length), "30")
  ending = each("Discard", "Cancel")
  if ending == "Discard" { tab.press("escape") }
  tab.click(ending)
  expect row(tab, 1) == unchanged
  tab.click("Edit the flight")
  expect tab.value(lock_field(1, :length)) == "20"
}

test "Escape asks before it discards a changed fall, and no number of them agrees" {
  tab = open_tab("/")
  tab.click("Edit the flight")
  tab.press("escape")
  expect not tab.is_visible("Save")

  (fall, typed) = (lock_field(1, :fall), each("3.00", "9"))
  tab.click("Edit the flight")
  tab.type(fall, typed)
  for _ in 0..4 { tab.press("escape") }
  expect tab.is_visible("Save") and tab.value(fall) == typed

  tab.press("escape")
  expect tab.is_focused("Keep editing")
  tab.click("Discard")
  expect not tab.is_visible("Save")
  tab.click("Edit the flight")
  expect tab.value(fall).to_float() == 2.4
}

test "whatever has changed in the form, neither Escape nor a reload loses it unasked" {
  set_time_limit(120s)
  tab = editing()
  (control, typed) = changes[each(0..changes.size)]
  if typed is some(text) { tab.type(control, text) } else { tab.click(control) }
  left = entries(tab)

  for decline in ["escape", "enter", "click"] {
    tab.press("escape")
    expect tab.is_visible("Discard")
    if decline == "click" { tab.click("Keep editing") } else { tab.press(decline) }
    expect not tab.is_visible("Discard")
  }

  expect entries(tab) == left
  tab.reload()
  expect tab.browser_messages() == ["Leave site?"]
}

test "a change that's been put back is no change, even if it was invalid" {
  tab = editing()
  for typed in [each("3", "9"), "2"] { tab.type(lock_field(1, :fall), typed) }
  if each(true, false) { tab.press("escape") } else { tab.reload() }
  expect not tab.is_visible("Save") and tab.browser_messages().is_empty()
}

// Left to itself, Chromium closes a dialog at a second Escape, whatever the page says.
test "in a real browser, a held Escape discards nothing, and the question fits a phone" {
  tab = editing()
  tab.resize(390, 800)
  tab.type(lock_field(1, :fall), "9")
  tab.key_down("escape")
  for _ in 0..7 { tab.key_repeat("escape") }
  tab.key_up("escape")
  for _ in 0..6 { tab.press("escape") }
  if not tab.is_visible("Discard") { tab.press("escape") }

  question = tab.bounding_box(css("dialog.confirm"))
  expect question.x >= 0.0 and question.x + question.width <= 390.0
  tab.click("Keep editing")
  expect tab.value(lock_field(1, :fall)) == "9" and tab.is_focused(lock_field(1, :fall))
}

test "a reload doesn't throw away measurements without asking" {
  tab = editing()
  tab.type(lock_field(2, :fall), "5")
  tab.reload()
  expect tab.browser_messages() == ["Leave site?"]
}

test "a reload asks first for as long as the form has any change that's unsaved" {
  tab = editing()
  change = each("lock", "pound", "allowance", "Remove Top", "nothing")
  match change {
    "lock" => tab.click(lock_field(1, :starts_full))
    "pound" => tab.type(pound_field(2, :pound_name), "Basin")
    "allowance" => tab.type(allowance_field, "0.2")
    "nothing" => {}
    button => tab.click(button)
  }

  ending = each("", "Save", "Cancel")
  if ending != "" { tab.click(ending) }
  tab.reload()
  expect tab.browser_messages().has("Leave site?") == (change != "nothing" and ending == "")
}

// Another tab's changes.

test "a form that was left open doesn't put back a fall that another tab has corrected" {
  (tab, other) = (editing(), open_tab("/"))
  other.click("Edit the flight")
  other.type(lock_field(2, :fall), "5")
  other.click("Save")

  tab.type(allowance_field, "0.2")
  tab.press("enter")
  expect other.texts(css(".lock-label .amount"))[1] == "250.00 m³"

  tab.click("Replace it with this")
  expect other.texts(css(".lock-label .amount"))[1] == "200.00 m³" and cell(other, 1, 1) == "0.80"
}

test "a form that was left open is saved beside another tab's change to the boats" {
  (tab, other) = (editing(), open_tab("/"))
  other.type("Draft of A", "0.9")
  tab.type(allowance_field, "0.2")
  tab.click("Save")
  expect cell(other, 1, 1) == "1.10"
}
