// Helpers that open the page, find its controls and read it back.
import json
import test_tabs { BoundingBox, BrowserTab, css, open_blank_tab, open_tab, wait }
import ./rules/plan { Plan }
import ./rules/sample { sample_plan }

pub fn open_with(planned: Plan) -> BrowserTab {
  tab = open_tab("/")
  tab.store(:local, "plan", json.encode(planned))
  tab.reload()
  tab
}

// The window is this many pixels wide, and the side view has got to its boat.
pub fn open_sized(width: Int, planned: Plan = sample_plan, height: Int = 800) -> BrowserTab {
  tab = open_blank_tab()
  tab.resize(width, height)
  tab.set_reduced_motion(true)
  tab.visit("/")
  tab.store(:local, "plan", json.encode(planned))
  tab.reload()
  wait(1s)
  tab
}

// The sample with one boat's draft changed, showing the morning with water run down.
pub fn with_draft(boat: Str, draft: Str) -> BrowserTab {
  tab = open_tab("/")
  tab.type("Draft of {boat}", draft)
  tab.click("With water run down")
  tab
}

// Asking for the layout moves a test to Chromium, whose fields have ways of their own.
pub fn use_chromium(tab: BrowserTab) { _ = tab.overflows_horizontally(css("html")) }

// The editor's fields for a lock and for a pound, in the order that they stand.
pub type LockField = lock_name | length | width | fall | starts_full
pub type PoundField = pound_name | length | width | weir_height | starts_below_weir

// Locks and pounds are counted from 1, at the top.
pub fn lock_field(number: Int, field: LockField) -> Text { field_in("Lock {number}", Int(field)) }

pub fn pound_field(number: Int, field: PoundField) -> Text {
  field_in("Pound {number}", Int(field))
}

fn field_in(part: Str, at: Int) -> Text {
  css("[aria-label='{part}'] label:nth-child({at + 1}) input")
}

pub const allowance_field = "Allowance under the keel"

pub table BoatControl | selector: Str {
  boat_name           | "[maxlength]"
  direction           | ".way"
  draft               | "[inputmode]"
  swap                | ".swap"
}

// This finds a boat's row by its place in the order, counted from 1, since names can repeat.
pub fn boat_control(place: Int, control: BoatControl) -> Text {
  css(".order li:nth-child({place}) {control.selector}")
}

pub fn row_places(tab: BrowserTab) -> List<BoundingBox> { tab.bounding_boxes(css(".order li")) }

// A selector for each thing of some kind inside an element.
pub fn each_in(tab: BrowserTab, element: Str, kind: Str) -> List<Text> {
  if tab.count(css("{element}:is({kind})")) > 0 { return [element] }

  wanted = tab.count(css("{element} {kind}"))
  var found = List<Text>(), child = 1
  while found.size < wanted {
    found.append(each_in(tab, "{element} > :nth-child({child})", kind))
    child += 1
  }

  found
}

// Replaces what's in a field, a key at a time. Each "<" is a Backspace.
pub fn key_in(tab: BrowserTab, field: Str, keys: Str) {
  start = keys.cut('<').0
  tab.type(field, start)
  for key in keys[start.size..].chars {
    tab.press(if key == '<' { "backspace" } else { "{key}" })
  }
}

pub fn saved_plan(tab: BrowserTab) -> Plan {
  json.decode<Plan>(tab.stored(:local, "plan") else panic("no plan is saved"))
}

// `advice` has its heading, which is the `total`. The last three are just the boats' names.
pub table VerdictPart | selector: Str {
  whole               | ".verdict h2, .verdict p"
  headings            | ".verdict h2"
  sentences           | ".trouble p, .advice p"
  groundings          | ".trouble p"
  advice              | ".advice h2, .advice p"
  total               | ".advice h2"
  warnings            | ".advice .danger"
  boats_aground       | ".trouble b"
  boats_fed           | ".advice p:not(.danger) b"
  boats_warned        | ".advice .danger b"
}

pub fn verdict(tab: BrowserTab, part: VerdictPart = :whole) -> List<Text> {
  tab.texts(css(part.selector))
}

pub fn offers_to_show_all(tab: BrowserTab) -> Bool { tab.count(css(".verdict > button")) > 0 }

pub fn boat_names(tab: BrowserTab) -> List<Text> { tab.texts(css(".levels .passage")) }

// One row of the table of levels. Row 0 is dawn, so row 1 is the first boat.
pub fn row(tab: BrowserTab, number: Int) -> Text { cells(tab, number).join(" | ") }

// Column 0 is the boat and column 1 is what it needs, so the pounds start at 2.
pub fn cell(tab: BrowserTab, number: Int, column: Int) -> Text { cells(tab, number)[column] }

fn cells(tab: BrowserTab, number: Int) -> List<Text> {
  tab.texts(css(".levels tbody tr:nth-child({number + 1}) > *"))
}

// Each sum that's unfolded, as in "2 + 2 = 4".
pub fn sums(tab: BrowserTab) -> List<Text> {
  List.filled_by(
    tab.count(css(".sum")),
    at => tab.texts(css("#sum-{at} .sign, #sum-{at} .value")).join(" ").trim(),
  )
}
