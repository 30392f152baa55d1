import test_tabs { BoundingBox, BrowserTab, css, wait }
import ../drawing/profile { units_per_cm }
import ../page_helpers { open_sized, open_with }
import ../rules/fixtures { dry_pound_plan, largest_plan, small_plan }
import ../rules/plan { Plan }
import ../rules/sample { sample_plan }

with test_tabs

fn number(tab: BrowserTab, selector: Str, attribute: Str) -> F64 {
  tab.attribute(css(selector), attribute)?.to_float() else panic("that isn't drawn")
}

// Reach 0 is the summit.
fn drawn_depth(tab: BrowserTab, reach: Int) -> F64 {
  number(tab, "[data-reach='{reach}']", "height") / units_per_cm
}

fn is_within(inner: BoundingBox, outer: BoundingBox) -> Bool {
  outer.x <= inner.x
    and inner.x + inner.width <= outer.x + outer.width
    and outer.y <= inner.y
    and inner.y + inner.height <= outer.y + outer.height
}

fn expect_key_in_the_clear(tab: BrowserTab) {
  sentence = tab.bounding_box(css(".key"))
  expect is_within(sentence, tab.bounding_box(css(".stage")))
  expect not tab.overflows_horizontally(css(".key"))
  labels = tab.bounding_boxes(css(".lock-label, .pound-label, .end-label"))
  expect labels.size > 0 and not labels.any(label => label.overlaps(sentence))
}

// The x and y of the middle of the boat's waterline.
fn boat_at(tab: BrowserTab) -> List<F64> {
  transform = tab.attribute(css(".narrowboat"), "transform") else panic("there's no boat")
  transform.replace("translate(", "").cut(')').0.words().list().filter_map(word => word.to_float())
}

// The water and the boat.

test "the picture opens on the first grounding, with each pound at its depth" {
  tab = open_with(small_plan([(:up, 0.6), (:up, 0.8)]))
  expect tab.texts(css(".pound-label > *"))
    == ["Upper", "0.60 m", "grounds at 0.60", "Lower", "1.30 m"]
  expect tab.texts(css(".lock-label .amount")) == ["100.00 m³", "200.00 m³", "50.00 m³"]
  expect (drawn_depth(tab, 1), drawn_depth(tab, 2)) == (60.0, 130.0)

  // The dashes are 30 cm above the water, and Deep has just been filled level with Upper.
  surface = number(tab, "[data-reach='1']", "y")
  expect surface - number(tab, ".needed.unmet", "y1") == 30.0 * units_per_cm
  expect number(tab, "[data-lock='1']", "y") == surface
}

test "running water down shows the same moment, with the boat afloat" {
  tab = open_with(small_plan([(:up, 0.6), (:up, 0.8)]))
  tab.click("With water run down")
  wait(400ms)
  expect 60.0 < drawn_depth(tab, 1) < 90.0
  wait(1s)
  expect drawn_depth(tab, 1) == 90.0
  expect tab.count(css(".flag, .unmet")) == 0
}

test "a boat that's chosen in the table is shown as it sets off" {
  tab = open_with(small_plan([(:up, 0.6), (:up, 0.8)]))
  tab.click(css(".passage", text: "A"))
  expect tab.texts(css(".key")) == ["Dashes mark the 0.70 m that A needs."]
  expect (drawn_depth(tab, 1), drawn_depth(tab, 2)) == (140.0, 130.0)

  // Deep stands empty, so it's level with Lower.
  expect number(tab, "[data-lock='1']", "y") == number(tab, "[data-reach='2']", "y")
}

test "with no boats, the flight is shown as it stands at dawn" {
  tab = open_with(small_plan([]))
  expect drawn_depth(tab, 1) == 140.0 and tab.count(css(".narrowboat")) == 0
}

test "the boat is drawn in its pound, on the bed while it's aground and afloat once it's not" {
  tab = open_with(small_plan([(:up, 0.6), (:up, 0.8)]))
  pound = "[data-reach='1']"
  middle = number(tab, pound, "x") + number(tab, pound, "width") / 2.0
  bed = number(tab, pound, "y") + number(tab, pound, "height")
  expect (boat_at(tab)[0] - middle).abs() < 0.001
  expect boat_at(tab)[1] == bed - 80.0 * units_per_cm

  tab.click("With water run down")
  wait(2s)
  expect boat_at(tab)[1] == bed - 90.0 * units_per_cm
}

test "a boat that's held stays afloat in its lock while the pound below is drunk dry" {
  tab = open_with(dry_pound_plan(:down))
  tab.click("With water run down")
  tab.type("Moment of the morning", "3")
  wait(2s)
  dropped = boat_at(tab)
  tab.click("Step on")
  wait(2s)
  expect drawn_depth(tab, 1) == 0.0 and boat_at(tab) == dropped
  expect number(tab, "[data-lock='0']", "y") == dropped[1]

  tab.click("Step on")
  wait(2s)
  expect drawn_depth(tab, 1) == 100.0
  expect boat_at(tab) == [dropped[0], number(tab, "[data-reach='1']", "y")]
}

// The sentence about the dashes.

test "on a phone, the sentence about the dashes stays in view when the picture follows a boat" {
  tab = open_sized(390)
  tab.type("Draft of Old Collier", "1.26")
  wait(1s)
  expect tab.texts(css(".caption")) == ["Old Collier moves out into Kiln Pound. It’s aground."]
  expect tab.texts(css(".key")) == ["Dashes mark the 1.36 m that Old Collier needs."]
  expect tab.bounding_box(css(".picture")).x < -300.0
  expect_key_in_the_clear(tab)
}

test "it stays in view on a wide screen too, if the flight is long enough to scroll" {
  set_time_limit(120s)
  tab = open_sized(1280, planned: Plan { ..largest_plan(), boats: sample_plan.boats })
  tab.type("Moment of the morning", "0")
  wait(1s)
  expect tab.bounding_box(css(".picture")).x < tab.bounding_box(css(".stage")).x - 100.0
  expect_key_in_the_clear(tab)
}

test "where the whole picture fits, that sentence lies in its corner" {
  tab = open_sized(1440)
  expect is_within(tab.bounding_box(css(".key")), tab.bounding_box(css(".picture")))
  expect_key_in_the_clear(tab)
}
