import test_tabs { BrowserTab, css, open_tab, wait }
import ./page_helpers {
  boat_control, boat_names, cell, offers_to_show_all, open_sized, open_with, row, verdict,
}
import ./rules/fixtures { largest_plan, likely_plan, wild_plan, with_namesakes }
import ./rules/plain { PlainMorning }
import ./rules/plan { Plan, swapped }
import ./rules/turn { Feed }
import ./wording {
  change_phrase, cost_phrase, pound_headings, short_verdict, table_rows, verdict_sentences,
}

with test_tabs

// Each of these parts of the page is the next thing below the one before it.
fn expect_stacked(tab: BrowserTab, parts: [Str]) {
  boxes = parts.map(part => tab.bounding_box(css(part)))
  for at in 1..boxes.size {
    expect 0.0 <= boxes[at].y - (boxes[at - 1].y + boxes[at - 1].height) < 30.0
    expect boxes[at].x == boxes[0].x
  }
}

// The layout.

test "the page fits a phone, with the boat in sight in the side view" {
  tab = open_sized(390)
  expect not tab.overflows_horizontally(css("html"))
  boat = tab.bounding_box(css(".narrowboat"))
  expect boat.x > 0.0 and boat.x + boat.width < 390.0
}

test "on a phone, held either way, the verdict comes straight after the boats" {
  tab = open_sized(each(390, 844))
  tab.type("Draft of Old Collier", "1.26")
  expect not tab.overflows_horizontally(css("html"))
  expect_stacked(tab, [
    ".masthead", ".order", ".verdict", ".stage", "section.levels", ".assumptions", ".ledger",
  ])
}

test "on a wide screen, the boats and the account are beside the rest" {
  tab = open_sized(1280)
  expect_stacked(tab, [".masthead", ".order", ".ledger"])
  expect_stacked(tab, [".verdict", ".stage", "section.levels", ".assumptions"])
  (boats, answer) = (tab.bounding_box(css(".order")), tab.bounding_box(css(".verdict")))
  expect boats.y == answer.y and boats.x + boats.width < answer.x
}

// Whole plans.

// The tests of the verdict and the working have its first two steps, word for word.
test "the example in README.md ends as it says" {
  tab = open_tab("/")
  tab.click(css(".levels .amount", text: "0.78"))
  tab.click("Try the best swap")
  wait(1s)
  expect boat_names(tab)
    == ["Kingfisher", "Tansy", "Old Collier", "Wren", "Marigold", "Perseverance"]
  expect cell(tab, 3, 3).starts_with("1.18 was 0.78")
  expect verdict(tab)[1..3] == ["It’s 0.10 m short in Kiln Pound.", "Run down 44.38 m³"]
  expect tab.has_text(css(".old-order"), "from the summit, which is 614.97 m³ less.")
}

test "after a swap, the table, the verdict and the costs say what the plain model does" {
  set_time_limit(120s)
  seed = u32(each(0..20))
  earlier = with_namesakes(each(likely_plan(seed), wild_plan(seed)), seed)
  if earlier.boats.size < 2 { return }

  second = 1 + Int(seed) % (earlier.boats.size - 1)
  first = Int(seed) / 2 % second
  planned = Plan { ..earlier, boats: swapped(earlier.boats, first, second) }
  tab = open_with(earlier)
  for at in [first, second] { tab.click(boat_control(at + 1, :swap)) }

  // Whatever the verdict calls a trip or a pound, only one row or column answers to it.
  headings = tab.texts(css(".levels thead th"))[2..2 + planned.flight.pounds.size]
  expect Set.of(boat_names(tab)).size == planned.boats.size
  expect Set.of(headings).size == headings.size and headings == pound_headings(planned)

  (unaided, aided) = (PlainMorning(planned, :unaided), PlainMorning(planned, :aided))
  (short, whole) =
    (short_verdict(planned, unaided, aided), verdict_sentences(planned, unaided, aided))
  expect verdict(tab, :sentences) == short
  if short == whole {
    expect not offers_to_show_all(tab)
  } else {
    tab.click("Show all {unaided.boats_aground()} boats")
  }

  expect verdict(tab, :sentences) == whole
  expect tab.is_visible("Every boat floats") == (unaided.boats_aground() == 0)

  old_cost = cost_phrase(PlainMorning(earlier, :unaided), PlainMorning(earlier, :aided))
  change = change_phrase(aided.entered - PlainMorning(earlier, :aided).entered)
  expect tab.texts(css(".old-order p"))
    == ["The old order {old_cost}.", "This order {cost_phrase(unaided, aided)}, which is {change}."]

  for feed in Feed.all {
    tab.click(feed.label)

    // No line relies on its color to say that it's the old order's.
    for line in tab.texts(css(".was, .was div")) {
      expect line.starts_with("was ") or line.starts_with("had ")
    }

    for at, text in table_rows(planned, PlainMorning(planned, feed), PlainMorning(earlier, feed)) {
      expect row(tab, at) == text
    }
  }
}

test "the longest morning on the longest flight is shown in full, and its account balances" {
  set_time_limit(120s)
  tab = open_with(largest_plan())
  expect boat_names(tab).size == 20 and tab.count(css(".pound-label")) == 7
  totals = tab.texts(css(".ledger .total dd"))
  expect totals[0] == totals[1]
}

test "a saved plan that can't be read gives way to the sample, and the page says so" {
  tab = open_tab("/")
  tab.store(:local, "plan", `{"flight":{"locks":[],"pounds":[]},"boats":[],"allowance":0.10}`)
  tab.reload()
  expect boat_names(tab).size == 6

  notice = "Your saved plan couldn’t be read, so this is the sample flight and its boats."
  expect tab.is_visible(notice)
  tab.click("Remove Wren")
  expect not tab.is_visible(notice) and tab.stored(:local, "plan.unread") is not none
}

test "clicking and typing at random breaks nothing" {
  set_time_limit(120s)
  open_tab("/").run_random_steps(120)
}
