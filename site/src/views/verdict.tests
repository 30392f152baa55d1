import test_tabs { BrowserTab, css, open_tab }
import ../reading { boat_names, open_with, sums }
import ../rules/fixtures { lower, small_flight, small_plan, upper }
import ../rules/flight { Flight, Pound }
import ../rules/plan { Plan }

with test_tabs

fn sentences(tab: BrowserTab) -> List<Text> { tab.texts(css(".verdict h2, .verdict p")) }

test "the verdict says where a boat grounds and what to run down, whichever morning is shown" {
  tab = open_tab("/")
  tab.click(each("As it stands", "With water run down"))
  expect sentences(tab) == [
    "Old Collier will ground",
    "It’s 0.37 m short in Smithy Pound and 0.42 m short in Kiln Pound.",
    "Run down 427.03 m³",
    "Just before Old Collier: 229.24 m³ to Smithy Pound and 197.79 m³ to Kiln Pound.",
  ]
}

test "the water to run down unfolds too" {
  tab = open_tab("/")
  tab.click(css(".verdict .amount", text: "229.24 m³"))
  expect sums(tab)[..2]
    == ["898.74 m³ − 669.50 m³ = 229.24 m³", "724.50 m³ + 174.24 m³ = 898.74 m³"]
}

test "a boat that no water can help is told apart from one that it can" {
  tab = open_with(small_plan([(:up, 1.45), (:up, 0.8), (:down, 0.5)]))
  expect sentences(tab) == [
    "2 boats will ground",
    "A is 0.55 m short in Upper and 0.30 m short in Lower.",
    "B is 0.30 m short in Upper.",
    "Run down 150.00 m³",
    "Just before B: 150.00 m³ to Upper.",
    "A will ground even so. It needs 1.55 m, and even brim full there’s only 1.50 m in Upper and 1.30 m in Lower.",
  ]

  tab.click("Remove B")
  expect sentences(tab)[2] == "Running water down won’t do it"
  tab.click("Remove A")
  expect sentences(tab)[0] == "Every boat floats"
  tab.click("Remove C")
  expect sentences(tab)[0] == "No boats yet"
}

test "a long list of groundings is cut short until it's asked for" {
  tab = open_with(small_plan([(:up, 1.0), (:up, 1.0), (:up, 1.0), (:up, 1.0)]))
  expect tab.count(css(".trouble p")) == 3 and tab.count(css(".advice p")) == 3
  tab.click("Show all 4 boats")
  expect sentences(tab)[4] == "D is 0.90 m short in Upper."
  expect sentences(tab).last() == "Just before D: 100.00 m³ to Upper."
}

test "the short verdict doesn't give a boat's water and hide that it grounds even so" {
  // Every boat is beyond help in Lower, and needs water in Upper.
  measured = Flight { ..small_flight, pounds: [upper, Pound { ..lower, weir_height: 1.0 }] }
  tab = open_with(Plan { ..small_plan(List.filled(4, (:up, 0.95))), flight: measured })
  expect tab.texts(css(".advice .danger b")) == ["A", "B", "C"]
  expect tab.texts(css(".advice p:not(.danger) b")) == ["A", "B", "C"]
}

fn with_names(third: Str, sixth: Str) -> BrowserTab {
  tab = open_tab("/")
  tab.type("Name of Old Collier", third)
  tab.press("enter")
  tab.type("Name of Perseverance", sixth)
  tab.press("enter")
  tab
}

fn in_boat(place: Int, control: Str) -> Text { css(".order li:nth-child({place}) {control}") }

test "boats that share a name are given their places in the present order" {
  tab = with_names("Heron", "Heron")
  expect sentences(tab) == [
    "Heron (no. 3) will ground",
    "It’s 0.37 m short in Smithy Pound and 0.42 m short in Kiln Pound.",
    "Run down 427.03 m³",
    "Just before Heron (no. 3): 229.24 m³ to Smithy Pound and 197.79 m³ to Kiln Pound.",
  ]
  expect boat_names(tab)
    == ["Kingfisher", "Marigold", "Heron (no. 3)", "Wren", "Tansy", "Heron (no. 6)"]

  tab.click(in_boat(3, ".swap"))
  tab.click("Swap Wren")
  expect sentences(tab)[3]
    == "Just before Heron (no. 4): 35.64 m³ to Smithy Pound and 40.53 m³ to Kiln Pound."
  expect tab.value(in_boat(4, "[maxlength]")) == "Heron"
  expect tab.stored(:local, "plan")?.contains("no.") == false

  tab.type(in_boat(6, "[maxlength]"), "Tern")
  expect sentences(tab)[3].starts_with("Just before Heron:")
}

test "names that differ only in their capitals are shared" {
  tab = with_names("Heron", "HERON")
  tab.type("Draft of HERON", "1.30")
  expect tab.texts(css(".trouble p, .advice .danger")) == [
    "Heron (no. 3) is 0.37 m short in Smithy Pound and 0.42 m short in Kiln Pound.",
    "HERON (no. 6) is 0.07 m short in Orchard Pound, 0.22 m short in Smithy Pound, 0.08 m short in Long Pound and 0.17 m short in Kiln Pound.",
    "HERON (no. 6) will ground even so. It needs 1.40 m, and even brim full there’s only 1.35 m in Long Pound.",
  ]
}

test "pounds that share a name are given their places from the top" {
  tab = open_tab("/")
  (second, fourth) =
    (css("[aria-label='Pound 2'] [maxlength]"), css("[aria-label='Pound 4'] [maxlength]"))
  tab.click("Edit the flight")
  tab.type(fourth, "Smithy Pound")
  tab.click("Save")
  expect sentences(tab)[3]
    == "Just before Old Collier: 229.24 m³ to Smithy Pound (no. 2) and 197.79 m³ to Smithy Pound (no. 4)."
  expect tab.texts(css(".levels thead th"))[2..6]
    == ["Orchard Pound", "Smithy Pound (no. 2)", "Long Pound", "Smithy Pound (no. 4)"]

  tab.click("Edit the flight")
  expect tab.value(second) == "Smithy Pound" and tab.value(fourth) == "Smithy Pound"
}

test "names that differ only by a space inside get no number, and so mustn't be drawn alike" {
  tab = open_with(small_plan([(:up, 1.0), (:up, 1.0)]))
  tab.type("Name of A", "Old Collier")
  tab.type("Name of B", "Old  Collier")
  for named in [".trouble b", ".advice b", ".passage"] {
    drawn = tab.bounding_boxes(css(named))
    expect drawn[0].width < drawn[1].width
  }
}
