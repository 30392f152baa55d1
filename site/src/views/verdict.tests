import test_tabs { BrowserTab, css, open_tab }
import ../page_helpers {
  boat_control, boat_names, cell, lock_field, offers_to_show_all, open_with, pound_field, sums,
  verdict, with_draft,
}
import ../rules/boats { Boat, Direction, Draft }
import ../rules/fixtures {
  ada_alone, barge_lock, dry_pound_plan, lower, lower_lock, short_pound, small_flight, small_plan,
  upper, upper_lock,
}
import ../rules/flight { Flight, Lock, Pound }
import ../rules/plan { Plan }

with test_tabs

fn with_names(third: Str, sixth: Str) -> BrowserTab {
  tab = open_tab("/")
  tab.type("Name of Old Collier", third)
  tab.press("enter")
  tab.type("Name of Perseverance", sixth)
  tab.press("enter")
  tab
}

// Ada, of 0.90, goes up Short Pound's flight, and these follow her.
fn behind_ada(others: [(Str, Draft)]) -> Plan {
  var planned = ada_alone(:up, 0.9)
  for (name, draft) in others { planned = planned.with_new_boat(name, :up, draft) }
  planned
}

const dots_warning =
  "Dot will ground even so. It needs 1.60 m, and even brim full there’s only 1.50 m in Short Pound."

// Groundings, runs and warnings.

test "the verdict says where a boat grounds and what to run down, whichever morning is shown" {
  tab = open_tab("/")
  tab.click(each("As it stands", "With water run down"))
  expect verdict(tab) == [
    "Old Collier will ground",
    "It’s 0.37 m short in Smithy Pound and 0.42 m short in Kiln Pound.",
    "Run down 427.03 m³",
    "Just before Old Collier: 229.24 m³ to Smithy Pound (stop at 1.43 m) and 197.79 m³ to Kiln Pound (stop at 1.47 m).",
  ]
}

test "the water to run down unfolds too" {
  tab = open_tab("/")
  tab.click(css(".verdict .amount", text: "229.24 m³"))
  expect sums(tab)[..2]
    == ["898.74 m³ − 669.50 m³ = 229.24 m³", "724.50 m³ + 174.24 m³ = 898.74 m³"]
}

test "a boat that no water can help is told apart from one that it can" {
  tab = open_with(small_plan([(:up, 1.45), (:up, 0.8), (:down, 0.5)]))
  expect verdict(tab) == [
    "2 boats will ground",
    "A is 0.55 m short in Upper and 0.30 m short in Lower.",
    "B is 0.30 m short in Upper.",
    "Run down 150.00 m³",
    "Just before B: 150.00 m³ to Upper (stop at 1.30 m).",
    "A will ground even so. It needs 1.55 m, and even brim full there’s only 1.50 m in Upper and 1.30 m in Lower.",
  ]

  tab.click("Remove B")
  expect verdict(tab)[2] == "Running water down won’t do it"
  tab.click("Remove A")
  expect verdict(tab)[0] == "Every boat floats"
  tab.click("Remove C")
  expect verdict(tab)[0] == "No boats yet"
}

// Top-ups.

test "a centimeter more than a brim-full start can float turns a run into a top-up" {
  tab = with_draft("Old Collier", "1.13")
  expect verdict(tab, :advice)[1..] == [
    "Just before Old Collier: 279.64 m³ to Smithy Pound (stop at 1.51 m) and 236.19 m³ to Kiln Pound (stop at 1.55 m).",
  ]

  tab.type("Draft of Old Collier", "1.14")
  expect verdict(tab, :advice) == [
    "Run down 526.93 m³",
    "Just before Old Collier: 285.94 m³ to Smithy Pound (stop at 1.52 m).",
    "Hold Old Collier in River Lock: fill it, then top up Kiln Pound with 240.99 m³ (stop at 1.24 m).",
  ]
}

test "a boat going down is held above each pound, and locks that share a name are numbered" {
  tab = with_draft("Perseverance", "1.20")
  expect verdict(tab, :advice) == [
    "Run down 535.26 m³",
    "Just before Old Collier: 229.24 m³ to Smithy Pound (stop at 1.43 m) and 197.79 m³ to Kiln Pound (stop at 1.47 m).",
    "Hold Perseverance in Little Lock: empty it, fill Deep Lock, then top up Smithy Pound with 74.82 m³ (stop at 1.30 m).",
    "Hold Perseverance in Mill Lock: empty it, fill River Lock, then top up Kiln Pound with 33.41 m³ (stop at 1.30 m).",
  ]

  tab.click("Edit the flight")
  tab.type(lock_field(4, :lock_name), "Deep Lock")
  tab.click("Save")
  expect verdict(tab, :advice)[2..] == [
    "Hold Perseverance in Little Lock: empty it, fill Deep Lock (no. 3), then top up Smithy Pound with 74.82 m³ (stop at 1.30 m).",
    "Hold Perseverance in Deep Lock (no. 4): empty it, fill River Lock, then top up Kiln Pound with 33.41 m³ (stop at 1.30 m).",
  ]
}

test "a boat that needs just a weir's depth is topped up, and a deeper one is warned of" {
  tab = with_draft("Old Collier", "1.25")
  expect verdict(tab, :advice) == [
    "Run down 870.89 m³",
    "Hold Old Collier in River Lock: fill it, then top up Kiln Pound with 293.79 m³ (stop at 1.35 m).",
    "Hold Old Collier in Mill Lock: fill it, then top up Long Pound with 207.42 m³ (stop at 1.35 m).",
    "Hold Old Collier in Deep Lock: fill it, then top up Smithy Pound with 355.24 m³ (stop at 1.35 m).",
    "Hold Old Collier in Little Lock: fill it, then top up Orchard Pound with 14.44 m³ (stop at 1.35 m).",
  ]

  tab.type("Draft of Old Collier", "1.26")
  expect verdict(tab, :advice) == [
    "Run down 687.17 m³",
    "Hold Old Collier in River Lock: fill it, then top up Kiln Pound with 298.59 m³ (stop at 1.36 m).",
    "Hold Old Collier in Deep Lock: fill it, then top up Smithy Pound with 361.54 m³ (stop at 1.36 m).",
    "Hold Old Collier in Little Lock: fill it, then top up Orchard Pound with 27.04 m³ (stop at 1.36 m).",
    "Old Collier will ground even so. It needs 1.36 m, and even brim full there’s only 1.35 m in Long Pound.",
  ]
}

test "a top-up includes what the lock below still lacks" {
  (direction, waiting) = each(
    (Direction.up, "Lower Lock: fill it"),
    (Direction.down, "Upper Lock: empty it, fill Lower Lock"),
  )
  expect verdict(open_with(dry_pound_plan(direction)), :advice) == [
    "Run down 520.00 m³",
    "Hold Ada in {waiting}, then top up Short Pound with 520.00 m³ (stop at 1.00 m).",
  ]
}

// Gauge marks.

test "a run's mark unfolds as far as the pound's size and the lock's fall, and isn't in the table" {
  tab = open_with(ada_alone(:up, 0.9))
  expect verdict(tab, :advice)
    == ["Run down 80.00 m³", "Just before Ada: 80.00 m³ to Short Pound (stop at 1.40 m)."]
  tab.click("With water run down")
  expect cell(tab, 1, 2) == "1.00 80.00 m³ run in"

  tab.click(css(".advice .amount", text: "1.40 m"))
  expect tab.texts(css("#sum-0 h3")) == ["Gauge mark for Short Pound"]
  tab.click(css("#sum-3 .amount", text: "160.00 m³"))
  tab.click(css("#sum-4 .amount", text: "160.00 m³"))
  expect sums(tab) == [
    "560.00 m³ ÷ 400.0 m² = 1.40 m",
    "480.00 m³ + 80.00 m³ = 560.00 m³",
    "560.00 m³ − 480.00 m³ = 80.00 m³",
    "400.00 m³ + 160.00 m³ = 560.00 m³",
    "160.00 m³ − 0.00 m³ = 160.00 m³",
    "20 m × 2.0 m × 4.00 m = 160.00 m³",
  ]

  tab.click(css("#sum-0 .amount", text: "400.0 m²"))
  expect sums(tab)[1] == "40 m × 10.0 m = 400.0 m²"
}

test "a mark that's rounded up says so in its working" {
  tab = open_tab("/")
  tab.click(css(".advice .amount", text: "1.43 m"))
  expect sums(tab)[0] == "898.74 m³ ÷ 630.0 m² = 1.43 m"
  expect tab.texts(css("#sum-0 .answer .label")) == ["Rounded up to the cm"]
}

test "a run's mark leaves out the water that comes later with the boat" {
  expect verdict(open_with(ada_alone(:down, 0.9)), :advice)[1..]
    == ["Just before Ada: 40.00 m³ to Short Pound (stop at 1.30 m)."]
}

test "a run's mark can be at the weir, and a centimeter more gets a top-up's mark instead" {
  expect verdict(open_with(ada_alone(:up, 1.0)), :advice)[1..]
    == ["Just before Ada: 120.00 m³ to Short Pound (stop at 1.50 m)."]
  expect verdict(open_with(ada_alone(:up, 1.01)), :advice)[1..]
    == ["Hold Ada in Lower Lock: fill it, then top up Short Pound with 124.00 m³ (stop at 1.11 m)."]
}

test "each boat has its own mark for each pound" {
  basin = Pound {
    ..short_pound,
    name: "Basin Pound",
    length: 50,
    width: 8.0,
    starts_below_weir: 0.4,
  }

  bottom = Lock { ..upper_lock, name: "Bottom Lock", fall: 2.0 }
  measured = Flight { locks: [upper_lock, lower_lock, bottom], pounds: [short_pound, basin] }
  planned = Plan { ..ada_alone(:up, 0.9), flight: measured }.with_new_boat("Bea", :up, 0.8)
  expect verdict(open_with(planned), :advice) == [
    "Run down 280.00 m³",
    "Just before Ada: 80.00 m³ to Short Pound (stop at 1.40 m) and 40.00 m³ to Basin Pound (stop at 1.20 m).",
    "Just before Bea: 120.00 m³ to Short Pound (stop at 1.30 m) and 40.00 m³ to Basin Pound (stop at 1.10 m).",
  ]
}

test "a top-up's mark leaves out what the lock below still takes" {
  expect verdict(open_with(ada_alone(:down, 0.9, below: barge_lock)), :advice)[1..] == [
    "Hold Ada in Upper Lock: empty it, fill Lower Lock, then top up Short Pound with 480.00 m³ (stop at 1.00 m).",
  ]
}

// The short verdict.

test "a long list of groundings is cut short until it's asked for" {
  tab = open_with(small_plan([(:up, 1.0), (:up, 1.0), (:up, 1.0), (:up, 1.0)]))
  expect verdict(tab, :groundings).size == 3 and verdict(tab, :advice)[1..].size == 3
  tab.click("Show all 4 boats")
  expect verdict(tab)[4] == "D is 0.90 m short in Upper."
  expect verdict(tab).last() == "Just before D: 100.00 m³ to Upper (stop at 1.50 m)."
}

test "the advice goes boat by boat, and the short verdict leaves out a whole boat's top-ups" {
  tab = open_with(small_plan([(:up, 1.25), (:up, 1.0), (:up, 1.0), (:up, 1.2), (:up, 1.25)]))
  first_three: List<Text> = [
    "Hold A in Deep: fill it, then top up Upper with 175.00 m³ (stop at 1.35 m).",
    "Just before B: 75.00 m³ to Upper (stop at 1.50 m).",
    "Just before C: 100.00 m³ to Upper (stop at 1.50 m).",
  ]
  warning = "will ground even so. It needs 1.35 m, and even brim full there’s only 1.30 m in Lower."
  the_rest: List<Text> = [
    "Hold E in Deep: fill it, then top up Upper with 125.00 m³ (stop at 1.35 m).",
    "A {warning}",
    "E {warning}",
  ]
  expect verdict(tab, :advice)[1..] == first_three + the_rest

  tab.click("Show all 5 boats")
  skipped: List<Text> = [
    "Hold D in Foot: fill it, then top up Lower with 50.00 m³ (stop at 1.30 m).",
    "Hold D in Deep: fill it, then top up Upper with 200.00 m³ (stop at 1.30 m).",
  ]
  expect verdict(tab, :advice)[1..] == first_three + skipped + the_rest
}

test "the short verdict doesn't give a boat's water and hide that it grounds even so" {
  // Every boat is beyond help in Lower, and needs water in Upper.
  measured = Flight { ..small_flight, pounds: [upper, Pound { ..lower, weir_height: 1.0 }] }
  tab = open_with(Plan { ..small_plan(List.filled(4, (:up, 0.95))), flight: measured })
  expect verdict(tab, :boats_warned) == ["A", "B", "C", "D"]
  expect verdict(tab, :boats_fed) == ["A", "B", "C", "D"]
}

test "a fourth boat that's beyond help is in the short verdict, which leaves no more to show" {
  tab = open_with(behind_ada([("Bea", 0.9), ("Cy", 0.9), ("Dot", 1.5)]))
  for sentence in [
    "4 boats will ground",
    "Dot is 1.60 m short in Short Pound.",
    "Run down 360.00 m³",
    dots_warning,
  ] {
    expect verdict(tab).has(sentence)
  }

  expect not offers_to_show_all(tab)
}

test "the short verdict skips a boat that water will float, to reach one that's beyond help" {
  tab = open_with(behind_ada([("Bea", 0.9), ("Cy", 0.9), ("Eve", 0.9), ("Dot", 1.5)]))
  expect verdict(tab, :headings) == ["5 boats will ground", "Run down 480.00 m³"]
  expect verdict(tab, :boats_aground) == ["Ada", "Bea", "Cy", "Dot"]
  expect verdict(tab, :boats_fed) == ["Ada", "Bea", "Cy"] and verdict(tab, :boats_warned) == ["Dot"]

  short = verdict(tab)
  tab.click("Show all 5 boats")
  expect verdict(tab, :boats_aground) == ["Ada", "Bea", "Cy", "Eve", "Dot"]
  expect verdict(tab).filter(sentence => not short.has(sentence)) == [
    "Eve is 1.00 m short in Short Pound.",
    "Just before Eve: 120.00 m³ to Short Pound (stop at 1.40 m).",
  ]

  tab.click("Show only the first few")
  expect verdict(tab) == short
}

// Shared names.

test "boats that share a name are given their places in the present order" {
  tab = with_names("Heron", "Heron")
  expect verdict(tab) == [
    "Heron (no. 3) will ground",
    "It’s 0.37 m short in Smithy Pound and 0.42 m short in Kiln Pound.",
    "Run down 427.03 m³",
    "Just before Heron (no. 3): 229.24 m³ to Smithy Pound (stop at 1.43 m) and 197.79 m³ to Kiln Pound (stop at 1.47 m).",
  ]
  expect boat_names(tab)
    == ["Kingfisher", "Marigold", "Heron (no. 3)", "Wren", "Tansy", "Heron (no. 6)"]

  tab.click(boat_control(3, :swap))
  tab.click("Swap Wren")
  expect verdict(tab)[3]
    == "Just before Heron (no. 4): 35.64 m³ to Smithy Pound (stop at 1.43 m) and 40.53 m³ to Kiln Pound (stop at 1.47 m)."
  expect tab.value(boat_control(4, :boat_name)) == "Heron"
  expect tab.stored(:local, "plan")?.contains("no.") == false

  tab.type(boat_control(6, :boat_name), "Tern")
  expect verdict(tab)[3].starts_with("Just before Heron:")
}

test "names that differ only in their capitals are shared" {
  tab = with_names("Heron", "HERON")
  tab.type("Draft of HERON", "1.30")
  expect verdict(tab, :groundings) + verdict(tab, :warnings) == [
    "Heron (no. 3) is 0.37 m short in Smithy Pound and 0.42 m short in Kiln Pound.",
    "HERON (no. 6) is 0.07 m short in Orchard Pound, 0.22 m short in Smithy Pound, 0.08 m short in Long Pound and 0.17 m short in Kiln Pound.",
    "HERON (no. 6) will ground even so. It needs 1.40 m, and even brim full there’s only 1.35 m in Long Pound.",
  ]
}

test "pounds that share a name are given their places from the top" {
  tab = open_tab("/")
  (second, fourth) = (pound_field(2, :pound_name), pound_field(4, :pound_name))
  tab.click("Edit the flight")
  tab.type(fourth, "Smithy Pound")
  tab.click("Save")
  expect verdict(tab)[3]
    == "Just before Old Collier: 229.24 m³ to Smithy Pound (no. 2) (stop at 1.43 m) and 197.79 m³ to Smithy Pound (no. 4) (stop at 1.47 m)."
  expect tab.texts(css(".levels thead th"))[2..6]
    == ["Orchard Pound", "Smithy Pound (no. 2)", "Long Pound", "Smithy Pound (no. 4)"]

  tab.click("Edit the flight")
  expect tab.value(second) == "Smithy Pound" and tab.value(fourth) == "Smithy Pound"
}

test "names that differ only by a space inside get no number, and so mustn't be drawn alike" {
  tab = open_with(small_plan([(:up, 1.0), (:up, 1.0)]))
  tab.type("Name of A", "Old Collier")
  tab.type("Name of B", "Old  Collier")
  for named in [".trouble b", ".advice b", ".passage"] {
    drawn = tab.bounding_boxes(css(named))
    expect drawn[0].width < drawn[1].width
  }
}
