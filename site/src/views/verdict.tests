import test_tabs { BrowserTab, css, open_tab }
import ../reading { open_with, sums }
import ../rules/fixtures { largest_plan, small_plan }

with test_tabs

fn sentences(tab: BrowserTab) -> List<Text> { tab.texts(css(".verdict h2, .verdict p")) }

test "the verdict says where a boat grounds and what to run down, whichever morning is shown" {
  tab = open_tab("/")
  tab.click(each("As it stands", "With water run down"))
  expect sentences(tab) == [
    "Old Collier will ground",
    "It’s 0.37 m short in Smithy Pound and 0.42 m short in Kiln Pound.",
    "Run down 427.03 m³",
    "Just before Old Collier: 229.24 m³ to Smithy Pound and 197.79 m³ to Kiln Pound.",
  ]
}

test "the water to run down unfolds too" {
  tab = open_tab("/")
  tab.click(css(".verdict .amount", text: "229.24 m³"))
  expect sums(tab)[..2]
    == ["898.74 m³ − 669.50 m³ = 229.24 m³", "724.50 m³ + 174.24 m³ = 898.74 m³"]
}

test "a boat that no water can help is told apart from one that it can" {
  tab = open_with(small_plan([(:up, 1.05), (:up, 0.8), (:down, 0.5)]))
  expect sentences(tab) == [
    "2 boats will ground",
    "A is 0.15 m short in Upper.",
    "B is 0.30 m short in Upper.",
    "Run down 150.00 m³",
    "Just before B: 150.00 m³ to Upper.",
    "A will ground even so. It needs 1.15 m, and starting brim full leaves only 1.10 m in Upper.",
  ]

  tab.click("Remove B")
  expect sentences(tab)[2] == "Running water down won’t do it"
  tab.click("Remove A")
  expect sentences(tab)[0] == "Every boat floats"
  tab.click("Remove C")
  expect sentences(tab)[0] == "No boats yet"
}

test "a long list of groundings is cut short until it's asked for" {
  tab = open_with(small_plan([(:up, 1.0), (:up, 1.0), (:up, 1.0), (:up, 1.0)]))
  expect tab.count(css(".trouble p")) == 3 and tab.count(css(".advice p")) == 3
  tab.click("Show all 4 boats")
  expect sentences(tab)[4] == "D is 0.90 m short in Upper."
  expect sentences(tab).last() == "Just before D: 100.00 m³ to Upper."
}

test "the short verdict doesn't give a boat's water and hide that it grounds even so" {
  set_time_limit(120s)

  // Every boat is beyond help in the first pound, and B, C and D need water in others.
  tab = open_with(largest_plan())
  expect tab.texts(css(".advice .danger b")) == ["A", "B", "C"]
  expect tab.texts(css(".advice p:not(.danger) b")) == ["B", "C"]
}
