test "a chamber's measurements multiply to whole liters" {
  var sheet = Sheet()
  length = sheet.write(:length, "Length", :given(22))
  width = sheet.write(:width, "Width", :given(22))
  fall = sheet.height("Fall", :given(351))
  lockful = sheet.volume("Lockful", :box(length, width, fall))

  expect [length, width, fall].map(figure => figure.text()) == ["22 m", "2.2 m", "3.51 m"]
  expect lockful.text() == "169.884 m³"
  expect sheet.lines[lockful.line].formula == :box(length, width, fall)
}

test "a depth is rounded down, so that it never promises water that isn't there" {
  var sheet = Sheet()
  water = sheet.volume("Water", :given(599_999))
  area = sheet.write(:area, "Area", :given(5000))
  expect sheet.height("Depth", :divided(water, area)).text() == "1.19 m"
}

test "a division that's rounded up goes to the next centimeter only if there's water over" {
  (liters, depth) = each((599_999, "1.20 m"), (600_000, "1.20 m"), (600_001, "1.21 m"))
  var sheet = Sheet()
  water = sheet.volume("Water", :given(liters))
  area = sheet.write(:area, "Area", :given(5000))
  expect sheet.height("Mark", :divided_up(water, area)).text() == depth
}

test "a line keeps the heading that it was written under" {
  var sheet = Sheet()
  sheet.heading = "At dawn"
  first = sheet.volume("First", :given(7))
  sheet.heading = "Later"
  _ = sheet.volume("Second", :sum([first, first]))
  expect sheet.lines.map(line => "{line.heading}: {line.answer.value}")
    == ["At dawn: 7", "Later: 14"]
}
