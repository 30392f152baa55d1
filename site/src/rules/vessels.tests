import ./fixtures { lock, upper }

test "a chamber says how it stood when it's filled or emptied" {
  var paper = Sheet()
  var chamber = Chamber.at_dawn(edit paper, lock("Deep", 4.0, starts_full: true))
  expect chamber.room(edit paper).value == 0

  released = chamber.let_out(edit paper)
  expect released.text() == "200.00 m³"
  expect paper.lines[released.line].label == "Let out of Deep, which stood full"

  room = chamber.room(edit paper)
  expect room.text() == "200.00 m³"
  expect paper.lines[room.line].label == "To fill Deep, which stood empty"
}

test "a pound spills only what would rise above its weir" {
  var paper = Sheet()
  var basin = Basin.at_dawn(edit paper, upper)
  fifty = paper.volume("Poured", :given(50_000))
  expect basin.pour(edit paper, fifty) is none
  expect basin.pour(edit paper, fifty)?.value == 50_000
  expect basin.depth.text() == "1.50 m"
}

test "a pound can't give more than it has" {
  var paper = Sheet()
  var basin = Basin.at_dawn(edit paper, upper)
  wanted = paper.volume("Wanted", :given(700_001))
  expect basin.draw(edit paper, wanted).value == 700_000
  expect basin.depth.value == 0
}

test "a chamber that a dry pound couldn't fill is said to have stood part full" {
  var paper = Sheet()
  var chamber = Chamber.at_dawn(edit paper, lock("Deep", 4.0))
  nearly = paper.volume("Drawn", :given(199_999))
  chamber.let_in(edit paper, nearly)
  room = chamber.room(edit paper)
  expect paper.lines[room.line].label == "To fill Deep, which stood part full"
}
