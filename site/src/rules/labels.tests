test "only names that match, apart from capitals and spaces at the ends, get numbers" {
  expect labels([]).is_empty()
  expect labels(["Wren", "Écluse ", "Ecluse", "\u{a0}éCLUSE"])
    == ["Wren", "Écluse (no. 2)", "Ecluse", "éCLUSE (no. 4)"]
  expect labels(["Mill End", "MillEnd", "Mill  End"]) == ["Mill End", "MillEnd", "Mill  End"]
}

test "a name that's typed with a number can't pass for another's label" {
  expect labels(["Heron", "heron (no. 1)", "Heron", "Heron (no. 2)"])
    == ["Heron (no. 1)", "heron (no. 1) (no. 2)", "Heron (no. 3)", "Heron (no. 2)"]
}
