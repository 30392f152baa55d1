// What the verdict and the table call each boat, pound and lock, whose names may repeat.
import unicode
import ./morning { Morning }

fn numbered(name: Str, at: Size) -> Text { "{name} (no. {at + 1})" }

fn are_alike(a: Str, b: Str) -> Bool { unicode.name_key(a) == unicode.name_key(b) }

// Whether another has the same name, or this one was typed just as another's would be numbered.
fn could_be_mistaken(names: [Text], at: Size) -> Bool {
  require at < names.size

  for other, name in names {
    if other == at { continue }
    if are_alike(names[at], name) or are_alike(names[at], numbered(name, other)) { return true }
  }

  false
}

// It's the name, alone or with its own place, counted from 1.
pub spec fn is_label_of(label: Str, typed: Str, at: Size) -> Bool {
  label == unicode.trim(typed) or label == "{unicode.trim(typed)} (no. {at + 1})"
}

// No label can mean two things.
pub spec fn are_distinct(given: [Text]) -> Bool {
  every later in 0..given.size {
    every earlier in 0..later { given[earlier] != given[later] }
  }
}

// Each name, with its place in the list if it needs one.
pub fn labels(typed: [Text]) -> List<Text> {
  claim result.size == typed.size and are_distinct(result)
  claim every at, name in typed { is_label_of(result[at], name, at) }

  names: List<Text> = typed.map(name => Text(unicode.trim(name)))
  List.filled_by(names.size, at => if could_be_mistaken(names, at) {
    numbered(names[at], at)
  } else {
    names[at]
  })
}

// What each boat is called, in the morning's order.
pub fn boat_labels(reckoned: Morning) -> List<Text> {
  claim result.size == reckoned.turns.size and are_distinct(result)
  claim every at, turn in reckoned.turns { is_label_of(result[at], turn.boat.name, at) }

  labels(reckoned.turns.map(turn => Text(turn.boat.name)))
}

// What each pound is called, from the top.
pub fn pound_labels(reckoned: Morning) -> List<Text> {
  claim result.size == reckoned.dawn.basins.size and are_distinct(result)
  claim every at, basin in reckoned.dawn.basins { is_label_of(result[at], basin.name, at) }

  labels(reckoned.dawn.basins.map(basin => basin.name))
}

// What each lock is called, from the top.
pub fn lock_labels(reckoned: Morning) -> List<Text> {
  claim result.size == reckoned.dawn.chambers.size and are_distinct(result)
  claim every at, chamber in reckoned.dawn.chambers { is_label_of(result[at], chamber.name, at) }

  labels(reckoned.dawn.chambers.map(chamber => chamber.name))
}
