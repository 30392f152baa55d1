// What the verdict and the table call each boat and each pound, whose names may repeat.
import unicode

fn numbered(name: Str, at: Size) -> Text { "{name} (no. {at + 1})" }

fn are_alike(a: Str, b: Str) -> Bool { unicode.name_key(a) == unicode.name_key(b) }

// Whether another has the same name, or this one was typed just as another's would be numbered.
fn could_be_mistaken(names: [Text], at: Size) -> Bool {
  require at < names.size

  for other, name in names {
    if other == at { continue }
    if are_alike(names[at], name) or are_alike(names[at], numbered(name, other)) { return true }
  }

  false
}

// Each name, with its place in the list if it needs one.
pub fn labels(typed: [Text]) -> List<Text> {
  claim result.size == typed.size
  claim every at, label in result {
    label == unicode.trim(typed[at]) or label == numbered(unicode.trim(typed[at]), at)
  }

  // Whatever is typed, no label can mean two of them.
  claim every later in 0..result.size {
    every earlier in 0..later { result[earlier] != result[later] }
  }

  names: List<Text> = typed.map(name => Text(unicode.trim(name)))
  List.filled_by(names.size, at => if could_be_mistaken(names, at) {
    numbered(names[at], at)
  } else {
    names[at]
  })
}
