// Every quantity is a whole number of some unit. Lengths are in meters, widths in decimeters and
// heights in centimeters, because 1 m × 1 dm × 1 cm is exactly a liter. So no volume is rounded.

// `places` is where the decimal point goes when the quantity is written with its `symbol`.
pub table Unit | symbol: Str | places: Size {
  length       | "m"         | 0
  width        | "m"         | 1
  height       | "m"         | 2
  area         | "m²"        | 1
  volume       | "m³"        | 3
}

// Writes a quantity in full. A volume's third place is left off only when it's a zero.
pub fn Unit.digits(self, value: Int) -> Text {
  if self == :volume and value % 10 == 0 { return with_point(value / 10, 2) }

  with_point(value, @places)
}

fn with_point(value: Int, places: Size) -> Text {
  scale = 10.pow(places)
  sign = if value < 0 { "−" } else { "" }
  whole = "{sign}{(value.abs() / scale).with_commas()}"
  if places == 0 { whole } else { "{whole}.{(value.abs() % scale).zero_pad(places)}" }
}

expect Unit.length.digits(22) == "22"
expect Unit.width.digits(22) == "2.2"
expect Unit.height.digits(105) == "1.05"
expect Unit.height.digits(-5) == "−0.05"
expect Unit.area.digits(12_000) == "1,200.0"
expect Unit.volume.digits(0) == "0.00"
expect Unit.volume.digits(169_400) == "169.40"
expect Unit.volume.digits(1_169_004) == "1,169.004"

// What the keeper typed, as a program would write it. A comma will do for the point, but a length
// has none, so there it can only mark the thousands.
pub fn Unit.plain(self, typed: Str) -> Text {
  text = typed.trim()
  if @places > 0 { return text.replace(",", ".") }

  bare = text.replace(",", "")
  if bare.to_int() is some(whole) and whole.with_commas() == text { bare } else { text }
}

expect Unit.width.plain(" 2,2 ") == "2.2" and Unit.height.plain("1,500") == "1.500"
expect Unit.length.plain("1,500") == "1500"
expect ["22,5", "1,50", "0,500", "22,"].all(typed => Unit.length.plain(typed) == typed)
