// Does a sum again from its text alone, as a reader with a pencil would.

const one: i128 = 1_000_000_000

// A quantity in billionths, with the power of meters that it's in.
pub fn as_written(text: Str) -> (i128, Int) {
  plain = text.replace(",", "").replace("−", "-")
  (number, symbol) = plain.cut(' ')
  (whole, fraction) = number.cut('.')
  billionths =
    "{whole}{(fraction else "").pad_end(9, fill: '0')}".to_int() else panic("not a number")
  (billionths, if symbol == "m³" { 3 } else if symbol == "m²" { 2 } else { 1 })
}

// Each row is a sign and a quantity. The remark beside the answer says how a division is rounded.
pub fn worked_again(rows: [(Text, Text)], remark: Str) -> (i128, Int) {
  var so_far: (i128, Int) = (0, 3)
  for (sign, text) in rows {
    (value, power) = as_written(text)
    if sign is "+" | "−" | "or" { expect power == so_far.1 }
    so_far = match sign {
      "+" => (so_far.0 + value, power)
      "−" => (so_far.0 - value, power)
      "or" => (min(so_far.0, value), power)
      "×" => (so_far.0 * value / one, so_far.1 + power)
      "÷" if remark.starts_with("Rounded up") =>
        ((so_far.0 * 100 + value - 1) / value * (one / 100), so_far.1 - power)
      "÷" => (so_far.0 * 100 / value * (one / 100), so_far.1 - power)
      else => (value, power)
    }
  }

  so_far
}
