import ./fixtures { likely_plan, wild_plan }
import ./forecast { Forecast }

const one: i128 = 1_000_000_000

// Reads a figure from its text alone, in billionths, with the power of meters that it's in.
fn as_written(figure: Figure) -> (i128, Int) {
  text = figure.text().replace(",", "").replace("−", "-")
  (number, symbol) = text.cut(' ')
  (whole, fraction) = number.cut('.')
  billionths =
    "{whole}{(fraction else "").pad_end(9, fill: '0')}".to_int() else panic("not a number")
  (billionths, if symbol == "m³" { 3 } else if symbol == "m²" { 2 } else { 1 })
}

test "every line, read as it's printed, gives the answer that's printed" (seed: u32) {
  set_time_limit(120s)
  paper = Forecast(each(likely_plan(seed), wild_plan(seed))).paper
  for line in paper.lines {
    if line.formula is :given(_) { continue }

    var so_far: (i128, Int) = (0, 3)
    for term in terms(line.formula) {
      expect paper.lines[term.figure.line].answer == term.figure
      (value, power) = as_written(term.figure)
      if term.sign is "+" | "−" | "or" { expect power == so_far.1 }
      so_far = match term.sign {
        "+" => (so_far.0 + value, power)
        "−" => (so_far.0 - value, power)
        "or" => (min(so_far.0, value), power)
        "×" => (so_far.0 * value / one, so_far.1 + power)
        "÷" => (so_far.0 * 100 / value * (one / 100), so_far.1 - power)
        else => (value, power)
      }
    }

    expect so_far == as_written(line.answer)
  }
}
