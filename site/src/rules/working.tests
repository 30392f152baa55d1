import ./fixtures { likely_plan, shuffled, wild_plan }
import ./forecast { Forecast }
import ./pencil { as_written, worked_again }

test "every line, read as it's printed, gives the answer that's printed" (seed: u32) {
  set_time_limit(120s)
  planned = each(likely_plan(seed), wild_plan(seed))
  paper = Forecast(planned, earlier: shuffled(planned, seed)).paper
  for line in paper.lines {
    if line.formula is :given(_) { continue }

    rows = terms(line.formula)
    expect rows.all(term => paper.lines[term.figure.line].answer == term.figure)
    expect worked_again(rows.map(term => (term.sign, term.figure.text())))
      == as_written(line.answer.text())
  }
}
