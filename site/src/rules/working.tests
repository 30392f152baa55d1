import ./fixtures { likely_plan, shuffled, wild_plan }
import ./forecast { Forecast }
import ./morning { Morning }
import ./pencil { as_written, worked_again }
import ./turn { Feed }

test "every line, read as it's printed, gives the answer that's printed" (seed: u32) {
  set_time_limit(120s)
  planned = each(likely_plan(seed), wild_plan(seed))
  paper = Forecast(planned, earlier: shuffled(planned, seed)).paper
  for line in paper.lines {
    if line.formula is :given(_) { continue }

    rows = terms(line.formula)
    expect rows.all(term => paper.lines[term.figure.line].answer == term.figure)
    expect worked_again(rows.map(term => (term.sign, term.figure.text())), remark(line.formula))
      == as_written(line.answer.text())
  }
}

// The proofs would let an answer be worked out elsewhere and written down "as given".
test "the working stops only at what the keeper typed, or at an empty chamber" (
  seed: u32,
  feed: Feed,
) {
  planned = each(likely_plan(seed), wild_plan(seed))
  var typed: List<Int> = [planned.allowance.units]
  for boat in planned.boats { typed.push(boat.draft.units) }
  for lock in planned.flight.locks {
    typed.extend([lock.length, lock.width.units, lock.fall.units])
  }

  for pound in planned.flight.pounds {
    typed.extend([pound.length, pound.width.units])
    typed.extend([pound.weir_height.units, pound.starts_below_weir.units])
  }

  var paper = Sheet()
  _ = Morning(edit paper, planned, feed)
  given = paper.lines.filter(line => line.formula is :given(_)).map(line => line.answer)
  measures = given.filter(figure => figure.unit != :volume or figure.value != 0)
  expect measures.map(figure => figure.value).sorted() == typed.sorted()
}
