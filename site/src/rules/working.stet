// How a line of the sheet is laid out for a reader, and which lines lead on from it.
import ./sheet { Figure, Formula, Sheet }

// One row of a sum that's written in a column. The first row has no sign.
pub data Term { sign: Text, figure: Figure }

pub fn terms(formula: Formula) -> List<Term> {
  claim result.map(term => term.figure) == formula.figures()

  match formula {
    :given(_) => []
    :sum(figures) => joined_by("+", figures)
    :plus(a, b) => joined_by("+", [a, b])
    :minus(a, b) => joined_by("−", [a, b])
    :times(a, b) => joined_by("×", [a, b])
    :box(length, width, height) => joined_by("×", [length, width, height])
    :divided(a, b) | :divided_up(a, b) => joined_by("÷", [a, b])
    :lesser(a, b) => joined_by("or", [a, b])
  }
}

fn joined_by(sign: Str, figures: [Figure]) -> List<Term> {
  List.filled_by(figures.size, at => Term {
    sign: if at == 0 { "" } else { sign },
    figure: figures[at],
  })
}

// What the signs alone don't say about an answer.
pub fn remark(formula: Formula) -> Text {
  match formula {
    :given(_) => "As given"
    :sum(figures) if figures.is_empty() => "There was none"
    :divided(_, _) => "Rounded down to the cm"
    :divided_up(_, _) => "Rounded up to the cm"
    :lesser(_, _) => "Whichever is less"
    else => ""
  }
}

pub fn has_working(paper: Sheet, figure: Figure) -> Bool {
  paper.lines[figure.line].formula is not :given(_)
}

spec fn is_term_of(paper: Sheet, term: Figure, figure: Figure) -> Bool {
  paper.lines.get(figure.line) is some(line) and line.formula.figures().has(term)
}

// Unfolds a figure, then the newest of its terms, and so on. The newest is what has just happened,
// so from a depth this leads to the lock that changed it, and on to that lock's size and fall.
pub fn trail_from(paper: Sheet, figure: Figure, longest: Size) -> List<Figure> {
  claim result.first() == figure and if paper.has(figure) { paper.has_all(result) }
  claim every at in 1..result.size { is_term_of(paper, result[at], result[at - 1]) }

  var trail: List<Figure> = [figure]
  var last = figure
  while trail.size < longest {
    invariant trail.last() == last
    invariant every at in 1..trail.size { is_term_of(paper, trail[at], trail[at - 1]) }

    parts = terms(paper.lines[last.line].formula).map(term => term.figure)
    last = parts.filter(part => has_working(paper, part)).max_by(part => part.line) else break
    trail.push(last)
  }

  trail
}
