// The worksheet on which all the arithmetic is done. A Figure can only be made by writing a line
// here, so the working that the page unfolds is the calculation itself, and not a retelling of it.
import ./units { Unit }

// A quantity, with the number of the line that worked it out.
pub type Figure { pub readonly value: Int, pub readonly unit: Unit, pub readonly line: Size }

pub fn Figure.digits(self) -> Text { @unit.digits(@value) }

pub fn Figure.text(self) -> Text { "{@digits()} {@unit.symbol}" }

pub spec fn total(figures: [Figure]) -> Int { figures.sum(figure => figure.value) }

pub type Formula =
  | given(Int)
  | sum(List<Figure>)
  | plus(Figure, Figure)
  | minus(Figure, Figure)
  | times(Figure, Figure)
  | box(length: Figure, width: Figure, height: Figure)
  | divided(Figure, Figure)
  | divided_up(Figure, Figure)
  | lesser(Figure, Figure)

pub spec fn Formula.figures(self) -> List<Figure> {
  match self {
    :given(_) => []
    :sum(figures) => figures
    :box(length, width, height) => [length, width, height]
    :plus(a, b) | :minus(a, b) | :times(a, b) | :lesser(a, b) => [a, b]
    :divided(a, b) | :divided_up(a, b) => [a, b]
  }
}

fn Formula.work_out(self) -> Int {
  match self {
    :given(value) => value
    :sum(figures) => figures.sum(figure => figure.value)
    :plus(a, b) => a.value + b.value
    :minus(a, b) => a.value - b.value
    :times(a, b) => a.value * b.value
    :box(length, width, height) => length.value * width.value * height.value
    :divided(a, b) => a.value / b.value
    :divided_up(a, b) => a.value.ceil_div(b.value)
    :lesser(a, b) => min(a.value, b.value)
  }
}

// What a reader with a pencil would check. Only a division is ever rounded.
spec fn gives(formula: Formula, answer: Int) -> Bool {
  match formula {
    :given(value) => answer == value
    :sum(figures) => answer == total(figures)
    :plus(a, b) => answer - b.value == a.value
    :minus(a, b) => answer + b.value == a.value
    :times(a, b) => answer == a.value * b.value
    :box(length, width, height) => answer == length.value * width.value * height.value
    :divided(a, b) => 0 <= a.value - answer * b.value < b.value
    :divided_up(a, b) => 0 <= answer * b.value - a.value < b.value
    :lesser(a, b) => answer == if a.value < b.value { a.value } else { b.value }
  }
}

// `heading` says which part of the morning the line belongs to.
pub type Line {
  pub readonly heading: Text,
  pub readonly label: Text,
  pub readonly formula: Formula,
  pub readonly answer: Figure,
}
  claim gives(@formula, @answer.value)

pub type Sheet { pub readonly lines: List<Line> = [], pub heading: Text = "" }
  // Each term of a line is the answer of an earlier line, so unfolding always ends at what was
  // given.
  claim every at, line in @lines {
    line.answer.line == at and every term in line.formula.figures() {
      term.line < at and @lines[term.line].answer == term
    }
  }

// The figure unfolds to a line whose answer is that very figure. Each type that holds figures has
// an `is_on`, which says this of them all, so a new field has to be added there too.
pub spec fn Sheet.has(self, figure: Figure) -> Bool {
  opaque

  figure.line < @lines.size and @lines[figure.line].answer == figure
}

pub spec fn Sheet.has_all(self, figures: [Figure]) -> Bool {
  every figure in figures { @has(figure) }
}

pub spec fn Sheet.has_if_any(self, figure: Figure?) -> Bool {
  if figure is some(found) { @has(found) }
}

pub spec fn Sheet.extends(self, earlier: Sheet) -> Bool {
  every figure: Figure {
    if earlier.has(figure) { @has(figure) }
  }
}

// Its terms are on this sheet, and a division of them would round the way that it says.
pub spec fn Sheet.allows(self, formula: Formula) -> Bool {
  @has_all(formula.figures())
    and if formula is :divided(a, b) | :divided_up(a, b) { a.value >= 0 and b.value > 0 }
}

pub fn Sheet.new() -> Sheet { Sheet {} }

pub fn Sheet.write(edit self, unit: Unit, label: Str, formula: Formula) -> Figure {
  proved require @allows(formula)
  claim @extends(old self) and @has(result)
  claim gives(formula, result.value)

  // The figure leads back to its own working, and no earlier working is disturbed.
  claim @lines.size == old @lines.size + 1 and result.line == old @lines.size
  claim @lines[result.line].answer == result and @lines[result.line].formula == formula
  claim every at in 0..old @lines.size { @lines[at] == (old @lines)[at] }

  answer = Figure { value: formula.work_out(), unit, line: @lines.size }
  @lines.push(Line { heading: @heading, label, formula, answer })
  answer
}

pub fn Sheet.volume(edit self, label: Str, formula: Formula) -> Figure {
  proved require @allows(formula)

  @write(:volume, label, formula)
}

pub fn Sheet.height(edit self, label: Str, formula: Formula) -> Figure {
  proved require @allows(formula)

  @write(:height, label, formula)
}
