// The worksheet on which all the arithmetic is done. A Figure can only be made by writing a line
// here, so the working that the page unfolds is the calculation itself, and not a retelling of it.
import ./units { Unit }

// A quantity, with the number of the line that worked it out.
pub type Figure { pub readonly value: Int, pub readonly unit: Unit, pub readonly line: Size }

pub fn Figure.digits(self) -> Text { @unit.digits(@value) }

pub fn Figure.text(self) -> Text { "{@digits()} {@unit.symbol}" }

pub spec fn total(figures: [Figure]) -> Int { figures.sum(figure => figure.value) }

pub type Formula =
  | given(Int)
  | sum(List<Figure>)
  | plus(Figure, Figure)
  | minus(Figure, Figure)
  | times(Figure, Figure)
  | box(length: Figure, width: Figure, height: Figure)
  | divided(Figure, Figure)
  | lesser(Figure, Figure)

fn Formula.work_out(self) -> Int {
  match self {
    :given(value) => value
    :sum(figures) => figures.sum(figure => figure.value)
    :plus(a, b) => a.value + b.value
    :minus(a, b) => a.value - b.value
    :times(a, b) => a.value * b.value
    :box(length, width, height) => length.value * width.value * height.value
    :divided(a, b) => a.value / b.value
    :lesser(a, b) => min(a.value, b.value)
  }
}

// What a reader with a pencil would check. A division is rounded down, and nothing else is rounded.
spec fn gives(formula: Formula, answer: Int) -> Bool {
  match formula {
    :given(value) => answer == value
    :sum(figures) => answer == total(figures)
    :plus(a, b) => answer - b.value == a.value
    :minus(a, b) => answer + b.value == a.value
    :times(a, b) => answer == a.value * b.value
    :box(length, width, height) => answer == length.value * width.value * height.value
    :divided(a, b) => a.value < 0 or b.value <= 0 or 0 <= a.value - answer * b.value < b.value
    :lesser(a, b) => answer == if a.value < b.value { a.value } else { b.value }
  }
}

// `heading` says which part of the morning the line belongs to.
pub type Line {
  pub readonly heading: Text,
  pub readonly label: Text,
  pub readonly formula: Formula,
  pub readonly answer: Figure,
}
  claim gives(@formula, @answer.value)

pub type Sheet { pub readonly lines: List<Line> = [], pub heading: Text = "" }

pub fn Sheet.new() -> Sheet { Sheet {} }

pub fn Sheet.write(edit self, unit: Unit, label: Str, formula: Formula) -> Figure {
  claim gives(formula, result.value)

  // The figure leads back to its own working, and no earlier working is disturbed.
  claim @lines.size == old @lines.size + 1 and result.line == old @lines.size
  claim @lines[result.line].answer == result and @lines[result.line].formula == formula
  claim every at in 0..old @lines.size { @lines[at] == (old @lines)[at] }

  answer = Figure { value: formula.work_out(), unit, line: @lines.size }
  @lines.push(Line { heading: @heading, label, formula, answer })
  answer
}

pub fn Sheet.volume(edit self, label: Str, formula: Formula) -> Figure {
  @write(:volume, label, formula)
}

pub fn Sheet.height(edit self, label: Str, formula: Formula) -> Figure {
  @write(:height, label, formula)
}
