import ../rules/sheet { Figure }

// A figure, which is `bare` where something else gives its unit.
pub view Amount(figure: Figure, bare: Bool = false) {
  <span class="amount">
    if bare { {figure.digits()} } else { {figure.text()} }
  </span>
}
