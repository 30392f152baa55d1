// The arithmetic behind a figure, as a row of sums along the bottom of the window.
import icons { Icon }
import ../desk
import ../rules/sheet { Line }
import ../rules/working { Term, remark, terms }
import ../unfolding

pub view WorkingPanel() {
  if unfolding.trail.is_empty() { return }

  <aside id="working" class="working" aria-label="The working" tabindex="-1" key={unfolding.opener}>
    <header>
      <h2>"The working"</h2>
      <p>"Choose any underlined figure to go further back."</p>
      <button class="ghost icon small" aria-label="Close the working" on.click={unfolding.close()}>
        <Icon name={icons.x}/>
      </button>
    </header>
    <ol>
      for position, figure in unfolding.trail key position {
        line = desk.reckoning.paper.lines.get(figure.line) else continue
        <Sum line={line} position={position}/>
      }
    </ol>
  </aside>
}

view Sum(line: Line, position: Size) {
  <li id="sum-{position}" class="sum">
    <small>{line.heading}</small>
    <h3>{line.label}</h3>
    for at, term in terms(line.formula) key at {
      <TermRow term={term} heading={line.heading} position={position}/>
    }
    <div class="answer">
      <span class="label">{remark(line.formula)}</span>
      <span class="sign">"="</span>
      <span class="value">{line.answer.text()}</span>
    </div>
  </li>
}

view TermRow(term: Term, heading: Str, position: Size) {
  source = desk.reckoning.paper.lines.get(term.figure.line) else return

  <div class="term">
    <span class="label">
      {source.label}
      if source.heading != heading { <small>{source.heading}</small> }
    </span>
    <span class="sign">{term.sign}</span>
    if source.formula is :given(_) {
      <span class="value">{term.figure.text()}</span>
    } else {
      <button
        class="plain amount value"
        aria-expanded={unfolding.trail.get(position + 1) == term.figure}
        on.click={unfolding.follow(position, term.figure)}
      >
        {term.figure.text()}
      </button>
    }
  </div>
}
