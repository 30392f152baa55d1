// The answer in a few words: who grounds where, and what to run down.
import icons { Icon }
import ../desk
import ../rules/advice { Instructions, instructions }
import ../rules/boats { Boat }
import ../rules/findings { Case }
import ../rules/sheet { Figure }
import ../rules/summary { Summary }
import ./amount { Amount }

pub view Verdict() {
  var shows_all = false
  live found = Summary(desk.reckoning.now)

  // A boat is left out of both lists or neither. None that's left out has a warning.
  live hidden: List<Boat> = if @shows_all { [] } else { @found.left_out }

  <section class="verdict" aria-label="Verdict" aria-live="polite">
    if desk.planned.boats.is_empty() {
      <div class="quiet">
        <h2>"No boats yet"</h2>
        <p>"Add the morning’s first boat to see what it does to the levels."</p>
      </div>
    } else if @found.aground.is_empty() {
      <div class="clear">
        <h2><Icon name={icons.circle_check}/>"Every boat floats"</h2>
        <p>"In this order, there’s no need to run any water down."</p>
      </div>
    } else {
      <Trouble aground={@found.aground} hidden={@hidden}/>
      <Advice beyond_help={@found.beyond_help} hidden={@hidden}/>
      if not @found.left_out.is_empty() {
        <button class="small" on.click={@shows_all = not @shows_all}>
          if @shows_all {
            "Show only the first few"
          } else {
            "Show all {@found.aground.size} boats"
          }
        </button>
      }
    }
  </section>
}

view Trouble(aground: [Case], hidden: [Boat]) {
  <div class="trouble">
    <h2>
      <Icon name={icons.triangle_alert}/>
      if aground is [only] {
        "{only.label} will ground"
      } else {
        "{aground.size} boats will ground"
      }
    </h2>
    for case in aground.filter(other => not hidden.has(other.boat)) key case.boat.id {
      <p>
        if aground.size == 1 { "It’s " } else { <b>{case.label}</b> " is " }
        for at, finding in case.findings key at {
          {joiner(at, case.findings)} <Amount figure={finding.figure}/>
          " short in {finding.pound_label}"
        }
        "."
      </p>
    }
  </div>
}

view Advice(beyond_help: [Case], hidden: [Boat]) {
  aided = desk.reckoning.now.aided

  <div class="advice">
    <h2>
      <Icon name={icons.droplets}/>
      if aided.account.run_in.value == 0 {
        "Running water down won’t do it"
      } else {
        "Run down " <Amount figure={aided.account.run_in}/>
      }
    </h2>
    for given in instructions(aided) key given.boat.id {
      if not hidden.has(given.boat) { <ForOneBoat given={given}/> }
    }
    for case in beyond_help key case.boat.id {
      <p class="danger">
        <b>{case.label}</b> " will ground even so. It needs " <Amount figure={case.needs}/>
        ", and even brim full there’s only "
        for at, finding in case.findings key at {
          {joiner(at, case.findings)} <Amount figure={finding.figure}/> " in {finding.pound_label}"
        }
        "."
      </p>
    }
  </div>
}

view ForOneBoat(given: Instructions) {
  if not given.runs.is_empty() {
    <p>
      "Just before " <b>{given.label}</b> ": "
      for at, run in given.runs key at {
        {joiner(at, given.runs)} <Amount figure={run.amount}/> " to {run.pound_label} "
        <StopAt mark={run.mark}/>
      }
      "."
    </p>
  }
  for hold in given.holds key hold.pound_label {
    <p>
      "Hold " <b>{given.label}</b> " in {hold.lock_label}: "
      if hold.ahead_label is some(ahead) { "empty it, fill {ahead}" } else { "fill it" }
      ", then top up {hold.pound_label} with " <Amount figure={hold.amount}/> " "
      <StopAt mark={hold.mark}/> "."
    </p>
  }
}

view StopAt(mark: Figure) {
  <span class="stop">"(stop at " <Amount figure={mark}/> ")"</span>
}

// What goes before an item, so that they read as "a, b and c".
fn joiner<T>(at: Size, items: [T]) -> Text {
  if at == 0 { "" } else if at == items.size - 1 { " and " } else { ", " }
}
