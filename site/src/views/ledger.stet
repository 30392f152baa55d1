// The morning's water account, with both sides added up.
import ../desk
import ../rules/sheet { Figure }
import ./amount { Amount }

pub view Ledger() {
  closed = desk.shown.account

  <section class="ledger">
    <hgroup>
      <h2>"The water account"</h2>
      <p>"{desk.feed.label}, in m³."</p>
    </hgroup>
    <dl>
      <AccountLine label="In the flight at dawn" figure={closed.opening}/>
      <AccountLine label="In by the top lock" figure={closed.locked_in}/>
      <AccountLine label="Run down from the summit" figure={closed.run_in}/>
      <AccountLine label="To account for" figure={closed.due} class="total"/>
    </dl>
    <dl>
      <AccountLine label="Still in the flight at noon" figure={closed.closing}/>
      <AccountLine label="Out by the bottom lock" figure={closed.locked_out}/>
      <AccountLine label="Out over the last weir" figure={closed.spilled_out}/>
      <AccountLine label="Accounted for" figure={closed.found} class="total"/>
    </dl>
    <hgroup>
      <h3>"Over each weir"</h3>
      <p>"A pound spills into the next one down."</p>
    </hgroup>
    <dl>
      for at, basin in desk.shown.dawn.basins key at {
        spilled = desk.shown.over_weirs.get(at) else continue
        <AccountLine label={basin.name} figure={spilled}/>
      }
    </dl>
  </section>
}

view AccountLine(label: Str, figure: Figure, ...div) {
  <div ...>
    <dt>{label}</dt>
    <dd><Amount figure={figure} bare/></dd>
  </div>
}
