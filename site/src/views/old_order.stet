// What the order before the last swap cost over the whole morning.
import ../desk
import ../rules/forecast { Outlook }
import ./amount { Amount }

pub view OldOrder() {
  compared = desk.reckoning.compared else return
  (before, now) = (compared.before, desk.reckoning.now)

  <div class="old-order" role="status">
    <div>
      <p><b>"The old order"</b> <Cost outlook={before}/> "."</p>
      <p>
        <b>"This order"</b> <Cost outlook={now}/>
        match compared.change {
          :less(saved) => <span>", which is " <Amount figure={saved}/> " less."</span>
          :more(spent) => <span>", which is " <Amount figure={spent}/> " more."</span>
          :same => ", which is the same."
        }
      </p>
    </div>
    <div class="row">
      <button class="small" on.click={desk.step_back()}>"Put it back"</button>
      <button class="small" on.click={desk.stop_comparing()}>"Keep this order"</button>
    </div>
  </div>
}

view Cost(outlook: Outlook) {
  aground = outlook.unaided.boats_aground()
  beyond_help = outlook.aided.boats_aground()
  top_ups = outlook.aided.top_up_count()
  closed = outlook.aided.account

  if aground == 0 {
    " floats every boat, and draws "
  } else {
    " grounds {aground.with_noun("boat", "boats")}. With "
    <Amount figure={closed.run_in}/>
    " run down, "
    if top_ups > 0 { "including {top_ups.with_noun("top-up", "top-ups")}, " }
    "it "
    if beyond_help > 0 {
      "still grounds {beyond_help.with_noun("boat", "boats")}, and "
    }
    "draws "
  }
  <Amount figure={closed.entered}/> " from the summit"
}
