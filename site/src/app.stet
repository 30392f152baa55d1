import widgets/dialog
import widgets/toasts
import widgets/tooltips
import ./desk
import ./keys
import ./views/assumptions { Assumptions }
import ./views/ledger { Ledger }
import ./views/levels { Levels }
import ./views/masthead { Masthead }
import ./views/order { Order }
import ./views/player { Player }
import ./views/side_view { SideView }
import ./views/verdict { Verdict }
import ./views/working_panel { WorkingPanel }

// The keeper's plan gives way to the sample only once they've agreed.
claim before masthead.restore_sample() { dialog.confirm returned true }

view Page() {
  <div on.keydown={keys.press(event)} on.beforeinput={keys.confine_browser_undo(event.handle)}>
    <div class="page">
      <Masthead/>
      <aside class="sidebar"><Order/><Ledger/></aside>
      <main>
        if desk.is_unreadable {
          <p class="danger" role="alert">
            "Your saved plan couldn’t be read, so this is the sample flight and its boats."
          </p>
        }
        <Verdict/>
        <section class="stage" aria-label="The flight"><SideView/><Player/></section>
        <Levels/>
        <Assumptions/>
      </main>
    </div>
    <WorkingPanel/>
    <dialog.ConfirmDialog/>
    <toasts.ToastList/>
    <tooltips.Tooltips/>
  </div>
}
