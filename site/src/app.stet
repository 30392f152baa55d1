import browser
import widgets/dialog
import widgets/shortcuts { Command }
import widgets/toasts
import widgets/tooltips
import ./desk
import ./unfolding
import ./views/assumptions { Assumptions }
import ./views/ledger { Ledger }
import ./views/levels { Levels }
import ./views/masthead { Masthead }
import ./views/order { Order }
import ./views/player { Player }
import ./views/side_view { SideView }
import ./views/verdict { Verdict }
import ./views/working_panel { WorkingPanel }

// The keeper's plan gives way to the sample only once they've agreed.
claim before masthead.restore_sample() { dialog.confirm returned true }

type Shortcut = undo | redo | dismiss

// As a constant, its keys would have to be proved valid for the claim above, which stet can't do.
live commands: List<Command<Shortcut>> = [
  Command { id: Shortcut.undo, label: "Undo", keys: desk.undo_keys },
  Command { id: Shortcut.redo, label: "Redo", keys: desk.redo_keys },
  Command { id: Shortcut.dismiss, label: "Dismiss", keys: "escape" },
]

fn obey(shortcut: Shortcut) {
  match shortcut {
    :undo => desk.step_back()
    :redo => desk.step_forward()
    :dismiss => if desk.picked is none { unfolding.close() } else { desk.unpick() }
  }
}

// The browser has one history of typing for the whole page, so its undo can reach any field. It may
// only change the one with the focus, and never a listed boat's, which would be saved.
fn confine_browser_undo(handle: EventHandle) {
  typing = browser.event_of(handle)?.as<InputEvent>() else return
  if not typing.input_type.starts_with("history") { return }

  field = typing.target?.as<Element>() else return
  if not field.matches(":focus:not(.boat input)") { typing.prevent_default() }
}

view Page() {
  var listener = shortcuts.Listener()

  <div
    on.keydown={if @listener.press(event, @commands) is some(shortcut) { obey(shortcut) }}
    on.beforeinput={confine_browser_undo(event.handle)}
  >
    <div class="page">
      <Masthead/>
      <aside class="sidebar"><Order/><Ledger/></aside>
      <main>
        if desk.is_unreadable {
          <p class="danger" role="alert">
            "Your saved plan couldn’t be read, so this is the sample flight and its boats."
          </p>
        }
        <Verdict/>
        <section class="stage" aria-label="The flight"><SideView/><Player/></section>
        <Levels/>
        <Assumptions/>
      </main>
    </div>
    <WorkingPanel/>
    <dialog.ConfirmDialog/>
    <toasts.ToastList/>
    <tooltips.Tooltips/>
  </div>
}
