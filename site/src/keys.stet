// The page's keys. What Ctrl+Z and Ctrl+Shift+Z do depends on where the focus is:
// - Outside any field that takes typing, `press` has them do what Undo and Redo do.
// - In a listed boat's field, `press_in_boat_field` ends the entry, and then does the same.
// - In any other field they're left to the browser, and `confine_browser_undo` keeps it there.
import browser
import widgets/shortcuts { Command }
import ./desk
import ./unfolding

type Shortcut = undo | redo | dismiss

// As a constant, its keys would have to be proved valid for app.stet's claim, which stet can't do.
live commands: List<Command<Shortcut>> = [
  Command { id: Shortcut.undo, label: "Undo", keys: "mod+z" },
  Command { id: Shortcut.redo, label: "Redo", keys: "mod+shift+z" },
  Command { id: Shortcut.dismiss, label: "Dismiss", keys: "escape" },
]

var listener = shortcuts.Listener()

fn obey(shortcut: Shortcut) {
  match shortcut {
    :undo => desk.step_back()
    :redo => desk.step_forward()
    :dismiss => if desk.picked is none { unfolding.close() } else { desk.unpick() }
  }
}

// The listener passes over the undo keys while the focus is in a field that takes typing.
pub fn press(key: KeyEvent) {
  if @listener.press(key, @commands) is some(shortcut) { obey(shortcut) }
}

// Pressing Undo or Redo would end the entry, by taking the focus, so their keys end it too.
pub fn press_in_boat_field(key: KeyEvent, end_entry: fn()) {
  pressed = shortcuts.keys_of(key)
  shortcut = @commands.first_where(command => command.keys == pressed)?.id else return
  if shortcut is not :undo | :redo { return }

  key.prevent_default()
  end_entry()
  obey(shortcut)
}

// The browser has one history of typing for the whole page, so its undo can reach any field. It may
// only change the one with the focus, and never a listed boat's, which would be saved.
pub fn confine_browser_undo(handle: EventHandle) {
  typing = browser.event_of(handle)?.as<InputEvent>() else return
  if not typing.input_type.starts_with("history") { return }

  field = typing.target?.as<Element>() else return
  if not field.matches(":focus:not(.boat input)") { typing.prevent_default() }
}
