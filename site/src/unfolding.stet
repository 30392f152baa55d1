// Which figure has been unfolded, and how far.
import ./desk
import ./playback
import ./rules/sheet { Figure }
import ./rules/working { trail_from }

// That's enough to get from a depth to a chamber's size.
const first_unfolding = 4

// Each figure here is one of the terms of the one before it.
pub var trail: List<Figure> = []

// None of them is left over from another sheet.
tested claim @trail.all(figure => desk.reckoning.paper.lines.get(figure.line)?.answer == figure)

// The id of the button that was unfolded, which gets the focus back afterward.
pub var opener = ""

pub fn open(figure: Figure, button: Str) {
  @trail = trail_from(desk.reckoning.paper, figure, first_unfolding)
  @opener = button
  playback.pause()
  Window.focus("working")
  Window.scroll_into_view(button)
}

// Unfolds one of the terms of the figure at `position`, in place of whatever followed that.
pub fn follow(position: Size, term: Figure) {
  @trail.truncate(position + 1)
  @trail.push(term)
  Window.scroll_into_view("sum-{position + 1}")
}

pub fn close() {
  if not @trail.is_empty() { return_focus(@opener) }
  forget()
}

// This leaves the focus where it is, unless that's in the working.
pub fn forget() {
  if not Window.find("#working:focus-within", "id").is_empty() { return_focus(@opener) }
  (@trail, @opener) = ([], "")
}

action return_focus(button: Text) {
  restart if running

  // Whatever closed the working may take its figure off the page too.
  await next_draw()
  Window.focus(if Window.find("#{button}", "id").is_empty() { "play" } else { button })
}
