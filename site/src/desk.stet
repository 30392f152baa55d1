// The keeper's plan, and what follows from it.
import storage
import extra/undo
import ./playback
import ./rules/forecast { Forecast }
import ./rules/morning { Feed }
import ./rules/plan { Plan }
import ./rules/sample { sample_plan }
import ./unfolding

live saved = storage.slot("plan", sample_plan, on.outside_change: hear_other_tab())
pub live planned = @saved.value
pub var history = undo.History<Plan>.new(max_steps: 200)
pub var feed = Feed.unaided

pub live reckoning = Forecast(@planned)
pub live shown = @reckoning.now.fed(@feed)

pub fn choose_feed(chosen: Feed) {
  playback.glide_from(playback.picture)
  @feed = chosen
  unfolding.forget()
}

pub fn change(next: Plan) {
  if next == @planned { return }

  @history.record(@planned)
  adopt(next)
}

pub fn step_back() {
  var earlier = copy @planned
  if @history.undo(edit earlier) { adopt(earlier) }
}

pub fn step_forward() {
  var later = copy @planned
  if @history.redo(edit later) { adopt(later) }
}

fn adopt(next: Plan) {
  @saved.set(next)
  forget_last_plan()
}

// An undo here would wipe out the other tab's work.
fn hear_other_tab() {
  @history.clear()
  forget_last_plan()
}

// A new plan has a new sheet, on which the old figures' line numbers mean something else.
fn forget_last_plan() {
  unfolding.forget()
  playback.reset()
}
