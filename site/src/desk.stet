// The keeper's plan, and what follows from it.
import storage
import extra/undo
import widgets/toasts
import ./playback
import ./rules/boats { Boat }
import ./rules/forecast { Forecast }
import ./rules/plan { Plan, swapped }
import ./rules/sample { sample_plan }
import ./rules/turn { Feed }
import ./unfolding

live saved = storage.slot("plan", sample_plan, on.outside_change: hear_other_tab())

pub live planned = @saved.value
pub live is_unreadable = @saved.is_unreadable
pub var history = undo.History<Plan>.new(max_steps: 200)
pub var feed = Feed.unaided

// The plan as it was before the entry that's being typed, which will be one step to undo.
var before_typing: Plan? = none
pub live is_typing = @before_typing is not none

// The plan as it was before the last change, if that only changed the order of the boats.
var before_reorder: Plan? = none

tested claim if @before_reorder is some(before) {
  before.boats.sorted_by(boat => boat.id) == @planned.boats.sorted_by(boat => boat.id)
    and before.flight == @planned.flight
    and before.allowance == @planned.allowance
}

// The id of a boat that's waiting for another to swap with.
pub var picked: Int? = none

pub live reckoning = Forecast(@planned, earlier: @before_reorder)
pub live shown = @reckoning.now.fed(@feed)
pub live shown_before = @reckoning.compared?.before.fed(@feed)

pub fn choose_feed(chosen: Feed) {
  playback.glide_from(playback.picture)
  @feed = chosen
  unfolding.forget()
}

// Saves an entry as it stands. While that's invalid, the boat is as it was before the entry began.
pub fn follow_typing(changed: Boat?) {
  before = copy (@before_typing else @planned)
  next = changed.map(boat => before.with_changed_boat(boat)) else before
  @before_typing = before
  if next != @planned { adopt(next) }
}

pub fn finish_typing() {
  before = @before_typing.take() else return
  if before != @planned { @history.record(before) }
}

// Returns false if another tab's change came first, and so this one wasn't made.
pub fn change(next: Plan) -> ignorable Bool {
  finish_typing()
  if next == @planned { return true }

  @history.record(@planned)
  adopt(next)
}

pub fn reorder(order: [Boat]) {
  if order == @planned.boats { return }

  before = copy @planned
  if change(Plan { ..before, boats: order }) { @before_reorder = before }
}

// Picks one boat of a swap. The second pick makes it, and picking the same boat again calls it off.
pub fn pick(id: Int) {
  first = @planned.boats.find_where(boat => boat.id == @picked) else {
    @picked = id
    return
  }

  second = @planned.boats.find_where(boat => boat.id == id) else return
  unpick()
  reorder(swapped(@planned.boats, first, second))
}

pub fn unpick() { @picked = none }

// This leads to a new sheet, on which an unfolded figure's line number would mean something else.
pub fn stop_comparing() {
  @before_reorder = none
  unfolding.forget()
}

pub fn step_back() {
  finish_typing()
  var earlier = copy @planned
  if @history.undo(edit earlier) { adopt(earlier) }
}

pub fn step_forward() {
  finish_typing()
  var later = copy @planned
  if @history.redo(edit later) { adopt(later) }
}

// `next` was made from the plan on show, so it mustn't replace any other.
fn adopt(next: Plan) -> ignorable Bool {
  seen = copy @planned
  @saved.read_again()
  if @planned != seen {
    toasts.show("Another tab has changed the plan. Look it over, and try again.", kind: :error)
    return false
  }

  @saved.set(next)
  forget_last_plan()
  true
}

// A tab that the browser has frozen doesn't hear what the others save.
task catch_up_on_waking {
  loop {
    await Window.wait_for(["visibilitychange"])
    @saved.read_again()
  }
}

// An undo here would wipe out the other tab's work.
fn hear_other_tab() {
  @history.clear()
  @before_typing = none
  forget_last_plan()
}

fn forget_last_plan() {
  stop_comparing()
  unpick()
  playback.reset()
}
