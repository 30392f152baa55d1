// Which moment of the morning the side view shows, and how it gets from one to the next.
import ./desk
import ./drawing/profile { Profile }
import ./drawing/scene { Scene }
import ./rules/morning { Morning }
import ./rules/passage { Step }

const sailing_time = 800ms
const paddle_time = 1600ms
const reading_time = 500ms

var chosen: Int? = none
pub var is_playing = false

// The picture that's being left behind, and how far it has been left, from 0 to 1.
var leaving: Scene? = none
var progress = 0.0

// Every passage has the same number of steps, and a moment counts them from dawn.
live steps_each = desk.shown.turns.first()?.passage.steps.size else 1
pub live last_moment = max(0, desk.shown.turns.size * @steps_each - 1)

// Until the keeper chooses a moment, the picture is of the first thing that would go wrong.
pub live moment = @chosen else first_grounding(desk.reckoning.now.unaided)
pub live turn_index = @moment / @steps_each
pub live turn = desk.shown.turns.get(@turn_index)
pub live step = @turn?.passage.steps.get(@moment % @steps_each) else at_dawn(desk.shown)
pub live came_from = @turn?.passage.steps.get(@moment % @steps_each - 1)?.place

pub live shape = Profile(desk.planned.flight)
pub live settled = Scene(@shape, @step, @turn?.boat)
pub live picture = @leaving?.toward(@settled, @progress) else @settled

fn first_grounding(reckoned: Morning) -> Int {
  for at, each_turn in reckoned.turns {
    trip = each_turn.passage
    if trip.first_grounding() is some(when) { return at * trip.steps.size + when }
  }

  0
}

fn at_dawn(reckoned: Morning) -> Step {
  dawn = reckoned.dawn
  Step { stage: 0, place: :summit, chambers: dawn.chambers, basins: dawn.basins }
}

// Shows a boat where it grounds, or else as it sets off.
pub fn show_turn(at: Int) {
  seek(at * @steps_each + (desk.shown.turns[at].passage.first_grounding() else 0))
}

pub fn pause() { @is_playing = false }

pub fn seek(wanted: Int) {
  pause()
  if 0 <= wanted <= @last_moment { move_to(wanted) }
}

fn move_to(next: Int) {
  // After any longer jump, a glide would take the boat through shut gates.
  is_adjacent = (next - @moment).abs() == 1 and next / @steps_each == @turn_index
  before = copy @picture
  @chosen = next
  @leaving = none
  if is_adjacent { glide_from(before) }
}

fn time_for(shown: Step) -> Duration {
  if (shown.flow?.amount.value else 0) > 0 { paddle_time } else { sailing_time }
}

pub action glide_from(before: Scene) {
  restart if running

  if Window.matches_media("(prefers-reduced-motion: reduce)") { return }
  (@leaving, @progress) = (before, 0.0)
  start = await Window.next_frame()
  milliseconds = F64(time_for(@step).ms())
  while @progress < 1.0 {
    now = await Window.next_frame()
    @progress = min(1.0, (now - start) / milliseconds)
  }

  @leaving = none
}

// The first play starts with the boat that's on show, and one at the end starts over.
pub fn play_or_pause() {
  @is_playing = not @is_playing
  if @chosen is none { move_to(@turn_index * @steps_each) }
  if @is_playing and @moment == @last_moment { move_to(0) }
}

task play {
  run while @is_playing

  await sleep(reading_time)
  while @moment < @last_moment {
    move_to(@moment + 1)
    await sleep(time_for(@step) + if @step.flow is none { 0ms } else { reading_time })
  }

  @is_playing = false
}

pub fn reset() { (@chosen, @leaving, @is_playing) = (none, none, false) }
