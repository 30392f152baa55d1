// Which moment of the morning the side view shows, and how it gets from one to the next.
import ./desk
import ./drawing/profile { Profile }
import ./drawing/scene { Scene }
import ./rules/morning { Morning }
import ./rules/passage { Step }

const sailing_time = 800ms
const paddle_time = 1600ms
const caption_time = 500ms

// A top-up adds steps to a passage, but a boat's place in the order and the stage that it has
// reached mean the same in either morning.
data Point { turn: Size, stage: Size }
Point is Ordered

var chosen: Point? = none
pub var is_playing = false

// The picture that's being left behind, and how far it has been left, from 0 to 1.
var leaving: Scene? = none
var progress = 0.0

// A moment counts the steps from dawn.
live points = points_of(desk.shown)
pub live last_moment = max(0, @points.size - 1)

// Until the keeper chooses a moment, the picture is of the first thing that would go wrong.
live point = @chosen else first_grounding(desk.reckoning.now.unaided)
pub live moment = @points.find_last_where(passed => passed <= @point) else 0
pub live turn_index = @point.turn
pub live turn = desk.shown.turns.get(@turn_index)
live step_index = @moment - setting_off(@turn_index)
pub live step = @turn?.passage.steps.get(@step_index) else at_dawn(desk.shown)
pub live came_from = @turn?.passage.steps.get(@step_index - 1)?.place

pub live shape = Profile(desk.planned.flight)
pub live settled = Scene(@shape, @step, @turn?.boat)
pub live picture = @leaving?.toward(@settled, @progress) else @settled

fn points_of(reckoned: Morning) -> List<Point> {
  var found = List<Point>()
  for at, each_turn in reckoned.turns {
    found.append(each_turn.passage.steps.map(taken => Point { turn: at, stage: taken.stage }))
  }

  found
}

// The moment at which a boat sets off.
fn setting_off(at: Int) -> Int { @points.count(passed => passed.turn < at) }

fn first_grounding(reckoned: Morning) -> Point {
  for at, each_turn in reckoned.turns {
    trip = each_turn.passage
    when = trip.first_grounding() else continue
    return Point { turn: at, stage: trip.steps[when].stage }
  }

  Point { turn: 0, stage: 0 }
}

fn at_dawn(reckoned: Morning) -> Step {
  dawn = reckoned.dawn
  Step { stage: 0, place: :summit, chambers: dawn.chambers, basins: dawn.basins }
}

// Shows a boat where it grounds, or else as it sets off.
pub fn show_turn(at: Int) {
  seek(setting_off(at) + (desk.shown.turns[at].passage.first_grounding() else 0))
}

pub fn pause() { @is_playing = false }

pub fn seek(wanted: Int) {
  pause()
  if 0 <= wanted <= @last_moment { move_to(wanted) }
}

fn move_to(next: Int) {
  // After any longer jump, a glide would take the boat through shut gates.
  is_adjacent = (next - @moment).abs() == 1 and @points[next].turn == @turn_index
  before = copy @picture
  @chosen = @points[next]
  @leaving = none
  if is_adjacent { glide_from(before) }
}

fn time_for(shown: Step) -> Duration {
  if (shown.flow?.amount.value else 0) > 0 or shown.top_up is not none {
    paddle_time
  } else {
    sailing_time
  }
}

pub action glide_from(before: Scene) {
  restart if running

  if Window.matches_media("(prefers-reduced-motion: reduce)") { return }
  (@leaving, @progress) = (before, 0.0)
  start = await Window.next_frame()
  milliseconds = F64(time_for(@step).ms())
  while @progress < 1.0 {
    now = await Window.next_frame()
    @progress = min(1.0, (now - start) / milliseconds)
  }

  @leaving = none
}

// The first play starts with the boat that's on show, and one at the end starts over.
pub fn play_or_pause() {
  @is_playing = not @is_playing
  if @chosen is none { move_to(setting_off(@turn_index)) }
  if @is_playing and @moment == @last_moment { move_to(0) }
}

task play {
  run while @is_playing

  await sleep(caption_time)
  while @moment < @last_moment {
    move_to(@moment + 1)
    is_sailing = @step.flow is none and @step.top_up is none
    await sleep(time_for(@step) + if is_sailing { 0ms } else { caption_time })
  }

  @is_playing = false
}

pub fn reset() { (@chosen, @leaving, @is_playing) = (none, none, false) }
