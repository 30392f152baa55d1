// Which moment of the morning the side view shows.
import ./desk
import ./drawing/profile { Profile }
import ./drawing/scene { Scene }
import ./rules/morning { Morning }
import ./rules/passage { Step }

pub data Position { turn: Int = 0, step: Int = 0 }

var chosen: Position? = none

// Until the keeper chooses a moment, the picture is of the first thing that would go wrong.
pub live position = @chosen else first_grounding(desk.reckoning.now.unaided)
pub live turn = desk.shown.turns.get(@position.turn)
pub live step = @turn?.passage.steps.get(@position.step) else at_dawn(desk.shown)

pub live shape = Profile(desk.planned.flight)
pub live picture = Scene(@shape, @step, @turn?.boat)

fn first_grounding(reckoned: Morning) -> Position {
  for at, each_turn in reckoned.turns {
    if each_turn.passage.first_grounding() is some(when) {
      return Position { turn: at, step: when }
    }
  }

  Position {}
}

fn at_dawn(reckoned: Morning) -> Step {
  Step {
    place: :summit,
    flow: none,
    chambers: reckoned.dawn.chambers,
    basins: reckoned.dawn.basins,
  }
}

// Shows a boat where it grounds, or else as it sets off.
pub fn show_turn(at: Int) {
  @chosen = Position { turn: at, step: desk.shown.turns[at].passage.first_grounding() else 0 }
}

pub fn reset() { @chosen = none }
