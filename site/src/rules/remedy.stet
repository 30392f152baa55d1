// How much water to run down before a boat sets off, so that it floats all the way.
import ./boats { Direction }
import ./passage { Passage, Step }
import ./sheet { Figure, Sheet }
import ./water { Water }

// A pound is `hopeless` for a boat if even starting brim full would leave it too shallow.
pub type Remedy = not_needed | run(amount: Figure) | hopeless(best_depth: Figure)

// Runs down the least water that floats the boat, and returns a remedy for each pound. It works
// from the top down, because a pound that no longer runs dry sends a fuller lock to the next.
pub fn prepare(
  edit paper: Sheet,
  edit flight: Water,
  direction: Direction,
  needs: Figure,
) -> List<Remedy> {
  claim flight.opening() == old flight.opening()

  var remedies = List<Remedy>()
  var trial = rehearse(edit paper, flight, direction, needs)
  for pound in 0..flight.basins.size {
    remedy = remedy_for(edit paper, trial, pound)
    if remedy is :run(amount) {
      flight.run_down(edit paper, pound, amount)
      trial = rehearse(edit paper, flight, direction, needs)
    }

    remedies.push(remedy)
  }

  remedies
}

// Works out the passage on a copy of the water.
fn rehearse(edit paper: Sheet, flight: Water, direction: Direction, needs: Figure) -> Passage {
  heading = replace(edit paper.heading, "{paper.heading}, in rehearsal")
  var scratch = copy flight
  trial = Passage(edit paper, edit scratch, direction, needs)
  paper.heading = heading
  trial
}

// Whichever way a boat is going, a pound is at its lowest for it once the lock below has been
// filled. So just before that, the pound has to hold enough for both the lock and the boat.
fn remedy_for(edit paper: Sheet, trial: Passage, pound: Size) -> Remedy {
  if trial.soundings[pound].short_by is none { return :not_needed }

  before = step_before_filling(trial.steps, pound + 1)
  basin = before.basins[pound]
  to_float = paper.volume("To float the boat in {basin.name}", :times(basin.area, trial.needs))
  to_fill = before.chambers[pound + 1].room(edit paper)
  enough = paper.volume("{basin.name} has to hold", :plus(to_float, to_fill))
  if enough.value <= basin.brim.value {
    return :run(paper.volume("To run down to {basin.name}", :minus(enough, basin.held)))
  }

  drawn = paper.volume("Drawn from a brim-full pound", :lesser(to_fill, basin.brim))
  left = paper.volume("Most that can be left in {basin.name}", :minus(basin.brim, drawn))
  :hopeless(paper.height("Best depth in {basin.name}", :divided(left, basin.area)))
}

fn step_before_filling(steps: [Step], lock: Size) -> read Step {
  at = steps.find_where(
    step => step.flow is some(flow) and flow.lock == lock and flow.paddles == :fill
  ) else panic("a passage fills every lock once")
  steps[at - 1]
}
