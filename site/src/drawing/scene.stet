// The parts of the side view that move: the surface of the water, and the boat.
import ../rules/boats { Boat }
import ../rules/passage { Step }
import ./profile { Profile }

// `reaches` and `locks` have the height of each surface, in the order of a Profile's.
pub data Scene { reaches: List<F64>, locks: List<F64>, boat_x: F64, waterline: F64 }

pub fn Scene.new(shape: Profile, step: Step, boat: Boat?) -> Scene {
  reaches = List.filled_by(shape.reaches.size, at => {
    reach = shape.reaches[at]
    if step.basins.get(at - 1) is some(basin) {
      reach.level(basin.depth.value)
    } else {
      reach.crest
    }
  })

  var locks = List.filled_by(shape.locks.size, at => {
    chamber = step.chambers[at]
    between(reaches[at + 1], reaches[at], F64(chamber.held.value) / F64(chamber.lockful.value))
  })

  // A boat that waits while the lock below is filled is behind shut gates, and doesn't sink with
  // the pound.
  if step.place is :lock(at) and step.flow is some(flow) and flow.lock != at {
    basin = step.basins[at]
    locks[at] =
      shape.reaches[at + 1].level((basin.held.value + flow.amount.value) / basin.area.value)
  }

  (span, surface) = match step.place {
    :summit => (shape.reaches[0], reaches[0])
    :lock(at) => (shape.locks[at], locks[at])
    :pound(at) => (shape.reaches[at + 1], reaches[at + 1])
    :river => (shape.reaches[locks.size], reaches[locks.size])
  }

  // A boat that's aground sits on the bed, with its waterline in the air.
  waterline = min(surface, span.level(boat?.draft.units else 0))
  Scene { reaches, locks, boat_x: span.middle(), waterline }
}

// The scene part of the way to the next, setting off and arriving gently.
pub fn Scene.toward(self, next: Scene, progress: F64) -> Scene {
  share = progress * progress * (3.0 - 2.0 * progress)
  Scene {
    reaches: each_between(@reaches, next.reaches, share),
    locks: each_between(@locks, next.locks, share),
    boat_x: between(@boat_x, next.boat_x, share),
    waterline: between(@waterline, next.waterline, share),
  }
}

fn each_between(from: [F64], to: [F64], share: F64) -> List<F64> {
  List.filled_by(to.size, at => between(from[at], to[at], share))
}

fn between(from: F64, to: F64, share: F64) -> F64 { from + (to - from) * share }
