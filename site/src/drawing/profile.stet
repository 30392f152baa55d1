// Where each part of a flight goes in the side view, which runs downhill from left to right.
// Depths are drawn at a larger scale than falls, or the few centimeters that matter wouldn't show.
import ../rules/flight { Flight }

pub const units_per_cm = 0.25

const units_per_cm_of_fall = 0.125
const sky_height = 72.0
const ground_height = 74.0
const least_width = 1000.0
const lock_width = 84.0
const end_width = 88.0

// The summit and the river are drawn deep enough for any boat.
const end_depth = 170.0 * units_per_cm

// A stretch of water. `crest` is its surface when it's as full as it can be.
pub data Span { left: F64, right: F64, crest: F64, bed: F64 }

pub fn Span.width(self) -> F64 { @right - @left }

pub fn Span.middle(self) -> F64 { (@left + @right) / 2.0 }

pub fn Span.level(self, depth_in_cm: Int) -> F64 { @bed - F64(depth_in_cm) * units_per_cm }

// `reaches` has the summit, each pound and the river, so lock n lies between reaches n and n + 1.
pub data Profile { reaches: List<Span>, locks: List<Span>, width: F64, height: F64 }

pub fn Profile.new(measured: Flight) -> Profile {
  var reaches = List<Span>(), left = 0.0, crest = sky_height
  for at, width in reach_widths(measured) {
    depth = measured.pounds.get(at - 1).map(pound => F64(pound.weir_height.units) * units_per_cm)
    reaches.push(Span { left, right: left + width, crest, bed: crest + (depth else end_depth) })
    left += width + lock_width
    if measured.locks.get(at) is some(lock) { crest += F64(lock.fall.units) * units_per_cm_of_fall }
  }

  locks = List.filled_by(measured.locks.size, at => lock_between(reaches[at], reaches[at + 1]))
  river = reaches[reaches.size - 1]
  var height = river.bed + 28.0
  for reach in reaches[..reaches.size - 1] { height = max(height, reach.bed + ground_height) }
  Profile { reaches, locks, width: river.right, height }
}

fn lock_between(above: Span, below: Span) -> Span {
  Span { left: above.right, right: below.left, crest: above.crest, bed: max(above.bed, below.bed) }
}

// A longer pound is drawn longer, though not in proportion. A short flight is stretched to fit.
fn reach_widths(measured: Flight) -> List<F64> {
  pounds = measured.pounds.map(pound => 66.0 + 5.0 * F64(min(pound.length, 400)).sqrt())
  widths = [end_width] + pounds + [end_width]
  spare = max(0.0, least_width - widths.sum() - F64(measured.locks.size) * lock_width)
  widths.map(width => width + spare / F64(widths.size))
}

// The outline of the ground, as an SVG path. It overhangs the picture, to hide its other edges.
pub fn Profile.ground(self) -> Text {
  var path = "M-2 {@height + 2.0}"
  for at, reach in @reaches {
    path.add(" V{reach.bed} H{reach.right}")
    if @locks.get(at) is some(lock) { path.add(" V{lock.bed} H{lock.right}") }
  }

  "{path} h2 V{@height + 2.0} Z"
}

// The outline of land behind the canal that stands `rise` above it, and slopes down past each lock.
pub fn Profile.bank(self, rise: F64) -> Text {
  var path = "M0 {@height} V{sky_height - rise}"
  for at, lock in @locks {
    below = @reaches[at + 1]
    (high, low) = (lock.crest - rise, below.crest - rise)
    path.add(
      " H{lock.right} C{lock.right + 30.0} {high} {lock.right + 25.0} {low} {lock.right + 70.0} {low}"
    )
  }

  "{path} H{@width} V{@height} Z"
}
