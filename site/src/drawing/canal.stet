// The drawing of the flight, from the hills at the back to the gates at the front.
import ../playback
import ../rules/boats { Boat }
import ../rules/passage { Place }
import ../rules/water { Flow }
import ./profile { Profile, Span, units_per_cm }

// How far a wall stands above the highest water.
const freeboard = 6.0

pub view Canal() {
  shape = playback.shape

  <svg
    class="sky"
    viewBox="0 0 {shape.width} {shape.height}"
    role="img"
    aria-label="Side view of the flight"
  >
    <Landscape shape={shape}/>
    for at, span in shape.reaches key at { <Wall span={span} class="piling"/> }
    for at, span in shape.locks key at { <Wall span={span} fill="url(#bricks)"/> }
    if playback.turn is some(turn) { <Narrowboat boat={turn.boat}/> }
    for at, span in shape.reaches key at { <Reach span={span} at={at}/> }
    for at, span in shape.locks key at {
      <Pool span={span} surface={playback.picture.locks.get(at)} class="lock-water" data-lock={at}/>
    }
    <path class="ground" d={shape.ground()}/>
    for at, span in shape.locks key at {
      <Gate x={span.left} span={span} is_open={is_passing(at, at)}/>
      <Gate x={span.right} span={span} is_open={is_passing(at, at + 1)}/>
    }
    if playback.step.flow is some(flow) and flow.amount.value > 0 { <Currents flow={flow}/> }
    if playback.step.top_up is some(given) { <Inflow span={shape.reaches[given.pound + 1]}/> }
  </svg>
}

// Whether the boat has just moved between a lock and a reach, in either direction.
fn is_passing(lock: Size, reach: Size) -> Bool {
  came_from = playback.came_from else return false
  outside: Place = if reach == 0 {
    :summit
  } else if reach == playback.shape.locks.size {
    :river
  } else {
    :pound(reach - 1)
  }

  ends = [came_from, playback.step.place]
  ends.has(:lock(lock)) and ends.has(outside)
}

// An arrow through the gate whose paddles are drawn, and a stream round each lock whose weir runs.
view Currents(flow: Flow) {
  reaches = playback.shape.reaches
  lock = playback.shape.locks[flow.lock]
  x = if flow.paddles == :fill { lock.left } else { lock.right }
  y = reaches[if flow.paddles == :fill { flow.lock } else { flow.lock + 1 }].bed - 8.0

  <path class="current" d="M{x - 13.0} {y}h26m-6 -4l6 4l-6 4"/>
  for spill in flow.spills key spill.pound {
    (above, below) = (reaches[spill.pound + 1], reaches[spill.pound + 2])
    <path
      class="bywash"
      d="M{above.right - 12.0} {above.crest}H{below.left}q14 0 16 {below.crest - above.crest}"
    />
  }
}

// An arrow down into a pound that's being topped up.
view Inflow(span: Span) {
  <path class="current inflow" d="M{span.middle()} {span.crest - 16.0}v26m-4 -6l4 6l4 -6"/>
}

view Landscape(shape: Profile) {
  (w, h) = (shape.width, shape.height)

  <defs>
    <pattern id="bricks" width="14" height="10" patternUnits="userSpaceOnUse">
      <rect class="brick" width="14" height="10"/>
      <path class="mortar" d="M0 0.5H14M0 5.5H14M3 0V5M10 5V10"/>
    </pattern>
  </defs>
  <circle class="sun" cx={w * 0.9} cy="52" r="22"/>
  <path
    class="hills"
    d="M0 {h}V44Q{w * 0.2} 10 {w * 0.42} {h * 0.2}T{w * 0.75} {h * 0.3}T{w} {h * 0.42}V{h}Z"
  />
  for at, span in shape.reaches key at {
    if at % 2 == 1 and span.width() > 115.0 {
      <Tree x={span.left + span.width() * 0.6} y={span.crest - 8.0}/>
    }
  }
  <path class="bank" d={shape.bank(freeboard + 5.0)}/>
}

view Tree(x: F64, y: F64) {
  <g class="tree" transform="translate({x} {y})">
    <rect x="-1.5" y="-18" width="3" height="18"/>
    <circle cx="-7" cy="-21" r="8"/>
    <circle cx="7" cy="-22" r="9"/>
    <circle cy="-31" r="10"/>
  </g>
}

// Reach 0 is the summit, so reach 1 is the first pound.
view Reach(span: Span, at: Int) {
  <Pool span={span} surface={playback.picture.reaches.get(at)} class="reach-water" data-reach={at}/>
  if playback.turn is some(turn) and turn.passage.soundings.get(at - 1) is some(sounding) {
    y = span.level(turn.passage.needs.value)
    <line
      class="needed"
      class.unmet={sounding.short_by is not none}
      x1={span.left}
      x2={span.right}
      y1={y}
      y2={y}
    />
  }
}

view Wall(span: Span, ...rect) {
  top = span.crest - freeboard

  <rect x={span.left} y={top} width={span.width()} height={span.bed - top} .../>
}

view Pool(span: Span, surface: F64?, ...rect) {
  top = surface else return

  <rect x={span.left} y={top} width={span.width()} height={max(0.0, span.bed - top)} .../>
  <line class="surface" x1={span.left} x2={span.right} y1={top} y2={top}/>
}

view Gate(x: F64, span: Span, is_open: Bool) {
  top = span.crest - freeboard - 3.0

  <g class="gate" class.open={is_open} transform="translate({x} {top})">
    <rect x="-2.5" width="5" height={span.bed - top}/>
    <path class="beam" d="M-3 0L19 -4"/>
    <path class="beam-end" d="M15 -3.3L21 -4.4"/>
  </g>
}

// The boat is drawn about the middle of its waterline, with its bow to the right.
view Narrowboat(boat: Boat) {
  keel = F64(boat.draft.units) * units_per_cm
  facing = if boat.direction == :down { 1 } else { -1 }

  <g
    class="narrowboat paint-{boat.id.floor_mod(4)}"
    transform="translate({playback.picture.boat_x} {playback.picture.waterline}) scale({facing} 1)"
  >
    <path class="fittings" d="M-34 -5V-16H-27M9 -20V-26"/>
    <path class="cabin" d="M-25 -5V-19H17L21 -5Z"/>
    <path class="roof" d="M-26 -19H18"/>
    for porthole in 0..4 {
      <circle class="porthole" cx={porthole * 9 - 17} cy="-12" r="2.3"/>
    }
    <path class="underbody" d="M-36 0H33Q28 {keel} 16 {keel}H-20Q-29 {keel} -36 0Z"/>
    <path class="hull" d="M-36 -6H24L37 -9L33 0H-36Z"/>
    <path class="stripe" d="M-36 -3.5H24L35.5 -6"/>
  </g>
}
