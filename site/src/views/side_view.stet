// The picture of the flight, with its names and figures laid over it.
import ../drawing/canal { Canal }
import ../playback
import ./amount { Amount }

// Below this scale the labels would collide, so the picture scrolls instead of shrinking.
const least_pixels_per_unit = 0.8
const half_a_phone = 180.0

pub view SideView() {
  task keep_boat_in_sight {
    restart on playback.settled.boat_x

    left = playback.settled.boat_x * least_pixels_per_unit - half_a_phone
    Window.scroll("side-view", left.to_int_clamped(0, 10_000), 0)
  }

  <div id="side-view" class="side-view">
    <div class="picture" style.min-width="{playback.shape.width * least_pixels_per_unit}px">
      <Canal/>
      if playback.shape.reaches.first() is some(summit)
          and playback.shape.reaches.last() is some(river) {
        <Label x={summit.middle()} y={summit.bed} class="end-label">"Summit"</Label>
        <Label x={river.middle()} y={river.bed} class="end-label">"River"</Label>
      }
      for at, chamber in playback.step.chambers key at {
        span = playback.shape.locks.get(at) else continue
        <Label x={span.middle()} y={span.crest} class="lock-label">
          <b>{chamber.name}</b>
          <Amount figure={chamber.lockful}/>
        </Label>
      }
      for at, basin in playback.step.basins key at {
        span = playback.shape.reaches.get(at + 1) else continue
        is_failing = playback.turn?.passage.soundings.get(at)?.short_by is not none
        <Label x={span.middle()} y={span.bed} class="pound-label">
          <b>{basin.name}</b>
          <Amount figure={basin.depth}/>
          if is_failing { <span class="flag">"grounds here"</span> }
        </Label>
      }
      if playback.turn is some(turn) {
        <p class="key">
          "Dashes mark the " <Amount figure={turn.passage.needs}/> " that {turn.boat.name} needs."
        </p>
      }
    </div>
  </div>
}

view Label(x: F64, y: F64, children: view(), ...div) {
  <div
    style.left="{100.0 * x / playback.shape.width}%"
    style.top="{100.0 * y / playback.shape.height}%"
    ...
  >
    children()
  </div>
}
