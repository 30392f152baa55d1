// The picture of the flight, with its names and figures laid over it.
import ../drawing/canal { Canal }
import ../drawing/profile { Span }
import ../playback
import ./amount { Amount }

// Below this scale the labels would collide, so the picture scrolls instead of shrinking.
const least_pixels_per_unit = 0.8
const half_a_phone = 180.0

pub view SideView() {
  task keep_boat_in_sight {
    restart on playback.settled.boat_x

    await next_draw()
    left = playback.settled.boat_x * least_pixels_per_unit - half_a_phone
    Window.scroll("side-view", left.to_int_clamped(0, 10_000), 0)
  }

  <div class="side-view" style.--least-width="{playback.shape.width * least_pixels_per_unit}px">
    <div id="side-view" class="scroller">
      <div class="picture">
        <Canal/>
        if playback.shape.reaches.first() is some(summit)
            and playback.shape.reaches.last() is some(river) {
          <Label span={summit} y={summit.bed} class="end-label">"Summit"</Label>
          <Label span={river} y={river.bed} class="end-label">"River"</Label>
        }
        for at, chamber in playback.step.chambers key at {
          span = playback.shape.locks.get(at) else continue
          <Label span={span} y={span.crest} class="lock-label">
            <b>{chamber.name}</b>
            <Amount figure={chamber.lockful}/>
          </Label>
        }
        for at, basin in playback.step.basins key at {
          span = playback.shape.reaches.get(at + 1) else continue
          sounding = playback.turn?.passage.soundings.get(at)
          <Label span={span} y={span.bed} class="pound-label">
            <b>{basin.name}</b>
            <Amount figure={basin.depth}/>
            if sounding is some(least) and least.short_by is not none {
              <span class="flag">"grounds at " <Amount figure={least.depth} bare/></span>
            }
          </Label>
        }
      </div>
    </div>
    if playback.turn is some(turn) {
      <p class="key">
        "Dashes mark the " <Amount figure={turn.passage.needs}/> " that {turn.boat.name} needs."
      </p>
    }
  </div>
}

view Label(span: Span, y: F64, children: view(), ...div) {
  <div
    style.left="{100.0 * span.middle() / playback.shape.width}%"
    style.width="{100.0 * span.width() / playback.shape.width}%"
    style.top="{100.0 * y / playback.shape.height}%"
    ...
  >
    children()
  </div>
}
