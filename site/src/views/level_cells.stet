// The cells of the table of levels. Each is given the field of the column that it's in.
import ../desk
import ../playback
import ../rules/account { Account }
import ../rules/boats { Boat }
import ../rules/crossings { Crossing, crossing, old_crossing }
import ../rules/morning { Morning }
import ../rules/sheet { Figure }
import ../rules/turn { Turn }
import ../rules/vessels { Basin }
import ./amount { Amount }
import ./order { Arrow }

fn pound_of(field: Str) -> Size? { Size.of(try field.to_int()) }

fn depth_of(basins: [Basin], field: Str) -> Figure? { basins.get(try pound_of(field))?.depth }

fn total_of(closed: Account, field: Str) -> Figure? {
  match field {
    "entered" => closed.entered
    "left" => closed.left
    else => none
  }
}

pub view DawnCell(field: Str) {
  if field == "boat" { <span class="hour">"At dawn"</span> }
  if depth_of(desk.shown.dawn.basins, field) is some(depth) { <Amount figure={depth} bare/> }
}

pub view NoonCell(field: Str) {
  if field == "boat" { <span class="hour">"By noon"</span> }
  if at_noon(desk.shown, field) is some(figure) {
    <Amount figure={figure} bare/>
    if desk.shown_before is some(earlier) {
      <OldFigure was={at_noon(earlier, field)} now={figure}/>
    }
  }
}

fn at_noon(reckoned: Morning, field: Str) -> Figure? {
  depth_of(reckoned.noon.basins, field) else total_of(reckoned.account, field)
}

pub view TurnCell(turn: Turn, at: Int, label: Str, field: Str) {
  if field == "boat" { <BoatName boat={turn.boat} at={at} label={label}/> }
  if field == "needs" { <Amount figure={turn.passage.needs} bare/> }
  if pound_of(field) is some(pound) and crossing(turn, pound) is some(found) {
    <Depths found={found}/>
  }
  if total_of(turn.account, field) is some(water) { <Amount figure={water} bare/> }
  <Was turn={turn} at={at} field={field}/>
}

view BoatName(boat: Boat, at: Int, label: Str) {
  fn show() {
    playback.show_turn(at)
    Window.scroll_into_view("side-view")
  }

  <button
    class="plain passage"
    aria-current={at == playback.turn_index}
    data-tip="Show in the side view"
    on.click={show()}
  >
    <Arrow direction={boat.direction}/>
    {label}
  </button>
}

view Depths(found: Crossing) {
  <div
    class.aground={found.short_by is not none}
    class.fed={found.run is not none or found.top_up is not none}
  >
    <Amount figure={found.depth} bare/>
    if found.leaves is some(leaves) {
      <span class="leaves">" → " <Amount figure={leaves} bare/></span>
    }
  </div>
  if found.short_by is some(short) {
    <div class="remark short">"aground by " <Amount figure={short} bare/></div>
  }
  if found.run is some(run) {
    <div class="remark run"><Amount figure={run}/> " run in"</div>
  }
  if found.top_up is some(top_up) {
    <div class="remark run"><Amount figure={top_up}/> " topped up"</div>
  }
}

// What this cell had for the same boat in the old order, if that was something else.
view Was(turn: Turn, at: Int, field: Str) {
  earlier = desk.shown_before else return
  was_at = earlier.turns.find_where(other => other.boat.id == turn.boat.id) else return
  before = earlier.turns[was_at]

  if field == "boat" and was_at != at { <div class="remark was">"was no. {was_at + 1}"</div> }
  if pound_of(field) is some(pound) and old_crossing(turn, before, pound) is some(found) {
    <OldDepths found={found}/>
  }
  <OldFigure was={total_of(before.account, field)} now={total_of(turn.account, field)}/>
}

view OldFigure(was: Figure?, now: Figure?) {
  if was is some(figure) and figure.value != now?.value {
    <div class="remark was">"was " <Amount figure={figure} bare/></div>
  }
}

view OldDepths(found: Crossing) {
  <div class="remark was">
    "was " <Amount figure={found.depth} bare/>
    if found.leaves is some(leaves) { " → " <Amount figure={leaves} bare/> }
    if found.short_by is some(short) { <div>"was aground by " <Amount figure={short} bare/></div> }
    if found.run is some(run) { <div>"had " <Amount figure={run}/> " run in"</div> }
    if found.top_up is some(top_up) { <div>"had " <Amount figure={top_up}/> " topped up"</div> }
  </div>
}
