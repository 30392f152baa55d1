// The morning's order of boats.
import icons { Icon }
import router
import unicode
import extra/sortable { Sortable }
import widgets/floating
import widgets/toasts
import ../desk
import ../keys
import ../rules/boats { Boat, Direction, Draft, draft_rule, read_draft }
import ../rules/flight { Name }
import ../rules/plan { most_boats }
import ./best_swap { BestSwap }

const name_rule = "Give the boat a name."

// "0.60" is no draft until its third key, so a warning waits for a pause this long.
const typing_pause = 600ms

pub view Order() {
  <section class="order" tabindex="-1">
    <hgroup>
      <h2>"This morning’s boats"</h2>
      <p aria-live="polite">
        if desk.planned.boats.first_where(boat => boat.id == desk.picked) is some(first) {
          <b>"Swap {first.name} with which boat?"</b>
        } else if desk.planned.boats.size < 2 {
          "Add them in order, with drafts in m."
        } else {
          "In order, with drafts in m. Try swapping two."
        }
      </p>
    </hgroup>
    <Sortable
      items={desk.planned.boats}
      id={boat => boat.id}
      name={boat => boat.name}
      label="Order of boats"
      by_handle_only
      on.move={move_boat(value)}
    >
      view row(boat) { <BoatRow boat={boat}/> }
    </Sortable>
    <BestSwap/>
    if desk.planned.is_full() {
      <p class="muted">"That’s {most_boats} boats, which is as many as a morning holds."</p>
    } else {
      <NewBoat/>
    }
  </section>
}

fn move_boat(move: sortable.Move<Int>) {
  var order = copy desk.planned.boats
  move.apply(edit order, boat => boat.id)
  desk.reorder(order)
}

fn amend(changed: Boat) { desk.change(desk.planned.with_changed_boat(changed)) }

view BoatRow(boat: Boat) {
  <div class="boat">
    <Entry boat={boat} detail={:boat_name} aria-label="Name of {boat.name}" maxlength="24"/>
    <button
      class="ghost small way"
      aria-label="{boat.name} is going {boat.direction.name}"
      data-tip="Send it the other way"
      on.click={amend(Boat { ..boat, direction: boat.direction.opposite() })}
    >
      <Arrow direction={boat.direction}/>
      {boat.direction.name}
    </button>
    <Entry boat={boat} detail={:draft} aria-label="Draft of {boat.name}" inputmode="decimal"/>
    <button
      class="ghost icon small swap"
      class.invited={desk.picked is not none}
      aria-label="Swap {boat.name}"
      aria-pressed={desk.picked == boat.id}
      data-tip="Swap"
      on.click={desk.pick(boat.id)}
    >
      <Icon name={icons.arrow_up_down}/>
    </button>
    <button
      class="ghost icon small"
      aria-label="Remove {boat.name}"
      data-tip="Remove"
      on.click={desk.change(desk.planned.without_boat(boat.id))}
    >
      <Icon name={icons.x}/>
    </button>
  </div>
}

table Detail | rule: Str {
  boat_name  | name_rule
  draft      | draft_rule
}

fn with_typed(boat: Boat, detail: Detail, typed: Str) -> Boat? {
  match detail {
    :boat_name => Boat { ..boat, name: try Name.of(unicode.trim(typed)) }
    :draft => Boat { ..boat, draft: try read_draft(typed) }
  }
}

// The page follows each key, so nothing shifts under the click that ends the entry. The entry is
// undone as one change, and one that ends up invalid leaves the boat as it was.
view Entry(boat: Boat, detail: Detail, ...input) {
  var typed: Text? = none
  var has_paused = false
  live current = if detail == :draft { "{boat.draft}" } else { "{boat.name}" }
  live shown = if desk.is_typing { @typed else @current } else { @current }
  live is_bad_draft = detail == :draft and read_draft(@shown) is none
  live is_marked = @is_bad_draft and @has_paused

  task wait_for_pause {
    restart on @shown

    if @is_bad_draft { await sleep(typing_pause) }
    @has_paused = @is_bad_draft
  }

  fn follow(text: Str) {
    @typed = text
    desk.follow_typing(with_typed(boat, detail, text))
  }

  fn finish() {
    text = @typed.take() else return
    desk.finish_typing()
    if with_typed(boat, detail, text) is none { toasts.show(detail.rule, kind: :error) }
  }

  <input
    value={@shown}
    aria-invalid={@is_marked}
    on.input={follow(value)}
    on.keydown={keys.press_in_boat_field(event, () => finish())}
    on.keydown.enter={finish()}
    on.change={finish()}
    on.blur={finish()}
    ...
  />
  if @is_marked { <DraftWarning in_use={boat.draft}/> }
}

// It floats, so that no row moves, and is above its field, where a phone's keyboard won't hide it.
view DraftWarning(in_use: Draft) {
  <floating.Panel
    id="draft-warning"
    anchor={floating.element_before("draft-warning")}
    placement={floating.Placement { side: :top, align: :center }}
  >
    <p class="draft-warning" role="alert">
      "{draft_rule} " <b>"The figures are still for {in_use} m."</b>
    </p>
  </floating.Panel>
}

// The arrow points the way that the boat crosses the side view.
pub view Arrow(direction: Direction) {
  <Icon name={if direction == :up { icons.arrow_up_left } else { icons.arrow_down_right }}/>
}

view NewBoat() {
  var name = ""
  var direction = Direction.down
  var draft = ""
  var problem = ""

  task guard_unsaved_work {
    run while not (@name.is_blank() and @draft.is_blank())

    await router.ask_before_leaving("Leave without adding this boat?")
  }

  fn refuse(reason: Str, field: Str) {
    @problem = reason
    Window.focus(field)
  }

  fn add() {
    given_name = Name.of(unicode.trim(@name)) else return refuse(name_rule, "new-name")
    given_draft = read_draft(@draft) else return refuse(draft_rule, "new-draft")
    if not desk.change(desk.planned.with_new_boat(given_name, @direction, given_draft)) { return }

    (@name, @draft, @problem) = ("", "", "")
    Window.focus("new-name")
  }

  <form class="new-boat" autocomplete="off" on.submit={add()}>
    <label>
      "Next boat" <input id="new-name" maxlength="24" placeholder="Name" value={edit @name}/>
    </label>
    <label>
      "Going"
      <select value={edit @direction}>
        for way in Direction.all { <option value={way.name}>{way.name}</option> }
      </select>
    </label>
    <label>
      "Draft" <input id="new-draft" inputmode="decimal" placeholder="m" value={edit @draft}/>
    </label>
    if not @problem.is_empty() { <small class="danger" role="alert">{@problem}</small> }
    <button><Icon name={icons.plus}/>"Add boat"</button>
  </form>
}
