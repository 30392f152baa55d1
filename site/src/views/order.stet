// The morning's order of boats.
import icons { Icon }
import router
import extra/sortable { Sortable }
import ../desk
import ../rules/boats { Boat, Direction, draft_rule, name_rule, read_draft, read_name }
import ../rules/plan { most_boats }
import ./best_swap { BestSwap }
import ./boat_fields { DraftField, NameField }

pub view Order() {
  <section class="order" tabindex="-1">
    <hgroup>
      <h2>"This morning’s boats"</h2>
      <p aria-live="polite">
        if desk.planned.boats.first_where(boat => boat.id == desk.picked) is some(first) {
          <b>"Swap {first.name} with which boat?"</b>
        } else if desk.planned.boats.size < 2 {
          "Add them in order, with drafts in m."
        } else {
          "In order, with drafts in m. Try swapping two."
        }
      </p>
    </hgroup>
    <Sortable
      items={desk.planned.boats}
      id={boat => boat.id}
      name={boat => boat.name}
      label="Order of boats"
      by_handle_only
      on.move={move_boat(value)}
    >
      view row(boat) { <BoatRow boat={boat}/> }
    </Sortable>
    <BestSwap/>
    if desk.planned.is_full() {
      <p class="muted">"That’s {most_boats} boats, which is as many as a morning holds."</p>
    } else {
      <NewBoat/>
    }
  </section>
}

fn move_boat(move: sortable.Move<Int>) {
  var order = copy desk.planned.boats
  move.apply(edit order, boat => boat.id)
  desk.reorder(order)
}

fn amend(changed: Boat) { desk.change(desk.planned.with_changed_boat(changed)) }

view BoatRow(boat: Boat) {
  <div class="boat">
    <NameField boat={boat}/>
    <button
      class="ghost small way"
      aria-label="{boat.name} is going {boat.direction.name}"
      data-tip="Send it the other way"
      on.click={amend(Boat { ..boat, direction: boat.direction.opposite() })}
    >
      <Arrow direction={boat.direction}/>
      {boat.direction.name}
    </button>
    <DraftField boat={boat}/>
    <button
      class="ghost icon small swap"
      class.invited={desk.picked is not none}
      aria-label="Swap {boat.name}"
      aria-pressed={desk.picked == boat.id}
      data-tip="Swap"
      on.click={desk.pick(boat.id)}
    >
      <Icon name={icons.arrow_up_down}/>
    </button>
    <button
      class="ghost icon small"
      aria-label="Remove {boat.name}"
      data-tip="Remove"
      on.click={desk.change(desk.planned.without_boat(boat.id))}
    >
      <Icon name={icons.x}/>
    </button>
  </div>
}

// The arrow points the way that the boat crosses the side view.
pub view Arrow(direction: Direction) {
  <Icon name={if direction == :up { icons.arrow_up_left } else { icons.arrow_down_right }}/>
}

view NewBoat() {
  var name = ""
  var direction = Direction.down
  var draft = ""
  var problem = ""

  task guard_unsaved_work {
    run while not (@name.is_blank() and @draft.is_blank())

    await router.ask_before_leaving("Leave without adding this boat?")
  }

  fn refuse(reason: Str, field: Str) {
    @problem = reason
    Window.focus(field)
  }

  fn add() {
    given_name = read_name(@name) else return refuse(name_rule, "new-name")
    given_draft = read_draft(@draft) else return refuse(draft_rule, "new-draft")
    if not desk.change(desk.planned.with_new_boat(given_name, @direction, given_draft)) { return }

    (@name, @draft, @problem) = ("", "", "")
    Window.focus("new-name")
  }

  <form class="new-boat" autocomplete="off" on.submit={add()}>
    <label>
      "Next boat" <input id="new-name" maxlength="24" placeholder="Name" value={edit @name}/>
    </label>
    <label>
      "Going"
      <select value={edit @direction}>
        for way in Direction.all { <option value={way.name}>{way.name}</option> }
      </select>
    </label>
    <label>
      "Draft" <input id="new-draft" inputmode="decimal" placeholder="m" value={edit @draft}/>
    </label>
    if not @problem.is_empty() { <small class="danger" role="alert">{@problem}</small> }
    <button><Icon name={icons.plus}/>"Add boat"</button>
  </form>
}
