// The morning's order of boats.
import icons { Icon }
import unicode
import extra/sortable { Sortable }
import widgets/toasts
import ../desk
import ../rules/boats { Boat, Direction, draft_rule, read_draft }
import ../rules/flight { Name }
import ../rules/plan { most_boats }
import ./best_swap { BestSwap }

const name_rule = "Give the boat a name."

pub view Order() {
  <section class="order" tabindex="-1">
    <hgroup>
      <h2>"This morning’s boats"</h2>
      <p aria-live="polite">
        if desk.planned.boats.first_where(boat => boat.id == desk.picked) is some(first) {
          <b>"Swap {first.name} with which boat?"</b>
        } else {
          "In order, with drafts in m. Try swapping two."
        }
      </p>
    </hgroup>
    <Sortable
      items={desk.planned.boats}
      id={boat => boat.id}
      name={boat => boat.name}
      label="Order of boats"
      by_handle_only
      on.move={move_boat(value)}
    >
      view row(boat) { <BoatRow boat={boat}/> }
    </Sortable>
    <BestSwap/>
    if desk.planned.is_full() {
      <p class="muted">"That’s {most_boats} boats, which is as many as a morning holds."</p>
    } else {
      <NewBoat/>
    }
  </section>
}

fn move_boat(move: sortable.Move<Int>) {
  var order = copy desk.planned.boats
  move.apply(edit order, boat => boat.id)
  desk.reorder(order)
}

fn amend(changed: Boat) { desk.change(desk.planned.with_changed_boat(changed)) }

view BoatRow(boat: Boat) {
  fn rename(typed: Str) {
    name = Name.of(unicode.trim(typed)) else return toasts.show(name_rule, kind: :error)
    amend(Boat { ..boat, name })
  }

  fn set_draft(typed: Str) {
    draft = read_draft(typed) else return toasts.show(draft_rule, kind: :error)
    amend(Boat { ..boat, draft })
  }

  <div class="boat">
    <input
      aria-label="Name of {boat.name}"
      maxlength="24"
      value="{boat.name}"
      on.change={rename(value)}
    />
    <button
      class="ghost small way"
      aria-label="{boat.name} is going {boat.direction.name}"
      data-tip="Send it the other way"
      on.click={amend(Boat { ..boat, direction: boat.direction.opposite() })}
    >
      <Arrow direction={boat.direction}/>
      {boat.direction.name}
    </button>
    <input
      aria-label="Draft of {boat.name}"
      inputmode="decimal"
      value="{boat.draft}"
      on.change={set_draft(value)}
    />
    <button
      class="ghost icon small swap"
      class.invited={desk.picked is not none}
      aria-label="Swap {boat.name}"
      aria-pressed={desk.picked == boat.id}
      data-tip="Swap"
      on.click={desk.pick(boat.id)}
    >
      <Icon name={icons.arrow_up_down}/>
    </button>
    <button
      class="ghost icon small"
      aria-label="Remove {boat.name}"
      data-tip="Remove"
      on.click={desk.change(desk.planned.without_boat(boat.id))}
    >
      <Icon name={icons.x}/>
    </button>
  </div>
}

// The arrow points the way that the boat crosses the side view.
pub view Arrow(direction: Direction) {
  <Icon name={if direction == :up { icons.arrow_up_left } else { icons.arrow_down_right }}/>
}

view NewBoat() {
  var name = ""
  var direction = Direction.down
  var draft = ""
  var problem = ""

  fn refuse(reason: Str, field: Str) {
    @problem = reason
    Window.focus(field)
  }

  fn add() {
    given_name = Name.of(unicode.trim(@name)) else return refuse(name_rule, "new-name")
    given_draft = read_draft(@draft) else return refuse(draft_rule, "new-draft")
    desk.change(desk.planned.with_new_boat(given_name, @direction, given_draft))
    (@name, @draft, @problem) = ("", "", "")
    Window.focus("new-name")
  }

  <form class="new-boat" autocomplete="off" on.submit={add()}>
    <label>
      "Next boat" <input id="new-name" maxlength="24" placeholder="Name" value={edit @name}/>
    </label>
    <label>
      "Going"
      <select value={edit @direction}>
        for way in Direction.all { <option value={way.name}>{way.name}</option> }
      </select>
    </label>
    <label>
      "Draft" <input id="new-draft" inputmode="decimal" placeholder="m" value={edit @draft}/>
    </label>
    if not @problem.is_empty() { <small class="danger" role="alert">{@problem}</small> }
    <button><Icon name={icons.plus}/>"Add boat"</button>
  </form>
}
