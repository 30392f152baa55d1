import icons { Icon }
import widgets/dialog
import widgets/toasts
import ../desk
import ../rules/sample { sample_plan }
import ./flight_editor { FlightEditor }

action offer_sample() {
  skip if running

  is_agreed = await dialog.confirm(
    "Go back to the sample?",
    detail: "Your flight and boats will be replaced by the sample’s.",
    accept: "Replace them",
    decline: "Keep my plan",
    is_destructive: true,
  )
  if is_agreed { restore_sample() }
}

pub fn restore_sample() {
  if not desk.change(sample_plan) { return }

  toasts.show("The sample flight and boats are back. Undo returns to yours.")
}

pub view Masthead() {
  var is_editing = false

  <header class="masthead">
    <h1>"Water Down the Flight"</h1>
    <p>"Which pound will ground a boat, and how much water would save it?"</p>
    <div class="row">
      <button on.click={@is_editing = true}><Icon name={icons.ruler}/>"Edit the flight"</button>
      <button class="ghost" disabled={desk.planned == sample_plan} on.click={offer_sample()}>
        "Back to the sample"
      </button>
      <button
        class="ghost icon"
        aria-label="Undo"
        data-tip="Undo"
        disabled={not desk.history.can_undo()}
        on.click={desk.step_back()}
      >
        <Icon name={icons.undo_2}/>
      </button>
      <button
        class="ghost icon"
        aria-label="Redo"
        data-tip="Redo"
        disabled={not desk.history.can_redo()}
        on.click={desk.step_forward()}
      >
        <Icon name={icons.redo_2}/>
      </button>
    </div>
  </header>
  if @is_editing { <FlightEditor on.close={@is_editing = false}/> }
}
