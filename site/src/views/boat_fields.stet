// The fields in which a listed boat's name and draft are typed.
import widgets/floating
import widgets/toasts
import ../desk
import ../keys
import ../rules/boats { Boat, Draft, draft_rule, name_rule, read_draft, read_name }

// "0.60" is no draft until its third key, so a warning waits for a pause this long.
const typing_pause = 600ms

pub view NameField(boat: Boat) {
  var typed: Text? = none

  <BoatField
    typed={edit @typed}
    saved={boat.name}
    boat_with={text => Boat { ..boat, name: try read_name(text) }}
    rule={name_rule}
    aria-label="Name of {boat.name}"
    maxlength="24"
  />
}

// Every figure depends on a draft, so this warns of one that can't be taken while it's still there.
pub view DraftField(boat: Boat) {
  var typed: Text? = none
  var has_paused = false
  live is_bad = desk.is_typing and @typed is some(text) and read_draft(text) is none
  live shows_warning = @is_bad and @has_paused

  task wait_for_pause {
    restart on @typed, @is_bad

    if @is_bad { await sleep(typing_pause) }
    @has_paused = @is_bad
  }

  <BoatField
    typed={edit @typed}
    saved="{boat.draft}"
    boat_with={text => Boat { ..boat, draft: try read_draft(text) }}
    rule={draft_rule}
    aria-label="Draft of {boat.name}"
    aria-invalid={@shows_warning}
    inputmode="decimal"
  />
  if @shows_warning { <DraftWarning in_use={boat.draft}/> }
}

// It floats, so that no row moves, and is above its field, where a phone's keyboard won't hide it.
view DraftWarning(in_use: Draft) {
  <floating.Panel
    id="draft-warning"
    anchor={floating.element_before("draft-warning")}
    placement={floating.Placement { side: :top, align: :center }}
  >
    <p class="draft-warning" role="alert">
      "{draft_rule} " <b>"The figures are still for {in_use} m."</b>
    </p>
  </floating.Panel>
}

// The page follows each key, so nothing shifts under the click that ends the entry. The entry is
// undone as one change, and one that ends up invalid leaves the boat as it was. `typed` is its text
// so far, and `boat_with` gives none for text that breaks the `rule`.
view BoatField(edit typed: Text?, saved: Str, boat_with: fn(Str) -> Boat?, rule: Str, ...input) {
  fn follow(text: Str) {
    @typed = text
    desk.follow_typing(boat_with(text))
  }

  fn finish() {
    text = @typed.take() else return
    desk.finish_typing()
    if boat_with(text) is none { toasts.show(rule, kind: :error) }
  }

  <input
    value={if desk.is_typing { @typed else saved } else { saved }}
    on.input={follow(value)}
    on.keydown={keys.press_in_boat_field(event, () => finish())}
    on.keydown.enter={finish()}
    on.change={finish()}
    on.blur={finish()}
    ...
  />
}
