// A form for the flight's measurements. It works on a copy, so nothing changes until it's saved.
import editing
import icons { Icon }
import router
import widgets/dialog
import ../desk
import ../rules/boats { Allowance, allowance_limits }
import ../rules/flight {
  Flight, Limits, Lock, Meters, Name, Pound, below_weir_limits, chamber_length_limits,
  chamber_width_limits, fall_limits, most_locks, pound_length_limits, pound_width_limits,
  weir_height_limits,
}
import ../rules/plan { Plan }

data Survey { locks: List<Lock>, pounds: List<Pound>, allowance: Allowance }

fn survey_of(planned: Plan) -> Survey {
  Survey {
    locks: planned.flight.locks,
    pounds: planned.flight.pounds,
    allowance: planned.allowance,
  }
}

pub view FlightEditor(on.close) {
  var opened = survey_of(desk.planned)
  live is_overtaken = survey_of(desk.planned) != @opened

  // This holds invalid text too, which a field tied to a plain var loses at a click outside it.
  var entries = editing.Draft<Survey>.blank().preset((edit new) => new.set(@opened))
  live is_changed = @entries.value() != @opened

  task guard_unsaved_work {
    run while @is_changed

    await router.ask_before_leaving("Leave without saving the flight?")
  }

  action dismiss() {
    skip if running

    if not @is_changed { return on.close() }

    is_agreed = await dialog.confirm(
      "Discard your changes to the flight?",
      accept: "Discard",
      decline: "Keep editing",
      is_destructive: true,
    )
    if is_agreed { on.close() }
  }

  // The rows only change while every field is valid. A submit can't get past one that isn't, and
  // goes to it to say what's wrong.
  fn check_entries() -> Bool {
    if @entries.value() is not none { return true }

    Window.click_match(".flight-editor [type=submit]:enabled", 0)
    false
  }

  fn add_lock() {
    if not check_entries() { return }

    @entries.pounds.add().set(Pound {
      name: next_name("Pound", @entries.pounds.filter_map(pound => pound.name.value())),
      length: 100,
      width: 9.0,
      weir_height: 1.5,
      starts_below_weir: 0.0,
    })

    @entries.locks.add().set(Lock {
      name: next_name("Lock", @entries.locks.filter_map(lock => lock.name.value())),
      length: 22,
      width: 2.2,
      fall: 2.0,
      starts_full: false,
    })
  }

  // A lock takes the pound above it away too, or the one below if it's the top lock.
  fn remove_lock(at: Int) {
    if not check_entries() { return }

    _ = @entries.locks.remove(at)
    _ = @entries.pounds.remove(max(0, at - 1))
  }

  fn save(entered: Survey) {
    measured = Flight { locks: entered.locks, pounds: entered.pounds }
    if desk.change(Plan { ..desk.planned, flight: measured, allowance: entered.allowance }) {
      on.close()
    }
  }

  // A stray click outside an AlertDialog doesn't close it, and so doesn't lose what was typed.
  <dialog.AlertDialog class="flight-editor" aria-label="The flight" on.close={dismiss()}>
    <form edits={edit @entries} key="flight" on.submit={save(form)}>
      <hgroup>
        <h2>"The flight, from the summit down"</h2>
        <p>
          "Everything is in meters. A pound is taken to be a box, with upright sides and a flat bed."
        </p>
      </hgroup>
      <div class="parts">
        for at, lock in @entries.locks key (@entries.locks.size, at) {
          <div class="part lock">
            // allow(old-index): the fields never wait, and start afresh when a lock is removed.
            <LockFields lock={edit @entries.locks[at]} number={at + 1}/>
            <button
              type="button"
              class="ghost icon small"
              aria-label="Remove {lock.name.text()}"
              data-tip="Remove it, and the pound {if at == 0 { "below" } else { "above" }}"
              disabled={@entries.locks.size == 2}
              on.click={remove_lock(at)}
            >
              <Icon name={icons.x}/>
            </button>
          </div>
          if at < @entries.pounds.size {
            <div class="part pound">
              // allow(old-index): the same goes for a pound's fields.
              <PoundFields pound={edit @entries.pounds[at]} number={at + 1}/>
            </div>
          }
        }
      </div>
      <div class="row extras">
        <button type="button" disabled={@entries.locks.size == most_locks} on.click={add_lock()}>
          <Icon name={icons.plus}/> "Add a pound and a lock"
        </button>
        <Measurement
          label="Allowance under the keel"
          limits={allowance_limits}
          value={edit @entries.allowance}
          fits={@entries.allowance.value() is not none}
          on.store={editing.enter(edit @entries.allowance, value.plain, shown: value.shown)}
        />
      </div>
      if @is_overtaken {
        <p class="danger" role="alert">
          "Another tab has changed the flight since this form was opened. Cancel keeps that one."
        </p>
      }
      <footer>
        <button type="button" on.click={on.close()}>"Cancel"</button>
        // Enter presses the first of these, so it can't replace the other tab's flight by accident.
        <button type="submit" class="primary" disabled={@is_overtaken}>"Save"</button>
        if @is_overtaken { <button type="submit">"Replace it with this"</button> }
      </footer>
    </form>
  </dialog.AlertDialog>
}

fn next_name(kind: Str, taken: [Name]) -> Name {
  var number = taken.size + 1
  while taken.has(Name("{kind} {number}")) { number += 1 }
  "{kind} {number}"
}

view LockFields(edit lock: editing.Draft<Lock>, number: Int) {
  <div class="fields" role="group" aria-label="Lock {number}">
    <label>"Lock" <input required maxlength="24" value={edit @lock.name}/></label>
    <Measurement
      label="Length"
      limits={chamber_length_limits}
      value={edit @lock.length}
      fits={@lock.length.value() is not none}
      on.store={editing.enter(edit @lock.length, value.plain, shown: value.shown)}
    />
    <Measurement
      label="Width"
      limits={chamber_width_limits}
      value={edit @lock.width}
      fits={@lock.width.value() is not none}
      on.store={editing.enter(edit @lock.width, value.plain, shown: value.shown)}
    />
    <Measurement
      label="Fall"
      limits={fall_limits}
      value={edit @lock.fall}
      fits={@lock.fall.value() is not none}
      on.store={editing.enter(edit @lock.fall, value.plain, shown: value.shown)}
    />
    <label class="tick">
      <input type="checkbox" checked={edit @lock.starts_full}/> "Full at dawn"
    </label>
  </div>
}

view PoundFields(edit pound: editing.Draft<Pound>, number: Int) {
  <div class="fields" role="group" aria-label="Pound {number}">
    <label>"Pound" <input required maxlength="24" value={edit @pound.name}/></label>
    <Measurement
      label="Length"
      limits={pound_length_limits}
      value={edit @pound.length}
      fits={@pound.length.value() is not none}
      on.store={editing.enter(edit @pound.length, value.plain, shown: value.shown)}
    />
    <Measurement
      label="Width"
      limits={pound_width_limits}
      value={edit @pound.width}
      fits={@pound.width.value() is not none}
      on.store={editing.enter(edit @pound.width, value.plain, shown: value.shown)}
    />
    <Measurement
      label="Depth at weir"
      limits={weir_height_limits}
      value={edit @pound.weir_height}
      fits={@pound.weir_height.value() is not none}
      on.store={editing.enter(edit @pound.weir_height, value.plain, shown: value.shown)}
    />
    <Measurement
      label="Below it at dawn"
      limits={below_weir_limits}
      value={edit @pound.starts_below_weir}
      fits={@pound.starts_below_weir.value() is not none}
      on.store={editing.enter(edit @pound.starts_below_weir, value.plain, shown: value.shown)}
    />
  </div>
}

// What a field shows, and the same number as a program would write it.
data Spelling { shown: Text, plain: Text }

// It's a text field, because a browser's number field drops a comma as it's typed. Each measurement
// has a type of its own, and Stet lets no view take a draft of any type. So whatever touches the
// draft is left to the caller, who ties `value` to it, says whether it `fits`, and stores in it.
//
// Being tied, the field stores every key by itself, and understands the digits of any language. But
// it would read a comma by the browser's language. So text that has one is stored again, as
// `Unit.plain` reads it in every language.
view Measurement(label: Str, limits: Limits, fits: Bool, on.store: Spelling, ...input) {
  fn store(text: Str) {
    on.store(Spelling { shown: text, plain: limits.unit.plain(text) })
  }

  fn step(typed: Str, by: Int) {
    unit = limits.unit
    number = Meters.read(unit.plain(typed)) else return
    store(unit.plain(unit.digits(limits.step(number, by))))
  }

  <label>
    {label}
    <input
      required
      inputmode={if limits.unit.places == 0 { "numeric" } else { "decimal" }}
      class.unfit={not fits}
      on.input={if value.has(',') { store(value) }}
      on.keydown.up.prevent={step(value, 1)}
      on.keydown.down.prevent={step(value, -1)}
      ...
    />
  </label>
}
