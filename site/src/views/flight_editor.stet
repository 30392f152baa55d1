// A form for the flight's measurements. It works on a copy, so nothing changes until it's saved.
import icons { Icon }
import router
import widgets/dialog
import ../desk
import ../rules/flight { Flight, Lock, Name, Pound, most_locks }
import ../rules/plan { Plan }

// Changing the rows would put the old value back in an invalid field, so that has to be mended
// first. A submit can't get past such a field, and has the browser go to it and say what's wrong.
fn check_entries() -> Bool {
  if Window.find(".flight-editor input:invalid", "").is_empty() { return true }

  Window.click_match(".flight-editor [type=submit]:enabled", 0)
  false
}

pub view FlightEditor(on.close) {
  var locks = desk.planned.flight.locks
  var pounds = desk.planned.flight.pounds
  var allowance = desk.planned.allowance

  var opened = desk.planned
  live is_overtaken =
    desk.planned.flight != @opened.flight or desk.planned.allowance != @opened.allowance

  task guard_unsaved_work {
    run while @locks != @opened.flight.locks
      or @pounds != @opened.flight.pounds
      or @allowance != @opened.allowance

    await router.ask_before_leaving("Leave without saving the flight?")
  }

  fn add_lock() {
    if not check_entries() { return }

    @pounds.push(Pound {
      name: next_name("Pound", @pounds.map(pound => pound.name)),
      length: 100,
      width: 9.0,
      weir_height: 1.5,
      starts_below_weir: 0.0,
    })

    @locks.push(Lock {
      name: next_name("Lock", @locks.map(lock => lock.name)),
      length: 22,
      width: 2.2,
      fall: 2.0,
      starts_full: false,
    })
  }

  // A lock takes the pound above it away too, or the one below if it's the top lock.
  fn remove_lock(at: Int) {
    if not check_entries() { return }

    _ = @locks.remove(at)
    _ = @pounds.remove(max(0, at - 1))
  }

  fn save() {
    measured = Flight { locks: @locks, pounds: @pounds }
    if desk.change(Plan { ..desk.planned, flight: measured, allowance: @allowance }) { on.close() }
  }

  // A stray click outside an AlertDialog doesn't close it, and so doesn't lose what was typed.
  <dialog.AlertDialog class="flight-editor" aria-label="The flight" on.close={on.close()}>
    <form on.submit={save()}>
      <hgroup>
        <h2>"The flight, from the summit down"</h2>
        <p>
          "Everything is in meters. A pound is taken to be a box, with upright sides and a flat bed."
        </p>
      </hgroup>
      <div class="parts">
        for at, lock in @locks key (@locks.size, at) {
          <div class="part lock">
            // allow(old-index): the fields never wait, and start afresh when a lock is removed.
            <LockFields lock={edit @locks[at]} number={at + 1}/>
            <button
              type="button"
              class="ghost icon small"
              aria-label="Remove {lock.name}"
              data-tip="Remove it, and the pound {if at == 0 { "below" } else { "above" }}"
              disabled={@locks.size == 2}
              on.click={remove_lock(at)}
            >
              <Icon name={icons.x}/>
            </button>
          </div>
          if at < @pounds.size {
            <div class="part pound">
              // allow(old-index): the same goes for a pound's fields.
              <PoundFields pound={edit @pounds[at]} number={at + 1}/>
            </div>
          }
        }
      </div>
      <div class="row extras">
        <button type="button" disabled={@locks.size == most_locks} on.click={add_lock()}>
          <Icon name={icons.plus}/> "Add a pound and a lock"
        </button>
        <label class="allowance">
          "Allowance under the keel"
          <input type="number" required min="0" max="0.3" step="0.01" value={edit @allowance}/>
        </label>
      </div>
      if @is_overtaken {
        <p class="danger" role="alert">
          "Another tab has changed the flight since this form was opened. Cancel keeps that one."
        </p>
      }
      <footer>
        <button type="button" on.click={on.close()}>"Cancel"</button>
        // Enter presses the first of these, so it can't replace the other tab's flight by accident.
        <button type="submit" class="primary" disabled={@is_overtaken}>"Save"</button>
        if @is_overtaken { <button type="submit">"Replace it with this"</button> }
      </footer>
    </form>
  </dialog.AlertDialog>
}

fn next_name(kind: Str, taken: [Name]) -> Name {
  var number = taken.size + 1
  while taken.has(Name("{kind} {number}")) { number += 1 }
  "{kind} {number}"
}

view LockFields(edit lock: Lock, number: Int) {
  <div class="fields" role="group" aria-label="Lock {number}">
    <label>"Lock" <input required maxlength="24" value={edit @lock.name}/></label>
    <label>
      "Length" <input type="number" required min="10" max="60" value={edit @lock.length}/>
    </label>
    <label>
      "Width" <input type="number" required min="2" max="8" step="0.1" value={edit @lock.width}/>
    </label>
    <label>
      "Fall" <input type="number" required min="0.5" max="6" step="0.01" value={edit @lock.fall}/>
    </label>
    <label class="tick">
      <input type="checkbox" checked={edit @lock.starts_full}/> "Full at dawn"
    </label>
  </div>
}

view PoundFields(edit pound: Pound, number: Int) {
  <div class="fields" role="group" aria-label="Pound {number}">
    <label>"Pound" <input required maxlength="24" value={edit @pound.name}/></label>
    <label>
      "Length" <input type="number" required min="20" max="2000" value={edit @pound.length}/>
    </label>
    <label>
      "Width" <input type="number" required min="4" max="30" step="0.1" value={edit @pound.width}/>
    </label>
    <label>
      "Depth at weir"
      <input type="number" required min="1" max="2" step="0.01" value={edit @pound.weir_height}/>
    </label>
    <label>
      "Below it at dawn"
      <input
        type="number"
        required
        min="0"
        max="1"
        step="0.01"
        value={edit @pound.starts_below_weir}
      />
    </label>
  </div>
}
