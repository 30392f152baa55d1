// What the page should say of a morning, worded from the plain model's numbers.
import unicode
import ./rules/flight { Name }
import ./rules/plain { PlainMorning, PlainPound, PlainTurn }
import ./rules/plan { Plan }
import ./rules/units { Unit }

fn meters(centimeters: Int) -> Text { Unit.height.digits(centimeters) }

fn cubic(liters: Int) -> Text { Unit.volume.digits(liters) }

// A name has its place after it if another matches it, apart from capitals and spaces at the ends.
fn called(names: [Name], at: Int) -> Text {
  name = names[at].trim()
  namesakes = names.count(other => unicode.upper(other.trim()) == unicode.upper(name))
  if namesakes == 1 { name } else { "{name} (no. {at + 1})" }
}

fn trip(planned: Plan, turn: PlainTurn) -> Text {
  at = planned.boats.find(turn.boat) else panic("a boat is missing")
  called(planned.boats.map(boat => boat.name), at)
}

pub fn pound_headings(planned: Plan) -> List<Text> {
  names = planned.flight.pounds.map(pound => pound.name)
  List.filled_by(names.size, at => called(names, at))
}

// A cell has the old order's text too, if that differs.
fn beside(now: Str, was: Str) -> Text {
  if now == was { now } else { "{now} was {was}" }
}

fn pound_cell(pound: PlainPound, is_old: Bool = false) -> Text {
  (was, had) = if is_old { (" was", " had") } else { ("", "") }
  var text = meters(pound.depth)
  if pound.leaves != pound.depth { text.add(" → {meters(pound.leaves)}") }
  if pound.short_by is some(short) { text.add("{was} aground by {meters(short)}") }
  if pound.run is some(run) { text.add("{had} {cubic(run)} m³ run in") }
  if pound.top_up is some(top_up) { text.add("{had} {cubic(top_up)} m³ topped up") }
  text
}

pub fn table_rows(planned: Plan, now: PlainMorning, was: PlainMorning) -> List<Text> {
  var rows: List<Text> = ["At dawn |  | {now.dawn.map(meters).join(" | ")} |  | "]
  for at, turn in now.turns {
    was_at = was.turns.find_where(other => other.boat == turn.boat) else panic("a boat is missing")
    before = was.turns[was_at]
    moved = if was_at == at { "" } else { " was no. {was_at + 1}" }
    var cells: List<Text> = ["{trip(planned, turn)}{moved}", meters(turn.needs)]
    for pound, found in turn.pounds {
      (text, earlier) = (pound_cell(found), before.pounds[pound])
      is_same = text == pound_cell(earlier)
      cells.push(if is_same { text } else { "{text} was {pound_cell(earlier, is_old: true)}" })
    }

    cells.push(beside(cubic(turn.entered), cubic(before.entered)))
    cells.push(beside(cubic(turn.left), cubic(before.left)))
    rows.push(cells.join(" | "))
  }

  var noon: List<Text> = ["By noon", ""]
  for pound, depth in now.noon { noon.push(beside(meters(depth), meters(was.noon[pound]))) }
  noon.push(beside(cubic(now.entered), cubic(was.entered)))
  noon.push(beside(cubic(now.left), cubic(was.left)))
  rows + [noon.join(" | ")]
}

// The verdict's sentences on each boat, once all are shown.
pub fn verdict_sentences(planned: Plan, unaided: PlainMorning, aided: PlainMorning) -> List<Text> {
  groundings = unaided.turns.filter_map(turn => {
    // The heading names a boat that's the only one aground.
    subject = if unaided.boats_aground() == 1 { "It’s" } else { "{trip(planned, turn)} is" }
    "{subject} {try listed(planned, turn, pound => "{meters(try pound.short_by)} m short in")}."
  })

  advice = aided.turns.flat_map(turn => advice_for(planned, turn))
  warnings = aided.turns.filter_map(turn => {
    weirs = try listed(planned, turn, pound => "{meters(try pound.beyond_help)} m in")
    "{trip(planned, turn)} will ground even so. It needs {meters(turn.needs)} m, and even brim full there’s only {weirs}."
  })

  groundings + advice + warnings
}

fn advice_for(planned: Plan, turn: PlainTurn) -> List<Text> {
  var lines = List<Text>()
  var runs = List<Text>()
  for at, pound in turn.pounds {
    liters = pound.run else continue
    runs.push("{cubic(liters)} m³ to {pound_headings(planned)[at]} {stop_at(pound)}")
  }

  if joined(runs) is some(amounts) { lines.push("Just before {trip(planned, turn)}: {amounts}.") }

  locks = planned.flight.locks.map(lock => lock.name)
  for count in 0..turn.pounds.size {
    at = if turn.boat.direction == :down { count } else { turn.pounds.size - 1 - count }
    liters = turn.pounds[at].top_up else continue
    waiting = match turn.boat.direction {
      :down => "{called(locks, at)}: empty it, fill {called(locks, at + 1)}"
      :up => "{called(locks, at + 1)}: fill it"
    }

    topping_up = "top up {pound_headings(planned)[at]} with {cubic(liters)} m³"
    lines.push(
      "Hold {trip(planned, turn)} in {waiting}, then {topping_up} {stop_at(turn.pounds[at])}."
    )
  }

  lines
}

fn stop_at(pound: PlainPound) -> Text {
  "(stop at {meters(pound.mark else panic("there's no mark"))} m)"
}

// The verdict's sentences before "Show all" is pressed. They're all that there is to say of the
// first three boats that ground, and of each that's beyond help.
pub fn short_verdict(
  planned: Plan,
  take unaided: PlainMorning,
  take aided: PlainMorning,
) -> List<Text> {
  var aground = 0, kept = List<Int>()
  for at, turn in unaided.turns {
    if turn.pounds.any(pound => pound.short_by is not none) { aground += 1 }
    if aground <= 3 or aided.turns[at].pounds.any(pound => pound.beyond_help is not none) {
      kept.push(turn.boat.id)
    }
  }

  unaided.turns.retain(turn => kept.has(turn.boat.id))
  aided.turns.retain(turn => kept.has(turn.boat.id))
  verdict_sentences(planned, unaided, aided)
}

fn listed(planned: Plan, turn: PlainTurn, describe: fn(PlainPound) -> Text?) -> Text? {
  var parts = List<Text>()
  for at, pound in turn.pounds {
    if describe(pound) is some(part) { parts.push("{part} {pound_headings(planned)[at]}") }
  }

  joined(parts)
}

fn joined(take parts: List<Text>) -> Text? {
  last = try parts.pop()
  if parts.is_empty() { last } else { "{parts.join(", ")} and {last}" }
}

pub fn cost_phrase(unaided: PlainMorning, aided: PlainMorning) -> Text {
  drawn = "{cubic(aided.entered)} m³ from the summit"
  aground = unaided.boats_aground()
  if aground == 0 { return "floats every boat, and draws {drawn}" }

  var opening =
    "grounds {aground.with_noun("boat", "boats")}. With {cubic(aided.run_in)} m³ run down"
  if aided.top_ups() > 0 {
    opening.add(", including {aided.top_ups().with_noun("top-up", "top-ups")}")
  }

  if aided.boats_aground() == 0 { return "{opening}, it draws {drawn}" }

  "{opening}, it still grounds {aided.boats_aground().with_noun("boat", "boats")}, and draws {drawn}"
}

pub fn change_phrase(liters: Int) -> Text {
  if liters == 0 { return "the same" }

  "{cubic(liters.abs())} m³ {if liters < 0 { "less" } else { "more" }}"
}
