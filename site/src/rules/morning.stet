// A whole morning's passages, one after another.
import ./account { Account, Tally, balance }
import ./boats { Boat }
import ./course { least_depth }
import ./gauge { gauge_marks, is_mark_of }
import ./levels { Levels, dawn_levels }
import ./passage { Passage }
import ./plan { Plan }
import ./remedy { Remedy, course_with, top_ups_in, were_followed }
import ./sheet { Figure, Sheet, total }
import ./vessels { Basin }
import ./water { Water }

// Whether the keeper runs water down for the boats that need it.
pub table Feed | label: Str {
  unaided      | "As it stands"
  aided        | "With water run down"
}

// One boat's part of the morning. It has no remedies or gauge marks if the morning is unaided.
pub data Turn {
  boat: Boat,
  remedies: List<Remedy>,
  marks: List<Figure?>,
  passage: Passage,
  account: Account,
}

pub spec fn Turn.is_on(self, paper: Sheet) -> Bool {
  opaque

  @passage.is_on(paper)
    and @account.is_on(paper)
    and (every cure in @remedies { cure.is_on(paper) })
    and every mark in @marks { paper.has_if_any(mark) }
}

proof fn stays_on(turn: Turn, earlier: Sheet, later: Sheet) {
  require turn.is_on(earlier) and later.extends(earlier)

  about turn.is_on(earlier), turn.is_on(later)
  claim turn.is_on(later)
}

// The boat finds these levels, and is given just the water that's advised, before it sets off and
// on its way. Its account runs from the water that it found to the water that it left.
pub spec fn Turn.follows_from(self, found: Levels, feed: Feed) -> Bool {
  opaque

  ready = @passage.start()
  @passage.direction == @boat.direction
    and @remedies.size == (if feed == :aided { ready.pounds.size } else { 0 })
    and were_followed(@remedies, found, ready)
    and @passage.course() == course_with(@remedies, @boat.direction, ready.pounds.size)
    and (every pound, cure in @remedies {
      cure.is_right(ready, @passage.course(), pound, @passage.needs.value)
    })
    and @account.run_in.value
      == @remedies.sum(cure => cure.liters()) + @passage.course().top_ups.sum()
    and @account.opening.value == found.liters()
    and @account.closing.value == @passage.finish().liters()
}

spec fn Turn.is_as_advised(self) -> Bool {
  opaque

  every pound, sounding in @passage.soundings {
    is_beyond_help = @remedies.get(pound) is some(:beyond_help(_))
    (sounding.short_by is not none) == is_beyond_help
      and (@run_to(pound) is none or @top_up_in(pound) is none)
      and (@beyond_help_in(pound) is not none) == is_beyond_help
      and if @beyond_help_in(pound) is some(weir_depth) {
        weir_depth.value == @passage.start().weir_depth(pound)
      }
  }
}

// Each run and each top-up has its own gauge mark, and no other pound has one.
spec fn Turn.has_its_marks(self) -> Bool {
  opaque

  @marks.size == @remedies.size
    and @remedies.size <= @passage.soundings.size
    and every pound, cure in @remedies {
      is_mark_of(@mark_in(pound)?.value, cure, @passage.start(), @passage.course(), pound)
    }
}

// The keeper is never left without a mark, or waiting for one that the water can't rise to.
spec fn Turn.has_marks_in_reach(self, planned: Plan) -> Bool {
  opaque

  every at, pound in planned.flight.pounds {
    match @mark_in(at) {
      some(mark) => mark.value <= pound.weir_height.units
      none => @run_to(at) is none and @top_up_in(at) is none
    }
  }
}

spec fn Turn.grounds_only_at_low_weirs(self, planned: Plan) -> Bool {
  opaque

  every at, pound in planned.flight.pounds {
    is_too_low = pound.weir_height.units < @boat.draft.units + planned.allowance.units
    (@short_in(at) is not none) == is_too_low
      and @beyond_help_in(at)?.value
        == if is_too_low { some(pound.weir_height.units) } else { none }
  }
}

pub proof fn weirs_decide(turns: [Turn], planned: Plan) {
  spec dawn = dawn_levels(planned.flight)

  require are_turns_of(turns, planned.boats, dawn, planned.allowance.units, :aided)

  claim every at, turn in turns { turn.grounds_only_at_low_weirs(planned) } by {
    finds_the_same_flight(turns, planned, at)
    weirs_decide_for(turn, left_by(dawn, turns, at), planned)
  }
}

proof fn marks_are_in_reach(turns: [Turn], planned: Plan) {
  spec dawn = dawn_levels(planned.flight)

  require are_turns_of(turns, planned.boats, dawn, planned.allowance.units, :aided)

  claim every at, turn in turns { turn.has_marks_in_reach(planned) } by {
    finds_the_same_flight(turns, planned, at)
    marks_are_in_reach_for(turn, left_by(dawn, turns, at), planned)
  }
}

proof fn marks_are_in_reach_for(turn: Turn, found: Levels, planned: Plan) {
  require turn.follows_from(found, :aided) and found.is_built_like(dawn_levels(planned.flight))
  require turn.has_its_marks()
  claim turn.has_marks_in_reach(planned)
}

proof fn finds_the_same_flight(turns: [Turn], planned: Plan, at: Int) {
  spec dawn = dawn_levels(planned.flight)

  require are_turns_of(turns, planned.boats, dawn, planned.allowance.units, :aided)
  require 0 <= at <= turns.size

  claim left_by(dawn, turns, at).is_built_like(dawn)

  if at > 0 { finds_the_same_flight(turns, planned, at - 1) }
}

proof fn weirs_decide_for(turn: Turn, found: Levels, planned: Plan) {
  require turn.follows_from(found, :aided) and found.is_built_like(dawn_levels(planned.flight))
  require turn.passage.needs.value == turn.boat.draft.units + planned.allowance.units
  claim turn.grounds_only_at_low_weirs(planned)

  ready = turn.passage.start()
  prove every at, pound in planned.flight.pounds { ready.weir_depth(at) == pound.weir_height.units }
  prove every at in 0..ready.pounds.size {
    least_depth(ready, turn.passage.course(), at) <= ready.weir_depth(at)
  }
}

// The levels once this many boats have gone through.
pub spec fn left_by(dawn: Levels, turns: [Turn], count: Int) -> Levels {
  require 0 <= count <= turns.size

  if count == 0 { dawn } else { turns[count - 1].passage.finish() }
}

pub data Morning {
  dawn: Water,
  turns: List<Turn>,
  noon: Water,
  account: Account,
  over_weirs: List<Figure>,
}

pub spec fn Morning.is_on(self, paper: Sheet) -> Bool {
  @dawn.is_on(paper)
    and @noon.is_on(paper)
    and @account.is_on(paper)
    and paper.has_all(@over_weirs)
    and every turn in @turns { turn.is_on(paper) }
}

// Each boat, in order, finds the levels that the last one left.
spec fn are_turns_of(
  turns: [Turn],
  traffic: [Boat],
  dawn: Levels,
  allowance: Int,
  feed: Feed,
) -> Bool {
  turns.size == traffic.size and every at, turn in turns {
    turn.boat == traffic[at]
      and turn.passage.needs.value == turn.boat.draft.units + allowance
      and turn.passage.soundings.size == dawn.pounds.size
      and turn.follows_from(left_by(dawn, turns, at), feed)
      and turn.has_its_marks()
      and if feed == :aided { turn.is_as_advised() }
  }
}

// Its levels, soundings, advice and accounts are the right ones for this plan.
pub spec fn Morning.follows(self, planned: Plan, feed: Feed) -> Bool {
  dawn = @dawn.levels()
  dawn == dawn_levels(planned.flight)
    and are_turns_of(@turns, planned.boats, dawn, planned.allowance.units, feed)
    and @noon.levels() == left_by(dawn, @turns, @turns.size)
    and @account.run_in.value == @turns.sum(turn => turn.account.run_in.value)
    and @account.opening.value == dawn.liters()
    and @account.closing.value == @noon.levels().liters()
}

// `prefix` goes before the heading of each line of working.
pub fn Morning.new(edit paper: Sheet, planned: Plan, feed: Feed, prefix: Str = "") -> Morning {
  claim paper.extends(old paper) and result.is_on(paper)
  claim result.account.opening == result.dawn.opening()
  claim result.account.closing == result.noon.opening()
  claim result.turns.map(turn => turn.boat) == planned.boats

  // No boat is judged by less than its draft and the allowance, and no pound goes unsounded.
  claim every turn in result.turns {
    turn.passage.needs.value == turn.boat.draft.units + planned.allowance.units
      and turn.passage.soundings.size == planned.flight.pounds.size
  }

  claim result.follows(planned, feed)

  // A keeper who takes the advice sees a boat ground only where they were told that it would, and
  // never both runs water to a pound and tops it up for one boat.
  claim if feed == :aided {
    every turn in result.turns { turn.is_as_advised() }
  }

  // That's just where the weir is too low for it, whatever the order. The warning quotes that weir.
  claim if feed == :aided {
    every turn in result.turns { turn.grounds_only_at_low_weirs(planned) }
  }

  // Every run and top-up has a gauge mark, and none is above the weir that was typed.
  claim if feed == :aided {
    every turn in result.turns { turn.has_marks_in_reach(planned) }
  }

  paper.heading = "The flight at dawn"
  dawn = Water.at_dawn(edit paper, planned.flight)
  allowance = paper.height("Allowance under the keel", :given(planned.allowance.units))

  var flight = copy dawn, tally = Tally { opening: dawn.opening() }
  turns = take_turns(edit paper, edit flight, edit tally, planned.boats, allowance, feed, prefix)

  prove if feed == :aided {
    every turn in turns { turn.grounds_only_at_low_weirs(planned) }
  } by {
    weirs_decide(turns, planned)
  }

  prove if feed == :aided {
    every turn in turns { turn.has_marks_in_reach(planned) }
  } by {
    marks_are_in_reach(turns, planned)
  }

  paper.heading = "{prefix}The whole morning"
  closed = tally.close(edit paper, "all morning", flight.opening())
  over_weirs = total_spills(edit paper, turns, dawn.basins)
  Morning { dawn, turns, noon: flight, account: closed, over_weirs }
}

fn take_turns(
  edit paper: Sheet,
  edit flight: Water,
  edit tally: Tally,
  traffic: [Boat],
  allowance: Figure,
  feed: Feed,
  prefix: Str,
) -> List<Turn> {
  proved require flight.is_just_counted()
  proved require flight.is_on(paper) and tally.is_on(paper) and paper.has(allowance)
  claim paper.extends(old paper) and flight.is_on(paper) and tally.is_on(paper)
  claim every turn in result { turn.is_on(paper) }
  spec dawn = old flight.levels()
  claim are_turns_of(result, traffic, dawn, allowance.value, feed)
  claim flight.levels() == left_by(dawn, result, result.size) and flight.is_just_counted()
  claim tally.opening == old tally.opening
  claim balance(tally) - flight.opening().value == old (balance(tally) - flight.opening().value)
  claim total(tally.run_in)
    == total(old tally.run_in) + result.sum(turn => turn.account.run_in.value)

  var turns = List<Turn>()
  for at, boat in traffic {
    invariant flight.levels() == left_by(dawn, turns, turns.size) and flight.is_just_counted()
    invariant are_turns_of(turns, traffic[..at], dawn, allowance.value, feed)
    invariant paper.extends(old paper) and flight.is_on(paper) and tally.is_on(paper)
    invariant every done in turns { done.is_on(paper) }

    paper.heading = "{prefix}{boat.name} going {boat.direction.name}"
    turn = take_turn(edit paper, edit flight, boat, allowance, feed)

    // Without this, the proof that the tally stays on the sheet only just passes.
    prove tally.is_on(paper) and turn.account.is_on(paper)
    tally.add(turn.account)
    turns.push(turn)
  }

  turns
}

fn take_turn(
  edit paper: Sheet,
  edit flight: Water,
  boat: Boat,
  allowance: Figure,
  feed: Feed,
) -> Turn {
  proved require flight.is_just_counted()
  proved require flight.is_on(paper) and paper.has(allowance)
  claim paper.extends(old paper) and flight.is_on(paper) and result.is_on(paper)
  claim result.follows_from(old flight.levels(), feed)
  claim result.has_its_marks()
  claim if feed == :aided { result.is_as_advised() }
  claim flight.levels() == result.passage.finish() and flight.is_just_counted()
  claim result.account.opening == old flight.opening()
    and result.account.closing == flight.opening()
  claim result.boat == boat and result.passage.needs.value == boat.draft.units + allowance.value

  draft = paper.height("Draft of {boat.name}", :given(boat.draft.units))
  needs = paper.height("Depth that {boat.name} needs", :plus(draft, allowance))
  remedies = match feed {
    :unaided => List<Remedy>()
    :aided => remedy.prepare(edit paper, edit flight, boat.direction, needs)
  }

  top_ups = top_ups_in(remedies, flight.basins.size)
  trip = Passage(edit paper, edit flight, boat.direction, needs, top_ups)
  marks = gauge_marks(edit paper, remedies, trip)
  Turn {
    boat,
    remedies,
    marks,
    passage: trip,
    account: flight.close_account(edit paper, "for {boat.name}"),
  }
}

fn total_spills(edit paper: Sheet, turns: [Turn], basins: [Basin]) -> List<Figure> {
  proved require every turn in turns { turn.is_on(paper) }
  claim paper.extends(old paper) and paper.has_all(result)

  var totals = List<Figure>()
  for pound, basin in basins {
    label = "Over the weir of {basin.name} all morning"
    totals.push(paper.volume(label, :sum(spills(turns, pound))))
  }

  totals
}

fn spills(turns: [Turn], pound: Size) -> List<Figure> {
  claim every paper: Sheet {
    if every turn in turns { turn.is_on(paper) } { paper.has_all(result) }
  }

  var amounts = List<Figure>()
  for turn in turns {
    for step in turn.passage.steps {
      flow = step.flow else continue
      amounts.extend(flow.spills.filter(spill => spill.pound == pound).map(spill => spill.amount))
    }
  }

  amounts
}

// The water that was run down to a pound before this boat set off.
pub fn Turn.run_to(self, pound: Size) -> Figure? {
  claim (result?.value else 0) == (@remedies.get(pound)?.liters() else 0)

  if @remedies.get(pound) is some(:run(amount)) { amount } else { none }
}

// The water that a pound was topped up with while this boat waited.
pub fn Turn.top_up_in(self, pound: Size) -> Figure? {
  claim (result?.value else 0) == (@passage.course().top_ups.get(pound) else 0)

  try @passage.top_ups.get(pound)
}

// The gauge's reading at which to stop this boat's run or top-up to a pound.
pub fn Turn.mark_in(self, pound: Size) -> Figure? { try @marks.get(pound) }

// A pound's depth at its weir, if that isn't enough for this boat.
pub fn Turn.beyond_help_in(self, pound: Size) -> Figure? {
  if @remedies.get(pound) is some(:beyond_help(weir_depth)) { weir_depth } else { none }
}

// How far short of depth the boat is, if it grounds in this pound.
pub fn Turn.short_in(self, pound: Size) -> Figure? {
  claim if pound < @passage.soundings.size {
    depth = least_depth(@passage.start(), @passage.course(), pound)
    (result?.value else 0) == max(0, @passage.needs.value - depth)
  }

  (try @passage.soundings.get(pound)).short_by
}

pub fn Turn.is_aground(self) -> Bool {
  @passage.soundings.any(sounding => sounding.short_by is not none)
}

pub fn Morning.boats_aground(self) -> Size { @turns.count(turn => turn.is_aground()) }

pub fn Morning.top_up_count(self) -> Int {
  @turns.sum(turn => turn.passage.top_ups.count(amount => amount is not none))
}
