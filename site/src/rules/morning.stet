// A whole morning's passages, one after another.
import ./account { Account, Tally, balance }
import ./boats { Boat }
import ./levels { Levels, dawn_levels }
import ./passage { Passage }
import ./plan { Plan }
import ./remedy { Remedy, were_followed }
import ./sheet { Figure, Sheet, total }
import ./water { Water }

// Whether the keeper runs water down for the boats that need it.
pub table Feed | label: Str {
  unaided      | "As it stands"
  aided        | "With water run down"
}

// One boat's part of the morning. It has no remedies if the morning is unaided.
pub data Turn { boat: Boat, remedies: List<Remedy>, passage: Passage, account: Account }

// The boat finds these levels, is given just the water that's advised, and then sets off.
pub spec fn Turn.follows_from(self, found: Levels, feed: Feed) -> Bool {
  ready = @passage.start()
  @passage.direction == @boat.direction
    and @remedies.size == (if feed == :aided { ready.pounds.size } else { 0 })
    and were_followed(@remedies, found, ready)
    and (every pound, cure in @remedies {
      cure.is_right(ready, @boat.direction, pound, @passage.needs.value)
    })
    and @account.run_in.value == @remedies.sum(cure => cure.liters())
}

// The levels once this many boats have gone through.
pub spec fn left_by(dawn: Levels, turns: [Turn], count: Int) -> Levels {
  require 0 <= count <= turns.size

  if count == 0 { dawn } else { turns[count - 1].passage.finish() }
}

pub data Morning {
  dawn: Water,
  turns: List<Turn>,
  noon: Water,
  account: Account,
  over_weirs: List<Figure>,
}

// It's this plan's morning: each of its boats, in order, finds the levels that the last one left.
pub spec fn Morning.follows(self, planned: Plan, feed: Feed) -> Bool {
  dawn = @dawn.levels()
  dawn == dawn_levels(planned.flight)
    and @turns.size == planned.boats.size
    and (every at, turn in @turns {
      turn.boat == planned.boats[at]
        and turn.passage.needs.value == turn.boat.draft.units + planned.allowance.units
        and turn.passage.soundings.size == planned.flight.pounds.size
        and turn.follows_from(left_by(dawn, @turns, at), feed)
    })
    and @noon.levels() == left_by(dawn, @turns, @turns.size)
    and @account.run_in.value == @turns.sum(turn => turn.account.run_in.value)
}

// `prefix` goes before the heading of each line of working.
pub fn Morning.new(edit paper: Sheet, planned: Plan, feed: Feed, prefix: Str = "") -> Morning {
  claim result.account.opening == result.dawn.opening()
  claim result.account.closing == result.noon.opening()
  claim result.turns.map(turn => turn.boat) == planned.boats

  // No boat is judged by less than its draft and the allowance, and no pound goes unsounded.
  claim every turn in result.turns {
    turn.passage.needs.value == turn.boat.draft.units + planned.allowance.units
      and turn.passage.soundings.size == planned.flight.pounds.size
  }

  claim result.follows(planned, feed)

  // A keeper who takes the advice sees a boat ground only where they were told that it would.
  claim if feed == :aided {
    every turn in result.turns {
      every pound, sounding in turn.passage.soundings {
        (sounding.short_by is not none) == (turn.remedies.get(pound) is some(:hopeless(_)))
      }
    }
  }

  paper.heading = "The flight at dawn"
  dawn = Water.at_dawn(edit paper, planned.flight)
  allowance = paper.height("Allowance under the keel", :given(planned.allowance.units))

  var flight = copy dawn, turns = List<Turn>(), tally = Tally { opening: dawn.opening() }
  for boat in planned.boats {
    invariant flight.levels() == left_by(dawn.levels(), turns, turns.size) and flight.run_in() == 0
    invariant every at, done in turns { done.follows_from(left_by(dawn.levels(), turns, at), feed) }
    invariant total(tally.run_in) == turns.sum(done => done.account.run_in.value)

    paper.heading = "{prefix}{boat.name} going {boat.direction.name}"
    turn = take_turn(edit paper, edit flight, boat, allowance, feed)
    tally.add(turn.account)
    turns.push(turn)
  }

  paper.heading = "{prefix}The whole morning"
  closed = tally.close(edit paper, "all morning", flight.opening())
  over_weirs = List.filled_by(
    dawn.basins.size,
    pound => paper.volume(
      "Over the weir of {dawn.basins[pound].name} all morning",
      :sum(spills(turns, pound)),
    ),
  )
  Morning { dawn, turns, noon: flight, account: closed, over_weirs }
}

fn take_turn(
  edit paper: Sheet,
  edit flight: Water,
  boat: Boat,
  allowance: Figure,
  feed: Feed,
) -> Turn {
  proved require flight.run_in() == 0
  claim result.follows_from(old flight.levels(), feed)
  claim flight.levels() == result.passage.finish() and flight.run_in() == 0
  claim result.account.opening == old flight.opening()
    and result.account.closing == flight.opening()
  claim result.boat == boat and result.passage.needs.value == boat.draft.units + allowance.value

  draft = paper.height("Draft of {boat.name}", :given(boat.draft.units))
  needs = paper.height("Depth that {boat.name} needs", :plus(draft, allowance))
  remedies = match feed {
    :unaided => List<Remedy>()
    :aided => remedy.prepare(edit paper, edit flight, boat.direction, needs)
  }

  trip = Passage(edit paper, edit flight, boat.direction, needs)
  Turn {
    boat,
    remedies,
    passage: trip,
    account: flight.close_account(edit paper, "for {boat.name}"),
  }
}

fn spills(turns: [Turn], pound: Size) -> List<Figure> {
  var amounts = List<Figure>()
  for turn in turns {
    for step in turn.passage.steps {
      flow = step.flow else continue
      amounts.extend(flow.spills.filter(spill => spill.pound == pound).map(spill => spill.amount))
    }
  }

  amounts
}

// The water that was run down to a pound before this boat set off.
pub fn Turn.run_to(self, pound: Size) -> Figure? {
  if @remedies.get(pound) is some(:run(amount)) { amount } else { none }
}

// The best depth that a pound could give this boat, if that still isn't enough.
pub fn Turn.best_in(self, pound: Size) -> Figure? {
  if @remedies.get(pound) is some(:hopeless(best)) { best } else { none }
}

// How far short of depth the boat is, if it grounds in this pound.
pub fn Turn.short_in(self, pound: Size) -> Figure? { (try @passage.soundings.get(pound)).short_by }

pub fn Turn.is_aground(self) -> Bool {
  @passage.soundings.any(sounding => sounding.short_by is not none)
}

pub fn Morning.boats_aground(self) -> Size { @turns.count(turn => turn.is_aground()) }
