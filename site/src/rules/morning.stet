// A whole morning's passages, one after another.
import ./account { Account, Tally, balance }
import ./boats { Boat }
import ./passage { Passage }
import ./plan { Plan }
import ./remedy { Remedy }
import ./sheet { Figure, Sheet }
import ./water { Water }

// Whether the keeper runs water down for the boats that need it.
pub table Feed | label: Str {
  unaided      | "As it stands"
  aided        | "With water run down"
}

// One boat's part of the morning. It has no remedies if the morning is unaided.
pub data Turn { boat: Boat, remedies: List<Remedy>, passage: Passage, account: Account }

pub data Morning {
  dawn: Water,
  turns: List<Turn>,
  noon: Water,
  account: Account,
  over_weirs: List<Figure>,
}

// `prefix` goes before the heading of each line of working.
pub fn Morning.new(edit paper: Sheet, planned: Plan, feed: Feed, prefix: Str = "") -> Morning {
  claim result.account.opening == result.dawn.opening()
  claim result.account.closing == result.noon.opening()
  claim result.turns.map(turn => turn.boat) == planned.boats

  // No boat is judged by less than its draft and the allowance, and no pound goes unsounded.
  claim every turn in result.turns {
    turn.passage.needs.value == turn.boat.draft.units + planned.allowance.units
      and turn.passage.soundings.size == planned.flight.pounds.size
  }

  paper.heading = "The flight at dawn"
  dawn = Water.at_dawn(edit paper, planned.flight)
  allowance = paper.height("Allowance under the keel", :given(planned.allowance.units))

  var flight = copy dawn, turns = List<Turn>(), tally = Tally { opening: dawn.opening() }
  for boat in planned.boats {
    paper.heading = "{prefix}{boat.name} going {boat.direction.name}"
    turn = take_turn(edit paper, edit flight, boat, allowance, feed)
    tally.add(turn.account)
    turns.push(turn)
  }

  paper.heading = "{prefix}The whole morning"
  closed = tally.close(edit paper, "all morning", flight.opening())
  over_weirs = List.filled_by(
    dawn.basins.size,
    pound => paper.volume(
      "Over the weir of {dawn.basins[pound].name} all morning",
      :sum(spills(turns, pound)),
    ),
  )
  Morning { dawn, turns, noon: flight, account: closed, over_weirs }
}

fn take_turn(
  edit paper: Sheet,
  edit flight: Water,
  boat: Boat,
  allowance: Figure,
  feed: Feed,
) -> Turn {
  claim result.account.opening == old flight.opening()
    and result.account.closing == flight.opening()
  claim result.boat == boat and result.passage.needs.value == boat.draft.units + allowance.value

  draft = paper.height("Draft of {boat.name}", :given(boat.draft.units))
  needs = paper.height("Depth that {boat.name} needs", :plus(draft, allowance))
  remedies = match feed {
    :unaided => List<Remedy>()
    :aided => remedy.prepare(edit paper, edit flight, boat.direction, needs)
  }

  trip = Passage(edit paper, edit flight, boat.direction, needs)
  Turn {
    boat,
    remedies,
    passage: trip,
    account: flight.close_account(edit paper, "for {boat.name}"),
  }
}

fn spills(turns: [Turn], pound: Size) -> List<Figure> {
  var amounts = List<Figure>()
  for turn in turns {
    for step in turn.passage.steps {
      flow = step.flow else continue
      amounts.extend(flow.spills.filter(spill => spill.pound == pound).map(spill => spill.amount))
    }
  }

  amounts
}

// The water that was run down to a pound before this boat set off.
pub fn Turn.run_to(self, pound: Size) -> Figure? {
  if @remedies.get(pound) is some(:run(amount)) { amount } else { none }
}

pub fn Turn.is_aground(self) -> Bool {
  @passage.soundings.any(sounding => sounding.short_by is not none)
}

pub fn Morning.boats_aground(self) -> Size { @turns.count(turn => turn.is_aground()) }
