// A whole morning's passages, one after another.
import ./account { Account, Tally, balance }
import ./boats { Boat }
import ./levels { Levels, dawn_levels }
import ./plan { Plan }
import ./sheet { Figure, Sheet, total }
import ./turn { Feed, Turn, take_turn }
import ./vessels { Basin }
import ./water { Water }
import ./weirs { grounds_only_at_low_weirs, has_marks_in_reach, marks_are_in_reach, weirs_decide }

pub data Morning {
  dawn: Water,
  turns: List<Turn>,
  noon: Water,
  account: Account,
  over_weirs: List<Figure>,
}

pub fn Morning.boats_aground(self) -> Size { @turns.count(turn => turn.is_aground()) }

pub fn Morning.top_up_count(self) -> Int {
  @turns.sum(turn => turn.passage.top_ups.count(amount => amount is not none))
}

pub spec fn Morning.is_on(self, paper: Sheet) -> Bool {
  @dawn.is_on(paper)
    and @noon.is_on(paper)
    and @account.is_on(paper)
    and paper.has_all(@over_weirs)
    and every turn in @turns { turn.is_on(paper) }
}

// The levels once this many boats have gone through.
pub spec fn left_by(dawn: Levels, turns: [Turn], count: Int) -> Levels {
  require 0 <= count <= turns.size

  if count == 0 { dawn } else { turns[count - 1].passage.finish() }
}

// Each boat, in order, finds the levels that the last one left. None is judged by less than its
// draft and the allowance, and no pound goes unsounded.
pub spec fn are_turns_of(
  turns: [Turn],
  traffic: [Boat],
  dawn: Levels,
  allowance: Int,
  feed: Feed,
) -> Bool {
  turns.size == traffic.size and every at, turn in turns {
    turn.boat == traffic[at]
      and turn.passage.needs.value == turn.boat.draft.units + allowance
      and turn.passage.soundings.size == dawn.pounds.size
      and turn.follows_from(left_by(dawn, turns, at), feed)
      and turn.has_its_marks()
      and if feed == :aided { turn.is_as_advised() }
  }
}

// Its levels, soundings, advice and accounts are the right ones for this plan.
pub spec fn Morning.follows(self, planned: Plan, feed: Feed) -> Bool {
  dawn = @dawn.levels()
  dawn == dawn_levels(planned.flight)
    and are_turns_of(@turns, planned.boats, dawn, planned.allowance.units, feed)
    and @noon.levels() == left_by(dawn, @turns, @turns.size)
    and @account.run_in.value == @turns.sum(turn => turn.account.run_in.value)
    and @account.opening.value == dawn.liters()
    and @account.closing.value == @noon.levels().liters()
}

// `prefix` goes before the heading of each line of working.
pub fn Morning.new(edit paper: Sheet, planned: Plan, feed: Feed, prefix: Str = "") -> Morning {
  claim paper.extends(old paper) and result.is_on(paper)
  claim result.account.opening == result.dawn.opening()
  claim result.account.closing == result.noon.opening()
  claim result.follows(planned, feed)

  // With the advice taken, a boat grounds just where the weir is too low for it, whatever the
  // order.
  claim if feed == :aided {
    every turn in result.turns { grounds_only_at_low_weirs(turn, planned) }
  }

  // Every run and top-up has a gauge mark, and none is above the weir that was typed.
  claim if feed == :aided {
    every turn in result.turns { has_marks_in_reach(turn, planned) }
  }

  paper.heading = "The flight at dawn"
  dawn = Water.at_dawn(edit paper, planned.flight)
  allowance = paper.height("Allowance under the keel", :given(planned.allowance.units))

  var flight = copy dawn, tally = Tally { opening: dawn.opening() }
  turns = take_turns(edit paper, edit flight, edit tally, planned.boats, allowance, feed, prefix)

  prove if feed == :aided {
    every turn in turns { grounds_only_at_low_weirs(turn, planned) }
  } by {
    weirs_decide(turns, planned)
  }

  prove if feed == :aided {
    every turn in turns { has_marks_in_reach(turn, planned) }
  } by {
    marks_are_in_reach(turns, planned)
  }

  paper.heading = "{prefix}The whole morning"
  closed = tally.close(edit paper, "all morning", flight.opening())
  over_weirs = total_spills(edit paper, turns, dawn.basins)
  Morning { dawn, turns, noon: flight, account: closed, over_weirs }
}

fn take_turns(
  edit paper: Sheet,
  edit flight: Water,
  edit tally: Tally,
  traffic: [Boat],
  allowance: Figure,
  feed: Feed,
  prefix: Str,
) -> List<Turn> {
  proved require flight.is_just_counted()
  proved require flight.is_on(paper) and tally.is_on(paper) and paper.has(allowance)
  claim paper.extends(old paper) and flight.is_on(paper) and tally.is_on(paper)
  claim every turn in result { turn.is_on(paper) }
  spec dawn = old flight.levels()
  claim are_turns_of(result, traffic, dawn, allowance.value, feed)
  claim flight.levels() == left_by(dawn, result, result.size) and flight.is_just_counted()
  claim tally.opening == old tally.opening
  claim balance(tally) - flight.opening().value == old (balance(tally) - flight.opening().value)
  claim total(tally.run_in)
    == total(old tally.run_in) + result.sum(turn => turn.account.run_in.value)

  var turns = List<Turn>()
  for at, boat in traffic {
    invariant flight.levels() == left_by(dawn, turns, turns.size) and flight.is_just_counted()
    invariant are_turns_of(turns, traffic[..at], dawn, allowance.value, feed)
    invariant paper.extends(old paper) and flight.is_on(paper) and tally.is_on(paper)
    invariant every done in turns { done.is_on(paper) }

    paper.heading = "{prefix}{boat.name} going {boat.direction.name}"
    turn = take_turn(edit paper, edit flight, boat, allowance, feed)

    // Without this, the proof that the tally stays on the sheet only just passes.
    prove tally.is_on(paper) and turn.account.is_on(paper)
    tally.add(turn.account)
    turns.push(turn)
  }

  turns
}

fn total_spills(edit paper: Sheet, turns: [Turn], basins: [Basin]) -> List<Figure> {
  proved require every turn in turns { turn.is_on(paper) }
  claim paper.extends(old paper) and paper.has_all(result)

  var totals = List<Figure>()
  for pound, basin in basins {
    label = "Over the weir of {basin.name} all morning"
    totals.push(paper.volume(label, :sum(spills(turns, pound))))
  }

  totals
}

fn spills(turns: [Turn], pound: Size) -> List<Figure> {
  claim every paper: Sheet {
    if every turn in turns { turn.is_on(paper) } { paper.has_all(result) }
  }

  var amounts = List<Figure>()
  for turn in turns {
    for step in turn.passage.steps {
      flow = step.flow else continue
      amounts.extend(flow.spills.filter(spill => spill.pound == pound).map(spill => spill.amount))
    }
  }

  amounts
}
