// One boat's part of the morning: the water that it's given, its passage and its account.
import ./account { Account }
import ./boats { Boat }
import ./course { least_depth }
import ./gauge { gauge_marks, is_mark_of }
import ./levels { Levels }
import ./passage { Passage }
import ./remedy { Remedy, course_with, top_ups_in, were_followed }
import ./sheet { Figure, Sheet }
import ./water { Water }

// Whether the keeper runs water down for the boats that need it.
pub table Feed | label: Str {
  unaided      | "As it stands"
  aided        | "With water run down"
}

// It has no remedies or gauge marks if the morning is unaided.
pub data Turn {
  boat: Boat,
  remedies: List<Remedy>,
  marks: List<Figure?>,
  passage: Passage,
  account: Account,
}

// The water that was run down to a pound before this boat set off.
pub fn Turn.run_to(self, pound: Size) -> Figure? {
  claim (result?.value else 0) == (@remedies.get(pound)?.liters() else 0)

  if @remedies.get(pound) is some(:run(amount)) { amount } else { none }
}

// The water that a pound was topped up with while this boat waited.
pub fn Turn.top_up_in(self, pound: Size) -> Figure? {
  claim (result?.value else 0) == (@passage.course().top_ups.get(pound) else 0)

  try @passage.top_ups.get(pound)
}

// The gauge's reading at which to stop this boat's run or top-up to a pound.
pub fn Turn.mark_in(self, pound: Size) -> Figure? { try @marks.get(pound) }

// A pound's depth at its weir, if that isn't enough for this boat.
pub fn Turn.beyond_help_in(self, pound: Size) -> Figure? {
  if @remedies.get(pound) is some(:beyond_help(weir_depth)) { weir_depth } else { none }
}

// How far short of depth the boat is, if it grounds in this pound.
pub fn Turn.short_in(self, pound: Size) -> Figure? {
  claim if pound < @passage.soundings.size {
    depth = least_depth(@passage.start(), @passage.course(), pound)
    (result?.value else 0) == max(0, @passage.needs.value - depth)
  }

  (try @passage.soundings.get(pound)).short_by
}

pub fn Turn.is_aground(self) -> Bool {
  @passage.soundings.any(sounding => sounding.short_by is not none)
}

pub spec fn Turn.is_on(self, paper: Sheet) -> Bool {
  opaque

  @passage.is_on(paper)
    and @account.is_on(paper)
    and (every cure in @remedies { cure.is_on(paper) })
    and every mark in @marks { paper.has_if_any(mark) }
}

pub proof fn stays_on(turn: Turn, earlier: Sheet, later: Sheet) {
  require turn.is_on(earlier) and later.extends(earlier)

  about turn.is_on(earlier), turn.is_on(later)
  claim turn.is_on(later)
}

// The boat finds these levels, and is given just the water that's advised, before it sets off and
// on its way. Its account runs from the water that it found to the water that it left.
pub spec fn Turn.follows_from(self, found: Levels, feed: Feed) -> Bool {
  opaque

  ready = @passage.start()
  @passage.direction == @boat.direction
    and @remedies.size == (if feed == :aided { ready.pounds.size } else { 0 })
    and were_followed(@remedies, found, ready)
    and @passage.course() == course_with(@remedies, @boat.direction, ready.pounds.size)
    and (every pound, cure in @remedies {
      cure.is_right(ready, @passage.course(), pound, @passage.needs.value)
    })
    and @account.run_in.value
      == @remedies.sum(cure => cure.liters()) + @passage.course().top_ups.sum()
    and @account.opening.value == found.liters()
    and @account.closing.value == @passage.finish().liters()
}

// A keeper who takes the advice sees a boat ground only where they were told that it would, and
// never both runs water to a pound and tops it up for one boat.
pub spec fn Turn.is_as_advised(self) -> Bool {
  opaque

  every pound, sounding in @passage.soundings {
    is_beyond_help = @remedies.get(pound) is some(:beyond_help(_))
    (sounding.short_by is not none) == is_beyond_help
      and (@run_to(pound) is none or @top_up_in(pound) is none)
      and (@beyond_help_in(pound) is not none) == is_beyond_help
      and if @beyond_help_in(pound) is some(weir_depth) {
        weir_depth.value == @passage.start().weir_depth(pound)
      }
  }
}

// Each run and each top-up has its own gauge mark, and no other pound has one.
pub spec fn Turn.has_its_marks(self) -> Bool {
  opaque

  @marks.size == @remedies.size
    and @remedies.size <= @passage.soundings.size
    and every pound, cure in @remedies {
      is_mark_of(@mark_in(pound)?.value, cure, @passage.start(), @passage.course(), pound)
    }
}

pub fn take_turn(
  edit paper: Sheet,
  edit flight: Water,
  boat: Boat,
  allowance: Figure,
  feed: Feed,
) -> Turn {
  proved require flight.is_just_counted()
  proved require flight.is_on(paper) and paper.has(allowance)
  claim paper.extends(old paper) and flight.is_on(paper) and result.is_on(paper)
  claim result.follows_from(old flight.levels(), feed)
  claim result.has_its_marks()
  claim if feed == :aided { result.is_as_advised() }
  claim flight.levels() == result.passage.finish() and flight.is_just_counted()
  claim result.account.opening == old flight.opening()
    and result.account.closing == flight.opening()
  claim result.boat == boat and result.passage.needs.value == boat.draft.units + allowance.value

  draft = paper.height("Draft of {boat.name}", :given(boat.draft.units))
  needs = paper.height("Depth that {boat.name} needs", :plus(draft, allowance))
  remedies = match feed {
    :unaided => List<Remedy>()
    :aided => remedy.prepare(edit paper, edit flight, boat.direction, needs)
  }

  top_ups = top_ups_in(remedies, flight.basins.size)
  trip = Passage(edit paper, edit flight, boat.direction, needs, top_ups)
  marks = gauge_marks(edit paper, remedies, trip)
  Turn {
    boat,
    remedies,
    marks,
    passage: trip,
    account: flight.close_account(edit paper, "for {boat.name}"),
  }
}
