// A plain model of the flight in bare liters, which shares no code with the rules or their claims.
import ./boats { Boat }
import ./morning { Morning }
import ./plan { Plan }
import ./turn { Feed }

// `reaches` has the summit, the pounds and then the river. The two ends count what they've lost or
// gained.
pub data Model { planned: Plan, reaches: List<Int>, chambers: List<Int>, over_weirs: List<Int> }

pub fn Model.new(planned: Plan) -> Model {
  var model = Model { planned, reaches: [0], chambers: [], over_weirs: [] }
  for at, pound in planned.flight.pounds {
    model.reaches.push(model.area(at) * (pound.weir_height - pound.starts_below_weir).units)
    model.over_weirs.push(0)
  }

  model.reaches.push(0)
  for at, lock in planned.flight.locks {
    model.chambers.push(if lock.starts_full { model.lockful(at) } else { 0 })
  }

  model
}

pub fn Model.area(self, at: Int) -> Int {
  @planned.flight.pounds[at].length * @planned.flight.pounds[at].width.units
}

pub fn Model.brim(self, at: Int) -> Int { @area(at) * @planned.flight.pounds[at].weir_height.units }

fn Model.lockful(self, at: Int) -> Int {
  lock = @planned.flight.locks[at]
  lock.length * lock.width.units * lock.fall.units
}

fn Model.fill(edit self, lock: Int) {
  room = @lockful(lock) - @chambers[lock]
  drawn = if lock == 0 { room } else { min(room, @reaches[lock]) }
  @reaches[lock] -= drawn
  @chambers[lock] += drawn
}

fn Model.empty(edit self, lock: Int) {
  @reaches[lock + 1] += replace(edit @chambers[lock], 0)
  @spill()
}

fn Model.spill(edit self) {
  for pound in 0..@over_weirs.size {
    excess = max(0, @reaches[pound + 1] - @brim(pound))
    @reaches[pound + 1] -= excess
    @reaches[pound + 2] += excess
    @over_weirs[pound] += excess
  }
}

// The paddles of the lock below are still up, so it goes on drinking until it's full.
fn Model.top_up(edit self, pound: Int, amount: Int) {
  @reaches[0] -= amount
  @reaches[pound + 1] += amount
  @fill(pound + 1)
  @spill()
}

// The liters for each pound, before a boat sets off and while it waits.
pub data Given { runs: List<Int>, top_ups: List<Int> }

// Gives that water and takes the boat through. Returns the depth that it had in each pound.
pub fn Model.pass(edit self, boat: Boat, given: Given) -> List<Int> {
  for pound, amount in given.runs {
    @reaches[0] -= amount
    @reaches[pound + 1] += amount
  }

  var depths = List.filled(@over_weirs.size, 0)
  for count in 0..@chambers.size {
    lock = if boat.direction == :down { count } else { @chambers.size - 1 - count }
    if boat.direction == :up { @empty(lock) }
    @fill(lock)
    if boat.direction == :up and given.top_ups.get(lock - 1) is some(amount) {
      @top_up(lock - 1, amount)
    }

    if lock > 0 { depths[lock - 1] = @reaches[lock] / @area(lock - 1) }
    if boat.direction == :down {
      @empty(lock)
      if given.top_ups.get(lock) is some(amount) and amount > 0 {
        @fill(lock + 1)
        @top_up(lock, amount)
      }
    }
  }

  depths
}

pub fn Model.would_have(self, boat: Boat, given: Given) -> List<Int> {
  var scratch = copy self
  scratch.pass(boat, given)
}

fn Model.depths(self) -> List<Int> {
  List.filled_by(@over_weirs.size, pound => @reaches[pound + 1] / @area(pound))
}

fn Model.river(self) -> Int { @reaches[@reaches.size - 1] }

// `mark` is where to stop a run or a top-up. `beyond_help` has the depth at the weir, if that isn't
// enough.
pub data PlainPound {
  depth: Int,
  leaves: Int,
  short_by: Int?,
  run: Int?,
  top_up: Int?,
  mark: Int?,
  beyond_help: Int?,
}

pub data PlainTurn { boat: Boat, needs: Int, pounds: List<PlainPound>, entered: Int, left: Int }

pub data PlainMorning {
  dawn: List<Int>,
  turns: List<PlainTurn>,
  noon: List<Int>,
  entered: Int,
  run_in: Int,
  left: Int,
  spilled_out: Int,
}

pub fn PlainMorning.new(planned: Plan, feed: Feed) -> PlainMorning {
  var model = Model(planned)
  dawn = model.depths()
  turns = planned.boats.map(boat => model.take_turn(boat, feed))
  PlainMorning {
    dawn,
    turns,
    noon: model.depths(),
    entered: -model.reaches[0],
    run_in: turns.sum(turn => turn.pounds.sum(pound => (pound.run else 0) + (pound.top_up else 0))),
    left: model.river(),
    spilled_out: model.over_weirs[dawn.size - 1],
  }
}

pub fn PlainMorning.boats_aground(self) -> Int {
  @turns.count(turn => turn.pounds.any(pound => pound.depth < turn.needs))
}

pub fn PlainMorning.top_ups(self) -> Int {
  @turns.sum(turn => turn.pounds.count(pound => pound.top_up is not none))
}

// The least amount that will do, of those up to `enough`.
fn least(take enough: Int, will_do: fn(Int) -> Bool) -> Int {
  var too_little = -1
  while enough - too_little > 1 {
    tried = (too_little + enough) / 2
    if will_do(tried) { enough = tried } else { too_little = tried }
  }

  enough
}

pub fn Given.with_run(take self, pound: Int, amount: Int) -> Given {
  @runs[pound] = amount
  self
}

pub fn Given.with_top_up(take self, pound: Int, amount: Int) -> Given {
  @top_ups[pound] = amount
  self
}

// The least top-up that gives the boat this depth in a pound.
pub fn Model.top_up_to(self, depth: Int, boat: Boat, given: Given, pound: Int) -> Int {
  least(
    @brim(pound) + @lockful(pound + 1),
    amount => @would_have(boat, given.with_top_up(pound, amount))[pound] >= depth,
  )
}

// It has no formula for the advice, and finds it by trying amounts.
fn Model.take_turn(edit self, boat: Boat, feed: Feed) -> PlainTurn {
  needs = (boat.draft + @planned.allowance).units
  nothing = List.filled(@over_weirs.size, 0)
  var given = Given { runs: nothing, top_ups: nothing }
  var beyond_help: List<Int?> = List.filled(nothing.size, none)
  var marks: List<Int?> = List.filled(nothing.size, none)
  for pound in 0..if feed == :aided { nothing.size } else { 0 } {
    room = @brim(pound) - @reaches[pound + 1]
    weir = @planned.flight.pounds[pound].weir_height.units
    if @would_have(boat, given.with_run(pound, room))[pound] >= needs {
      given.runs[pound] =
        least(room, amount => @would_have(boat, given.with_run(pound, amount))[pound] >= needs)

      // The mark is the lowest reading at which the keeper could stop, and still float the boat.
      if given.runs[pound] > 0 {
        marks[pound] = least(weir, reading => {
          amount = max(0, reading * @area(pound) - @reaches[pound + 1])
          @would_have(boat, given.with_run(pound, amount))[pound] >= needs
        })
      }
    } else if weir >= needs {
      given.top_ups[pound] = @top_up_to(needs, boat, given, pound)
      marks[pound] = needs
    } else {
      beyond_help[pound] = weir
    }
  }

  (summit, river) = (@reaches[0], @river())
  depths = @pass(boat, given)
  pounds = List.filled_by(depths.size, at => PlainPound {
    depth: depths[at],
    leaves: @depths()[at],
    short_by: if depths[at] < needs { needs - depths[at] } else { none },
    run: if given.runs[at] > 0 { given.runs[at] } else { none },
    top_up: if given.top_ups[at] > 0 { given.top_ups[at] } else { none },
    mark: marks[at],
    beyond_help: beyond_help[at],
  })

  PlainTurn { boat, needs, pounds, entered: summit - @reaches[0], left: @river() - river }
}

// What the rules made of a morning, in the model's terms.
pub fn numbers_of(reckoned: Morning) -> PlainMorning {
  turns = reckoned.turns.map(turn => PlainTurn {
    boat: turn.boat,
    needs: turn.passage.needs.value,
    pounds: List.filled_by(turn.passage.soundings.size, at => PlainPound {
      depth: turn.passage.soundings[at].depth.value,
      leaves: turn.passage.steps[turn.passage.steps.size - 1].basins[at].depth.value,
      short_by: turn.short_in(at)?.value,
      run: turn.run_to(at)?.value,
      top_up: turn.top_up_in(at)?.value,
      mark: turn.mark_in(at)?.value,
      beyond_help: turn.beyond_help_in(at)?.value,
    }),
    entered: turn.account.entered.value,
    left: turn.account.left.value,
  })

  PlainMorning {
    dawn: reckoned.dawn.basins.map(basin => basin.depth.value),
    turns,
    noon: reckoned.noon.basins.map(basin => basin.depth.value),
    entered: reckoned.account.entered.value,
    run_in: reckoned.account.run_in.value,
    left: reckoned.account.left.value,
    spilled_out: reckoned.account.spilled_out.value,
  }
}
