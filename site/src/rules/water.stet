// All the water in the flight, and the four things that a keeper can do with it: fill a lock,
// empty a lock, run water down from the summit, and top a pound up from there.
import ./account { Account, Tally, balance }
import ./flight { Flight, most_locks }
import ./levels { Levels, dawn_levels, stops_at }
import ./sheet { Figure, Sheet, total }
import ./vessels { Basin, Chamber, Standing }

pub data Spill { pound: Size, amount: Figure }

pub type Paddles = fill | empty

// What happened when a lock's paddles were drawn.
pub data Flow { lock: Size, paddles: Paddles, stood: Standing, amount: Figure, spills: List<Spill> }

pub spec fn Flow.is_on(self, paper: Sheet) -> Bool {
  paper.has(@amount) and every spill in @spills { paper.has(spill.amount) }
}

pub type Water {
  pub readonly chambers: List<Chamber>,
  pub readonly basins: List<Basin>,
  tally: Tally,
}
  claim @chambers.size == @basins.size + 1 and @chambers.size <= most_locks
  // Whatever has entered at the top is still in the flight, or has left at the bottom.
  claim held_in(@chambers, @basins) == balance(@tally)

spec fn held_in(chambers: [Chamber], basins: [Basin]) -> Int {
  chambers.sum(chamber => chamber.held.value) + basins.sum(basin => basin.held.value)
}

pub spec fn levels_in(chambers: [Chamber], basins: [Basin]) -> Levels {
  require chambers.size == basins.size + 1 and chambers.size <= most_locks

  Levels {
    chambers: chambers.map(chamber => chamber.tank()),
    pounds: basins.map(basin => basin.tank()),
    areas: basins.map(basin => basin.area.value),
  }
}

pub spec fn Water.levels(self) -> Levels { levels_in(@chambers, @basins) }

pub spec fn are_on(paper: Sheet, chambers: [Chamber], basins: [Basin]) -> Bool {
  (every chamber in chambers { chamber.is_on(paper) })
    and (every basin in basins { basin.is_on(paper) })
}

pub spec fn Water.is_on(self, paper: Sheet) -> Bool {
  are_on(paper, @chambers, @basins) and @tally.is_on(paper)
}

fn count_up(edit paper: Sheet, chambers: [Chamber], basins: [Basin]) -> Figure {
  proved require are_on(paper, chambers, basins)
  claim paper.extends(old paper) and paper.has(result)
  claim result.value == held_in(chambers, basins)

  in_chambers = paper.volume("In the chambers", :sum(chambers.map(chamber => chamber.held)))
  in_pounds = paper.volume("In the pounds", :sum(basins.map(basin => basin.held)))
  paper.volume("In the flight", :plus(in_chambers, in_pounds))
}

pub fn Water.at_dawn(edit paper: Sheet, measured: Flight) -> Water {
  claim paper.extends(old paper) and result.is_on(paper)
  spec dawn = dawn_levels(measured)
  claim result.levels() == dawn and result.is_just_counted()

  var chambers = List<Chamber>(), basins = List<Basin>()
  for lock in measured.locks {
    invariant every at, chamber in chambers { chamber.tank() == dawn.chambers[at] }

    chambers.push(Chamber.at_dawn(edit paper, lock))
  }

  for pound in measured.pounds {
    invariant every at, basin in basins {
      basin.tank() == dawn.pounds[at] and basin.area.value == dawn.areas[at]
    }

    basins.push(Basin.at_dawn(edit paper, pound))
  }

  opening = count_up(edit paper, chambers, basins)
  Water { chambers, basins, tally: Tally { opening } }
}

// What the flight held when its current account was opened.
pub fn Water.opening(self) -> Figure { @tally.opening }

// The liters that have been run down since then.
pub spec fn Water.run_in(self) -> Int { total(@tally.run_in) }

// The current account opens with just what the flight holds now.
pub spec fn Water.is_just_counted(self) -> Bool {
  @opening().value == @levels().liters() and @run_in() == 0
}

pub fn Water.draw_paddles(edit self, edit paper: Sheet, lock: Size, paddles: Paddles) -> Flow {
  require lock < @chambers.size
  proved require @is_on(paper)
  claim paper.extends(old paper) and @is_on(paper) and result.is_on(paper)
  claim @levels() == (old @levels()).worked(lock, paddles)
  claim result.lock == lock and result.paddles == paddles
  claim result.stood == (old @chambers)[lock].standing()
  claim result.amount.value == (@chambers[lock].held.value - (old @chambers)[lock].held.value).abs()
  claim @opening() == old @opening() and @run_in() == old @run_in()

  stood = @chambers[lock].standing()
  (amount, spills) = match paddles {
    :fill => (@fill(edit paper, lock), List<Spill>())
    :empty => @empty(edit paper, lock)
  }

  Flow { lock, paddles, stood, amount, spills }
}

fn Water.fill(edit self, edit paper: Sheet, lock: Size) -> Figure {
  require lock < @chambers.size
  proved require @is_on(paper)
  claim paper.extends(old paper) and @is_on(paper) and paper.has(result)
  claim @levels() == (old @levels()).filled(lock)
  claim result.value == @chambers[lock].held.value - (old @chambers)[lock].held.value >= 0
  claim @opening() == old @opening() and @run_in() == old @run_in()

  wanted = @chambers[lock].room(edit paper)
  drawn = if lock == 0 {
    @tally.locked_in.push(wanted)
    wanted
  } else {
    @basins[lock - 1].draw(edit paper, wanted)
  }

  @chambers[lock].let_in(edit paper, drawn)
  drawn
}

// What one pound spills goes into the next, which may spill in its turn.
fn Water.empty(edit self, edit paper: Sheet, lock: Size) -> (Figure, List<Spill>) {
  require lock < @chambers.size
  proved require @is_on(paper)
  claim paper.extends(old paper) and @is_on(paper) and paper.has(result.0)
  claim every spill in result.1 { paper.has(spill.amount) }
  spec before = old @levels()
  claim @levels() == before.emptied(lock)
  claim result.0.value == (old @chambers)[lock].held.value and @chambers[lock].held.value == 0
  claim @opening() == old @opening() and @run_in() == old @run_in()

  released = @chambers[lock].let_out(edit paper)
  if lock == @basins.size {
    @tally.locked_out.push(released)
    return (released, [])
  }

  var falling = released, spills = List<Spill>()
  for pound in lock..@basins.size {
    invariant held_in(@chambers, @basins) + falling.value == balance(@tally)
    invariant falling.value == before.reaching(lock, pound)
    invariant every at, basin in @basins {
      basin.area.value == before.areas[at]
        and basin.brim.value == before.pounds[at].most
        and basin.held.value
          == before.pounds[at].plus(if at < pound { before.reaching(lock, at) } else { 0 }).held
    }

    proof stops_at(before, lock, pound)
    falling = @basins[pound].pour(edit paper, falling) else return (released, spills)
    spills.push(Spill { pound, amount: falling })
  }

  @tally.spilled_out.push(falling)
  (released, spills)
}

// The water passes straight through the locks and pounds above, and leaves them as they were.
pub fn Water.run_down(edit self, edit paper: Sheet, pound: Size, amount: Figure) {
  require 0 <= amount.value <= @basins[pound].brim.value - @basins[pound].held.value
  proved require @is_on(paper) and paper.has(amount)
  claim paper.extends(old paper) and @is_on(paper)
  claim @levels() == (old @levels()).fed(pound, amount.value)
  claim @opening() == old @opening() and @run_in() == old @run_in() + amount.value

  @tally.run_in.push(amount)
  _ = @basins[pound].pour(edit paper, amount)
}

// If the lock below has drunk the pound dry and still isn't full, it takes its share first.
pub fn Water.top_up(edit self, edit paper: Sheet, pound: Size, amount: Figure) {
  require pound < @basins.size
  require 0
    <= amount.value - (@chambers[pound + 1].lockful.value - @chambers[pound + 1].held.value)
    <= @basins[pound].brim.value - @basins[pound].held.value
  proved require @is_on(paper) and paper.has(amount)
  claim paper.extends(old paper) and @is_on(paper)
  claim @levels() == (old @levels()).topped_up(pound, amount.value)
  claim @opening() == old @opening() and @run_in() == old @run_in() + amount.value

  @tally.run_in.push(amount)
  var rest = amount
  if @chambers[pound + 1].standing() != :full {
    lacking = @chambers[pound + 1].room(edit paper)
    @chambers[pound + 1].let_in(edit paper, lacking)
    rest = paper.volume("Top-up that stays in {@basins[pound].name}", :minus(amount, lacking))
  }

  _ = @basins[pound].pour(edit paper, rest)
}

// Closes the current account, and opens the next.
pub fn Water.close_account(edit self, edit paper: Sheet, period: Str) -> Account {
  proved require @is_on(paper)
  claim paper.extends(old paper) and @is_on(paper) and result.is_on(paper)
  claim result.opening == old @opening() and result.closing == @opening()
  claim result.closing.value == held_in(@chambers, @basins)
  claim result.run_in.value == old @run_in() and @is_just_counted()
  claim @levels() == old @levels()

  closing = count_up(edit paper, @chambers, @basins)
  closed = @tally.close(edit paper, period, closing)
  @tally = Tally { opening: closing }
  closed
}
