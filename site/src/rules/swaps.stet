// Looking for the one swap that does the most good.
import ./morning { Morning }
import ./plan { Plan, swapped }
import ./sheet { Sheet }

// Costs compare field by field, so a top-up outweighs any amount of water. Groundings don't count,
// since a boat is beyond help in the same pounds whatever the order.
data Cost { top_ups: Int, run_down: Int, from_summit: Int }
Cost is Ordered

fn cost_of(planned: Plan) -> Cost {
  var paper = Sheet()
  aided = Morning(edit paper, planned, :aided)
  Cost {
    top_ups: aided.top_up_count(),
    run_down: aided.account.run_in.value,
    from_summit: aided.account.entered.value,
  }
}

fn with_swap(planned: Plan, first: Size, second: Size) -> Plan {
  Plan { ..planned, boats: swapped(planned.boats, first, second) }
}

// It has tried every swap among the boats that it has `reached`. `swap` is the best of those,
// unless none beats the order as it is.
pub type Search { planned: Plan, reached: Size, swap: (Size, Size)?, cost: Cost }
  claim @reached <= @planned.boats.size
  claim match @swap {
    some((first, second)) => first < second < @reached
      and @cost == cost_of(with_swap(@planned, first, second))
      and @cost < cost_of(@planned)
    none => @cost == cost_of(@planned)
  }
  claim every second in 0..@reached {
    every first in 0..second { @cost <= cost_of(with_swap(@planned, first, second)) }
  }

pub fn Search.new(planned: Plan) -> Search {
  claim result.planned == planned

  Search { planned, reached: 0, swap: none, cost: cost_of(planned) }
}

pub fn Search.is_over(self) -> Bool { @reached == @planned.boats.size }

// Tries the next boat in the place of each one ahead of it.
pub fn Search.advance(edit self) {
  require not @is_over()
  claim @planned == old @planned and @reached == old @reached + 1

  for first in 0..@reached {
    // The cost only falls, so the swaps that were tried for earlier boats stay beaten.
    invariant @cost <= old @cost
    invariant every tried in 0..first { @cost <= cost_of(with_swap(@planned, tried, @reached)) }

    cost = cost_of(with_swap(@planned, first, @reached))
    if cost < @cost { (@swap, @cost) = ((first, @reached), cost) }
  }

  @reached += 1
}

// The plan with the best swap made, or none if no swap does better.
pub fn Search.best(self) -> Plan? {
  require @is_over()
  claim if result is some(better) {
    cost_of(better) < cost_of(@planned)
      and @swap is some((first, second))
      and better == with_swap(@planned, first, second)
  }

  claim every second in 0..@planned.boats.size {
    every first in 0..second {
      cost_of(result else @planned) <= cost_of(with_swap(@planned, first, second))
    }
  }

  (first, second) = try @swap
  with_swap(@planned, first, second)
}
