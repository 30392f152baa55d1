// Looking for the one swap that does the most good.
import ./morning { Morning }
import ./plan { Plan, swapped }
import ./sheet { Sheet }

// Costs compare field by field, so a boat that no water can float outweighs any amount of water.
pub data Cost { beyond_help: Int, run_down: Int, from_summit: Int }
pub Cost is Ordered

pub data Candidate { planned: Plan, cost: Cost }

pub fn Candidate.new(planned: Plan) -> Candidate {
  var paper = Sheet()
  aided = Morning(edit paper, planned, :aided)
  cost = Cost {
    beyond_help: aided.boats_aground(),
    run_down: aided.account.run_in.value,
    from_summit: aided.account.entered.value,
  }

  Candidate { planned, cost }
}

// Tries one swap of a plan, and takes it if it beats the best so far.
pub fn Candidate.consider(edit self, planned: Plan, first: Size, second: Size) {
  rival = Candidate(Plan { ..planned, boats: swapped(planned.boats, first, second) })
  if rival.cost < @cost { self = rival }
}
