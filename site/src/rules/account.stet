// Where the water went, over one passage or a whole morning.
import ./sheet { Figure, Sheet, total }

// What the flight held at some moment, and each amount that has entered or left it since.
pub data Tally {
  opening: Figure,
  locked_in: List<Figure> = [],
  run_in: List<Figure> = [],
  locked_out: List<Figure> = [],
  spilled_out: List<Figure> = [],
}

pub spec fn Tally.is_on(self, paper: Sheet) -> Bool {
  paper.has(@opening)
    and paper.has_all(@locked_in)
    and paper.has_all(@run_in)
    and paper.has_all(@locked_out)
    and paper.has_all(@spilled_out)
}

// What the flight ought to hold now.
pub spec fn balance(tally: Tally) -> Int {
  tally.opening.value
    + total(tally.locked_in)
    + total(tally.run_in)
    - total(tally.locked_out)
    - total(tally.spilled_out)
}

// `opening` and `closing` are both counted up from the pounds and chambers themselves.
pub type Account {
  pub readonly opening: Figure,
  pub readonly locked_in: Figure,
  pub readonly run_in: Figure,
  pub readonly entered: Figure,
  pub readonly locked_out: Figure,
  pub readonly spilled_out: Figure,
  pub readonly left: Figure,
  pub readonly closing: Figure,
  pub readonly due: Figure,
  pub readonly found: Figure,
}
  claim @opening.value + @entered.value == @closing.value + @left.value
  claim @entered.value == @locked_in.value + @run_in.value
  claim @left.value == @locked_out.value + @spilled_out.value
  claim @due.value == @opening.value + @entered.value and @found.value == @due.value

pub spec fn Account.is_on(self, paper: Sheet) -> Bool {
  paper.has_all([@opening, @locked_in, @run_in, @entered, @due])
    and paper.has_all([@closing, @locked_out, @spilled_out, @left, @found])
}

// `period` ends each label, as in "for Heron".
pub fn Tally.close(self, edit paper: Sheet, period: Str, closing: Figure) -> Account {
  proved require closing.value == balance(self)
  proved require @is_on(paper) and paper.has(closing)
  claim paper.extends(old paper) and result.is_on(paper)
  claim result.opening == @opening and result.closing == closing
  claim result.run_in.value == total(@run_in)

  locked_in = paper.volume("In by the top lock {period}", :sum(@locked_in))
  run_in = paper.volume("Run down {period}", :sum(@run_in))
  entered = paper.volume("In at the top {period}", :plus(locked_in, run_in))
  locked_out = paper.volume("Out by the bottom lock {period}", :sum(@locked_out))
  spilled_out = paper.volume("Out over the last weir {period}", :sum(@spilled_out))
  left = paper.volume("Out at the bottom {period}", :plus(locked_out, spilled_out))
  due = paper.volume("To account for", :sum([@opening, locked_in, run_in]))
  found = paper.volume("Accounted for", :sum([closing, locked_out, spilled_out]))
  Account {
    opening: @opening,
    locked_in,
    run_in,
    entered,
    locked_out,
    spilled_out,
    left,
    closing,
    due,
    found,
  }
}

// Carries a shorter period's account into a longer period's tally.
pub fn Tally.add(edit self, account: Account) {
  claim balance(self) == balance(old self) + account.closing.value - account.opening.value
  claim @opening == old @opening
  claim every paper: Sheet {
    if (old self).is_on(paper) and account.is_on(paper) { @is_on(paper) }
  }

  @locked_in.push(account.locked_in)
  @run_in.push(account.run_in)
  @locked_out.push(account.locked_out)
  @spilled_out.push(account.spilled_out)
}
