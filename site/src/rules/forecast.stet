// Every figure that the page can show for a plan, worked out on one sheet.
import ./morning { Morning }
import ./no_harm { brings_no_trouble, water_only_helps }
import ./plan { Plan }
import ./sheet { Figure, Sheet }
import ./turn { Feed }

// One order of boats, reckoned both with and without water run down.
pub type Outlook { pub readonly unaided: Morning, pub readonly aided: Morning }
  claim brings_no_trouble(@aided, @unaided)

spec fn Outlook.is_on(self, paper: Sheet) -> Bool { @unaided.is_on(paper) and @aided.is_on(paper) }

pub spec fn Outlook.follows(self, planned: Plan) -> Bool {
  @unaided.follows(planned, :unaided)
    and @aided.follows(planned, :aided)
    and every feed: Feed { @fed(feed).follows(planned, feed) }
}

fn Outlook.new(edit paper: Sheet, planned: Plan, prefix: Str) -> Outlook {
  claim paper.extends(old paper) and result.is_on(paper)
  claim result.follows(planned)

  unaided = Morning(edit paper, planned, :unaided, prefix: prefix)
  aided = Morning(edit paper, planned, :aided, prefix: prefix)
  proof water_only_helps(aided, unaided, planned)
  Outlook { unaided, aided }
}

pub fn Outlook.fed(self, feed: Feed) -> read Morning {
  match feed {
    :unaided => @unaided
    :aided => @aided
  }
}

// How the water that's drawn from the summit has changed, counting what's run down.
pub type Change = less(Figure) | same | more(Figure)

spec fn Change.is_by(self, liters: Int) -> Bool {
  match self {
    :less(saved) => liters < 0 and saved.value == -liters
    :same => liters == 0
    :more(spent) => liters > 0 and spent.value == liters
  }
}

pub data Comparison { before: Outlook, change: Change }

// The old order's figures are the right ones for its plan, and the change is from those to these.
spec fn Comparison.is_between(self, earlier: Plan, now: Outlook) -> Bool {
  @before.follows(earlier)
    and @change.is_by(now.aided.account.entered.value - @before.aided.account.entered.value)
}

spec fn Comparison.is_on(self, paper: Sheet) -> Bool {
  @before.is_on(paper) and if @change is :less(figure) | :more(figure) { paper.has(figure) }
}

pub type Forecast {
  pub readonly paper: Sheet,
  pub readonly now: Outlook,
  pub readonly compared: Comparison?,
}
  // Every figure, of either order, is the answer of its line on the sheet that the page unfolds.
  claim @now.is_on(@paper) and if @compared is some(both) { both.is_on(@paper) }

// `earlier` is the same plan with its boats in an older order.
pub fn Forecast.new(planned: Plan, earlier: Plan? = none) -> Forecast {
  claim result.now.follows(planned)
  claim match earlier {
    some(old_plan) => result.compared is some(both) and both.is_between(old_plan, result.now)
    none => result.compared is none
  }

  var paper = Sheet()
  now = Outlook(edit paper, planned, "")
  compared = earlier.map(old_plan => compare(edit paper, old_plan, now))
  Forecast { paper, now, compared }
}

fn compare(edit paper: Sheet, earlier: Plan, now: Outlook) -> Comparison {
  proved require now.is_on(paper)
  claim paper.extends(old paper) and result.is_on(paper)
  claim result.is_between(earlier, now)

  before = Outlook(edit paper, earlier, "Old order: ")
  (old_cost, cost) = (before.aided.account.entered, now.aided.account.entered)
  paper.heading = "The two orders compared"
  change: Change = if cost.value < old_cost.value {
    :less(paper.volume("Saved by this order", :minus(old_cost, cost)))
  } else if cost.value > old_cost.value {
    :more(paper.volume("Lost by this order", :minus(cost, old_cost)))
  } else {
    :same
  }

  Comparison { before, change }
}
