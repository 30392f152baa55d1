// Every figure that the page can show for a plan, worked out on one sheet.
import ./morning { Feed, Morning }
import ./plan { Plan }
import ./sheet { Sheet }

// One order of boats, reckoned both with and without water run down.
pub data Outlook { unaided: Morning, aided: Morning }

fn Outlook.new(edit paper: Sheet, planned: Plan, prefix: Str) -> Outlook {
  unaided = Morning(edit paper, planned, :unaided, prefix: prefix)
  aided = Morning(edit paper, planned, :aided, prefix: prefix)
  Outlook { unaided, aided }
}

pub fn Outlook.fed(self, feed: Feed) -> read Morning {
  match feed {
    :unaided => @unaided
    :aided => @aided
  }
}

pub data Forecast { paper: Sheet, now: Outlook }

pub fn Forecast.new(planned: Plan) -> Forecast {
  var paper = Sheet()
  now = Outlook(edit paper, planned, "")
  Forecast { paper, now }
}
