// Where to shut the paddles, by the gauge board in a pound, which reads whole centimeters.
import ./passage { Passage }
import ./remedy { Remedy }
import ./sheet { Figure, Sheet }
import ./vessels { Basin }

// A mark for each remedy that gives its pound water. `trip` is the passage that follows them.
pub fn gauge_marks(edit paper: Sheet, remedies: [Remedy], trip: Passage) -> List<Figure?> {
  proved require trip.is_on(paper) and remedies.size <= trip.soundings.size
  claim paper.extends(old paper) and every mark in result { paper.has_if_any(mark) }

  var marks = List<Figure?>()
  for pound, cure in remedies {
    marks.push(match cure {
      :run(_) => mark_for(edit paper, trip.steps[0].basins[pound])
      :top_up(_) => mark_for(edit paper, once_topped_up(trip, pound))
      :not_needed | :hopeless(_) => none
    })
  }

  marks
}

// The advice is the least water that will do, so a mark that was rounded down would ground the
// boat.
fn mark_for(edit paper: Sheet, basin: Basin) -> Figure {
  proved require basin.is_on(paper)
  claim paper.extends(old paper) and paper.has(result)

  paper.height("Gauge mark for {basin.name}", :divided_up(basin.held, basin.area))
}

fn once_topped_up(trip: Passage, pound: Size) -> read Basin {
  at = trip.steps.find_where(step => step.top_up?.pound == pound) else panic("it's topped up")
  trip.steps[at].basins[pound]
}
