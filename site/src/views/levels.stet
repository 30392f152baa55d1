// The table of levels, with a row for each passage and a column for each pound.
import fields
import extra/data_table { Column, column }
import ../desk
import ../rules/labels { boat_labels, pound_labels }
import ../rules/turn { Feed }
import ./level_cells { DawnCell, NoonCell, TurnCell }
import ./old_order { OldOrder }

type Kind = dawn | passage | noon

data Row { kind: Kind, turn: Int = 0 }
Row is fields.Fields

// A pound's column has its position for a field.
fn columns_for(pounds: [Text]) -> List<Column> {
  var columns: List<Column> = [
    column("boat", "Passage", has_data: false),
    column("needs", "Needs", has_data: false),
  ]
  for at, label in pounds { columns.push(column("{at}", label, has_data: false)) }
  columns.push(column("entered", "In at top, m³", numeric: true, has_data: false))
  columns.push(column("left", "Out, m³", numeric: true, has_data: false))
  columns
}

pub view Levels() {
  live rows = [Row { kind: :dawn }]
    + List.filled_by(desk.shown.turns.size, turn => Row { kind: :passage, turn })
    + [Row { kind: :noon }]
  live trips = boat_labels(desk.shown)
  live columns = columns_for(pound_labels(desk.shown))
  live levels = data_table.table(@rows, row => "{row.kind.name} {row.turn}", @columns)

  <section class="levels">
    <header>
      <hgroup>
        <h2>"Levels, passage by passage"</h2>
        <p>
          "Least depth met → depth left behind, in m. "
          <b>"Choose any figure to see its arithmetic."</b>
        </p>
      </hgroup>
      <div class="segmented" role="group" aria-label="Morning to show">
        for feed in Feed.all {
          <button aria-pressed={feed == desk.feed} on.click={desk.choose_feed(feed)}>
            {feed.label}
          </button>
        }
      </div>
    </header>
    <OldOrder/>
    <data_table.Table table={@levels} label="Levels" cards={false} class="pin-first">
      view cell(row, field) {
        match row.kind {
          :dawn => <DawnCell field={field}/>
          :passage => if desk.shown.turns.get(row.turn) is some(turn) {
            <TurnCell turn={turn} at={row.turn} label={@trips[row.turn]} field={field}/>
          }
          :noon => <NoonCell field={field}/>
        }
      }
    </data_table.Table>
  </section>
}
