// The table of levels, with a row for each passage and a column for each pound.
import fields
import extra/data_table { Column, column }
import ../desk
import ../playback
import ../rules/account { Account }
import ../rules/flight { Pound }
import ../rules/morning { Feed, Turn }
import ../rules/readings { Reading, reading }
import ../rules/vessels { Basin }
import ./amount { Amount }
import ./order { Arrow }

type Kind = dawn | passage | noon

data Row { kind: Kind, turn: Int = 0 }
Row is fields.Fields

// A pound's column has its position for a field.
fn columns_for(pounds: [Pound]) -> List<Column> {
  var columns: List<Column> = [
    column("boat", "Passage", has_data: false),
    column("needs", "Needs", has_data: false),
  ]
  for at, pound in pounds { columns.push(column("{at}", pound.name, has_data: false)) }
  columns.push(column("entered", "In at top", numeric: true, has_data: false))
  columns.push(column("left", "Out at bottom", numeric: true, has_data: false))
  columns
}

pub view Levels() {
  live rows = [Row { kind: :dawn }]
    + List.filled_by(desk.shown.turns.size, turn => Row { kind: :passage, turn })
    + [Row { kind: :noon }]
  live columns = columns_for(desk.planned.flight.pounds)
  live levels = data_table.table(@rows, row => "{row.kind.name} {row.turn}", @columns)

  <section class="levels">
    <header>
      <hgroup>
        <h2>"Levels, passage by passage"</h2>
        <p>
          "The least depth each boat meets → the depth it leaves, in m. Water in and out is in m³."
        </p>
      </hgroup>
      <div class="segmented" role="group" aria-label="Morning to show">
        for feed in Feed.all {
          <button aria-pressed={feed == desk.feed} on.click={desk.choose_feed(feed)}>
            {feed.label}
          </button>
        }
      </div>
    </header>
    <data_table.Table table={@levels} label="Levels" cards={false} class="pin-first">
      view cell(row, field) {
        match row.kind {
          :dawn => <DawnCell field={field}/>
          :passage => if desk.shown.turns.get(row.turn) is some(turn) {
            <TurnCell turn={turn} at={row.turn} field={field}/>
          }
          :noon => <NoonCell field={field}/>
        }
      }
    </data_table.Table>
  </section>
}

view DawnCell(field: Str) {
  if field == "boat" { <span class="hour">"At dawn"</span> }
  <DepthCell basins={desk.shown.dawn.basins} field={field}/>
}

view NoonCell(field: Str) {
  if field == "boat" { <span class="hour">"By noon"</span> }
  <DepthCell basins={desk.shown.noon.basins} field={field}/>
  <AccountCell closed={desk.shown.account} field={field}/>
}

fn show_in_side_view(turn: Int) {
  playback.show_turn(turn)
  Window.scroll_into_view("side-view")
}

view TurnCell(turn: Turn, at: Int, field: Str) {
  if field == "boat" {
    <button
      class="plain passage"
      aria-current={at == playback.turn_index}
      data-tip="Show in the side view"
      on.click={show_in_side_view(at)}
    >
      <Arrow direction={turn.boat.direction}/>
      {turn.boat.name}
    </button>
  }
  if field == "needs" { <Amount figure={turn.passage.needs} bare/> }
  if pound_of(field) is some(pound) and reading(turn, pound) is some(found) {
    <ReadingCell found={found}/>
  }
  <AccountCell closed={turn.account} field={field}/>
}

fn pound_of(field: Str) -> Size? { Size.of(try field.to_int()) }

view DepthCell(basins: [Basin], field: Str) {
  if pound_of(field) is some(pound) and basins.get(pound) is some(basin) {
    <Amount figure={basin.depth} bare/>
  }
}

view AccountCell(closed: Account, field: Str) {
  if field == "entered" { <Amount figure={closed.entered} bare/> }
  if field == "left" { <Amount figure={closed.left} bare/> }
}

view ReadingCell(found: Reading) {
  <div class.aground={found.short_by is not none} class.fed={found.run is not none}>
    <Amount figure={found.depth} bare/>
    if found.leaves is some(leaves) {
      <span class="leaves">" → "<Amount figure={leaves} bare/></span>
    }
  </div>
  if found.short_by is some(short_by) {
    <div class="remark short">"aground by "<Amount figure={short_by} bare/></div>
  }
  if found.run is some(run) {
    <div class="remark run"><Amount figure={run}/>" run in"</div>
  }
}
