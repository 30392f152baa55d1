import ./unfolding
import ./views/levels { Levels }
import ./views/working_panel { WorkingPanel }

view Page() {
  <div on.keydown.escape={unfolding.close()}>
    <div class="page">
      <header class="masthead">
        <hgroup>
          <h1>"Water Down the Flight"</h1>
          <p>"Which pound will ground a boat this morning, and how much water would save it?"</p>
        </hgroup>
      </header>
      <main>
        <Levels/>
      </main>
    </div>
    <WorkingPanel/>
  </div>
}
